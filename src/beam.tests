import ./helpers { Spread, point, scribble, stroke }
import ./tour

fn samples_for(strokes: [Stroke], wanted: SampleCount) -> List<Point> {
  sample_loop(strokes, wanted, 1 << 30) else panic("a test's loop is short")
}

test "the spacing carries on around corners, and across the end of the loop" {
  square = [stroke(0, 0, 30, 0), stroke(30, 0, 30, 30), stroke(30, 30, 0, 30), stroke(0, 30, 0, 0)]
  expect samples_for(square, 6)
    == [point(0, 0), point(20, 0), point(30, 10), point(30, 30), point(10, 30), point(0, 20)]
}

test "a jump takes no samples" {
  expect samples_for([stroke(0, 0, 30, 0), stroke(900, 7, 900, 37)], 3)
    == [point(0, 0), point(20, 0), point(900, 17)]
}

test "a long drawing gets more samples than were wanted, up to the limit" {
  diagonal = [stroke(-32_768, -32_768, 32_767, 32_767)]
  expect sample_loop(diagonal, 2, 182)?.size == 182
  expect sample_loop(diagonal, 2, 181) is none
}

test "one speck gets a sample, and hardly lengthens the loop" {
  samples = samples_for([stroke(0, 0, 30_000, 0), stroke(5, 900, 6, 900)], 200)
  expect samples.size == 201 and samples.count(sample => sample.y == 900) == 1
}

test "a speck gets a second sample if its first is at its very start" {
  (line, speck) = (stroke(-30_000, 0, 30_000, 0), stroke(0, 9000, 1, 9000))
  expect samples_for([speck, line], 1920).count(sample => sample.y == 9000) == 2
  expect samples_for([line, speck], 1920).count(sample => sample.y == 9000) == 1
}

test "a line that's cut into tiny strokes is as bright as a whole one" {
  pieces = List.filled_by(1000, i => stroke(10 * i, 0, 10 * i + 10, 0))
  samples = samples_for(pieces + [stroke(0, 900, 10_000, 900)], 100)
  (cut, whole) = (samples.count(it => it.y == 0), samples.count(it => it.y == 900))

  // The pieces have the 1% of the loop that they're allowed to add, and the whole line lacks it.
  expect (cut, whole) == (1001, 980)
}

test "strokes that are far shorter than the loop still fill it" {
  expect samples_for([stroke(0, 0, 1, 0)], 1000).size == 1000
}

fn exact_length(line: Stroke) -> F64 {
  (F64(line.to.x) - F64(line.from.x)).hypot(F64(line.to.y) - F64(line.from.y))
}

// The plain version, in floats: walk along the strokes, and put down a point after each equal share
// of their length.
fn plain_samples(strokes: [Stroke], count: Int) -> List<(F64, F64)> {
  spans = strokes.map(exact_length)
  total = spans.sum()
  var points = List<(F64, F64)>(), at = 0, passed = 0.0
  for k in 0..count {
    distance = total * F64(k) / F64(count)
    while distance >= passed + spans[at] {
      passed += spans[at]
      at += 1
    }

    (from, to, part) = (strokes[at].from, strokes[at].to, (distance - passed) / spans[at])
    x = F64(from.x) + (F64(to.x) - F64(from.x)) * part
    y = F64(from.y) + (F64(to.y) - F64(from.y)) * part
    points.push((x, y))
  }

  points
}

// The strokes make one path here, so a sample at a corner is in the same place on either stroke.
test "samples are where the plain version puts them" (corners: List<Point>, wanted: u8) {
  var strokes = [stroke(-32_768, 0, 32_767, 0)].list()
  for corner in corners.first_items(20) {
    next = Stroke { from: strokes[strokes.size - 1].to, to: corner }
    if exact_length(next) >= 512.0 { strokes.push(next) }
  }

  samples = samples_for(strokes, 8 * Int(wanted) + 1)
  expect samples.size >= 8 * Int(wanted) + 1

  // Rounding to a sample is worth half a unit, and each length is off by up to a tick.
  error = 0.5 + F64(strokes.size + 1) / 256.0
  for k, (x, y) in plain_samples(strokes, samples.size) {
    expect (F64(samples[k].x) - x).abs() <= error and (F64(samples[k].y) - y).abs() <= error
  }
}

fn distance_to(line: Stroke, sample: Point) -> F64 {
  (dx, dy) = (F64(line.to.x) - F64(line.from.x), F64(line.to.y) - F64(line.from.y))
  (x, y) = (F64(sample.x) - F64(line.from.x), F64(sample.y) - F64(line.from.y))
  part = ((x * dx + y * dy) / (dx * dx + dy * dy)).clamp(0.0, 1.0)
  (x - part * dx).hypot(y - part * dy)
}

test "every sample is on a stroke, and every stroke has a sample" (
  seed: Int,
  count: u8,
  spread: Spread,
  wanted: u8,
) {
  picture = scribble(seed, count % 12, spread)
  samples = samples_for(tour.plan(picture).traced_strokes(), Int(wanted) + 1)
  expect samples.all(sample => picture.strokes.any(line => distance_to(line, sample) < 0.7072))
  expect picture.strokes.all(line => samples.any(sample => distance_to(line, sample) < 0.7072))
}

// Each stroke is on a row of its own, so that its samples can be counted.
test "each stroke gets its share of the samples, whatever the mix of lengths" (
  lengths: List<u16>,
  wanted: u8,
) {
  var strokes = [stroke(0, -1, 1, -1)].list()
  for row, length in lengths.first_items(40) {
    strokes.push(stroke(-32_768, row, -32_768 + max(Int(length), 1), row))
  }

  samples = samples_for(strokes, Int(wanted) + 1)
  total = strokes.sum(exact_length)
  for line in strokes {
    share = F64(samples.size) * exact_length(line) / total
    count = samples.count(sample => sample.y == line.from.y)

    // Short strokes may take 1% of the light, and a unit's length is off by up to 1/256.
    expect count >= 1 and share * 0.985 - 1.0 < F64(count) < share * 1.005 + 2.0
    expect share >= 1.0 or count <= 2
  }
}
