import random
import ./helpers { Spread, point, scribble, stroke }
import ./tour

fn samples_for(strokes: [Stroke], wanted: SampleCount) -> List<Point> {
  sample_loop(strokes, wanted, 1 << 30) else panic("a test's loop is short")
}

test "the spacing carries on around corners, and across the end of the loop" {
  square = [stroke(0, 0, 30, 0), stroke(30, 0, 30, 30), stroke(30, 30, 0, 30), stroke(0, 30, 0, 0)]
  expect samples_for(square, 6)
    == [point(0, 0), point(20, 0), point(30, 10), point(30, 30), point(10, 30), point(0, 20)]
}

test "a jump takes no samples" {
  expect samples_for([stroke(0, 0, 30, 0), stroke(900, 7, 900, 37)], 3)
    == [point(0, 0), point(20, 0), point(900, 17)]
}

test "a long drawing gets more samples than were wanted, up to the limit" {
  diagonal = [stroke(-32_768, -32_768, 32_767, 32_767)]
  expect sample_loop(diagonal, 2, 182)?.size == 182
  expect sample_loop(diagonal, 2, 181) is none
}

test "one speck gets a sample, and doesn't lengthen the loop" {
  samples = samples_for([stroke(0, 0, 30_000, 0), stroke(5, 900, 6, 900)], 200)
  expect samples.size == 200 and samples.count(sample => sample.y == 900) == 1
}

test "a speck gets a second sample if its first is at its very start" {
  (line, speck) = (stroke(-30_000, 0, 30_000, 0), stroke(0, 9000, 1, 9000))
  expect samples_for([speck, line], 1920).count(sample => sample.y == 9000) == 2
  expect samples_for([line, speck], 1920).count(sample => sample.y == 9000) == 1
}

test "a line that's cut into tiny strokes is as bright as a whole one" {
  pieces = List.filled_by(1000, i => stroke(10 * i, 0, 10 * i + 10, 0))
  samples = samples_for(pieces + [stroke(0, 900, 10_000, 900)], 100)

  // The pieces measure a tick longer each, so the sample that's due at their end falls on them.
  expect (samples.count(it => it.y == 0), samples.count(it => it.y == 900)) == (51, 49)
}

test "a dot of many strokes counts as one step" {
  ring = [stroke(0, 9, 3, 9), stroke(3, 9, 3, 12), stroke(3, 12, 0, 12), stroke(0, 12, 0, 9)]
  samples = samples_for([stroke(0, 0, 5000, 0)].list() + ring, 1)
  expect samples.size == 11 and samples.count(sample => sample.y > 0) == 1
}

test "a drawing of nothing but dots needs only one sample for each" {
  dots = List.filled_by(300, row => stroke(0, row, 1 + row, row))
  expect samples_for(dots, 1).map(sample => Int(sample.y)) == List.filled_by(300, row => row)
}

test "strokes that are far shorter than the loop still fill it" {
  expect samples_for([stroke(0, 0, 1, 0)], 1000).size == 1000
}

fn exact_length(line: Stroke) -> F64 {
  (F64(line.to.x) - F64(line.from.x)).hypot(F64(line.to.y) - F64(line.from.y))
}

// The plain version, in floats: walk along the strokes, and put down a point after each equal share
// of their length.
fn plain_samples(strokes: [Stroke], count: Int) -> List<(F64, F64)> {
  spans = strokes.map(exact_length)
  total = spans.sum()
  var points = List<(F64, F64)>(), at = 0, passed = 0.0
  for k in 0..count {
    distance = total * F64(k) / F64(count)
    while distance >= passed + spans[at] {
      passed += spans[at]
      at += 1
    }

    (from, to, part) = (strokes[at].from, strokes[at].to, (distance - passed) / spans[at])
    x = F64(from.x) + (F64(to.x) - F64(from.x)) * part
    y = F64(from.y) + (F64(to.y) - F64(from.y)) * part
    points.push((x, y))
  }

  points
}

// The strokes make one path here, so a sample at a corner is in the same place on either stroke.
test "samples are where the plain version puts them" (corners: List<Point>, wanted: u8) {
  var strokes = [stroke(-32_768, 0, 32_767, 0)].list()
  for corner in corners.first_items(20) {
    next = Stroke { from: strokes[strokes.size - 1].to, to: corner }
    if next.from != next.to { strokes.push(next) }
  }

  samples = samples_for(strokes, 8 * Int(wanted) + 1)
  expect samples.size >= 8 * Int(wanted) + 1

  // Rounding to a sample is worth half a unit, and each length is off by up to a tick.
  error = 0.5 + F64(strokes.size + 1) / 256.0
  for k, (x, y) in plain_samples(strokes, samples.size) {
    expect (F64(samples[k].x) - x).abs() <= error and (F64(samples[k].y) - y).abs() <= error
  }
}

fn distance_to(line: Stroke, sample: Point) -> F64 {
  (dx, dy) = (F64(line.to.x) - F64(line.from.x), F64(line.to.y) - F64(line.from.y))
  (x, y) = (F64(sample.x) - F64(line.from.x), F64(sample.y) - F64(line.from.y))
  part = ((x * dx + y * dy) / (dx * dx + dy * dy)).clamp(0.0, 1.0)
  (x - part * dx).hypot(y - part * dy)
}

test "every sample is on a stroke, and no part of a stroke is far from a sample" (
  seed: Int,
  count: u8,
  spread: Spread,
  wanted: u8,
) {
  scribbled = scribble(seed, count % 12, spread)
  strokes = runs.made_whole(tour.plan(scribbled).traced_strokes())
  samples = samples_for(strokes, Int(wanted) + 1)
  expect samples.all(sample => scribbled.strokes.any(line => distance_to(line, sample) < 0.7072))

  lengths = measure_runs(strokes).map(length => F64(length) / 256.0)
  step = plain_step(lengths, samples.size)
  for line in scribbled.strokes {
    for end in [line.from, line.to] {
      expect samples.any(sample => F64(sample.squared_distance(end)).sqrt() <= step + 0.72)
    }

    if exact_length(line) > step {
      expect samples.any(sample => distance_to(line, sample) < 0.7072)
    }
  }
}

// The plain version of the step: give one sample to each run that's too short to earn one, from the
// shortest up, and share the other samples among the other runs.
fn plain_step(lengths: [F64], count: Int) -> F64 {
  var rest = lengths.sum(), left = count
  for length in lengths.sorted_by(it => it) {
    if length * F64(left) >= rest or left == 1 { break }
    rest -= length
    left -= 1
  }

  rest / F64(left)
}

// Each run is on a row of its own, so that its samples can be told apart, and is cut at random.
test "each run gets its share, evenly spaced, whatever the mix of lengths and however it's cut" (
  sizes: List<u16>,
  seed: Int,
  wanted: u8,
) {
  var rng = random.new(seed), strokes = List<Stroke>(), lengths = List<F64>()
  widths = [1].list() + sizes.first_items(40).map(size => max(Int(size) >> rng.below(12), 1))
  for row, width in widths {
    var cuts = (List.filled_by(rng.below(60), _ => rng.below(width)) + [0, width]).sorted()
    cuts.dedup()
    for i in 1..cuts.size {
      strokes.push(stroke(cuts[i - 1] - 32_768, row, cuts[i] - 32_768, row))
    }

    lengths.push(F64(width) + F64(cuts.size - 1) / 256.0)  // Each stroke measures a tick long.
  }

  samples = samples_for(strokes, 8 * Int(wanted) + 1)
  needed = (lengths.sum(length => max(length, 512.0)) / 512.0).ceil()
  expect F64(samples.size) == max(F64(8 * Int(wanted) + 1), needed)

  // The real spacing is less than a tick wider than this, since short runs take whole ticks.
  step = plain_step(lengths, samples.size)
  widest = step + 1.0 / 256.0
  for row, length in lengths {
    places = samples.filter(sample => sample.y == row).map(sample => F64(sample.x) + 32_768.0)
    count = F64(places.size)
    if length < step {
      expect count == 1.0 or count == 2.0
      continue
    }

    // Rounding moves a sample by half a unit, and the ticks of 60 strokes by less than a quarter.
    expect count >= 1.0 and length / widest - 1.0 < count < length / step + 1.0 + 1e-9
    expect places[0] <= widest + 0.5 and F64(widths[row]) - places[places.size - 1] <= widest + 0.5
    for k in 1..places.size {
      expect step - 1.25 <= places[k] - places[k - 1] <= widest + 1.0
    }
  }
}
