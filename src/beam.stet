// Turns a tour into one loop of samples.
//
// The strokes are laid end to end, and the samples are spread evenly over that whole length, so the
// spacing carries on around corners. A jump gets no samples: the beam crosses it between the last
// sample before it and the first after it, which is as quick as a sound can make it.
//
// A whole run that's shorter than a step could fall between two samples. So its last stroke is
// stretched until the run takes up a step. No other stroke is stretched, however short it is.
//
// proofs/beam_spec.stet defines the terms in the claims, and shows that such a loop is evenly lit.
part proofs/beam, proofs/beam_spec

import ./geometry { Point, Stroke, is_on }
import ./runs

// Distances along strokes are fixed-point numbers, counted in ticks.
const ticks_per_unit = 256

// The screen's diagonal is 92,681 units long, which is under 2^25 ticks.
type Ticks = Int where 1 <= it <= 1 << 25

// With samples further apart than 1/128 of the screen, corners and ends would look cut off.
pub const widest_spacing = 512
const widest_step = widest_spacing * ticks_per_unit

pub type SampleCount = Int where 1 <= it <= 1 << 30

// Returns the samples of one loop along these strokes: as many as are wanted, or more if the runs
// need them. Returns none if that's more than `most`. The first stroke begins a run.
pub fn sample_loop(strokes: [Stroke], wanted: SampleCount, most: SampleCount) -> List<Point>? {
  require strokes.size > 0

  claim (result is none) == (count_for(strokes, wanted) > most)
  claim if result is some(samples) { samples.size == count_for(strokes, wanted) }
  claim if result is some(samples) {
    is_evenly_spaced(samples, strokes, spans_for(strokes, wanted))
  }

  claim if result is some(samples) { stays_on(samples, strokes) }

  lengths = measure_runs(strokes)
  count = max(wanted, stretched_total(lengths, widest_step).ceil_div(widest_step))
  if count > most { return none }

  spans = stretch(strokes, choose_step(lengths, count))
  total = spans.sum(span => Int(span))
  prove spans == spans_for(strokes, wanted)
  prove total == spans_for(strokes, wanted).sum()
  prove count == count_for(strokes, wanted)

  var ruler = Ruler { whole: total / count, remainder: total % count, count }
  var samples = List<Point>()
  samples.reserve(count)
  for i, stroke in strokes {
    invariant ruler.start_after(samples.size) == spans[..i].sum() and ruler.has_made(samples.size)
    invariant samples.size == 0 or mark_at(samples.size - 1, count, total) < spans[..i].sum()
    invariant every k, sample in samples { is_at(sample, mark_at(k, count, total), strokes, spans) }

    spec made = samples.size
    ruler.mark(stroke, spans[i], edit samples)
    prove every k in made..samples.size {
      is_part_way(samples[k], strokes[i], mark_at(k, count, total) - spans[..i].sum(), spans[i])
    }
  }

  proof last_mark(samples.size, count, total)
  samples
}

// Returns the first whole number of ticks that's above the exact length, so it's never 0.
fn length_of(stroke: Stroke) -> Ticks {
  spec dx = (stroke.to.x - stroke.from.x) * ticks_per_unit
  spec dy = (stroke.to.y - stroke.from.y) * ticks_per_unit
  claim (result - 1) * (result - 1) <= dx * dx + dy * dy < result * result

  (stroke.from.squared_distance(stroke.to) * ticks_per_unit * ticks_per_unit).isqrt() + 1
}

// Returns the length of each run, in ticks.
fn measure_runs(strokes: [Stroke]) -> List<Int> {
  claim result == run_lengths(strokes)

  var lengths = List<Int>(), so_far = 0
  for i, stroke in strokes {
    invariant lengths == runs_within(strokes, i) and so_far == run_before(strokes, i)

    so_far += length_of(stroke)
    if runs.ends_at(strokes, i) { lengths.push(replace(edit so_far, 0)) }
  }

  lengths
}

// Returns the loop's length, if each run counts as at least a step.
fn stretched_total(lengths: [Int], step: Ticks) -> Int { lengths.sum(length => max(length, step)) }

// Returns the narrowest step at which `count` samples go all the way round. Which runs are short
// depends on the step, and they in turn use up samples, so it's found by a binary search.
fn choose_step(lengths: [Int], count: SampleCount) -> Ticks {
  claim result == narrowest_step(lengths, count, widest_step)

  var too_narrow = 0, enough: Ticks = widest_step
  while enough - too_narrow > 1 {
    invariant 0 <= too_narrow < narrowest_step(lengths, count, widest_step) <= enough <= widest_step

    step = (too_narrow + enough) / 2
    proof wider_steps_cover(lengths, count, widest_step, step)
    if stretched_total(lengths, step) <= count * step { enough = step } else { too_narrow = step }
  }

  enough
}

// Returns how much of the loop each stroke takes up, if each run has to take at least a step.
fn stretch(strokes: [Stroke], step: Ticks) -> List<Ticks> {
  claim result == range_list(0, strokes.size).map(i => span_of(strokes, i, step))

  var spans = List<Ticks>(), so_far = 0
  for i, stroke in strokes {
    invariant spans.size == i and so_far == run_before(strokes, i)

    length = length_of(stroke)
    if runs.ends_at(strokes, i) {
      spans.push(max(length, step - so_far))
      so_far = 0
    } else {
      spans.push(length)
      so_far += length
    }
  }

  spans
}

// Marks off steps of `whole + remainder / count` ticks. It carries the fraction, as Bresenham's
// algorithm does, so `count` steps come to exactly the loop's length, and the step from the last
// sample to the next loop's first is like any other.
type Ruler {
  whole: Size,
  remainder: Size,
  count: SampleCount,
  carry: Size = 0,
  offset: Size = 0,  // from the start of the current stroke to the next mark
} where carry < count and remainder < count

// Adds the samples that fall on a stroke, if any, and moves on to the next one.
fn Ruler.mark(edit self, stroke: Stroke, span: Ticks, edit samples: List<Point>) {
  proved require @has_made(samples.size)

  spec start = (old self).start_after(old samples.size)
  claim @count == old @count and @total() == old @total()
  claim @has_made(samples.size) and @start_after(samples.size) == start + span
  claim samples.size >= old samples.size and samples[..old samples.size] == old samples
  claim every i in old samples.size..samples.size { is_on(samples[i], stroke) }
  claim every k in old samples.size..samples.size {
    is_part_way(samples[k], stroke, mark_at(k, @count, @total()) - start, span)
  }

  while @offset < span {
    invariant @has_made(samples.size) and @start_after(samples.size) == start

    proof next_mark(self, samples.size)
    samples.push(point_along(stroke, @offset, span))
    carried = @carry + @remainder
    @offset += if carried < @count { @whole } else { @whole + 1 }
    @carry = if carried < @count { carried } else { carried - @count }
  }

  @offset -= span
}

// Returns the sample that's nearest to the point `offset / span` of the way along a stroke.
fn point_along(stroke: Stroke, offset: Size, span: Ticks) -> Point {
  require offset < span

  claim is_on(result, stroke) and is_part_way(result, stroke, offset, span)

  (from, to) = (stroke.from, stroke.to)
  (x, y) = (between(from.x, to.x, offset, span), between(from.y, to.y, offset, span))
  proof rounding_stays_near(
    Int(x) - from.x,
    Int(y) - from.y,
    Int(to.x) - from.x,
    Int(to.y) - from.y,
    offset,
    span,
  )
  Point { x, y }
}

fn between(from: i16, to: i16, offset: Size, span: Ticks) -> i16 {
  require offset < span

  claim min(from, to) <= result <= max(from, to)
  claim -span <= 2 * ((Int(result) - from) * span - (Int(to) - from) * offset) <= span

  i16(from + (2 * (Int(to) - from) * offset + span).floor_div(2 * span))
}
