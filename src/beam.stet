// Turns a tour into one loop of samples.
//
// The strokes are laid end to end, and the samples are spread evenly over that whole length, so the
// spacing carries on around corners. A jump gets no samples: the beam crosses it between the last
// sample before it and the first after it, which is as quick as a sound can make it.
part proofs/beam

import ./geometry { Point, Stroke, is_on }

// Distances along strokes are fixed-point numbers, counted in ticks.
const ticks_per_unit = 256

// The screen's diagonal is 92,681 units long, which is under 2^25 ticks.
type Ticks = Int where 1 <= it <= 1 << 25

// With samples further apart than 1/128 of the screen, corners and ends would look cut off.
pub const widest_spacing = 512
const widest_step = widest_spacing * ticks_per_unit

// Strokes that are shorter than a step may add one part in this many to the loop's length.
const padding_parts = 100

pub type SampleCount = Int where 1 <= it <= 1 << 30

// Returns the samples of one loop along these strokes: as many as are wanted, or more if the
// strokes need them. Returns none if that's more than `most`.
pub fn sample_loop(strokes: [Stroke], wanted: SampleCount, most: SampleCount) -> List<Point>? {
  require strokes.size > 0

  claim (result is none) == (count_for(strokes, wanted) > most)
  claim if result is some(samples) { samples.size == count_for(strokes, wanted) }
  claim if result is some(samples) {
    is_evenly_spaced(samples, strokes, spans_for(strokes, wanted))
  }

  claim if result is some(samples) { follows(samples, strokes) }

  lengths = strokes.map(stroke => length_of(stroke))
  step = choose_step(lengths, wanted)

  // A stroke that's shorter than a step is stretched to one, so that it can't be missed.
  spans: List<Ticks> = lengths.map(length => max(length, step))
  total = spans.sum(span => Int(span))
  count = max(wanted, total.ceil_div(step))
  prove lengths == lengths_of(strokes) and step == step_for(strokes, wanted)
  prove spans == spans_for(strokes, wanted)
  prove total == spans_for(strokes, wanted).sum()
  prove count == count_for(strokes, wanted)
  if count > most { return none }

  var ruler = Ruler { whole: total / count, remainder: total % count, count }
  var samples = List<Point>()
  samples.reserve(count)
  for i, stroke in strokes {
    // The next mark is less than a step away, and no span is shorter, so no stroke is passed over.
    invariant ruler.offset < step and ruler.longest_step() <= step
    invariant ruler.start_after(samples.size) == spans[..i].sum() and ruler.has_made(samples.size)
    invariant samples.size == 0 or mark_at(samples.size - 1, count, total) < spans[..i].sum()
    invariant every k, sample in samples { is_at(sample, mark_at(k, count, total), strokes, spans) }
    invariant every line in strokes[..i] {
      any sample in samples { is_on(sample, line) }
    }

    spec made = samples.size
    ruler.mark(stroke, spans[i], edit samples)
    prove every k in made..samples.size {
      is_part_way(samples[k], strokes[i], mark_at(k, count, total) - spans[..i].sum(), spans[i])
    }
  }

  proof last_mark(samples.size, count, total)
  samples
}

// With the strokes laid end to end in their order, sample k is k equal shares of the way along
// them. So the beam goes through each stroke once, from its start to its end, and one more share
// after the last sample brings it round to the first.
pub spec fn is_evenly_spaced(samples: [Point], strokes: [Stroke], spans: [Int]) -> Bool {
  every k, sample in samples {
    is_at(sample, mark_at(k, samples.size, spans.sum()), strokes, spans)
  }
}

// How far along the loop sample k belongs, rounded down to a tick.
spec fn mark_at(k: Int, count: Int, total: Int) -> Int {
  if count > 0 { k * total / count } else { 0 }
}

// Whether the sample is this far along the strokes, when they're laid end to end.
spec fn is_at(sample: Point, distance: Int, strokes: [Stroke], spans: [Int]) -> Bool {
  spans.size == strokes.size and any i in 0..strokes.size {
    is_part_way(sample, strokes[i], distance - spans[..i].sum(), spans[i])
  }
}

// Whether the sample is within half a unit, on each axis, of the point that's `offset / span` of
// the way along the stroke.
spec fn is_part_way(sample: Point, stroke: Stroke, offset: Int, span: Int) -> Bool {
  (from, to) = (stroke.from, stroke.to)
  0 <= offset < span
    and -span <= 2 * ((sample.x - from.x) * span - (to.x - from.x) * offset) <= span
    and -span <= 2 * ((sample.y - from.y) * span - (to.y - from.y) * offset) <= span
}

// No sample is off the strokes, and no stroke is without a sample.
pub spec fn follows(samples: [Point], strokes: [Stroke]) -> Bool {
  (every sample in samples {
    any stroke in strokes { is_on(sample, stroke) }
  })
    and every stroke in strokes {
      any sample in samples { is_on(sample, stroke) }
    }
}

// A loop has the wanted number of samples, or else the fewest that are at most a step apart.
pub spec fn count_for(strokes: [Stroke], wanted: SampleCount) -> Int {
  max(wanted, spans_for(strokes, wanted).sum().ceil_div(step_for(strokes, wanted)))
}

// How much of the loop each stroke takes up, in ticks.
pub spec fn spans_for(strokes: [Stroke], wanted: SampleCount) -> [Int] {
  lengths_of(strokes).map(length => max(length, step_for(strokes, wanted)))
}

spec fn lengths_of(strokes: [Stroke]) -> [Int] { strokes.map(stroke => Int(length_of(stroke))) }

spec fn step_for(strokes: [Stroke], wanted: SampleCount) -> Int {
  lengths = lengths_of(strokes)
  widest_allowed(lengths, min(lengths.sum().ceil_div(wanted), widest_step))
}

// The plain version of `choose_step`, which tries every step from the limit down.
spec fn widest_allowed(lengths: [Int], limit: Int) -> Int {
  claim 1 <= result <= max(limit, 1)

  if limit <= 1 { return 1 }
  if is_allowed(lengths, limit) { limit } else { widest_allowed(lengths, limit - 1) }
}

// Stretching may add 1%. The figure is written out, so that a slip in the code's can't change both.
spec fn is_allowed(lengths: [Int], step: Int) -> Bool {
  lengths.sum(length => max(step - length, 0)) * 100 <= lengths.sum()
}

// Whatever the step, the picture is neither coarse nor uneven, and isn't slowed without cause.
pub proof fn spacing_is_fair(strokes: [Stroke], wanted: SampleCount) {
  require strokes.size > 0

  spec lengths = lengths_of(strokes)
  spec spans = spans_for(strokes, wanted)
  spec count = count_for(strokes, wanted)

  // Samples are at most 512 units apart.
  claim spans.sum() <= count * 512 * ticks_per_unit

  // No stroke is shrunk, and stretching the short ones adds at most 1% to the loop.
  claim every i in 0..strokes.size { spans[i] >= lengths[i] }
  claim 100 * spans.sum() <= 101 * lengths.sum()

  // If the wanted samples are close enough together, and no stroke can fall between two of them,
  // the loop has just that many.
  claim if lengths.sum() <= wanted * 512 * ticks_per_unit
      and every length in lengths { length * wanted >= lengths.sum() } {
    count == wanted
  }

  stretching_adds_padding(lengths, step_for(strokes, wanted))
}

// No stroke is dark, and none is brighter or dimmer than the others by a whole sample.
pub proof fn light_is_shared_fairly(strokes: [Stroke], wanted: SampleCount, i: Int) {
  require 0 <= i < strokes.size

  spec spans = spans_for(strokes, wanted)
  spec total = spans.sum()
  spec count = count_for(strokes, wanted)
  spec lit = marks_between(spans[..i].sum(), spans[..i + 1].sum(), count, total)

  // Its share is `count * spans[i] / total`.
  claim (lit - 1) * total < count * spans[i] < (lit + 1) * total
  claim lit >= 1

  // A stroke that's shorter than the spacing is stretched to a step. The spacing can be a little
  // less than that, so a second sample may fit.
  claim if length_of(strokes[i]) * count < total { lit <= 2 }

  prove 0 <= spans[..i].sum() and spans[..i + 1].sum() == spans[..i].sum() + spans[i] <= total
  marks_match_share(spans[..i].sum(), spans[..i + 1].sum(), count, total)
  spacing_is_near_step(strokes, wanted)
}

// How many of a loop's samples belong in start..end, by `is_evenly_spaced`.
spec fn marks_between(start: Int, end: Int, count: Int, total: Int) -> Int {
  range_list(0, count).count(k => start <= mark_at(k, count, total) < end)
}

// Returns the first whole number of ticks that's above the exact length, so it's never 0.
fn length_of(stroke: Stroke) -> Ticks {
  spec dx = (stroke.to.x - stroke.from.x) * ticks_per_unit
  spec dy = (stroke.to.y - stroke.from.y) * ticks_per_unit
  claim (result - 1) * (result - 1) <= dx * dx + dy * dy < result * result

  (stroke.from.squared_distance(stroke.to) * ticks_per_unit * ticks_per_unit).isqrt() + 1
}

// Returns the step that gives the wanted number of samples, unless the picture needs a shorter one.
fn choose_step(lengths: [Ticks], wanted: SampleCount) -> Ticks {
  spec limit = min(lengths.sum().ceil_div(wanted), widest_step)
  claim result == widest_allowed(lengths, limit)

  total = lengths.sum(length => Int(length))
  var fine: Ticks = 1, too_wide = min(total.ceil_div(wanted), widest_step) + 1
  while too_wide - fine > 1 {
    invariant fine <= widest_allowed(lengths, limit) < max(too_wide, 2) and too_wide <= limit + 1

    step = (fine + too_wide) / 2
    proof narrower_steps_are_allowed(lengths, limit, step)
    padding = lengths.sum(length => max(step - length, 0))
    if padding <= total / padding_parts { fine = step } else { too_wide = step }
  }

  fine
}

// Marks off steps of `whole + remainder / count` ticks. It carries the fraction, as Bresenham's
// algorithm does, so `count` steps come to exactly the loop's length, and the step from the last
// sample to the next loop's first is like any other.
type Ruler {
  whole: Size,
  remainder: Size,
  count: SampleCount,
  carry: Size = 0,
  offset: Size = 0,  // from the start of the current stroke to the next mark
} where carry < count and remainder < count

spec fn Ruler.longest_step(self) -> Int {
  if @remainder == 0 { @whole } else { @whole + 1 }
}

spec fn Ruler.total(self) -> Int { @whole * @count + @remainder }

// Whether the carry is what's left over after this many marks.
spec fn Ruler.has_made(self, marks: Int) -> Bool {
  mark_at(marks, @count, @total()) * @count + @carry == marks * @total()
}

// How far along the loop the current stroke starts, given how many marks have been made.
spec fn Ruler.start_after(self, marks: Int) -> Int { mark_at(marks, @count, @total()) - @offset }

// Adds the samples that fall on a stroke, and moves on to the next one.
fn Ruler.mark(edit self, stroke: Stroke, span: Ticks, edit samples: List<Point>) {
  proved require @offset < span and @has_made(samples.size)

  spec start = (old self).start_after(old samples.size)
  claim @count == old @count and @total() == old @total()
  claim @has_made(samples.size) and @start_after(samples.size) == start + span
  claim @offset < @longest_step() and @longest_step() == old @longest_step()
  claim samples.size > old samples.size and samples[..old samples.size] == old samples
  claim every i in old samples.size..samples.size { is_on(samples[i], stroke) }
  claim every k in old samples.size..samples.size {
    is_part_way(samples[k], stroke, mark_at(k, @count, @total()) - start, span)
  }

  while @offset < span {
    invariant @has_made(samples.size) and @start_after(samples.size) == start

    proof next_mark(self, samples.size)
    samples.push(point_along(stroke, @offset, span))
    carried = @carry + @remainder
    @offset += if carried < @count { @whole } else { @whole + 1 }
    @carry = if carried < @count { carried } else { carried - @count }
  }

  @offset -= span
}

// Returns the sample that's nearest to the point `offset / span` of the way along a stroke.
fn point_along(stroke: Stroke, offset: Size, span: Ticks) -> Point {
  require offset < span

  claim is_on(result, stroke) and is_part_way(result, stroke, offset, span)

  (from, to) = (stroke.from, stroke.to)
  (x, y) = (between(from.x, to.x, offset, span), between(from.y, to.y, offset, span))
  proof rounding_stays_near(
    Int(x) - from.x,
    Int(y) - from.y,
    Int(to.x) - from.x,
    Int(to.y) - from.y,
    offset,
    span,
  )
  Point { x, y }
}

// If (x, y) is a rounded point of the line through (dx, dy), their cross product is small.
proof fn rounding_stays_near(x: Int, y: Int, dx: Int, dy: Int, offset: Int, span: Int) {
  require span > 0
  require -span <= 2 * (x * span - dx * offset) <= span
  require -span <= 2 * (y * span - dy * offset) <= span

  claim 2 * max(x * dy - y * dx, -(x * dy - y * dx)) <= max(dx, -dx) + max(dy, -dy)
}

fn between(from: i16, to: i16, offset: Size, span: Ticks) -> i16 {
  require offset < span

  claim min(from, to) <= result <= max(from, to)
  claim -span <= 2 * ((Int(result) - from) * span - (Int(to) - from) * offset) <= span

  i16(from + (2 * (Int(to) - from) * offset + span).floor_div(2 * span))
}
