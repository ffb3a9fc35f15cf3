// Turns a tour into one loop of samples.
//
// The strokes are laid end to end, and the samples are spread evenly over that whole length, so the
// spacing carries on around corners. A jump gets no samples: the beam crosses it between the last
// sample before it and the first after it, which is as quick as a sound can make it.
//
// A whole run that's shorter than a step could fall between two samples. So its last stroke is
// stretched until the run takes up a step. No other stroke is stretched, however short it is.
part proofs/beam

import ./geometry { Point, Stroke, is_on }
import ./runs

// Distances along strokes are fixed-point numbers, counted in ticks.
const ticks_per_unit = 256

// The screen's diagonal is 92,681 units long, which is under 2^25 ticks.
type Ticks = Int where 1 <= it <= 1 << 25

// With samples further apart than 1/128 of the screen, corners and ends would look cut off.
pub const widest_spacing = 512
const widest_step = widest_spacing * ticks_per_unit

pub type SampleCount = Int where 1 <= it <= 1 << 30

// Returns the samples of one loop along these strokes: as many as are wanted, or more if the runs
// need them. Returns none if that's more than `most`. The first stroke begins a run.
pub fn sample_loop(strokes: [Stroke], wanted: SampleCount, most: SampleCount) -> List<Point>? {
  require strokes.size > 0

  claim (result is none) == (count_for(strokes, wanted) > most)
  claim if result is some(samples) { samples.size == count_for(strokes, wanted) }
  claim if result is some(samples) {
    is_evenly_spaced(samples, strokes, spans_for(strokes, wanted))
  }

  claim if result is some(samples) { stays_on(samples, strokes) }

  lengths = measure_runs(strokes)
  count = max(wanted, stretched_total(lengths, widest_step).ceil_div(widest_step))
  if count > most { return none }

  spans = stretch(strokes, choose_step(lengths, count))
  total = spans.sum(span => Int(span))
  prove spans == spans_for(strokes, wanted)
  prove total == spans_for(strokes, wanted).sum()
  prove count == count_for(strokes, wanted)

  var ruler = Ruler { whole: total / count, remainder: total % count, count }
  var samples = List<Point>()
  samples.reserve(count)
  for i, stroke in strokes {
    invariant ruler.start_after(samples.size) == spans[..i].sum() and ruler.has_made(samples.size)
    invariant samples.size == 0 or mark_at(samples.size - 1, count, total) < spans[..i].sum()
    invariant every k, sample in samples { is_at(sample, mark_at(k, count, total), strokes, spans) }

    spec made = samples.size
    ruler.mark(stroke, spans[i], edit samples)
    prove every k in made..samples.size {
      is_part_way(samples[k], strokes[i], mark_at(k, count, total) - spans[..i].sum(), spans[i])
    }
  }

  proof last_mark(samples.size, count, total)
  samples
}

// With the strokes laid end to end in their order, sample k is k equal shares of the way along
// them. So the beam goes through each stroke once, from its start to its end, and one more share
// after the last sample brings it round to the first.
pub spec fn is_evenly_spaced(samples: [Point], strokes: [Stroke], spans: [Int]) -> Bool {
  every k, sample in samples {
    is_at(sample, mark_at(k, samples.size, spans.sum()), strokes, spans)
  }
}

// How far along the loop sample k belongs, rounded down to a tick.
spec fn mark_at(k: Int, count: Int, total: Int) -> Int {
  if count > 0 { k * total / count } else { 0 }
}

// Whether the sample is this far along the strokes, when they're laid end to end.
spec fn is_at(sample: Point, distance: Int, strokes: [Stroke], spans: [Int]) -> Bool {
  spans.size == strokes.size and any i in 0..strokes.size {
    is_part_way(sample, strokes[i], distance - spans[..i].sum(), spans[i])
  }
}

// Whether the sample is within half a unit, on each axis, of the point that's `offset / span` of
// the way along the stroke.
spec fn is_part_way(sample: Point, stroke: Stroke, offset: Int, span: Int) -> Bool {
  (from, to) = (stroke.from, stroke.to)
  0 <= offset < span
    and -span <= 2 * ((sample.x - from.x) * span - (to.x - from.x) * offset) <= span
    and -span <= 2 * ((sample.y - from.y) * span - (to.y - from.y) * offset) <= span
}

pub spec fn stays_on(samples: [Point], strokes: [Stroke]) -> Bool {
  every sample in samples {
    any stroke in strokes { is_on(sample, stroke) }
  }
}

// A loop has the wanted number of samples, or else the fewest that are at most 512 units apart. The
// figure is written out, so that a slip in the code's can't change both.
pub spec fn count_for(strokes: [Stroke], wanted: SampleCount) -> Int {
  max(wanted, run_lengths(strokes).sum(length => max(length, 512 * 256)).ceil_div(512 * 256))
}

// How much of the loop each stroke takes up, in ticks.
pub spec fn spans_for(strokes: [Stroke], wanted: SampleCount) -> [Int] {
  range_list(0, strokes.size).map(i => span_of(strokes, i, step_for(strokes, wanted)))
}

spec fn span_of(strokes: [Stroke], i: Int, step: Int) -> Int {
  stroke = strokes.get(i) else return 0
  padding = if runs.is_last(strokes, i) { max(step - run_so_far(strokes, i), 0) } else { 0 }
  length_of(stroke) + padding
}

spec fn run_lengths(strokes: [Stroke]) -> [Int] { runs_within(strokes, strokes.size) }

// The lengths of the runs that end within the first `count` strokes.
spec fn runs_within(strokes: [Stroke], count: Int) -> [Int] {
  if count <= 0 { return [] }
  earlier = runs_within(strokes, count - 1)
  if runs.is_last(strokes, count - 1) {
    earlier + [run_so_far(strokes, count - 1)]
  } else {
    earlier
  }
}

// The distance from the start of stroke i's run to the end of that stroke.
spec fn run_so_far(strokes: [Stroke], i: Int) -> Int {
  run_before(strokes, i) + if strokes.get(i) is some(stroke) { Int(length_of(stroke)) } else { 0 }
}

// The same, to the start of that stroke.
spec fn run_before(strokes: [Stroke], i: Int) -> Int {
  claim result >= 0

  if not 0 < i <= strokes.size or runs.is_last(strokes, i - 1) { return 0 }
  run_before(strokes, i - 1) + length_of(strokes[i - 1])
}

spec fn step_for(strokes: [Stroke], wanted: SampleCount) -> Int {
  narrowest_step(run_lengths(strokes), count_for(strokes, wanted), 512 * 256)
}

// The plain version of `choose_step`, which tries every step from the limit down.
spec fn narrowest_step(lengths: [Int], count: Int, limit: Int) -> Int {
  claim 1 <= result <= max(limit, 1)

  if limit <= 1 { return 1 }
  if covers(lengths, count, limit - 1) { narrowest_step(lengths, count, limit - 1) } else { limit }
}

// Whether this many steps are enough for the runs, when each counts as at least one.
spec fn covers(lengths: [Int], count: Int, step: Int) -> Bool {
  lengths.sum(length => max(length, step)) <= count * step
}

// A step is the spacing, rounded up to a tick, and is at most 512 units.
pub proof fn spacing_is_fair(strokes: [Stroke], wanted: SampleCount) {
  require strokes.size > 0

  spec step = step_for(strokes, wanted)
  spec total = spans_for(strokes, wanted).sum()
  spec count = count_for(strokes, wanted)
  claim (step - 1) * count < total <= step * count and step <= 512 * 256

  // The loop is as long as its runs, each counted as at least a step, however they're cut up.
  claim total == run_lengths(strokes).sum(length => max(length, step))

  spec lengths = run_lengths(strokes)
  spans_add_up(strokes, step, strokes.size)
  narrowest_step_just_covers(lengths, count, 512 * 256)
  sum_le(lengths, length => max(length, step - 1), length => max(length, step))
  prove total > 0
}

// No stretch of the loop is brighter or dimmer than the rest by a whole sample.
pub proof fn light_is_shared_fairly(strokes: [Stroke], wanted: SampleCount, from: Int, to: Int) {
  spec total = spans_for(strokes, wanted).sum()

  require strokes.size > 0 and 0 <= from <= to <= total

  spec count = count_for(strokes, wanted)
  spec lit = marks_between(from, to, count, total)

  // Its share is `count * (to - from) / total`.
  claim (lit - 1) * total < count * (to - from) < (lit + 1) * total

  marks_match_share(from, to, count, total)
}

// A run takes up its true length, stroke by stroke, unless all of it is shorter than the spacing.
// Then it takes up a step. The spacing can be a little less than that, so a second sample may fit.
pub proof fn only_short_runs_stretch(strokes: [Stroke], wanted: SampleCount, start: Int, end: Int) {
  require runs.is_run(strokes, start, end)

  spec spans = spans_for(strokes, wanted)
  spec (total, count) = (spans.sum(), count_for(strokes, wanted))
  spec (from, to) = (spans[..start].sum(), spans[..end].sum())
  spec length = lengths_of(strokes)[start..end].sum()
  claim run_lengths(strokes).has(length)
  claim 0 <= from and to == from + max(length, step_for(strokes, wanted)) and to <= total
  claim if length * count >= total {
    every i in start..end { spans[i] == length_of(strokes[i]) }
  }

  claim if length * count < total { 1 <= marks_between(from, to, count, total) <= 2 }

  spec step = step_for(strokes, wanted)
  spacing_is_fair(strokes, wanted)
  run_adds_up(strokes, step, start, end)
  run_is_listed(strokes, end - 1, strokes.size)
  prove every i in 0..strokes.size { spans[i] >= 1 }
  prove to == from + spans[start..end].sum()
  prove 0 <= from and to <= total
  prove (length * count < total) == (length < step)
  marks_match_share(from, to, count, total)
}

// Nothing is left dark: each place on a run has a sample of that run within one step of it.
pub proof fn nothing_is_dark(
  strokes: [Stroke],
  wanted: SampleCount,
  start: Int,
  end: Int,
  place: Int,
) {
  spec spans = spans_for(strokes, wanted)

  require runs.is_run(strokes, start, end) and spans[..start].sum() <= place <= spans[..end].sum()

  spec step = step_for(strokes, wanted)
  spec from = max(place - step, spans[..start].sum())
  spec to = min(place + step, spans[..end].sum())
  claim marks_between(from, to, count_for(strokes, wanted), spans.sum()) >= 1

  spacing_is_fair(strokes, wanted)
  only_short_runs_stretch(strokes, wanted, start, end)
  marks_match_share(from, to, count_for(strokes, wanted), spans.sum())
}

spec fn lengths_of(strokes: [Stroke]) -> [Int] { strokes.map(stroke => Int(length_of(stroke))) }

// How many of a loop's samples belong in start..end, by `is_evenly_spaced`.
spec fn marks_between(start: Int, end: Int, count: Int, total: Int) -> Int {
  range_list(0, count).count(k => start <= mark_at(k, count, total) < end)
}

// Returns the first whole number of ticks that's above the exact length, so it's never 0.
fn length_of(stroke: Stroke) -> Ticks {
  spec dx = (stroke.to.x - stroke.from.x) * ticks_per_unit
  spec dy = (stroke.to.y - stroke.from.y) * ticks_per_unit
  claim (result - 1) * (result - 1) <= dx * dx + dy * dy < result * result

  (stroke.from.squared_distance(stroke.to) * ticks_per_unit * ticks_per_unit).isqrt() + 1
}

// Returns the length of each run, in ticks.
fn measure_runs(strokes: [Stroke]) -> List<Int> {
  claim result == run_lengths(strokes)

  var lengths = List<Int>(), so_far = 0
  for i, stroke in strokes {
    invariant lengths == runs_within(strokes, i) and so_far == run_before(strokes, i)

    so_far += length_of(stroke)
    if runs.ends_at(strokes, i) { lengths.push(replace(edit so_far, 0)) }
  }

  lengths
}

// Returns the loop's length, if each run counts as at least a step.
fn stretched_total(lengths: [Int], step: Ticks) -> Int { lengths.sum(length => max(length, step)) }

// Returns the narrowest step at which `count` samples go all the way round. Which runs are short
// depends on the step, and they in turn use up samples, so it's found by a binary search.
fn choose_step(lengths: [Int], count: SampleCount) -> Ticks {
  claim result == narrowest_step(lengths, count, widest_step)

  var too_narrow = 0, enough: Ticks = widest_step
  while enough - too_narrow > 1 {
    invariant 0 <= too_narrow < narrowest_step(lengths, count, widest_step) <= enough <= widest_step

    step = (too_narrow + enough) / 2
    proof wider_steps_cover(lengths, count, widest_step, step)
    if stretched_total(lengths, step) <= count * step { enough = step } else { too_narrow = step }
  }

  enough
}

// Returns how much of the loop each stroke takes up, if each run has to take at least a step.
fn stretch(strokes: [Stroke], step: Ticks) -> List<Ticks> {
  claim result == range_list(0, strokes.size).map(i => span_of(strokes, i, step))

  var spans = List<Ticks>(), so_far = 0
  for i, stroke in strokes {
    invariant spans.size == i and so_far == run_before(strokes, i)

    length = length_of(stroke)
    if runs.ends_at(strokes, i) {
      spans.push(max(length, step - so_far))
      so_far = 0
    } else {
      spans.push(length)
      so_far += length
    }
  }

  spans
}

// Marks off steps of `whole + remainder / count` ticks. It carries the fraction, as Bresenham's
// algorithm does, so `count` steps come to exactly the loop's length, and the step from the last
// sample to the next loop's first is like any other.
type Ruler {
  whole: Size,
  remainder: Size,
  count: SampleCount,
  carry: Size = 0,
  offset: Size = 0,  // from the start of the current stroke to the next mark
} where carry < count and remainder < count

spec fn Ruler.total(self) -> Int { @whole * @count + @remainder }

// Whether the carry is what's left over after this many marks.
spec fn Ruler.has_made(self, marks: Int) -> Bool {
  mark_at(marks, @count, @total()) * @count + @carry == marks * @total()
}

// How far along the loop the current stroke starts, given how many marks have been made.
spec fn Ruler.start_after(self, marks: Int) -> Int { mark_at(marks, @count, @total()) - @offset }

// Adds the samples that fall on a stroke, if any, and moves on to the next one.
fn Ruler.mark(edit self, stroke: Stroke, span: Ticks, edit samples: List<Point>) {
  proved require @has_made(samples.size)

  spec start = (old self).start_after(old samples.size)
  claim @count == old @count and @total() == old @total()
  claim @has_made(samples.size) and @start_after(samples.size) == start + span
  claim samples.size >= old samples.size and samples[..old samples.size] == old samples
  claim every i in old samples.size..samples.size { is_on(samples[i], stroke) }
  claim every k in old samples.size..samples.size {
    is_part_way(samples[k], stroke, mark_at(k, @count, @total()) - start, span)
  }

  while @offset < span {
    invariant @has_made(samples.size) and @start_after(samples.size) == start

    proof next_mark(self, samples.size)
    samples.push(point_along(stroke, @offset, span))
    carried = @carry + @remainder
    @offset += if carried < @count { @whole } else { @whole + 1 }
    @carry = if carried < @count { carried } else { carried - @count }
  }

  @offset -= span
}

// Returns the sample that's nearest to the point `offset / span` of the way along a stroke.
fn point_along(stroke: Stroke, offset: Size, span: Ticks) -> Point {
  require offset < span

  claim is_on(result, stroke) and is_part_way(result, stroke, offset, span)

  (from, to) = (stroke.from, stroke.to)
  (x, y) = (between(from.x, to.x, offset, span), between(from.y, to.y, offset, span))
  proof rounding_stays_near(
    Int(x) - from.x,
    Int(y) - from.y,
    Int(to.x) - from.x,
    Int(to.y) - from.y,
    offset,
    span,
  )
  Point { x, y }
}

// If (x, y) is a rounded point of the line through (dx, dy), their cross product is small.
proof fn rounding_stays_near(x: Int, y: Int, dx: Int, dy: Int, offset: Int, span: Int) {
  require span > 0
  require -span <= 2 * (x * span - dx * offset) <= span
  require -span <= 2 * (y * span - dy * offset) <= span

  claim 2 * max(x * dy - y * dx, -(x * dy - y * dx)) <= max(dx, -dx) + max(dy, -dy)
}

fn between(from: i16, to: i16, offset: Size, span: Ticks) -> i16 {
  require offset < span

  claim min(from, to) <= result <= max(from, to)
  claim -span <= 2 * ((Int(result) - from) * span - (Int(to) - from) * offset) <= span

  i16(from + (2 * (Int(to) - from) * offset + span).floor_div(2 * span))
}
