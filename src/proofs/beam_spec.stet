// What a loop should be, in the terms that beam.stet's claims use, and what follows from that.
// These are kept apart from the code that they check, so that one slip can't change both.
part of beam

// With the strokes laid end to end in their order, sample k is k equal shares of the way along
// them. So the beam goes through each stroke once, from its start to its end, and one more share
// after the last sample brings it round to the first.
pub spec fn is_evenly_spaced(samples: [Point], strokes: [Stroke], spans: [Int]) -> Bool {
  every k, sample in samples {
    is_at(sample, mark_at(k, samples.size, spans.sum()), strokes, spans)
  }
}

// How far along the loop sample k belongs, rounded down to a tick.
spec fn mark_at(k: Int, count: Int, total: Int) -> Int {
  if count > 0 { k * total / count } else { 0 }
}

// Whether the sample is this far along the strokes, when they're laid end to end.
spec fn is_at(sample: Point, distance: Int, strokes: [Stroke], spans: [Int]) -> Bool {
  spans.size == strokes.size and any i in 0..strokes.size {
    is_part_way(sample, strokes[i], distance - spans[..i].sum(), spans[i])
  }
}

// Whether the sample is within half a unit, on each axis, of the point that's `offset / span` of
// the way along the stroke.
spec fn is_part_way(sample: Point, stroke: Stroke, offset: Int, span: Int) -> Bool {
  (from, to) = (stroke.from, stroke.to)
  0 <= offset < span
    and -span <= 2 * ((sample.x - from.x) * span - (to.x - from.x) * offset) <= span
    and -span <= 2 * ((sample.y - from.y) * span - (to.y - from.y) * offset) <= span
}

pub spec fn stays_on(samples: [Point], strokes: [Stroke]) -> Bool {
  every sample in samples {
    any stroke in strokes { is_on(sample, stroke) }
  }
}

// A loop has the wanted number of samples, or else the fewest that are at most 512 units apart. The
// figure is written out, so that a slip in the code's can't change both.
pub spec fn count_for(strokes: [Stroke], wanted: SampleCount) -> Int {
  max(wanted, run_lengths(strokes).sum(length => max(length, 512 * 256)).ceil_div(512 * 256))
}

// How much of the loop each stroke takes up, in ticks.
pub spec fn spans_for(strokes: [Stroke], wanted: SampleCount) -> [Int] {
  range_list(0, strokes.size).map(i => span_of(strokes, i, step_for(strokes, wanted)))
}

spec fn span_of(strokes: [Stroke], i: Int, step: Int) -> Int {
  stroke = strokes.get(i) else return 0
  padding = if runs.is_last(strokes, i) { max(step - run_so_far(strokes, i), 0) } else { 0 }
  length_of(stroke) + padding
}

spec fn run_lengths(strokes: [Stroke]) -> [Int] { runs_within(strokes, strokes.size) }

// The lengths of the runs that end within the first `count` strokes.
spec fn runs_within(strokes: [Stroke], count: Int) -> [Int] {
  if count <= 0 { return [] }
  earlier = runs_within(strokes, count - 1)
  if runs.is_last(strokes, count - 1) {
    earlier + [run_so_far(strokes, count - 1)]
  } else {
    earlier
  }
}

// The distance from the start of stroke i's run to the end of that stroke.
spec fn run_so_far(strokes: [Stroke], i: Int) -> Int {
  run_before(strokes, i) + if strokes.get(i) is some(stroke) { Int(length_of(stroke)) } else { 0 }
}

// The same, to the start of that stroke.
spec fn run_before(strokes: [Stroke], i: Int) -> Int {
  claim result >= 0

  if not 0 < i <= strokes.size or runs.is_last(strokes, i - 1) { return 0 }
  run_before(strokes, i - 1) + length_of(strokes[i - 1])
}

spec fn step_for(strokes: [Stroke], wanted: SampleCount) -> Int {
  narrowest_step(run_lengths(strokes), count_for(strokes, wanted), 512 * 256)
}

// The plain version of `choose_step`, which tries every step from the limit down.
spec fn narrowest_step(lengths: [Int], count: Int, limit: Int) -> Int {
  claim 1 <= result <= max(limit, 1)

  if limit <= 1 { return 1 }
  if covers(lengths, count, limit - 1) { narrowest_step(lengths, count, limit - 1) } else { limit }
}

// Whether this many steps are enough for the runs, when each counts as at least one.
spec fn covers(lengths: [Int], count: Int, step: Int) -> Bool {
  lengths.sum(length => max(length, step)) <= count * step
}

// A step is the spacing, rounded up to a tick, and is at most 512 units.
pub proof fn spacing_is_fair(strokes: [Stroke], wanted: SampleCount) {
  require strokes.size > 0

  spec step = step_for(strokes, wanted)
  spec total = spans_for(strokes, wanted).sum()
  spec count = count_for(strokes, wanted)
  claim (step - 1) * count < total <= step * count and step <= 512 * 256

  // The loop is as long as its runs, each counted as at least a step, however they're cut up.
  claim total == run_lengths(strokes).sum(length => max(length, step))

  spec lengths = run_lengths(strokes)
  spans_add_up(strokes, step, strokes.size)
  narrowest_step_just_covers(lengths, count, 512 * 256)
  sum_le(lengths, length => max(length, step - 1), length => max(length, step))
  prove total > 0
}

// No stretch of the loop is brighter or dimmer than the rest by a whole sample.
pub proof fn light_is_shared_fairly(strokes: [Stroke], wanted: SampleCount, from: Int, to: Int) {
  spec total = spans_for(strokes, wanted).sum()

  require strokes.size > 0 and 0 <= from <= to <= total

  spec count = count_for(strokes, wanted)
  spec lit = marks_between(from, to, count, total)

  // Its share is `count * (to - from) / total`.
  claim (lit - 1) * total < count * (to - from) < (lit + 1) * total

  marks_match_share(from, to, count, total)
}

// A run takes up its true length, stroke by stroke, unless all of it is shorter than the spacing.
// Then it takes up a step. The spacing can be a little less than that, so a second sample may fit.
pub proof fn only_short_runs_stretch(strokes: [Stroke], wanted: SampleCount, start: Int, end: Int) {
  require runs.is_run(strokes, start, end)

  spec spans = spans_for(strokes, wanted)
  spec (total, count) = (spans.sum(), count_for(strokes, wanted))
  spec (from, to) = (spans[..start].sum(), spans[..end].sum())
  spec length = lengths_of(strokes)[start..end].sum()
  claim run_lengths(strokes).has(length)
  claim 0 <= from and to == from + max(length, step_for(strokes, wanted)) and to <= total
  claim if length * count >= total {
    every i in start..end { spans[i] == length_of(strokes[i]) }
  }

  claim if length * count < total { 1 <= marks_between(from, to, count, total) <= 2 }

  spec step = step_for(strokes, wanted)
  spacing_is_fair(strokes, wanted)
  run_adds_up(strokes, step, start, end)
  run_is_listed(strokes, end - 1, strokes.size)
  prove every i in 0..strokes.size { spans[i] >= 1 }
  prove to == from + spans[start..end].sum()
  prove 0 <= from and to <= total
  prove (length * count < total) == (length < step)
  marks_match_share(from, to, count, total)
}

// Nothing is left dark: each place on a run has a sample of that run within one step of it.
pub proof fn nothing_is_dark(
  strokes: [Stroke],
  wanted: SampleCount,
  start: Int,
  end: Int,
  place: Int,
) {
  spec spans = spans_for(strokes, wanted)

  require runs.is_run(strokes, start, end) and spans[..start].sum() <= place <= spans[..end].sum()

  spec step = step_for(strokes, wanted)
  spec from = max(place - step, spans[..start].sum())
  spec to = min(place + step, spans[..end].sum())
  claim marks_between(from, to, count_for(strokes, wanted), spans.sum()) >= 1

  spacing_is_fair(strokes, wanted)
  only_short_runs_stretch(strokes, wanted, start, end)
  marks_match_share(from, to, count_for(strokes, wanted), spans.sum())
}

spec fn lengths_of(strokes: [Stroke]) -> [Int] { strokes.map(stroke => Int(length_of(stroke))) }

// How many of a loop's samples belong in start..end, by `is_evenly_spaced`.
spec fn marks_between(start: Int, end: Int, count: Int, total: Int) -> Int {
  range_list(0, count).count(k => start <= mark_at(k, count, total) < end)
}
