// The lemmas behind the claims in beam.stet and beam_spec.stet.
part of beam

// This is why a binary search finds the narrowest step.
proof fn wider_steps_cover(lengths: [Int], count: Int, limit: Int, step: Int) {
  require 1 <= step < limit

  claim covers(lengths, count, step) == (step >= narrowest_step(lengths, count, limit))

  if step < limit - 1 {
    wider_steps_cover(lengths, count, limit - 1, step)
    if covers(lengths, count, step) { still_covers(lengths, count, step, limit - 1) }
  }
}

proof fn still_covers(lengths: [Int], count: Int, step: Int, wider: Int) {
  require 1 <= step <= wider and covers(lengths, count, step)

  claim covers(lengths, count, wider)

  stretching_is_bounded(lengths, step, wider)
}

proof fn stretching_is_bounded(lengths: [Int], step: Int, wider: Int) {
  require step <= wider

  spec total = lengths.sum(length => max(length, step))
  claim total >= lengths.size * step
  claim lengths.sum(length => max(length, wider)) <= total + lengths.size * (wider - step)
}

proof fn narrowest_step_just_covers(lengths: [Int], count: Int, limit: Int) {
  require limit >= 1 and covers(lengths, count, limit)

  spec step = narrowest_step(lengths, count, limit)
  claim covers(lengths, count, step) and (step == 1 or not covers(lengths, count, step - 1))
}

proof fn spans_add_up(strokes: [Stroke], step: Int, count: Int) {
  require 0 <= count <= strokes.size

  claim range_list(0, count).sum(i => span_of(strokes, i, step))
    == runs_within(strokes, count).sum(length => max(length, step)) + run_before(strokes, count)

  if count > 0 { spans_add_up(strokes, step, count - 1) }
}

proof fn run_adds_up(strokes: [Stroke], step: Int, start: Int, end: Int) {
  require runs.is_run(strokes, start, end)

  spec spans = range_list(0, strokes.size).map(i => span_of(strokes, i, step))
  spec length = lengths_of(strokes)[start..end].sum()
  claim run_so_far(strokes, end - 1) == length and spans[start..end].sum() == max(length, step)

  start_of_run_adds_up(strokes, step, start, end - 1)
}

proof fn start_of_run_adds_up(strokes: [Stroke], step: Int, start: Int, end: Int) {
  require 0 <= start <= end < strokes.size and run_before(strokes, start) == 0
  require every i in start..end { not runs.is_last(strokes, i) }

  spec spans = range_list(0, strokes.size).map(i => span_of(strokes, i, step))
  claim run_before(strokes, end) == lengths_of(strokes)[start..end].sum()
  claim run_before(strokes, end) == spans[start..end].sum()

  if start < end { start_of_run_adds_up(strokes, step, start, end - 1) }
}

proof fn run_is_listed(strokes: [Stroke], last: Int, count: Int) {
  require 0 <= last < count and runs.is_last(strokes, last)

  claim runs_within(strokes, count).has(run_so_far(strokes, last))

  if last < count - 1 { run_is_listed(strokes, last, count - 1) }
}

spec fn Ruler.total(self) -> Int { @whole * @count + @remainder }

// Whether the carry is what's left over after this many marks.
spec fn Ruler.has_made(self, marks: Int) -> Bool {
  mark_at(marks, @count, @total()) * @count + @carry == marks * @total()
}

// How far along the loop the current stroke starts, given how many marks have been made.
spec fn Ruler.start_after(self, marks: Int) -> Int { mark_at(marks, @count, @total()) - @offset }

// The ruler's additions keep up with the division in `mark_at`.
proof fn next_mark(ruler: Ruler, marks: Int) {
  require marks >= 0 and ruler.has_made(marks)

  spec (count, total) = (ruler.count, ruler.total())
  claim mark_at(marks + 1, count, total)
    == mark_at(marks, count, total) + ruler.whole + Int(ruler.carry + ruler.remainder >= count)
}

// The first mark that's past the end of the strokes is the next loop's first.
proof fn last_mark(marks: Int, count: Int, total: Int) {
  require marks >= 0 and count > 0 and total > 0
  require mark_at(marks, count, total) >= total
  require marks == 0 or mark_at(marks - 1, count, total) < total

  claim marks == count
}

proof fn marks_match_share(start: Int, end: Int, count: Int, total: Int) {
  require 0 <= start <= end <= total and total > 0 and count > 0

  spec marks = marks_between(start, end, count, total)
  claim (marks - 1) * total < count * (end - start) < (marks + 1) * total

  spec first = (start * count).ceil_div(total)
  spec last = (end * count).ceil_div(total)
  prove 0 <= first <= last <= count
  prove every k in 0..count {
    (start <= mark_at(k, count, total) < end) == (first <= k < last)
  }

  count_in_range(first, last, count)
  prove marks == last - first
}

proof fn count_in_range(first: Int, last: Int, count: Int) {
  require 0 <= first <= last and count >= 0

  claim range_list(0, count).count(k => first <= k < last) == min(last, count) - min(first, count)
}

// If (x, y) is a rounded point of the line through (dx, dy), their cross product is small.
proof fn rounding_stays_near(x: Int, y: Int, dx: Int, dy: Int, offset: Int, span: Int) {
  require span > 0
  require -span <= 2 * (x * span - dx * offset) <= span
  require -span <= 2 * (y * span - dy * offset) <= span

  claim 2 * max(x * dy - y * dx, -(x * dy - y * dx)) <= max(dx, -dx) + max(dy, -dy)
}
