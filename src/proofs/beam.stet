// The lemmas behind beam.stet's claims.
part of beam

// This is why a binary search finds the widest step.
proof fn narrower_steps_are_allowed(lengths: [Int], limit: Int, step: Int) {
  require 1 < step <= limit

  claim is_allowed(lengths, step) == (step <= widest_allowed(lengths, limit))

  sum_le(lengths, length => max(step - length, 0), length => max(limit - length, 0))
  if step < limit { narrower_steps_are_allowed(lengths, limit - 1, step) }
}

proof fn stretching_adds_padding(lengths: [Int], step: Int) {
  claim lengths.map(length => max(length, step)).sum()
    == lengths.sum() + lengths.sum(length => max(step - length, 0))
}

// The ruler's additions keep up with the division in `mark_at`.
proof fn next_mark(ruler: Ruler, marks: Int) {
  require marks >= 0 and ruler.has_made(marks)

  spec (count, total) = (ruler.count, ruler.total())
  claim mark_at(marks + 1, count, total)
    == mark_at(marks, count, total) + ruler.whole + Int(ruler.carry + ruler.remainder >= count)
}

// The first mark that's past the end of the strokes is the next loop's first.
proof fn last_mark(marks: Int, count: Int, total: Int) {
  require marks >= 0 and count > 0 and total > 0
  require mark_at(marks, count, total) >= total
  require marks == 0 or mark_at(marks - 1, count, total) < total

  claim marks == count
}
