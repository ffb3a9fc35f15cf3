// The lemmas behind beam.stet's claims.
part of beam

// The ruler's additions keep up with the division in `mark_at`.
proof fn next_mark(ruler: Ruler, marks: Int) {
  require marks >= 0 and ruler.has_made(marks)

  spec (count, total) = (ruler.count, ruler.total())
  claim mark_at(marks + 1, count, total)
    == mark_at(marks, count, total) + ruler.whole + Int(ruler.carry + ruler.remainder >= count)
}

// The first mark that's past the end of the strokes is the next loop's first.
proof fn last_mark(marks: Int, count: Int, total: Int) {
  require marks >= 0 and count > 0 and total > 0
  require mark_at(marks, count, total) >= total
  require marks == 0 or mark_at(marks - 1, count, total) < total

  claim marks == count
}

proof fn marks_match_share(start: Int, end: Int, count: Int, total: Int) {
  require 0 <= start <= end <= total and total > 0 and count > 0

  spec marks = marks_between(start, end, count, total)
  claim (marks - 1) * total < count * (end - start) < (marks + 1) * total

  spec first = (start * count).ceil_div(total)
  spec last = (end * count).ceil_div(total)
  prove 0 <= first <= last <= count
  prove every k in 0..count {
    (start <= mark_at(k, count, total) < end) == (first <= k < last)
  }

  count_in_range(first, last, count)
  prove marks == last - first
}

proof fn count_in_range(first: Int, last: Int, count: Int) {
  require 0 <= first <= last and count >= 0

  claim range_list(0, count).count(k => first <= k < last) == min(last, count) - min(first, count)
}
