// The lemmas behind beam.stet's claims.
part of beam

// This is why a binary search finds the widest step.
proof fn narrower_steps_are_allowed(lengths: [Int], limit: Int, step: Int) {
  require 1 < step <= limit

  claim is_allowed(lengths, step) == (step <= widest_allowed(lengths, limit))

  sum_le(lengths, length => max(step - length, 0), length => max(limit - length, 0))
  if step < limit { narrower_steps_are_allowed(lengths, limit - 1, step) }
}

proof fn stretching_adds_padding(lengths: [Int], step: Int) {
  claim lengths.map(length => max(length, step)).sum()
    == lengths.sum() + lengths.sum(length => max(step - length, 0))
}
