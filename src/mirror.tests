import ./helpers { point }

fn flipped(flip: Flip, samples: [Point]) -> List<Point> {
  var mirrored = copy samples
  apply(flip, edit mirrored)
  mirrored
}

test "a flipped channel's sign is turned round, and the other is untouched" {
  plain = [point(12_000, 0), point(-7, 32_767), point(0, -32_767)]
  expect flipped(:x, plain) == [point(-12_000, 0), point(7, 32_767), point(0, -32_767)]
  expect flipped(:y, plain) == [point(12_000, 0), point(-7, -32_767), point(0, 32_767)]
  expect flipped(:both, plain) == [point(-12_000, 0), point(7, -32_767), point(0, 32_767)]
}

test "a channel that has -32768 keeps its shape and size, one unit lower" {
  plain = [point(0, -32_768), point(32_767, -32_767), point(-32_768, 5)]
  expect flipped(:x, plain) == [point(-1, -32_768), point(-32_768, -32_767), point(32_767, 5)]
  expect flipped(:y, plain) == [point(0, 32_767), point(32_767, 32_766), point(-32_768, -6)]
}

test "-32768 in one channel doesn't move the other" {
  expect flipped(:both, [point(-32_768, 7)]) == [point(32_767, -7)]
  expect flipped(:both, [point(7, -32_768)]) == [point(-7, 32_767)]
}
