import ./helpers { stroke }

test "a loop that begins in the middle of a run is turned to begin after a jump" {
  (first_half, second_half, dot) = (stroke(0, 0, 5, 0), stroke(5, 0, 9, 0), stroke(0, 7, 1, 7))
  expect made_whole([second_half, dot, first_half]) == [dot, first_half, second_half]
  expect made_whole([second_half, first_half]) == [first_half, second_half]
}

test "a loop that begins after a jump, or has none, is left as it is" {
  dots = [stroke(0, 0, 1, 0), stroke(0, 7, 1, 7)]
  triangle = [stroke(0, 0, 5, 0), stroke(5, 0, 0, 5), stroke(0, 5, 0, 0)]
  expect made_whole(dots) == dots and made_whole(triangle) == triangle
}
