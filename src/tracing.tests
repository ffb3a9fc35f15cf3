import vectors { vec2 }

fn open(points: [(F64, F64)]) -> Outline {
  Outline.through(points.map(((x, y)) => vec2(x, y)), false) else panic("it has two points")
}

fn closed(points: [(F64, F64)]) -> Outline { Outline { ..open(points), is_closed: true } }

fn printed(outlines: [Outline]) -> Text { drawing.format(to_paths(outlines)) }

test "the longer side fills the drawing, which is centered and the same way up" {
  expect printed([open([(10.0, 10.0), (14.0, 11.0)])]) == "-32000,8000 32000,-8000\n"
  expect printed([open([(7.0, -3.0), (7.0, 0.0)])]) == "0,32000 0,-32000\n"
  expect printed([open([(0.0, 0.0), (3.0, 1.0)])]) == "-32000,10667 32000,-10667\n"
}

test "a picture may be of any size" {
  size = each(1e-300, 1e-9, 1e9, 1e300)
  expect printed([open([(0.0, 0.0), (size, size / 2.0)])]) == "-32000,16000 32000,-16000\n"
}

test "a closed outline ends with its first point, and no point comes twice in a row" {
  corners = [(0.0, 0.0), (2.0, 0.0), (2.0, 0.000001), (2.0, 2.0), (0.0, 0.0)]
  expect printed([closed(corners[..each(4, 5)])])
    == "-32000,32000 32000,32000 32000,-32000 -32000,32000\n"
}

test "an outline that shrinks to one point is a dot" {
  expect printed([open([(0.0, 0.0), (0.0, 0.0)]), closed([(1.0, 0.0), (1.0, 0.000001)])])
    == "-32000,0 -31999,0\n32000,0 32001,0\n"
}

test "a picture with no size, or too much, is refused" {
  expect to_paths([]) fails :empty
  expect to_paths([open([(5.0, 5.0), (5.0, 5.0)])]) fails :one_point
  expect to_paths([open([(-1e308, 0.0), (each(1e308, F64.nan()), 0.0)])]) fails :too_large
}
