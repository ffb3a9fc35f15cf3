import ./helpers { Spread, point, scribble, stroke }

fn traced(line: Stroke, index: Size) -> Leg { Leg { line, stroke: index } }
fn jump(line: Stroke) -> Leg { Leg { line, stroke: none } }

test "a single stroke is traced one way, with a jump for the other" {
  expect plan(drawing.parse("0,0 5,0")).legs
    == [jump(stroke(0, 0, 5, 0)), traced(stroke(5, 0, 0, 0), 0)]
}

test "a figure of eight needs no jump" {
  legs = plan(drawing.parse("0,0 1,1 0,2 0,0\n1,1 2,0 2,2 1,1")).legs
  expect legs.size == 6 and legs.all(leg => leg.stroke is not none)
}

test "the check refuses a route that's open, broken, incomplete, repeated or off the drawing" {
  (out, back) = (stroke(0, 0, 5, 0), stroke(5, 0, 0, 0))
  (astray, home) = (stroke(0, 0, 5, 1), stroke(5, 1, 0, 0))
  expect is_tour([traced(out, 0), jump(back)], [out])
  expect not is_tour([], [out])
  expect not is_tour([traced(out, 0)], [out])
  expect not is_tour([traced(out, 0), jump(home)], [out])
  expect not is_tour([jump(out), jump(back)], [out])
  expect not is_tour([traced(out, 0), traced(back, 0)], [out])
  expect not is_tour([traced(out, 0), traced(back, 1)], [out])
  expect not is_tour([traced(astray, 0), jump(home)], [out])
}

// `plan` panics unless it finds a tour, so these show that it doesn't give up.
test "every drawing on five points has a tour" {
  corners = [point(0, 0), point(1, 0), point(2, 0), point(0, 3), point(2, 3)]
  var pairs = List<drawing.Polyline>()
  for i, corner in corners {
    for other in corners[..i] { pairs.push([corner, other]) }
  }

  for chosen in 1..1 << pairs.size {
    var paths = List<drawing.Polyline>()
    for i, pair in pairs {
      if (chosen >> i) & 1 == 1 { paths.push(pair) }
    }

    legs = plan(Drawing.of(paths) else panic("a pair was chosen")).legs
    expect legs.count(leg => leg.stroke is not none) == paths.size
  }
}

test "any scribble has a tour" (seed: Int, count: u8, spread: Spread) {
  scribbled = scribble(seed, count, spread)
  lit = plan(scribbled).traced_strokes()
  expect lit.size == scribbled.strokes.size
  for line in scribbled.strokes { expect lit.has(line) or lit.has(line.reversed()) }
}
