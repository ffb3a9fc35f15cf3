import vectors { vec2 }

data Place { x: i16, y: i16 }

fn Place.vector(self) -> Vector { vec2(F64(@x), F64(@y)) }

fn distance_to(point: Vector, path: [Vector]) -> F64 {
  var least = F64.infinity()
  for i in 1..path.size {
    (offset, stroke) = (point - path[i - 1], path[i] - path[i - 1])
    part = (offset.dot(stroke) / max(stroke.length_squared(), 1e-30)).clamp(0.0, 1.0)
    least = min(least, (offset - stroke.scale(part)).length())
  }

  least
}

// `fine` has many points of the curve, which were worked out another way.
fn expect_to_follow(curve: Curve, fine: [Vector]) {
  path = [fine[0]] + curve.flattened(40.0) + [fine[fine.size - 1]]
  expect fine.all(point => distance_to(point, path) <= 40.001)
  expect path.all(point => distance_to(point, fine) <= 2.0)
  for i in 1..path.size {
    expect distance_to(path[i - 1].mix(path[i], 0.5), fine) <= 42.0
  }

  extremes = [fine[0], fine[fine.size - 1]] + curve.extremes()
  expect extremes.all(point => distance_to(point, path) <= 0.001)
  for way in [vec2(1.0, 0.0), vec2(-1.0, 0.0), vec2(0.0, 1.0), vec2(0.0, -1.0)] {
    furthest = extremes.map(point => point.dot(way)).max() else panic("it has two ends")
    expect fine.all(point => point.dot(way) <= furthest + 0.001)
    expect furthest <= curve.reach() + 0.001
  }
}

// De Casteljau's construction.
fn bezier(controls: [Vector]) -> List<Vector> {
  List.filled_by(301, i => {
    var row = [vec2(0.0, 0.0)] + controls
    while row.size > 1 {
      row = List.filled_by(row.size - 1, k => row[k].mix(row[k + 1], F64(i) / 300.0))
    }

    row[0]
  })
}

test "strokes follow a Bézier curve, and fill its box" (a: Place, b: Place, c: Place) {
  (first, second, end) = (a.vector(), b.vector(), c.vector())
  expect_to_follow(:cubic(first, second, end), bezier([first, second, end]))
  expect_to_follow(Curve.quadratic(first, end), bezier([first, end]))
}

test "strokes follow a loop, a cusp, an S and a curve that doubles back" {
  (a, b, c) = each(
    (vec2(3.0, 3.0), vec2(-3.0, 3.0), vec2(0.0, 0.0)),
    (vec2(3.0, 3.0), vec2(0.0, 3.0), vec2(3.0, 0.0)),
    (vec2(2.0, 1.0), vec2(1.0, 2.0), vec2(3.0, 3.0)),
    (vec2(5.0, 5.0), vec2(-4.0, -4.0), vec2(1.0, 1.0)),
  )
  (first, second, end) = (a.scale(9000.0), b.scale(9000.0), c.scale(9000.0))
  expect_to_follow(:cubic(first, second, end), bezier([first, second, end]))
}

test "a curve that's straight is one stroke" {
  end = vec2(60_000.0, 20_000.0)
  curve = Curve.cubic(end.scale(each(0.0, 0.1)), end.scale(each(0.5, 1.0)), end)
  expect curve.flattened(4.0).is_empty()
}

test "strokes follow an arc, and fill its box" (a: Place, b: Place, part: u8) {
  (radial, tangent, angle) = (a.vector(), b.vector(), tau * F64(Int(part) + 1) / 256.0)
  fine = List.filled_by(401, i => {
    time = angle * F64(i) / 400.0
    radial.scale(time.cos()) + tangent.scale(time.sin()) - radial
  })

  expect_to_follow(:arc(radial, tangent, angle), fine)
}
