// Works out a path's arc, which SVG gives by its ends and not by its center.
import vectors { vec2 }
import ./curve { Curve }
import ./rounding
import ./transform { Matrix, Vector }

pub data Arc {
  radii: Vector,
  tilt: F64,           // in radians
  is_large: Bool,      // whether it's the longer way round
  is_clockwise: Bool,  // as it looks with y going down
}

// Without both, it's a straight line.
pub fn Arc.has_radii(self) -> Bool { @radii.x > 0.0 and @radii.y > 0.0 }

// Returns the curve that ends at this offset from its start. Radii that are too small to reach
// grow until they do. The center is never worked out, since a huge ellipse's would be imprecise.
pub fn Arc.curve_to(self, end: Vector) -> Curve {
  require @has_radii()

  // The work is done where the ellipse is a circle, as large as its longer radius.
  longer = @radii.max_abs_component()
  shape = @radii.map(radius => radius / longer)
  chord = Matrix.rotation(-@tilt).apply(end).over(shape)
  length = chord.x.hypot(chord.y)
  radius = max(longer, length / 2.0)

  // The arc leaves its chord at half of the angle that it turns through.
  sin = length / 2.0 / radius
  cos = (1.0 - sin * sin).sqrt() * if @is_large { -1.0 } else { 1.0 }
  way = if @is_clockwise { 1.0 } else { -1.0 }
  tangent = chord.map(part => part / length).rotate(vec2(cos, -way * sin))
  Curve.arc(tangent.perpendicular().scale(-way), tangent, 2.0 * sin.atan2(cos))
    .transformed(Matrix.scale(shape.x * radius, shape.y * radius))
    .transformed(Matrix.rotation(@tilt))
}

// Returns how far the curve can move if its end is wrong by `end_error`. That's much further for
// half an ellipse, or for nearly a whole one, so this tries it.
pub fn Arc.error_for(self, end: Vector, end_error: F64) -> F64 {
  require @has_radii()

  curve = @curve_to(end)
  nudge = end_error + rounding.error(end.max_abs_component())
  var error = 0.0
  for way in [vec2(nudge, 0.0), vec2(-nudge, 0.0), vec2(0.0, nudge), vec2(0.0, -nudge)] {
    error = max(error, (@curve_to(end + way).middle() - curve.middle()).max_abs_component())
  }

  // The curve is worked out from ratios, and the least of them may be too small for a float.
  least = min(min(@radii.x, @radii.y), end.max_abs_component()) / @radii.max_abs_component()
  error + (rounding.error(@tilt) + rounding.error(least) / least) * curve.reach()
}

// Whether it's nearly a whole ellipse, with ends that match on one axis, and so close on the other
// that `end_error` could swing it about. A millionth of its size is well under a unit of a drawing.
pub fn Arc.needs_exact_end(self, end: Vector, end_error: F64) -> Bool {
  is_nearly_whole = @is_large and end.max_abs_component() < min(@radii.x, @radii.y)
  @has_radii()
    and is_nearly_whole
    and (end.x == 0.0 or end.y == 0.0)
    and not (@error_for(end, end_error) <= 1e-6 * @radii.max_abs_component())
}
