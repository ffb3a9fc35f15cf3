// Works out a path's arc, which SVG gives by its ends and not by its center. Its *chord* is its
// end's offset from its start.
import vectors { vec2 }
import ./curve { Curve }
import ./geometry { Vector }
import ./rounding
import ./transform { Matrix }

const zero: Vector = vec2(0.0, 0.0)

pub data Arc {
  radii: Vector,
  tilt: F64,           // in radians
  is_large: Bool,      // whether it's the longer way round
  is_clockwise: Bool,  // as it looks with y going down
}

// What a path knows of an arc's chord.
pub data Chord {
  rounded: Vector,  // by the floats that the rest of the path is drawn from
  error: F64,       // how wrong that may be
  exact: Vector?,   // by the decimals as written, which only an absolute end needs
}

pub type Drawn = nothing | line | curve(Curve, error: F64)

// Decides whether the arc is drawn, and from which chord.
pub fn Arc.drawn_over(self, chord: Chord) -> Drawn {
  // SVG leaves out an arc that ends where it starts. Floats can miss that, as .1 + .2 isn't .3.
  if chord.exact == zero { return :nothing }

  if chord.exact is some(exact) {
    error = max(chord.error, (exact - chord.rounded).max_abs_component())
    if @needs_exact_chord(exact, error) { return :curve(@curve_to(exact), @error_for(exact, 0.0)) }
  }

  // Any other arc is drawn from the floats. Ends that differ as written can still round to one
  // point, which gives it no direction.
  if chord.rounded == zero { return :nothing }
  if not @has_radii() { return :line }
  :curve(@curve_to(chord.rounded), @error_for(chord.rounded, chord.error))
}

fn Arc.has_radii(self) -> Bool { @radii.x > 0.0 and @radii.y > 0.0 }

// Radii that are too small to span the chord grow until they do. The center is never worked out,
// since a huge ellipse's would be imprecise.
fn Arc.curve_to(self, chord: Vector) -> Curve {
  require @has_radii()

  // The work is done where the ellipse is a circle, as large as its longer radius.
  longer = @radii.max_abs_component()
  shape = @radii.map(radius => radius / longer)
  circle_chord = Matrix.rotation(-@tilt).apply(chord).over(shape)
  length = circle_chord.x.hypot(circle_chord.y)
  radius = max(longer, length / 2.0)

  // The arc leaves its chord at half of the angle that it turns through.
  sin = length / 2.0 / radius
  cos = (1.0 - sin * sin).sqrt() * if @is_large { -1.0 } else { 1.0 }
  way = if @is_clockwise { 1.0 } else { -1.0 }
  tangent = circle_chord.map(part => part / length).rotate(vec2(cos, -way * sin))
  Curve.arc(tangent.perpendicular().scale(-way), tangent, 2.0 * sin.atan2(cos))
    .transformed(Matrix.scale(shape.x * radius, shape.y * radius))
    .transformed(Matrix.rotation(@tilt))
}

// Returns how far the curve can move if its chord is wrong by `chord_error`. That's much further
// for half an ellipse, or for nearly a whole one, so this tries it.
fn Arc.error_for(self, chord: Vector, chord_error: F64) -> F64 {
  require @has_radii()

  curve = @curve_to(chord)
  nudge = chord_error + rounding.error(chord.max_abs_component())
  var error = 0.0
  for way in [vec2(nudge, 0.0), vec2(-nudge, 0.0), vec2(0.0, nudge), vec2(0.0, -nudge)] {
    error = max(error, (@curve_to(chord + way).middle() - curve.middle()).max_abs_component())
  }

  // The curve is worked out from ratios, and the least of them may be too small for a float.
  least = min(min(@radii.x, @radii.y), chord.max_abs_component()) / @radii.max_abs_component()
  error + (rounding.error(@tilt) + rounding.error(least) / least) * curve.reach()
}

// Whether it's nearly a whole ellipse, with ends that match on one axis, and so close on the other
// that `chord_error` could swing it about. A millionth of its size is well under a drawing's unit.
fn Arc.needs_exact_chord(self, chord: Vector, chord_error: F64) -> Bool {
  is_nearly_whole = @is_large and chord.max_abs_component() < min(@radii.x, @radii.y)
  @has_radii()
    and is_nearly_whole
    and (chord.x == 0.0 or chord.y == 0.0)
    and not (@error_for(chord, chord_error) <= 1e-6 * @radii.max_abs_component())
}
