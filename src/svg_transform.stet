// Reads SVG's `transform` attribute.
import scan
import vectors { vec2 }
import ./rounding
import ./svg_numbers { Flaw }
import ./transform { Matrix, Transform }

// Returns the transform that applies the list, last first, and then `outer`.
pub fn parse(text: Str, outer: Transform) -> Transform fails Flaw {
  var input = scan.new(text), whole = outer
  if text.trim() == "none" { return whole }

  while input.skip_to_token() is not none {
    name = input.eat_until('(').trim()
    if not input.eat("(") { fail :malformed }
    numbers = svg_numbers.list(input.eat_until(')'))
    if not input.eat(")") { fail :malformed }
    if input.eat_token(",") and input.skip_to_token() is none { fail :malformed }
    whole = with_step(whole, name, numbers) else fail :malformed
  }

  whole
}

fn with_step(outer: Transform, name: Str, numbers: [F64]) -> Transform? {
  match (name, numbers) {
    ("matrix", [a, b, c, d, e, f]) =>
      outer.after_move(vec2(e, f)).after(Matrix { x: vec2(a, b), y: vec2(c, d) })
    ("translate", [x]) => outer.after_move(vec2(x, 0.0))
    ("translate", [x, y]) => outer.after_move(vec2(x, y))
    ("scale", [factor]) => outer.after(Matrix.scale(factor, factor))
    ("scale", [x, y]) => outer.after(Matrix.scale(x, y))
    ("rotate", [degrees]) => rotated(outer, degrees)
    ("rotate", [degrees, x, y]) =>
      rotated(outer.after_move(vec2(x, y)), degrees).after_move(vec2(-x, -y))
    ("skewX", [degrees]) => skewed(outer, degrees, 0.0)
    ("skewY", [degrees]) => skewed(outer, 0.0, degrees)
    else => none
  }
}

fn rotated(outer: Transform, degrees: F64) -> Transform {
  outer.after(Matrix.rotation(degrees.to_radians()), rounding.error(degrees.to_radians()))
}

fn skewed(outer: Transform, x_degrees: F64, y_degrees: F64) -> Transform {
  (x_slope, y_slope) = (x_degrees.to_radians().tan(), y_degrees.to_radians().tan())

  // Near a right angle, the least change in the angle is a huge one in the slope.
  error = rounding.error((x_degrees + y_degrees).to_radians()) * (1.0 + (x_slope + y_slope).powi(2))
  outer.after(Matrix { x: vec2(1.0, y_slope), y: vec2(x_slope, 1.0) }, error)
}
