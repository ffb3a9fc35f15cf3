// Moves, turns, scales and skews the plane.
import vectors { vec2 }
import ./geometry { Vector }
import ./rounding

// A linear map, given by where it takes each axis.
pub data Matrix { x: Vector, y: Vector }

pub fn Matrix.scale(x: F64, y: F64) -> Matrix { Matrix { x: vec2(x, 0.0), y: vec2(0.0, y) } }

// Turns the x axis toward the y axis, by an angle in radians.
pub fn Matrix.rotation(angle: F64) -> Matrix {
  (sin, cos) = (angle.sin(), angle.cos())
  Matrix { x: vec2(cos, sin), y: vec2(-sin, cos) }
}

pub fn Matrix.apply(self, offset: Vector) -> Vector { @x.scale(offset.x) + @y.scale(offset.y) }

// The most that the matrix multiplies any length by.
fn Matrix.stretch(self) -> F64 {
  ((@x.x + @y.y).hypot(@x.y - @y.x) + (@x.x - @y.y).hypot(@x.y + @y.x)) / 2.0
}

// Huge numbers can cancel and leave only their rounding, so a transform keeps bounds on that.
pub type Transform {
  pub readonly matrix: Matrix,
  shift: Vector,
  matrix_error: F64 = 0.0,  // for each unit of length that it's applied to
  shift_error: F64 = 0.0,
}

pub fn Transform.identity() -> Transform {
  Transform { matrix: Matrix.scale(1.0, 1.0), shift: vec2(0.0, 0.0) }
}

pub fn Transform.apply(self, point: Vector) -> Vector { @matrix.apply(point) + @shift }

// Returns how wrong `apply` can be, for a point within `reach` of 0,0 that's wrong by `error`.
pub fn Transform.error_for(self, reach: F64, error: F64) -> F64 {
  @matrix.stretch() * (error + rounding.error(reach))
    + @matrix_error * reach
    + @shift_error
    + rounding.error(@shift.max_abs_component())
}

// Returns the transform that moves a point by the offset, and then applies this one.
pub fn Transform.after_move(self, offset: Vector) -> Transform {
  (step, reach) = (@matrix.apply(offset), offset.max_abs_component())
  error =
    (@matrix_error + rounding.error(@matrix.stretch())) * reach + rounding.sum_error(@shift, step)
  Transform { ..self, shift: @shift + step, shift_error: @shift_error + error }
}

// Returns the transform that applies the matrix, and then this one. `error` is how wrong the matrix
// can be, beyond the rounding of its own numbers.
pub fn Transform.after(self, inner: Matrix, error: F64 = 0.0) -> Transform {
  matrix = Matrix { x: @matrix.apply(inner.x), y: @matrix.apply(inner.y) }
  matrix_error = @matrix_error * inner.stretch()
    + @matrix.stretch() * (error + rounding.error(inner.stretch()))
    + rounding.error(matrix.stretch())
  Transform { ..self, matrix, matrix_error }
}
