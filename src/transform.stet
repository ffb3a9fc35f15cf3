// Moves, turns, scales and skews the plane.
import vectors { Vec2, vec2 }

pub type Vector = Vec2<F64>

// A linear map, given by where it takes each axis.
pub data Matrix { x: Vector, y: Vector }

pub fn Matrix.scale(x: F64, y: F64) -> Matrix { Matrix { x: vec2(x, 0.0), y: vec2(0.0, y) } }

// Turns the x axis toward the y axis, by an angle in radians.
pub fn Matrix.rotation(angle: F64) -> Matrix {
  (sin, cos) = (angle.sin(), angle.cos())
  Matrix { x: vec2(cos, sin), y: vec2(-sin, cos) }
}

pub fn Matrix.apply(self, offset: Vector) -> Vector { @x.scale(offset.x) + @y.scale(offset.y) }

pub type Transform { pub readonly matrix: Matrix, shift: Vector }

pub fn Transform.identity() -> Transform {
  Transform { matrix: Matrix.scale(1.0, 1.0), shift: vec2(0.0, 0.0) }
}

pub fn Transform.apply(self, point: Vector) -> Vector { @matrix.apply(point) + @shift }

// Returns the transform that moves a point by the offset, and then applies this one.
pub fn Transform.after_move(self, offset: Vector) -> Transform {
  Transform { ..self, shift: @apply(offset) }
}

// Returns the transform that applies the matrix, and then this one.
pub fn Transform.after(self, inner: Matrix) -> Transform {
  Transform { ..self, matrix: Matrix { x: @matrix.apply(inner.x), y: @matrix.apply(inner.y) } }
}
