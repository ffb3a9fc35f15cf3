// Bounds on how far a float can be from the number that it stands for.
import ./geometry { Vector }

// For the result of a few steps of arithmetic on numbers of this size.
pub fn error(size: F64) -> F64 { 4.0 * F64.epsilon() * size.abs() + F64.smallest_normal() }

// For what adding `step` brings to a running total. A small step from far away is often exact, so
// this measures what was lost.
pub fn sum_error(total: Vector, step: Vector) -> F64 {
  (total + step - total - step).max_abs_component() + error(step.max_abs_component())
}

// For a point that's just been read. One of whole numbers is taken to have been written that way.
pub fn reading_error(point: Vector) -> F64 {
  size = point.max_abs_component()
  if size < 1e15 and point == point.map(it => it.round()) {
    0.0
  } else {
    F64.epsilon() * size / 2.0
  }
}
