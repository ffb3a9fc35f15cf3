// Bounds on how far a float can be from the number that it stands for.
import vectors { Vec2 }

// For the result of a few steps of arithmetic on numbers of this size.
pub fn error(size: F64) -> F64 { 4.0 * F64.epsilon() * size.abs() + F64.smallest_normal() }

// For what adding `step` brings to a running total. A small step from far away is often exact, so
// this measures what was lost.
pub fn sum_error(total: Vec2<F64>, step: Vec2<F64>) -> F64 {
  (total + step - total - step).max_abs_component() + error(step.max_abs_component())
}

// For a point that's just been read. One of whole numbers is taken to have been written that way.
pub fn reading_error(point: Vec2<F64>) -> F64 {
  size = point.max_abs_component()
  if size < 1e15 and point == point.map(it => it.round()) {
    0.0
  } else {
    F64.epsilon() * size / 2.0
  }
}
