// Curves, and the strokes that stand in for them. Every place here is an offset from the curve's
// start, so a small curve is as precise far from 0,0 as near it.
import math { pi, tau }
import ./geometry { Vector }
import ./transform { Matrix }

pub type Curve =
  // A Bézier curve, with two control points and an end.
  | cubic(first: Vector, second: Vector, end: Vector)
  // Up to a whole turn of an ellipse. Its center is `radial` behind the start, and the point that's
  // a quarter turn on is `tangent` from the center.
  | arc(radial: Vector, tangent: Vector, angle: F64)

// Returns the cubic that's the same curve as a Bézier with one control point.
pub fn Curve.quadratic(control: Vector, end: Vector) -> Curve {
  :cubic(control.scale(2.0 / 3.0), end + (control - end).scale(2.0 / 3.0), end)
}

pub fn Curve.transformed(self, matrix: Matrix) -> Curve {
  match self {
    :cubic(first, second, end) =>
      :cubic(matrix.apply(first), matrix.apply(second), matrix.apply(end))
    :arc(radial, tangent, angle) => :arc(matrix.apply(radial), matrix.apply(tangent), angle)
  }
}

// No part of the curve is further than this from its start, on either axis.
pub fn Curve.reach(self) -> F64 {
  match self {
    :cubic(first, second, end) => first.abs().max(second.abs()).max(end.abs()).max_abs_component()
    :arc(radial, tangent, angle) => {
      inward = radial.abs().scale(min(angle * angle / 2.0, 2.0))
      (inward + tangent.abs().scale(min(angle, 1.0))).max_abs_component()
    }
  }
}

pub fn Curve.middle(self) -> Vector { @at(@duration() / 2.0) }

// Returns the points between the ends where the curve turns back on either axis.
pub fn Curve.extremes(self) -> List<Vector> { @turning_times().map(time => @at(time)) }

// Returns the points between the ends for strokes that stay within `tolerance` of the curve. They
// include its extremes, so the strokes fill the same box and keep any cusp.
pub fn Curve.flattened(self, tolerance: F64) -> List<Vector> {
  var points = List<Vector>(), from = 0.0
  for stop in @turning_times() + [@duration()] {
    // The step grows after a stroke that fits, and shrinks after one that doesn't.
    var step = stop - from
    while from < stop {
      to = if step < stop - from { from + step } else { stop }
      if @is_flat(from, to, tolerance) {
        if to < @duration() { points.push(@at(to)) }
        from = to
        step *= 1.2
      } else {
        step = 0.8 * (to - from)
      }
    }
  }

  points
}

// A piece of the curve stays inside the shape that its ends and their handles make. So if the
// handles are close to the stroke between the ends, then all of the piece is. It also runs from one
// end of that stroke to the other, so all of the stroke is as close to the piece.
fn Curve.is_flat(self, from: F64, to: F64, tolerance: F64) -> Bool {
  stroke = in_units(@at(to) - @at(from), tolerance)
  is_beside(in_units(@handle(from, to - from), tolerance), stroke)
    and is_beside(in_units(@handle(to, to - from), tolerance), stroke)
}

fn in_units(offset: Vector, unit: F64) -> Vector { offset.map(length => length / unit) }

// Whether the point is within 1 of the stroke, when both begin at 0,0.
fn is_beside(point: Vector, stroke: Vector) -> Bool {
  along = point.dot(stroke)
  if along <= 0.0 { return point.length() <= 1.0 }
  if along >= stroke.length_squared() { return (point - stroke).length() <= 1.0 }
  point.cross(stroke).abs() <= stroke.length()
}

// A curve is traced from time 0 until this time.
fn Curve.duration(self) -> F64 {
  match self {
    :cubic(..) => 1.0
    :arc(_, _, angle) => angle
  }
}

fn Curve.at(self, time: F64) -> Vector {
  match self {
    :cubic(first, second, end) => {
      left = 1.0 - time
      (first.scale(left) + second.scale(time)).scale(3.0 * left * time) + end.scale(time.powi(3))
    }
    // This is cos - 1, in a form that stays precise for a short arc of a huge ellipse.
    :arc(radial, tangent, _) =>
      radial.scale(-2.0 * (time / 2.0).sin().powi(2)) + tangent.scale(time.sin())
  }
}

// Returns the handle, pointing forward, of a piece that lasts for `span` and has an end at `time`.
fn Curve.handle(self, time: F64, span: F64) -> Vector {
  match self {
    :cubic(first, second, end) => {
      middle = second - first
      first.mix(middle, time).mix(middle.mix(end - second, time), time).scale(span)
    }
    // The line between the two handles touches the middle of the piece.
    :arc(radial, tangent, _) =>
      (tangent.scale(time.cos()) - radial.scale(time.sin())).scale((span / 4.0).tan())
  }
}

fn Curve.turning_times(self) -> List<F64> {
  times = match self {
    :cubic(first, second, end) =>
      cubic_turns(first.x, second.x, end.x) + cubic_turns(first.y, second.y, end.y)
    :arc(radial, tangent, _) => arc_turns(radial.x, tangent.x) + arc_turns(radial.y, tangent.y)
  }

  times.filter(time => 0.0 < time < @duration()).sorted()
}

// Returns the times when the speed on one axis is 0. One that doesn't exist is infinite or NaN.
fn cubic_turns(first: F64, second: F64, end: F64) -> List<F64> {
  // The speed is a multiple of a t² + 2 b t + c, which is scaled so that squares can't overflow.
  size = max(max(first.abs(), second.abs()), end.abs())
  (a, b, c) = ((end + 3.0 * (first - second)) / size, (second - 2.0 * first) / size, first / size)

  // This form of the roots stays precise when a is near 0, as it is for a quadratic curve.
  sum = -(b + (b * b - a * c).sqrt().copysign(b))
  [sum / a, c / sum]
}

fn arc_turns(radial: F64, tangent: F64) -> List<F64> {
  nearest = (tangent / radial).atan()
  [nearest, nearest + pi, nearest + tau]
}
