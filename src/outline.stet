// The outlines of a picture, in its own units, with y going down.
import ./curve { Curve }
import ./geometry { Vector }
import ./transform { Transform }

// Each segment begins where the one before it ends, so an outline can't have a gap. A closed one
// then goes straight back to its start.
pub data Outline {
  start: Vector,
  segments: List<Segment> = [],
  is_closed: Bool = false,
  error: F64 = 0.0,  // how far rounding may have moved it, in the steps that it has been through
}

// A segment with no curve is straight.
pub data Segment { to: Vector, curve: Curve? = none }

// Returns none if there's only a move, which draws nothing.
pub fn Outline.through(points: [Vector], is_closed: Bool) -> Outline? {
  start = try points.first()
  if points.size == 1 and not is_closed { return none }
  Outline { start, segments: points[1..].map(to => Segment { to }), is_closed }
}

pub fn Outline.transformed(self, transform: Transform) -> Outline {
  segments = @segments.map(segment => Segment {
    to: transform.apply(segment.to),
    curve: segment.curve?.transformed(transform.matrix),
  })

  error = transform.error_for(@reach(), @error)
  Outline { start: transform.apply(@start), segments, is_closed: @is_closed, error }
}

// No part of the outline is further than this from 0,0 on either axis.
pub fn Outline.reach(self) -> F64 {
  var corners = @start.max_abs_component(), curves = 0.0
  for segment in @segments {
    corners = max(corners, segment.to.max_abs_component())
    if segment.curve is some(curve) { curves = max(curves, curve.reach()) }
  }

  corners + curves
}

// Returns the corners in order, and between them the points that `pick` chooses on each curve.
pub fn Outline.points(self, pick: fn(Curve) -> List<Vector>) -> List<Vector> {
  claim result.size > 0 and identical(result[0], @start)
  claim every segment in @segments {
    any point in result { identical(point, segment.to) }
  }

  var points: List<Vector> = [@start], from = @start
  for segment in @segments {
    if segment.curve is some(curve) { points += pick(curve).map(offset => from + offset) }
    points.push(segment.to)
    from = segment.to
  }

  points
}
