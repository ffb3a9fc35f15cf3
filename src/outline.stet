// The outlines of a picture, in its own units, with y going down.
import ./transform { Transform, Vector }

// Each segment begins where the one before it ends, so an outline can't have a gap. A closed one
// then goes straight back to its start.
pub data Outline { start: Vector, segments: List<Segment> = [], is_closed: Bool = false }

pub data Segment { to: Vector }

// Returns none if there's only a move, which draws nothing.
pub fn Outline.through(points: [Vector], is_closed: Bool) -> Outline? {
  start = try points.first()
  if points.size == 1 and not is_closed { return none }
  Outline { start, segments: points[1..].map(to => Segment { to }), is_closed }
}

pub fn Outline.transformed(self, transform: Transform) -> Outline {
  segments = @segments.map(segment => Segment { to: transform.apply(segment.to) })
  Outline { start: transform.apply(@start), segments, is_closed: @is_closed }
}

// Returns points of the outline, which include the furthest in each direction.
pub fn Outline.extremes(self) -> List<Vector> { [@start] + @segments.map(segment => segment.to) }
