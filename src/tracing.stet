// Scales a picture's outlines to the size of a drawing, and turns them into paths of whole points.
import ./drawing { Polyline }
import ./geometry { Point, Vector }
import ./outline { Outline }

// The longer side of the box around the outlines, in the drawing's units.
const full_size = 64_000.0

// A stroke has to be within 8 units of its outline. Flattening a curve takes 4 of them, and going
// to the nearest whole point 0.71. An error in the floats counts three times, since it can move the
// outline, the middle of the box and its size.
const curve_tolerance = 4.0
const error_tolerance = 1.0

// This leaves room to scale a number without overflow.
const largest_number = 1e300

pub table Untraceable | message: Str {
  empty               | "the picture has nothing to draw"
  one_point           | "the picture is all at one point"
  too_large           | "the picture's numbers are too large to work with"
  imprecise           | "the picture's numbers are too large, for its size, to work with"
}

// The box around the outlines, in the picture's units.
data Frame { low: Vector, size: Vector }

pub fn to_paths(outlines: [Outline]) -> List<Polyline> fails Untraceable {
  claim if succeeds { result.size == outlines.size and result.size > 0 }
  claim if succeeds {
    every path in result { is_all_strokes(path) }
  }

  claim if succeeds {
    every i, outline in outlines {
      if outline.is_closed { is_loop_or_dot(result[i]) }
    }
  }

  frame = Frame.around(outlines)
  outlines.map(outline => path_of(outline, frame))
}

fn Frame.around(outlines: [Outline]) -> Frame fails Untraceable {
  first = outlines.first() else fail :empty
  var low = first.start, high = first.start
  for outline in outlines {
    if not (outline.reach() <= largest_number) { fail :too_large }
    for point in outline.points(curve => curve.extremes()) {
      low = low.min(point)
      high = high.max(point)
    }
  }

  if low == high { fail :one_point }
  frame = Frame { low, size: high - low }
  if frame.unit() < F64.smallest_normal() { fail :imprecise }
  if not outlines.all(outline => outline.error <= error_tolerance * frame.unit()) {
    fail :imprecise
  }

  frame
}

// The length in the picture of one of the drawing's units.
fn Frame.unit(self) -> F64 { max(@size.x, @size.y) / full_size }

// Converts a distance to the drawing's units. Dividing last keeps a whole answer exact.
fn Frame.scaled(self, offset: Vector) -> Vector {
  offset.map(length => length * full_size / max(@size.x, @size.y))
}

fn Frame.nearest_point(self, place: Vector) -> Point {
  from_middle = @scaled(place - @low - @size.scale(0.5))
  Point { x: coordinate(from_middle.x), y: coordinate(-from_middle.y) }
}

fn coordinate(length: F64) -> i16 {
  i16(length.round().to_int() else panic("an outline is inside its frame"))
}

fn path_of(outline: Outline, frame: Frame) -> Polyline {
  claim is_all_strokes(result)
  claim if outline.is_closed { is_loop_or_dot(result) }

  // It begins at the outline's start, and keeps every corner.
  claim result[0] == frame.nearest_point(outline.start)
  claim every segment in outline.segments { result.has(frame.nearest_point(segment.to)) }

  places = outline.points(curve => curve.flattened(curve_tolerance * frame.unit()))
  joined(places.map(place => frame.nearest_point(place)), outline.is_closed)
}

// Returns the path through the points, without any that equals the one before.
fn joined(points: [Point], is_closed: Bool) -> Polyline {
  require points.size > 0

  claim is_all_strokes(result) and result[0] == points[0]
  claim if is_closed { is_loop_or_dot(result) }

  // No point is lost, and none is made up, except for the end of a dot.
  claim every point in points { result.has(point) }
  claim if every point in points { point == points[0] } {
    is_dot(result)
  } else {
    every point in result { points.has(point) }
  }

  start = points[0]
  var path: Polyline = [start]
  for point in points {
    if point != path[path.size - 1] { path.push(point) }
  }

  if path.size == 1 { return [start, Point { x: start.x + 1, y: start.y }] }
  if is_closed and start != path[path.size - 1] { path.push(start) }
  path
}

// The path has a stroke, and no point of it equals the one before.
pub spec fn is_all_strokes(path: [Point]) -> Bool {
  path.size >= 2 and every i in 1..path.size { path[i - 1] != path[i] }
}

spec fn is_loop_or_dot(path: [Point]) -> Bool { is_dot(path) or path.first() == path.last() }

spec fn is_dot(path: [Point]) -> Bool {
  path.size == 2 and path[1].x == path[0].x + 1 and path[1].y == path[0].y
}
