// Scales a picture's outlines to the size of a drawing, and turns them into paths of whole points.
import ./drawing { Polyline }
import ./geometry { Point }
import ./outline { Outline }
import ./transform { Vector }

// The longer side of the box around the outlines, in the drawing's units.
const full_size = 64_000.0

// A stroke has to be within 8 units of its outline. Flattening a curve takes 4 of them, and going
// to the nearest whole point 0.71. An error in the floats counts three times, since it can move the
// outline, the middle of the box and its size.
const curve_tolerance = 4.0
const error_tolerance = 1.0

// This leaves room to scale a number without overflow.
const largest_number = 1e300

pub table Untraceable | message: Str {
  empty               | "the picture has nothing to draw"
  one_point           | "the picture is all at one point"
  too_large           | "the picture's numbers are too large to work with"
  imprecise           | "the picture's numbers are too large, for its size, to work with"
}

// The box around the outlines, in the picture's units.
data Frame { low: Vector, size: Vector }

pub fn to_paths(outlines: [Outline]) -> List<Polyline> fails Untraceable {
  frame = Frame.around(outlines)
  outlines.map(outline => path_of(outline, frame))
}

fn Frame.around(outlines: [Outline]) -> Frame fails Untraceable {
  first = outlines.first() else fail :empty
  var low = first.start, high = first.start
  for outline in outlines {
    if not (outline.reach() <= largest_number) { fail :too_large }
    for point in outline.points(curve => curve.extremes()) {
      low = low.min(point)
      high = high.max(point)
    }
  }

  if low == high { fail :one_point }
  frame = Frame { low, size: high - low }
  if frame.unit() < F64.smallest_normal() { fail :imprecise }
  if not outlines.all(outline => outline.error <= error_tolerance * frame.unit()) {
    fail :imprecise
  }

  frame
}

// The length in the picture of one of the drawing's units.
fn Frame.unit(self) -> F64 { max(@size.x, @size.y) / full_size }

// Converts a distance to the drawing's units. Dividing last keeps a whole answer exact.
fn Frame.scaled(self, offset: Vector) -> Vector {
  offset.map(length => length * full_size / max(@size.x, @size.y))
}

fn Frame.nearest_point(self, place: Vector) -> Point {
  from_middle = @scaled(place - @low - @size.scale(0.5))
  Point { x: coordinate(from_middle.x), y: coordinate(-from_middle.y) }
}

fn coordinate(length: F64) -> i16 {
  i16(length.round().to_int() else panic("an outline is inside its frame"))
}

fn path_of(outline: Outline, frame: Frame) -> Polyline {
  start = frame.nearest_point(outline.start)
  var path: Polyline = [start]
  for place in outline.points(curve => curve.flattened(curve_tolerance * frame.unit())) {
    go_to(edit path, frame.nearest_point(place))
  }

  if outline.is_closed { go_to(edit path, start) }
  if path.size == 1 { path.push(Point { x: start.x + 1, y: start.y }) }
  path
}

fn go_to(edit path: Polyline, point: Point) {
  if path.last() != point { path.push(point) }
}
