// Points and strokes on the oscilloscope's screen, and the vectors that some are made from.

must not panic

import vectors { Vec2 }

// A place or an offset in a card or an SVG picture, before it's rounded to a Point.
pub type Vector = Vec2<F64>

// A place on the screen, which is also a stereo sample: x is the left channel and points right, and
// y is the right channel and points up.
pub data Point { x: i16, y: i16 }

Point is Ordered

pub fn Point.squared_distance(self, other: Point) -> Int {
  (dx, dy) = (Int(other.x) - @x, Int(other.y) - @y)
  dx * dx + dy * dy
}

pub data Stroke { from: Point, to: Point }

pub fn Stroke.reversed(self) -> Stroke { Stroke { from: @to, to: @from } }

pub spec fn is_same_line(a: Stroke, b: Stroke) -> Bool {
  a == b or (a.from == b.to and a.to == b.from)
}

// Whether the point is within rounding error of the stroke: it's no further out than the stroke's
// ends, and the stroke's line passes within half a unit of it on both axes at once.
pub spec fn is_on(point: Point, stroke: Stroke) -> Bool {
  (from, to) = (stroke.from, stroke.to)
  (dx, dy) = (Int(to.x) - from.x, Int(to.y) - from.y)
  cross = (Int(point.x) - from.x) * dy - (Int(point.y) - from.y) * dx
  min(from.x, to.x) <= point.x <= max(from.x, to.x)
    and min(from.y, to.y) <= point.y <= max(from.y, to.y)
    and 2 * max(cross, -cross) <= max(dx, -dx) + max(dy, -dy)
}

// An upright rectangle, which includes its edges.
pub data Bounds { low: Point, high: Point } where low.x <= high.x and low.y <= high.y

pub fn Bounds.of(point: Point) -> Bounds { Bounds { low: point, high: point } }

pub fn Bounds.including(self, point: Point) -> Bounds {
  Bounds {
    low: Point { x: min(@low.x, point.x), y: min(@low.y, point.y) },
    high: Point { x: max(@high.x, point.x), y: max(@high.y, point.y) },
  }
}

pub spec fn Bounds.has(self, point: Point) -> Bool {
  @low.x <= point.x <= @high.x and @low.y <= point.y <= @high.y
}

pub fn Bounds.width(self) -> Int { Int(@high.x) - @low.x }
pub fn Bounds.height(self) -> Int { Int(@high.y) - @low.y }

// Returns the point in the rectangle that's closest to the given one.
pub fn Bounds.closest_to(self, point: Point) -> Point {
  Point { x: point.x.clamp(@low.x, @high.x), y: point.y.clamp(@low.y, @high.y) }
}
