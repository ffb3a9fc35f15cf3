// Shapes that several modules' tests use.
import ./geometry { Point, Stroke }

pub fn point(x: Int, y: Int) -> Point { Point { x: i16(x), y: i16(y) } }

pub fn stroke(x0: Int, y0: Int, x1: Int, y1: Int) -> Stroke {
  Stroke { from: point(x0, y0), to: point(x1, y1) }
}
