// A line drawing, and its text format.
//
// Each line of text is a path: points that are joined in order by straight strokes. A point is two
// whole numbers from -32768 to 32767, with x to the right and y up. `#` starts a comment.
//
//     0,0 4,0 2,3 0,0  # a triangle
import ./geometry { Bounds, Point, Stroke, is_same_line }

pub type Drawing { pub readonly strokes: List<Stroke> } where strokes.size > 0
  // Each stroke has its lesser end first, so none is a single point, or the reverse of another.
  claim every stroke in @strokes { stroke.from < stroke.to }
  claim @strokes.all_distinct(stroke => stroke)

pub type Polyline = List<Point>

pub type Unreadable = bad_point(line: Int, position: Int) | lone_point(line: Int) | no_strokes

pub Unreadable is Shown {
  fn text(self) -> Text {
    match self {
      :bad_point(line, position) =>
        "line {line}: point {position} isn't X,Y with whole numbers from -32768 to 32767"
      :lone_point(line) => "line {line}: a path needs two different points"
      :no_strokes => "the drawing has no strokes"
    }
  }
}

// Returns none if the paths have no strokes. A stroke that's repeated, in either direction, is kept
// once, since it would otherwise be twice as bright as the others.
pub fn Drawing.of(paths: [Polyline]) -> Drawing? {
  // No stroke of the paths is lost, and none is made up.
  claim every stroke: Stroke {
    (result is some(drawing) and drawing.strokes.has(stroke))
      == any path in paths { is_part_of(stroke, path) }
  }

  var strokes = Set<Stroke>()
  for at, path in paths {
    invariant every stroke: Stroke {
      strokes.has(stroke) == any done in paths[..at] { is_part_of(stroke, done) }
    }

    spec earlier = strokes
    for i in 1..path.size {
      invariant every stroke: Stroke {
        strokes.has(stroke)
          == (earlier.has(stroke) or is_part_of(stroke, path[..min(i, path.size)]))
      }

      (a, b) = (path[i - 1], path[i])
      if a < b { strokes.add(Stroke { from: a, to: b }) }
      if b < a { strokes.add(Stroke { from: b, to: a }) }
    }
  }

  if strokes.is_empty() { return none }
  Drawing { strokes: strokes.keys() }
}

// Whether the stroke joins two neighboring points of the path, from the lesser to the greater.
spec fn is_part_of(stroke: Stroke, path: [Point]) -> Bool {
  stroke.from < stroke.to and any i in 1..path.size {
    is_same_line(stroke, Stroke { from: path[i - 1], to: path[i] })
  }
}

pub fn parse(text: [u8]) -> Drawing fails Unreadable {
  claim never panics

  var paths = List<Polyline>()
  for index, line in (text.strip_prefix("\u{feff}") else text).split('\n').list() {
    var path = Polyline()
    for word in line.cut('#').0.words() {
      path.push(parse_point(word) else fail :bad_point(index + 1, path.size + 1))
    }

    first = path.first() else continue
    if path.all(point => point == first) { fail :lone_point(index + 1) }
    paths.push(path)
  }

  Drawing.of(paths) else fail :no_strokes
}

fn parse_point(word: [u8]) -> Point? {
  (x, y) = word.cut(',')
  Point { x: try i16.of(try x.to_int()), y: try i16.of(try (try y).to_int()) }
}

pub fn format(paths: [Polyline]) -> Text {
  paths.map(path => path.map(point => "{point.x},{point.y}").join(" ") + "\n").join("")
}

// Centers the drawing, and magnifies it as far as the screen allows. The factor is a whole number,
// so nothing is rounded, and strokes that met still meet.
pub fn Drawing.fitted(self) -> Drawing {
  var bounds = Bounds.of(@strokes[0].from)
  for stroke in @strokes { bounds = bounds.including(stroke.from).including(stroke.to) }

  factor = 0xffff / max(bounds.width(), bounds.height())
  Drawing {
    strokes: @strokes.map(stroke => Stroke {
      from: magnified(stroke.from, bounds, factor),
      to: magnified(stroke.to, bounds, factor),
    }),
  }
}

fn magnified(point: Point, bounds: Bounds, factor: Int) -> Point {
  Point {
    x: i16((Int(point.x) - bounds.low.x) * factor - (bounds.width() * factor + 1) / 2),
    y: i16((Int(point.y) - bounds.low.y) * factor - (bounds.height() * factor + 1) / 2),
  }
}
