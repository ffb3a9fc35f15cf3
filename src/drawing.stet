// A line drawing, and its text format.
//
// Each line of text is a path: points that are joined in order by straight strokes. A point is two
// whole numbers from -32768 to 32767, with x to the right and y up. `#` starts a comment.
//
//     0,0 4,0 2,3 0,0  # a triangle
import ./geometry { Bounds, Point, Stroke, is_same_line }

pub type Drawing { pub readonly strokes: List<Stroke> } where strokes.size > 0
  // Each stroke has its lesser end first, so none is a single point, or the reverse of another.
  claim every stroke in @strokes { stroke.from < stroke.to }
  claim @strokes.all_distinct(stroke => stroke)

pub type Polyline = List<Point>

pub type Unreadable = bad_point(line: Int, position: Int) | lone_point(line: Int) | no_strokes

pub Unreadable is Shown {
  fn text(self) -> Text {
    match self {
      :bad_point(line, position) =>
        "line {line}: point {position} isn't X,Y with whole numbers from -32768 to 32767"
      :lone_point(line) => "line {line}: a path needs two different points"
      :no_strokes => "the drawing has no strokes"
    }
  }
}

// Returns none if the paths have no strokes. A stroke that's repeated, in either direction, is kept
// once, since it would otherwise be twice as bright as the others.
pub fn Drawing.of(paths: [Polyline]) -> Drawing? {
  // No stroke of the paths is lost, and none is made up.
  claim every stroke: Stroke {
    (result is some(drawing) and drawing.strokes.has(stroke))
      == any path in paths { is_part_of(stroke, path) }
  }

  var strokes = Set<Stroke>()
  for at, path in paths {
    invariant every stroke: Stroke {
      strokes.has(stroke) == any done in paths[..at] { is_part_of(stroke, done) }
    }

    spec earlier = strokes
    for i in 1..path.size {
      invariant every stroke: Stroke {
        strokes.has(stroke)
          == (earlier.has(stroke) or is_part_of(stroke, path[..min(i, path.size)]))
      }

      (a, b) = (path[i - 1], path[i])
      if a < b { strokes.add(Stroke { from: a, to: b }) }
      if b < a { strokes.add(Stroke { from: b, to: a }) }
    }
  }

  if strokes.is_empty() { return none }
  Drawing { strokes: strokes.keys() }
}

// Whether the stroke joins two neighboring points of the path, from the lesser to the greater.
spec fn is_part_of(stroke: Stroke, path: [Point]) -> Bool {
  stroke.from < stroke.to and any i in 1..path.size {
    is_same_line(stroke, Stroke { from: path[i - 1], to: path[i] })
  }
}

pub proof fn one_stroke_is_enough(paths: [Polyline]) {
  require paths.size > 0 and paths[0].size >= 2 and paths[0][0] != paths[0][1]

  claim Drawing.of(paths) is not none

  spec (a, b) = (paths[0][0], paths[0][1])
  prove is_part_of(
    if a < b { Stroke { from: a, to: b } } else { Stroke { from: b, to: a } },
    paths[0],
  )
}

pub fn parse(text: [u8]) -> Drawing fails Unreadable {
  claim never panics

  unix_text = (text.strip_prefix("\u{feff}") else text).replace("\r\n", "\n").replace("\r", "\n")
  var paths = List<Polyline>()
  for index, line in unix_text.split('\n').list() {
    var path = Polyline()
    for word in line.cut('#').0.words() {
      path.push(parse_point(word) else fail :bad_point(index + 1, path.size + 1))
    }

    first = path.first() else continue
    if path.all(point => point == first) { fail :lone_point(index + 1) }
    paths.push(path)
  }

  Drawing.of(paths) else fail :no_strokes
}

fn parse_point(word: [u8]) -> Point? {
  (x, y) = word.cut(',')
  Point { x: try i16.of(try x.to_int()), y: try i16.of(try (try y).to_int()) }
}

pub fn format(paths: [Polyline]) -> Text {
  paths.map(path => path.map(point => "{point.x},{point.y}").join(" ") + "\n").join("")
}

// Centers the drawing, and magnifies it as far as the screen allows. The factor is a whole number,
// so nothing is rounded, and strokes that met still meet.
pub fn Drawing.fitted(self) -> Drawing {
  claim any factor in 1..=0xffff { is_magnified(result.strokes, @strokes, factor) }
  claim fills_half_of_the_screen(result.strokes)
  claim never panics

  bounds = bounds_of(@strokes)
  factor = 0xffff / max(bounds.width(), bounds.height())
  prove 1 <= factor <= 0xffff
  prove bounds.width() * factor <= 0xffff and bounds.height() * factor <= 0xffff
  prove bounds.width() * factor >= 0x8000 or bounds.height() * factor >= 0x8000
  strokes = @strokes.map(stroke => Stroke {
    from: magnified(stroke.from, bounds, factor),
    to: magnified(stroke.to, bounds, factor),
  })

  prove is_magnified(strokes, @strokes, factor)
  Drawing { strokes }
}

// Returns the smallest rectangle that holds the strokes.
fn bounds_of(strokes: [Stroke]) -> Bounds {
  require strokes.size > 0

  claim is_bounded_by(strokes, result)

  var bounds = Bounds.of(strokes[0].from)
  for stroke in strokes { bounds = bounds.including(stroke.from).including(stroke.to) }
  bounds
}

spec fn is_bounded_by(strokes: [Stroke], bounds: Bounds) -> Bool {
  (every stroke in strokes { bounds.has(stroke.from) and bounds.has(stroke.to) })
    and has_end(strokes, end => end.x == bounds.low.x)
    and has_end(strokes, end => end.x == bounds.high.x)
    and has_end(strokes, end => end.y == bounds.low.y)
    and has_end(strokes, end => end.y == bounds.high.y)
}

fn magnified(point: Point, bounds: Bounds, factor: Int) -> Point {
  Point {
    x: i16((Int(point.x) - bounds.low.x) * factor - (bounds.width() * factor + 1) / 2),
    y: i16((Int(point.y) - bounds.low.y) * factor - (bounds.height() * factor + 1) / 2),
  }
}

// The strokes are the same ones, in the same order, and each end is `factor` times as far from the
// first as it was.
spec fn is_magnified(after: [Stroke], before: [Stroke], factor: Int) -> Bool {
  after.size == before.size and every i in 0..before.size {
    is_scaled(after[0].from, after[i].from, before[0].from, before[i].from, factor)
      and is_scaled(after[0].from, after[i].to, before[0].from, before[i].to, factor)
  }
}

spec fn is_scaled(a: Point, b: Point, old_a: Point, old_b: Point, factor: Int) -> Bool {
  b.x - a.x == (old_b.x - old_a.x) * factor and b.y - a.y == (old_b.y - old_a.y) * factor
}

spec fn has_end(strokes: [Stroke], is_wanted: fn(Point) -> Bool) -> Bool {
  any stroke in strokes { is_wanted(stroke.from) or is_wanted(stroke.to) }
}

// The strokes reach a quarter of the screen to each side of its middle, across or up and down.
spec fn fills_half_of_the_screen(strokes: [Stroke]) -> Bool {
  (has_end(strokes, end => end.x <= -16_384) and has_end(strokes, end => end.x >= 16_384))
    or (has_end(strokes, end => end.y <= -16_384) and has_end(strokes, end => end.y >= 16_384))
}
