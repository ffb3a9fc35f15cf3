import graph { UnionFind }
import random
import ./drawing
import ./helpers { corner_with_jump, drawing_of, exposed, heart, loop_of, point }

// Returns the rows, with # for a bright dot and : for a faint one.
fn Scope.sketch(self) -> List<Text> {
  @dots.chunks(@side).map(row => {
    row.map(dot => if dot > 0.9 { "#" } else if dot > 0.0 { ":" } else { "." }).join("")
  })
}

test "left steers across and right steers up, with bright strokes and a faint jump" {
  expect exposed(corner_with_jump(), 8).sketch() == [
    "........",
    ".#......",
    ".#:.....",
    ".#.:....",
    ".#..:...",
    ".#...:..",
    ".######.",
    "........",
  ]
}

test "a move is fully bright just if rounding could have made it from 512 units" {
  (x, y, is_stroke) = each((513, 0, true), (363, 363, true), (514, 0, false), (363, 364, false))
  screen = exposed([point(0, 0), point(x, y)], 800)
  expect screen.dots.any(dot => 0.0 < dot < 1.0) != is_stroke
}

test "a line is equally bright at any angle, and has no gaps" (x: i16, y: i16) {
  end = if x == 0 and y == 0 { point(1, 0) } else { Point { x, y } }
  one_loop = loop_of([[point(0, 0), end]], 960)
  screen = exposed(one_loop, 40)
  expect screen.dots.all(dot => dot == 0.0 or dot > 0.95)

  (x0, y0) = screen.position(one_loop[0])
  (x1, y1) = screen.position(one_loop[one_loop.size - 1])
  expect F64(screen.dots.count(dot => dot > 0.0)) >= max((x1 - x0).abs(), (y1 - y0).abs())
}

test "a line is fully bright beside a patch of shading" {
  shading = List.filled_by(2500, i => point(20 * i - 25_000, 500 * (i % 2)))
  line = [point(-30_000, 20_000), point(30_000, 20_000)].list()
  screen = exposed(loop_of([shading, line], 1920), 128)
  expect screen.dots[..50 * 128].count(dot => dot == 1.0) > 110
}

// A line may pass through the dot that a point is in, or the one beside it.
fn Scope.is_bright_at(self, place: Point) -> Bool {
  (x, y) = @position(place)
  [-1, 0, 1].any(dx => [-1, 0, 1].any(dy => @brightness(dot_at(x) + dx, dot_at(y) + dy) == 1.0))
}

type Detail = zigzag | scrawl | specks

// Returns 1,000 or so strokes that are about this long, or specks that are this far apart.
fn fine_detail(kind: Detail, size: Int, seed: Int) -> List<drawing.Polyline> {
  var rng = random.new(seed)
  match kind {
    :zigzag => [List.filled_by(1000, i => point(20 * i, size * (i % 2)))]
    :scrawl => [List.filled_by(1000, i => point(20 * i, rng.between(0, size)))]
    :specks => List.filled_by(1000, i => {
      helpers.dot(i % 32 * size + rng.between(0, size), i / 32 * size + rng.between(0, size))
    })
  }
}

type DetailSize = Int where 20 <= it <= 900
type LoopSize = Int where 1 <= it <= 4000

test "every stroke is fully bright, whatever else is in the drawing" (
  kind: Detail,
  size: DetailSize,
  seed: Int,
  wanted: LoopSize,
  has_line: Bool,
) {
  // The specks in the corners keep the drawing from being moved or magnified.
  var paths = fine_detail(kind, size, seed)
  paths.push(helpers.dot(-32_768, -32_768))
  paths.push(helpers.dot(32_766, 32_767))
  if has_line {
    paths.push([point(-30_000, -20_000), point(30_000, -20_000)])
  }

  one_loop = loop_of(paths, wanted)
  screen = exposed(one_loop, 400)
  for sample in one_loop { expect screen.is_bright_at(sample) }
  if has_line {
    for x in -29_000..29_000 by 100 { expect screen.is_bright_at(point(x, -20_000)) }
  }
}

// Returns how many separate patches the fully bright dots make. Dots touch at their corners too.
fn Scope.bright_patches(self) -> Int {
  var patches = UnionFind.new(), count = @dots.count(dot => dot == 1.0)
  for at, dot in @dots {
    if dot < 1.0 { continue }
    for next in [at + 1, at + @side - 1, at + @side, at + @side + 1] {
      if @dots[next] == 1.0 and patches.union(at, next) { count -= 1 }
    }
  }

  count
}

type CurveSize = Int where 100 <= it <= 5000
type TestSide = Int where 32 <= it <= 400

test "a fine curve is unbroken, at any spacing" (
  strokes: CurveSize,
  wanted: LoopSize,
  side: TestSide,
) {
  // The heart is cut open, so that any break would leave it in two pieces.
  one_loop = loop_of([heart(strokes)[strokes / 10..].list()], wanted)
  expect exposed(one_loop, side).bright_patches() == 1
}

test "dots around a fine curve are fully bright, and so is all of the curve" {
  dots = heart(200)[..200].map(place => helpers.dot(Int(place.x) * 21 / 20, Int(place.y) - 300))
  paths = [heart(3000)] + dots
  one_loop = loop_of(paths, 1920)
  screen = exposed(one_loop, 128)
  expect one_loop.size == 1920
  for stroke in drawing_of(paths).fitted().strokes { expect screen.is_bright_at(stroke.from) }
}

test "the trace fades, and silence is a dot in the middle" {
  var screen = exposed([point(0, 0), point(0, 0)], 9)
  expect screen.brightness(4, 4) == 1.0 and screen.dots.sum() == 1.0
  screen.fade(0.25)
  expect screen.brightness(4, 4) == 0.25
}

test "no sound takes the beam off the screen" (samples: List<Point>, size: u8) {
  screen = exposed(samples, 8 + Int(size) % 40)
  last = screen.side - 1
  for i in 0..=last {
    for (column, row) in [(i, 0), (i, last), (0, i), (last, i)] {
      expect screen.brightness(column, row) == 0.0
    }
  }
}
