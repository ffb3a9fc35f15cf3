import big
import random
import ./drawing
import ./geometry { Bounds }
import ./svg { trace }
import ./svg_helpers { expect_full_circle, traced }

// Returns the corners of the box around an arc from 0,0 to 6,0, beside a line that sets the scale.
fn arc_box(ellipse: Str) -> Text {
  path = trace("<svg><path d='M0 0A{ellipse} 6 0M-32-32 32 32'/></svg>")[0]
  var box = Bounds.of(path[0])
  for place in path { box = box.including(place) }
  drawing.format([[box.low, box.high]]).trim_end()
}

test arc_box {
  "5 5 0 0 1"           => "0,0 6000,1000"
  "5 5 0 0 0"           => "0,-1000 6000,0"
  "5 5 0 1 1"           => "-2000,0 8000,9000"
  "5 5 77 1 0"          => "-2000,-9000 8000,0"
  "5 10 0 1 1"          => "-2000,0 8000,18000"
  "10 5 90 1 1"         => "-2000,0 8000,18000"
  "1 2 0 0 1"           => "0,0 6000,6000"
  "1e-320 1e-320 0 0 1" => "0,0 6000,3000"
  "1e30 1e30 9 0 1"     => "0,0 6000,0"
}

test "a circle that's made of arcs takes at most 400 strokes" {
  arcs = each("a5 5 0 0 1 10 0 5 5 0 0 1-10 0", "a5 5 0 1 0 0 1e-20", "a5 5 0 008 4 5 5 0 10-8-4")
  expect_full_circle("<path d='M7 7{arcs}z'/>")
}

test "an arc whose angle is too small to square is refused" {
  arc = each("1e9 1e300 0 0 1 1e-160 0", "1e9 -1.7e308 -1 0 1 1e-160 5e-324")
  expect trace("<svg><path d='M0 0a{arc}'/></svg>") fails :untraceable(:imprecise)
}

test "an arc that ends where it starts leaves no dot, and isn't refused" {
  expect traced(`<path d="M.1 .1m.2 .2A5 5 0 0 1 .3 .3M5 5L9 9"/>`) == "-32000,32000 32000,-32000\n"
  expect traced(`<path d="M.1 .1l.2 .2A5 5 0 1 1 .3 .3L9 9"/>`)
    == "-32000,32000 -30562,30562 32000,-32000\n"
}

// Returns a path of random commands, and exactly where it ends, in thousandths.
fn wander(seed: Int) -> (Text, Int, Int) {
  var rng = random.new(seed), path = "M0 0", x = 0, y = 0, start = (0, 0)
  for _ in 0..rng.below(7) {
    (a, b) = (rng.between(-9999, 9999), rng.between(-999, 999) * 10)
    (across, down) = ("{F64(a) / 1000.0}", "{b}e-3")
    (command, to_x, to_y) = match rng.below(10) {
      0 => ("M{across} {down}", a, b)
      1 => ("m{across} {down}", x + a, y + b)
      2 => ("H{across}", a, y)
      3 => ("h{across}", x + a, y)
      4 => ("V{down}", x, b)
      5 => ("v{down}", x, y + b)
      6 => ("L{across} {down}", a, b)
      7 => ("q1 2 {across} {down}", x + a, y + b)
      8 => ("a9 9 0 0 1 {across} {down}", x + a, y + b)
      else => ("z", start.0, start.1)
    }

    path.add(command)
    (x, y) = (to_x, to_y)
    if command[0] is 'M' | 'm' { start = (x, y) }
  }

  (path, x, y)
}

test "an arc whose ends are equal as written draws nothing, however they're reached" (seed: Int) {
  (path, x, y) = wander(seed)
  arc = "A{each("5 5 0 0 1", "5 3 20 1 0", "0 5 0 1 1")} {x}e-3 {F64(y) / 1000.0}"
  rest = each("M5 5L9 9", "l9 9")
  expect trace("<svg><path d='{path}{arc}{rest}'/></svg>")
    == trace("<svg><path d='{path}{rest}'/></svg>")
}

test "a circle that's drawn as one arc fills the drawing" {
  expect_full_circle(`<path d="M90 50A40 40 0 1 1 90 49.99999999999999"/>`)

  // This end is read as a whole number.
  expect_full_circle(`<path d="M50 90A40 40 0 1 0 49.99999999999999999999 90"/>`)
}

type GapPlaces = Int where 4 <= it <= 30

// A relative end gives the gap directly, so no rounding of the ends can turn the ellipse about.
test "an arc whose ends match on one axis is traced as it is with a relative end" (
  seed: Int,
  places: GapPlaces,
  is_ahead: Bool,
) {
  (path, x, y) = wander(seed)
  step = if is_ahead { 1 } else { -1 }
  (dx, dy) = each((step, 0), (0, step))
  scale = big.Integer.from_int(10).pow(places - 3)
  end = "{scale.mul_int(x).add_int(dx)}e-{places} {scale.mul_int(y).add_int(dy)}e-{places}"
  gap = "{dx}e-{places} {dy}e-{places}"
  ellipse = each("40 40 0 1 1", ".7 .7 0 1 0", "50 3 20 1 0")
  absolute = trace("<svg><path d='{path}A{ellipse} {end}'/></svg>").flatten()
  relative = trace("<svg><path d='{path}a{ellipse} {gap}'/></svg>").flatten()
  expect absolute.size == relative.size
  for i, place in absolute { expect place.squared_distance(relative[i]) <= 2 }
}
