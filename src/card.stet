// Makes up a valentine: a heart with a message in it, a trim, and perhaps an arrow and ornaments.
//
// The card is drawn in floats, in units that make the heart 32 wide, and is rounded at the end.
import math { pi }
import random
import vectors { vec2 }
import ./drawing { Polyline }
import ./geometry { Point, Vector }
import ./lettering { CardPath }

type Trim = echo | lace | rays

// The drawing's whole numbers, for each of the card's units.
const resolution = 100.0

// The same message and seed always give the same card.
pub fn make(message: Str, seed: Int) -> List<Polyline> fails lettering.Unwritable {
  var rng = random.new(seed)
  half = half_heart(48)
  var paths = [whole(half)].list() + lettering.write(message)
  paths += mirrored(trim(Trim.all[rng.below(Trim.all.size)], half))

  // The ornaments go on the right, unless they're flipped. An arrow takes two of the corners.
  flip = if rng.chance(0.5) { -1.0 } else { 1.0 }
  var extras = ornaments(edit rng, -1.0).list()
  extras += if rng.chance(0.6) { arrow(half) } else { ornaments(edit rng, 1.0) }
  paths += extras.map(path => path.map(point => vec2(flip * point.x, point.y)))
  paths.map(path => path.map(rounded))
}

fn rounded(point: Vector) -> Point { Point { x: coordinate(point.x), y: coordinate(point.y) } }

fn coordinate(length: F64) -> i16 {
  i16((length * resolution).round().to_int() else panic("a card's points are finite"))
}

// The classic heart curve, from its notch at t = 0 down the right side to its tip at t = pi.
fn heart_at(t: F64) -> Vector {
  y = 13.0 * t.cos() - 5.0 * (2.0 * t).cos() - 2.0 * (3.0 * t).cos() - (4.0 * t).cos()
  vec2(16.0 * t.sin().powi(3), y)
}

// Returns the right half of the heart, in this many strokes of about equal length.
fn half_heart(strokes: Size) -> CardPath {
  fine = List.filled_by(1001, i => heart_at(pi * F64(i) / 1000.0))
  var distances: List<F64> = [0.0]
  for i in 1..fine.size {
    distances.push(distances[i - 1] + (fine[i] - fine[i - 1]).length())
  }

  length = distances[distances.size - 1]
  List.filled_by(strokes + 1, i => {
    fine[distances.partition_point(it => it < length * (F64(i) / F64(strokes)))]
  })
}

fn mirror(path: CardPath) -> CardPath { path.map(point => vec2(-point.x, point.y)) }

fn mirrored(paths: [CardPath]) -> List<CardPath> { paths.flat_map(path => [path, mirror(path)]) }

fn whole(half: CardPath) -> CardPath { half + mirror(half).reversed()[1..] }

// Returns the direction that points out of the heart at one of its inner points.
fn outward(half: CardPath, i: Size) -> Vector {
  (half[i + 1] - half[i - 1]).perpendicular().normalize_or_zero()
}

// Returns the right half of a trim. Each starts a little way out of the notch, where there's room.
fn trim(kind: Trim, half: CardPath) -> List<CardPath> {
  var paths = List<CardPath>()
  match kind {
    :echo => {
      var line: CardPath = [vec2(0.0, 11.0)]
      for i in 7..half.size - 1 { line.push(half[i] + outward(half, i).scale(1.8)) }
      paths.push(line + [vec2(0.0, -20.0)])
    }
    :lace => for i in 4..half.size - 4 by 4 { paths.push(scallop(half[i], half[i + 4])) }
    :rays => for i in 8..half.size - 4 by 3 {
      reach = if i % 2 == 0 { 3.8 } else { 2.8 }
      paths.push([1.5, reach].map(distance => half[i] + outward(half, i).scale(distance)))
    }
  }

  paths
}

// Returns half a circle, which bulges to the left on the way from one point to the other.
fn scallop(from: Vector, to: Vector) -> CardPath {
  center = from.mix(to, 0.5)
  List.filled_by(7, i => match i {
    0 => from
    6 => to
    else => center + (from - center).rotate(direction(-pi * F64(i) / 6.0))
  })
}

fn direction(angle: F64) -> Vector { vec2(angle.cos(), angle.sin()) }

// Returns an arrow that goes in at the lower left, and comes out behind the upper right.
fn arrow(half: CardPath) -> List<CardPath> {
  (entry, exit) = (mirror(half)[36], half[17])
  forward = (exit - entry).normalize_or_zero()
  side = forward.perpendicular()
  (tail, tip) = (entry - forward.scale(12.0), exit + forward.scale(8.5))
  neck = tip - forward.scale(3.0)
  barbs = tip - forward.scale(4.2)
  head = [neck, barbs + side.scale(2.0), tip, barbs - side.scale(2.0), neck]
  var paths: List<CardPath> = [[exit, neck], head]

  var shaft: CardPath = [entry]
  for distance in [6.0, 4.0, 2.0] {
    root = tail + forward.scale(distance)
    ends = root - forward.scale(2.0)
    paths.push([ends + side.scale(2.0), root, ends - side.scale(2.0)])
    shaft.push(root)
  }

  paths + [shaft]
}

// Returns small hearts and sparkles for the upper corner on one side, and the lower on the other.
fn ornaments(edit rng: random.Rng, side: F64) -> List<CardPath> {
  var paths = List<CardPath>()
  for (x, y, radius) in [(17.5, 15.5, 2.2), (-15.5, -15.5, 3.8)] {
    shape = if rng.chance(0.6) { small_heart() } else { sparkle() }
    turn = direction(0.8 * (rng.float() - 0.5)).scale(radius)
    paths.push(shape.map(point => vec2(side * x, y) + point.rotate(turn)))
  }

  paths
}

// These two have a radius of about 1.
fn small_heart() -> CardPath {
  whole(half_heart(10)).map(point => (point + vec2(0.0, 2.5)).scale(1.0 / 16.0))
}

fn sparkle() -> CardPath {
  List.filled_by(
    9,
    i => direction(pi * F64(i % 8) / 4.0).scale(if i % 2 == 0 { 1.1 } else { 0.35 }),
  )
}
