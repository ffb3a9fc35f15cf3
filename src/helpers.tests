// Shapes that several modules' tests use.
import math { tau }
import random
import ./drawing { Drawing, Polyline }
import ./geometry { Point, Stroke }
import ./wav

pub fn point(x: Int, y: Int) -> Point { Point { x: i16(x), y: i16(y) } }

pub fn stroke(x0: Int, y0: Int, x1: Int, y1: Int) -> Stroke {
  Stroke { from: point(x0, y0), to: point(x1, y1) }
}

// How far a generated drawing's points are from the middle. On a small grid, strokes often meet.
pub table Spread | reach: Int {
  crowded        | 2
  loose          | 8
  whole_screen   | 32_767
}

// Returns a drawing of up to `count` + 1 strokes, which are placed at random.
pub fn scribble(seed: Int, count: Size, spread: Spread) -> Drawing {
  var rng = random.new(seed)
  reach = spread.reach
  paths = List.filled_by(count, _ => List.filled_by(2, _ => {
    point(rng.between(-reach, reach), rng.between(-reach, reach))
  }))

  Drawing.of(paths + [[point(0, 0), point(reach, 1)]]) else panic("the last path is a stroke")
}

// Returns a heart that nearly fills the screen, in this many strokes.
pub fn heart(count: Size) -> Polyline {
  List.filled_by(count + 1, i => {
    t = tau * F64(i % count) / F64(count)
    x = 16.0 * t.sin().powi(3)
    y = 13.0 * t.cos() - 5.0 * (2.0 * t).cos() - 2.0 * (3.0 * t).cos() - (4.0 * t).cos()
    point(whole(1900.0 * x), whole(1900.0 * y))
  })
}

fn whole(number: F64) -> Int { number.round().to_int() else panic("it's finite") }

pub fn dot(x: Int, y: Int) -> Polyline { [point(x, y), point(x + 1, y)] }

pub fn wav_file(samples: [Point], rate: wav.Rate = 48_000) -> List<u8> {
  wav.header(rate, samples.size) + wav.pack(samples)
}
