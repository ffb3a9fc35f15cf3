// Shapes, sounds and screens that several modules' tests use.
import math { tau }
import random
import ./drawing { Drawing, Polyline }
import ./geometry { Point, Stroke }
import ./scope { Scope }
import ./sound { Timing }
import ./wav

pub fn point(x: Int, y: Int) -> Point { Point { x: i16(x), y: i16(y) } }

pub fn stroke(x0: Int, y0: Int, x1: Int, y1: Int) -> Stroke {
  Stroke { from: point(x0, y0), to: point(x1, y1) }
}

// How far a generated drawing's points are from the middle. On a small grid, strokes often meet.
pub table Spread | reach: Int {
  crowded        | 2
  loose          | 8
  whole_screen   | 32_767
}

// Returns a drawing of up to `count` + 1 strokes, which are placed at random.
pub fn scribble(seed: Int, count: Size, spread: Spread) -> Drawing {
  var rng = random.new(seed)
  reach = spread.reach
  paths = List.filled_by(count, _ => List.filled_by(2, _ => {
    point(rng.between(-reach, reach), rng.between(-reach, reach))
  }))

  drawing_of(paths + [[point(0, 0), point(reach, 1)]])
}

// Returns a heart that nearly fills the screen, in this many strokes.
pub fn heart(count: Size) -> Polyline {
  List.filled_by(count + 1, i => {
    t = tau * F64(i % count) / F64(count)
    x = 16.0 * t.sin().powi(3)
    y = 13.0 * t.cos() - 5.0 * (2.0 * t).cos() - 2.0 * (3.0 * t).cos() - (4.0 * t).cos()
    point(whole(1900.0 * x), whole(1900.0 * y))
  })
}

fn whole(number: F64) -> Int { number.round().to_int() else panic("it's finite") }

pub fn dot(x: Int, y: Int) -> Polyline { [point(x, y), point(x + 1, y)] }

pub fn wav_file(samples: [Point], rate: wav.Rate = 48_000) -> List<u8> {
  wav.header(rate, samples.size) + wav.pack(samples)
}

pub fn drawing_of(paths: [Polyline]) -> Drawing {
  Drawing.of(paths) else panic("a test's paths have a stroke")
}

// Returns one loop of the paths' sound, with this many samples unless it needs more.
pub fn loop_of(paths: [Polyline], wanted: wav.Rate) -> List<Point> {
  sound.render(drawing_of(paths), Timing { rate: wanted, refresh: 1, length: 1us }).one_loop
}

// Returns two loops of an L, so that the beam makes the jump from one tip to the other.
pub fn corner_with_jump() -> List<Point> {
  one_loop = loop_of([[point(0, 1), point(0, 0), point(1, 0)]], 960)
  one_loop + one_loop
}

// Returns a screen on which all of the samples have been played, with no fading.
pub fn exposed(samples: [Point], side: scope.Side) -> Scope {
  file = wav_file(samples)
  recording = wav.read(file)
  var screen = Scope.new(side, recording)
  screen.play(recording, 0, recording.size())
  screen
}
