// From a drawing to the bytes of a sound file: one loop of samples, repeated.
import ./beam
import ./drawing { Drawing }
import ./geometry { Point, Stroke, is_same_line }
import ./tour
import ./wav

pub data Timing {
  rate: wav.Rate,
  refresh: Int,      // the most loops in a second
  length: Duration,  // the least that the sound lasts
} where refresh >= 1 and length > 0s

pub type Sound {
  pub readonly rate: wav.Rate,
  pub readonly one_loop: List<Point>,
  pub readonly loops: Size,
  pub readonly stroke_count: Size,
  pub readonly jump_count: Size,
} where one_loop.size >= 1 and loops >= 1 and one_loop.size * loops <= wav.max_samples

pub data TooLong {}

pub fn render(drawing: Drawing, timing: Timing) -> Sound fails TooLong {
  claim if succeeds { beam.follows(result.one_loop, drawing.fitted().strokes) }

  fitted = drawing.fitted()
  route = tour.plan(fitted)
  strokes = route.traced_strokes()
  wanted = timing.rate.ceil_div(timing.refresh)
  one_loop = beam.sample_loop(strokes, wanted, wav.max_samples) else fail TooLong {}
  proof same_strokes(route.legs, strokes, fitted.strokes)

  // The sound ends where a loop does, so a player that repeats it doesn't break the picture.
  least = timing.length.micros().mul_div(timing.rate, 1_000_000, :ceiling) else fail TooLong {}
  loops = least.ceil_div(one_loop.size)
  if loops > wav.max_samples / one_loop.size { fail TooLong {} }

  jump_count = route.legs.size - strokes.size
  Sound { rate: timing.rate, one_loop, loops, stroke_count: strokes.size, jump_count }
}

pub fn Sound.size(self) -> Size { @one_loop.size * @loops }
pub fn Sound.loop_seconds(self) -> F64 { F64(@one_loop.size) / F64(@rate) }

// Passes the file to `add` in pieces, so that only one loop is ever in memory.
pub fn Sound.write<E>(self, add: fn([u8]) fails E) {
  add(wav.header(@rate, @size()))
  packed = wav.pack(@one_loop)
  for _ in 0..@loops { add(packed) }
}

spec fn are_same_lines(traced: [Stroke], drawn: [Stroke]) -> Bool {
  (every a in traced {
    any b in drawn { is_same_line(a, b) }
  })
    and every b in drawn {
      any a in traced { is_same_line(a, b) }
    }
}

// The strokes that a tour traces are the drawing's, though some may be reversed.
proof fn same_strokes(legs: [tour.Leg], traced: [Stroke], drawn: [Stroke]) {
  require tour.traces_each_once(legs, drawn)
  require every line in traced {
    any leg in legs { leg.stroke is not none and leg.line == line }
  }

  require every leg in legs {
    if leg.stroke is not none { traced.has(leg.line) }
  }

  claim are_same_lines(traced, drawn)
}
