// From a drawing to the bytes of a sound file: one loop of samples, repeated.
import ./beam
import ./drawing { Drawing }
import ./geometry { Point, Stroke, is_same_line }
import ./mirror { Flip }
import ./runs
import ./tour
import ./wav

pub data Timing {
  rate: wav.Rate,
  refresh: Int,      // the most loops in a second
  length: Duration,  // the least that the sound lasts
} where refresh >= 1 and length > 0s

pub type Sound {
  pub readonly rate: wav.Rate,
  pub readonly one_loop: List<Point>,
  pub readonly loops: Size,
  pub readonly stroke_count: Size,
  pub readonly jump_count: Size,

  // A huge loop takes seconds to pack, and a save couldn't be stopped while it did that.
  packed: List<u8>,
} where one_loop.size >= 1 and loops >= 1 and one_loop.size * loops <= wav.max_samples
  claim @packed == wav.pack(@one_loop)

pub data TooLong {}

pub fn render(drawing: Drawing, timing: Timing) -> Sound fails TooLong {
  spec drawn = drawing.fitted().strokes
  spec legs = tour.plan(drawing.fitted()).legs
  spec traced = runs.made_whole(tour.plan(drawing.fitted()).traced_strokes())
  spec spans = beam.spans_for(traced, timing.wanted_samples())
  spec count = beam.count_for(traced, timing.wanted_samples())

  // The loop goes once round a closed tour, at an even pace, and lights each stroke once.
  claim tour.is_closed_walk(legs) and tour.lights_each_once(traced, drawn)
  claim runs.is_same_loop(traced, tour.traced_lines(legs)) and runs.are_whole(traced)
  claim if succeeds { result.one_loop.size == count }
  claim if succeeds { beam.is_evenly_spaced(result.one_loop, traced, spans) }
  claim if succeeds { beam.stays_on(result.one_loop, drawn) }

  // It's repeated just often enough, and is refused only if a WAV file can't hold that.
  claim if succeeds {
    result.rate == timing.rate and result.loops == timing.fewest_loops(count)
  }

  claim fails == (timing.fewest_loops(count) * count > wav.max_samples)

  fitted = drawing.fitted()
  route = tour.plan(fitted)
  toured = route.traced_strokes()
  strokes = runs.made_whole(toured)
  proof tour.no_stroke_is_lit_twice(route.legs, fitted)
  proof same_in_any_order(strokes, toured, fitted.strokes)

  one_loop = beam.sample_loop(strokes, timing.wanted_samples(), wav.max_samples)
    else fail TooLong {}
  loops = timing.loops_of(one_loop.size) else fail TooLong {}
  jump_count = route.legs.size - strokes.size
  packed = wav.pack(one_loop)
  Sound { rate: timing.rate, one_loop, loops, stroke_count: strokes.size, jump_count, packed }
}

// Returns the fewest samples that a loop can have without coming round too often.
fn Timing.wanted_samples(self) -> beam.SampleCount {
  claim (result - 1) * @refresh < @rate <= result * @refresh

  @rate.ceil_div(@refresh)
}

// Returns how often to repeat a loop, or none if a WAV file can't hold that. The sound ends where a
// loop does, so a player that repeats it doesn't break the image.
fn Timing.loops_of(self, loop_size: beam.SampleCount) -> Size? {
  claim (result is none) == (@fewest_loops(loop_size) * loop_size > wav.max_samples)
  claim if result is some(loops) { loops == @fewest_loops(loop_size) }

  least = try @length.micros().mul_div(@rate, 1_000_000, :ceiling)
  loops = least.ceil_div(loop_size)
  if loops > wav.max_samples / loop_size { none } else { loops }
}

// The fewest loops of this size that last for the whole length.
spec fn Timing.fewest_loops(self, loop_size: Int) -> Int {
  claim result >= 1

  (@length.micros() * @rate).ceil_div(max(loop_size, 1) * 1_000_000)
}

// Mirrors the finished loop, since a mirrored drawing might be given another route.
pub fn Sound.flip(edit self, flip: Flip) {
  claim mirror.is_flipped(@one_loop, old @one_loop, flip)
  claim @rate == old @rate and @loops == old @loops
  claim @stroke_count == old @stroke_count and @jump_count == old @jump_count
  claim never panics

  mirror.apply(flip, edit @one_loop)
  @packed = []  // A huge loop's old bytes are freed before its new ones are made.
  @packed = wav.pack(@one_loop)
}

pub fn Sound.size(self) -> Size { @one_loop.size * @loops }
pub fn Sound.loop_seconds(self) -> F64 { F64(@one_loop.size) / F64(@rate) }

// Passes the file to `add` in pieces, so that only one loop is ever in memory.
pub fn Sound.write<E>(self, add: fn([u8]) fails E) {
  add(wav.header(@rate, @size()))
  for _ in 0..@loops { add(@packed) }
}

// This is here for its claim: what `write` passes on reads back as whole loops and nothing else.
pub fn Sound.reads_back(self, index: Size) -> Bool {
  require index < @one_loop.size * @loops

  claim succeeds and result

  file = @file()
  spec packed = wav.pack(@one_loop)
  spec body = repeated(packed, @loops)
  spec lap = index / @one_loop.size
  spec at = index % @one_loop.size
  prove body.size == 4 * @size() and file.size == 44 + body.size and file[44..] == body
  proof every_lap_is_the_same(packed, @loops, lap, 4 * at)
  recording = wav.read(file)
  recording.rate == @rate
    and recording.size() == @one_loop.size * @loops
    and recording.sample(index) == @one_loop[index % @one_loop.size]
}

// Returns the pieces that `write` passes on, joined together.
fn Sound.file(self) -> List<u8> {
  claim result == wav.header(@rate, @size()) + repeated(wav.pack(@one_loop), @loops)

  var file = List<u8>()
  @write(piece => file.extend(piece))
  file
}

spec fn repeated(bytes: [u8], times: Int) -> [u8] {
  claim result.size == bytes.size * max(times, 0)

  if times <= 0 { [] } else { repeated(bytes, times - 1) + bytes }
}

proof fn every_lap_is_the_same(bytes: [u8], times: Int, lap: Int, at: Int) {
  require 0 <= lap < times and 0 <= at and at + 4 <= bytes.size

  spec start = lap * bytes.size + at
  claim start + 4 <= repeated(bytes, times).size
    and repeated(bytes, times)[start..start + 4] == bytes[at..at + 4]

  if lap < times - 1 { every_lap_is_the_same(bytes, times - 1, lap, at) }
}

spec fn are_same_lines(traced: [Stroke], drawn: [Stroke]) -> Bool {
  (every a in traced {
    any b in drawn { is_same_line(a, b) }
  })
    and every b in drawn {
      any a in traced { is_same_line(a, b) }
    }
}

// A loop traces the drawing's strokes wherever it begins, though some may be reversed.
proof fn same_in_any_order(reordered: [Stroke], traced: [Stroke], drawn: [Stroke]) {
  require is_permutation(reordered, traced) and are_same_lines(traced, drawn)

  claim are_same_lines(reordered, drawn)
}
