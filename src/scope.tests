import ./drawing
import ./helpers { point, wav_file }
import ./sound

fn exposed(samples: [Point], side: Side) -> Scope {
  file = wav_file(samples)
  recording = wav.read(file)
  var screen = Scope.new(side, recording)
  screen.play(recording, 0, recording.size())
  screen
}

// Returns the rows, with # for a bright dot and : for a faint one.
fn Scope.sketch(self) -> List<Text> {
  @dots.chunks(@side).map(row => {
    row.map(dot => if dot > 0.9 { "#" } else if dot > 0.0 { ":" } else { "." }).join("")
  })
}

test "left steers across and right steers up, with bright strokes and a faint jump" {
  timing = sound.Timing { rate: 48_000, refresh: 50, length: 1ms }
  one_loop = sound.render(drawing.parse("0,1 0,0 1,0"), timing).one_loop
  expect exposed(one_loop + one_loop, 8).sketch() == [
    "........",
    ".#......",
    ".#:.....",
    ".#.:....",
    ".#..:...",
    ".#...:..",
    ".######.",
    "........",
  ]
}

test "a line is equally bright at any angle, and has no gaps" (x: i16, y: i16) {
  end = if x == 0 and y == 0 { point(1, 0) } else { Point { x, y } }
  line = drawing.Drawing.of([[point(0, 0), end]]) else panic("the ends differ")
  timing = sound.Timing { rate: 48_000, refresh: 50, length: 1ms }
  one_loop = sound.render(line, timing).one_loop
  screen = exposed(one_loop, 40)
  expect screen.dots.all(dot => dot == 0.0 or dot > 0.95)

  (x0, y0) = screen.position(one_loop[0])
  (x1, y1) = screen.position(one_loop[one_loop.size - 1])
  expect F64(screen.dots.count(dot => dot > 0.0)) >= max((x1 - x0).abs(), (y1 - y0).abs())
}

test "a line is fully bright beside a patch of shading" {
  shading = List.filled_by(2500, i => point(20 * i - 25_000, 500 * (i % 2)))
  picture = drawing.Drawing.of([shading, [point(-30_000, 20_000), point(30_000, 20_000)]])
    else panic("it has strokes")
  timing = sound.Timing { rate: 96_000, refresh: 50, length: 1ms }
  screen = exposed(sound.render(picture, timing).one_loop, 128)
  expect screen.dots[..50 * 128].count(dot => dot == 1.0) > 110
}

test "the trace fades, and silence is a dot in the middle" {
  var screen = exposed([point(0, 0), point(0, 0)], 9)
  expect screen.brightness(4, 4) == 1.0 and screen.dots.sum() == 1.0
  screen.fade(0.25)
  expect screen.brightness(4, 4) == 0.25
}

test "no sound takes the beam off the screen" (samples: List<Point>, size: u8) {
  screen = exposed(samples, 8 + Int(size) % 40)
  last = screen.side - 1
  for i in 0..=last {
    for (column, row) in [(i, 0), (i, last), (0, i), (last, i)] {
      expect screen.brightness(column, row) == 0.0
    }
  }
}
