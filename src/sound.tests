import ./helpers { Spread, scribble }

fn square_sound(rate: wav.Rate, refresh: Int, length: Duration) -> Sound {
  render(drawing.parse("0,0 1,0 1,1 0,1 0,0"), Timing { rate, refresh, length })
}

test "the length is rounded up to whole loops" {
  expect square_sound(48_000, 50, 1s).size() == 48_000
  expect square_sound(48_000, 50, 1s + 1us).size() == 48_000 + 960
  expect square_sound(48_000, 50, 1us).size() == 960
}

test "a sound that a WAV file can't hold is refused" {
  expect square_sound(48_000, 1, 22_369s).size() == 1_073_712_000
  expect square_sound(48_000, 1, 22_370s) fails TooLong
  expect square_sound(1_073_741_823, 1, 1us) fails TooLong  // Even one loop is too long.
  expect square_sound(1_000_000_000, 1_000_000, 100_000_000h) fails TooLong
}

test "a dot counts as one step, even if the tour begins in the middle of it" {
  dot_and_line = drawing.parse("1,900 2,900\n0,900 1,900\n-25500,0 25500,0")
  one_loop = render(dot_and_line, Timing { rate: 1, refresh: 1, length: 1s }).one_loop
  expect one_loop.size == 101 and one_loop.count(sample => sample.y > 0) == 1
}

test "the file holds the same loop over and over, so nothing drifts" (
  seed: Int,
  count: u8,
  spread: Spread,
) {
  sound = render(scribble(seed, count % 8, spread), Timing { rate: 8000, refresh: 9, length: 0.3s })
  file = sound.file()
  recording = wav.read(file)
  expect recording.rate == 8000 and recording.size() >= 2400
  expect recording.size() % sound.one_loop.size == 0
  for i in 0..recording.size() {
    expect recording.sample(i) == sound.one_loop[i % sound.one_loop.size]
  }
}
