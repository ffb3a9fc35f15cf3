import ./drawing
import ./helpers { wav_file }
import ./sound
import ./wav

// An L, with a jump from one tip to the other.
fn corner(rows: Rows) -> Scope {
  timing = sound.Timing { rate: 48_000, refresh: 50, length: 1ms }
  one_loop = sound.render(drawing.parse("0,1 0,0 1,0"), timing).one_loop
  file = wav_file(one_loop + one_loop)
  recording = wav.read(file)
  var screen = Scope.new(side_for(rows), recording)
  screen.play(recording, 0, recording.size())
  screen
}

fn without_escapes(line: Str) -> Text {
  pieces = line.split('\u{1b}').list()
  pieces[0] + pieces[1..].map(piece => piece.cut('m').1 else "").join("")
}

test "a plain picture shows the strokes, and not the jump" {
  expect picture(corner(3), :plain, "hi")
    == ["╭──────╮", "│⢰     │", "│⢸     │", "│⠸⠤⠤⠤⠤⠄│", "╰─ hi ─╯"]
}

test "a caption that doesn't fit is left out" {
  expect picture(corner(3), :plain, "long").last() == "╰──────╯"
}

test "in color, strokes have the brightest shade, and each line ends with a reset" {
  expect picture(corner(3), :ansi256, "")[2].starts_with("│\u{1b}[38;5;218;48;5;16m⢸")
  expect picture(corner(3), :true_color, "")[2].starts_with("│\u{1b}[38;2;255;160;196;48;2;")
  expect picture(corner(3), each(:ansi256, :true_color), "")[2].ends_with("\u{1b}[0m│")
}

test "a trace dims as it fades, and then goes out" {
  var screen = corner(3)
  screen.fade(0.2)
  expect picture(screen, :ansi256, "")[2].starts_with("│\u{1b}[38;5;89;48;5;16m⢸")
  screen.fade(0.1)
  expect not picture(screen, :ansi256, "")[2].contains("⢸")
}

test "a picture fits its terminal" (columns: u8, lines: u8, palette: ColorSupport) {
  (width, height) = (6 + Int(columns) % 80, 4 + Int(lines) % 40)
  shown = picture(corner(rows_to_fit(width, height)), palette, "q quits")
  expect shown.size <= height and 2 * shown.size - 2 <= width
  for line in shown {
    expect without_escapes(line).char_count() == 2 * shown.size - 2
  }
}
