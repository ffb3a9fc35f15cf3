import random
import ./geometry { Point }
import ./helpers { corner_with_jump, exposed, point, wav_file }
import ./wav

fn corner(rows: Rows) -> Scope { exposed(corner_with_jump(), side_for(rows)) }

fn without_escapes(line: Str) -> Text {
  pieces = line.split('\u{1b}').list()
  pieces[0] + pieces[1..].map(piece => piece.cut('m').1 else "").join("")
}

test "a plain screen shows the strokes, and not the jump" {
  expect as_lines(corner(3), :plain, "hi")
    == ["╭──────╮", "│⢰     │", "│⢸     │", "│⠸⠤⠤⠤⠤⠄│", "╰─ hi ─╯"]
}

test "a caption that doesn't fit is left out" {
  expect as_lines(corner(3), :plain, "long").last() == "╰──────╯"
}

test "in color, strokes have the brightest shade, and each line ends with a reset" {
  expect as_lines(corner(3), :ansi256, "")[2].starts_with("│\u{1b}[38;5;218;48;5;16m⢸")
  expect as_lines(corner(3), :true_color, "")[2].starts_with("│\u{1b}[38;2;255;160;196;48;2;")
  expect as_lines(corner(3), each(:ansi256, :true_color), "")[2].ends_with("\u{1b}[0m│")
}

test "a trace dims as it fades, and then goes out" {
  var screen = corner(3)
  screen.fade(0.2)
  expect as_lines(screen, :ansi256, "")[2].starts_with("│\u{1b}[38;5;89;48;5;16m⢸")
  screen.fade(0.1)
  expect not as_lines(screen, :ansi256, "")[2].contains("⢸")
}

test "the screen fits its terminal" (columns: u8, lines: u8, palette: ColorSupport) {
  (width, height) = (6 + Int(columns) % 80, 4 + Int(lines) % 40)
  shown = as_lines(corner(rows_to_fit(width, height)), palette, "q quits")
  expect shown.size <= height and 2 * shown.size - 2 <= width
  for line in shown {
    expect without_escapes(line).char_count() == 2 * shown.size - 2
  }
}

// Returns a screen on which the beam has made the moves within each run, and no others.
fn without_jumps(runs: [List<Point>], rows: Rows) -> Scope {
  var screen = exposed([], side_for(rows))
  for run in runs {
    // The beam rests at both ends.
    file = wav_file([run[0]] + run + [run[run.size - 1]])
    screen.play(wav.read(file), 0, run.size + 2)
  }

  screen
}

type JumpLength = Int where 514 <= it <= 2500
type RunSize = Int where 1 <= it <= 3
type Spacing = Int where 1 <= it <= 512
type TestRows = Int where 16 <= it <= 100

test "no jump looks like a stroke, whatever else is in the sound" (
  length: JumpLength,
  run_size: RunSize,
  spacing: Spacing,
  rows: TestRows,
  seed: Int,
) {
  var rng = random.new(seed), runs = List<List<Point>>(), x = 0, y = 0
  for size in [1].list() + List.filled(7, Int(run_size)) + [1] {
    runs.push(List.filled_by(size, i => point(x + i * spacing, y)))
    (ahead, aside) = (length * (2 * rng.below(2) - 1), rng.below(2) * rng.between(-length, length))
    (dx, dy) = if rng.below(2) == 0 { (ahead, aside) } else { (aside, ahead) }
    (x, y) = (x + (size - 1) * spacing + dx, y + dy)
  }

  (screen, strokes) = (exposed(runs.flatten(), side_for(rows)), without_jumps(runs, rows))
  expect as_lines(screen, :plain, "") == as_lines(strokes, :plain, "")

  // In color, all of a character's dots have one shade, and the brightest is for strokes alone.
  for row in 0..rows {
    for column in 0..2 * rows {
      cell = cell_at(screen, column, row, 0.04)
      brightest_dots = if Ink.of(cell, 0.0).shade == 7 { cell.pattern } else { 0 }
      expect brightest_dots == cell_at(strokes, column, row, 0.04).pattern
    }
  }
}
