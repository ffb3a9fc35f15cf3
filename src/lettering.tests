// Counts the lines of a message that's all Ls, each of which is one path.
fn line_count(message: Str) -> Int { Set.of(write(message).map(path => path[0].y.bits())).size }

test "a message is wrapped where that lets it be larger" {
  expect line_count("") == 0
  expect line_count("L L") == 1
  expect line_count("LLLLLL LLLL") == 2
  expect line_count("LLLLLLLLL LLLLLLLL LLLLL") == 3
}

test "every letter is written, in a line that's centered" {
  xs = write("LL  L").flat_map(path => path.map(point => point.x))
  expect xs.size == 9 and xs.min() == xs.max().map(right => -right)
}

test "a message that can't be written is refused" {
  expect write("Zoë") fails :no_glyph('ë')
  expect write("L".repeat(43)) fails :too_long
  expect write("L".repeat(42)).size == 42
  expect write("L ".repeat(2000)) fails :too_long
}

test "the heart emoji is the font's heart" { expect write("❤\u{fe0f}") == write("♥") }
