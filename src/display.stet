// Draws the oscilloscope's screen as text. Each character is a Braille pattern of 2 by 4 dots,
// which makes a dot about square.
import colors { ColorSupport }
import ./scope { Scope, jump_brightness_limit }

// The screen's height in lines of text, not counting its border. It's twice as many columns wide.
pub const max_rows = 1000
pub type Rows = Int where 2 <= it <= max_rows

pub fn side_for(rows: Rows) -> scope.Side { 4 * rows }

// Returns the largest screen that fits in a terminal, with its border, or else the smallest.
pub fn rows_to_fit(columns: Int, lines: Int) -> Rows {
  min(lines - 2, (columns - 2) / 2).clamp(2, max_rows)
}

// The bit for each dot of a Braille pattern, by row and column.
const dot_bits: [[u8; 2]; 4] = [[0x01, 0x08], [0x02, 0x10], [0x04, 0x20], [0x40, 0x80]]

const reset = "\u{1b}[0m"

// One character's part of the screen.
data Cell { pattern: u8, brightness: F32 }

// Returns the screen as lines of text, with an ASCII caption in its lower border.
pub fn as_lines(screen: Scope, palette: ColorSupport, caption: Str) -> List<Text> {
  (columns, rows) = (screen.side / 2, screen.side / 4)

  // Without color, a dot that's as faint as a jump would look like a stroke, so it's left out.
  has_color = palette is :ansi256 | :true_color
  faintest: F32 = if has_color { 0.04 } else { jump_brightness_limit }
  cells = List.filled_by(rows * columns, i => cell_at(screen, i % columns, i / columns, faintest))

  var lines: List<Text> = ["╭{"─".repeat(columns)}╮"]
  for row in 0..rows {
    var line = "│", previous: Ink? = none
    for column in 0..columns {
      cell = cells[row * columns + column]
      if has_color {
        ink = Ink.of(cell, halo(cells, columns, column, row))
        if ink != previous { line.add(ink.escape(palette)) }
        previous = ink
      }

      is_mark = has_color and is_graticule(column, columns) and is_graticule(row, rows)
      blank: Char = if is_mark { '+' } else { ' ' }
      line.push_char(if cell.pattern == 0 { blank } else { braille(cell.pattern) })
    }

    lines.push("{line}{if has_color { reset } else { "" }}│")
  }

  label = if caption.is_empty() or caption.size + 3 > columns { "" } else { "─ {caption} " }
  lines.push("╰{label}{"─".repeat(columns - label.char_count())}╯")
  lines
}

fn braille(pattern: u8) -> Char {
  Char.of(0x2800 + u32(pattern)) else panic("every Braille pattern is a character")
}

// The graticule has a mark at each quarter of the screen, in both directions.
fn is_graticule(at: Int, size: Int) -> Bool { [1, 2, 3].any(quarter => at == size * quarter / 4) }

// A character has only one color, which is its brightest dot's. So it leaves out any dot that's as
// faint beside that one as a jump is beside a stroke.
fn cell_at(screen: Scope, column: Int, row: Int, faintest: F32) -> Cell {
  var brightest = F32(0), pattern = u8(0)
  for y in 0..4 {
    for x in 0..2 {
      brightest = max(brightest, screen.brightness(2 * column + x, 4 * row + y))
    }
  }

  if brightest < faintest { return Cell { pattern: 0, brightness: 0.0 } }
  for y in 0..4 {
    for x in 0..2 {
      dot = screen.brightness(2 * column + x, 4 * row + y)
      if dot >= max(faintest, jump_brightness_limit * brightest) { pattern |= dot_bits[y][x] }
    }
  }

  Cell { pattern, brightness: brightest }
}

// Returns how much light spills onto a cell from itself and its neighbors, from 0 to 1.
fn halo(cells: [Cell], columns: Int, column: Int, row: Int) -> F32 {
  var light = F32(0)
  for y in max(row - 1, 0)..min(row + 2, cells.size / columns) {
    for x in max(column - 1, 0)..min(column + 2, columns) {
      weight = (if x == column { 3 } else { 2 }) * (if y == row { 4 } else { 1 })
      light += cells[y * columns + x].brightness * F32(weight)
    }
  }

  light / (7.0 * 6.0)
}

// The phosphor's color as it brightens: wine, rose, and then pink. Each has its nearest in the
// palette of 256 colors. The first is for the graticule.
const shades: [(Str, Int); 8] = [
  ("62;44;54", 237),
  ("88;18;44", 52),
  ("126;24;62", 89),
  ("164;32;82", 125),
  ("204;44;104", 161),
  ("238;68;130", 198),
  ("255;108;160", 205),
  ("255;160;196", 218),
]

// A cell's colors, in few enough steps that its neighbors often have the same.
data Ink { shade: Size, glow: Size }

fn Ink.of(cell: Cell, halo_light: F32) -> Ink {
  Ink {
    shade: (cell.brightness * 7.0).ceil().to_int_clamped(0, 7),
    glow: (halo_light * 12.0).round().to_int_clamped(0, 12),
  }
}

fn Ink.escape(self, palette: ColorSupport) -> Text {
  (rgb, index) = shades[@shade]
  if palette is not :true_color { return "\u{1b}[38;5;{index};48;5;16m" }
  "\u{1b}[38;2;{rgb};48;2;{14 + 5 * @glow};{6 + @glow / 2};{12 + 2 * @glow}m"
}
