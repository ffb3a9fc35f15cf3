// Sets a message inside the card's heart, as large as it will fit.
//
// Lengths here are the card's, in which the heart is 32 wide.
import vectors { vec2 }
import ./font { Glyph }
import ./geometry { Vector }

// One of the drawing's paths, in the card's units and not yet rounded.
pub type CardPath = List<Vector>

pub type Unwritable = no_glyph(Char) | too_long

pub Unwritable is Shown {
  fn text(self) -> Text {
    match self {
      :no_glyph(char) => "the font has no {char} (it has A-Z, 0-9 and ! ? . , ' - + & ♥)"
      :too_long => "the message doesn't fit in the heart"
    }
  }
}

// The text goes below the heart's notch, around this middle if it can.
const highest = 3.8
const middle = -0.5

// Returns how far a line of text may reach to each side, if its base is at this height.
fn room_at(base: F64) -> F64 { min(13.0, base + 13.4) }

// From one line's top to the next one's, in the font's units.
const leading = 9

type Word = List<Glyph>

// A line's glyphs, with an empty one for each space.
data Line { glyphs: List<Glyph>, base: F64 }

pub fn write(message: Str) -> List<CardPath> fails Unwritable {
  // Keyboards add an invisible character after a heart, to ask for it in color.
  words = message.replace("\u{fe0f}", "").words().map(word => word.char_list()
    .map(char => { font.glyph(char) else fail Unwritable.no_glyph(char) }))

  // The scale is the size of one of the font's units.
  for hundredths in reverse 10..=130 {
    scale = F64(hundredths) / 100.0
    if wrap(words, scale) is some(lines) { return lines.flat_map(line => line.paths(scale)) }
  }

  fail :too_long
}

// Returns the words in the fewest lines that hold them at this scale, if they fit at all.
fn wrap(words: [Word], scale: F64) -> List<Line>? {
  for count in 1..=max(words.size, 1) {
    block_height = F64((count - 1) * leading + font.height) * scale
    top = min(highest, middle + block_height / 2.0)
    if room_at(top - block_height) <= 0.0 { break }

    var lines = List<Line>(), placed: Size = 0
    for row in 0..count {
      var line = Line { glyphs: [], base: top - F64(row * leading + font.height) * scale }
      while words.get(placed) is some(word) and line.add(word, scale) { placed += 1 }
      lines.push(line)
    }

    if placed == words.size { return lines }
  }

  none
}

// Returns false, and changes nothing, if the word doesn't fit.
fn Line.add(edit self, word: Word, scale: F64) -> Bool {
  longer = if @glyphs.is_empty() { word } else { @glyphs + [Glyph()] + word }
  if F64(width_of(longer)) * scale > 2.0 * room_at(@base) { return false }
  @glyphs = longer
  true
}

// Returns the width of a line in the font's units.
fn width_of(glyphs: [Glyph]) -> Int { glyphs.sum(advance_of) - (font.advance - font.width) }

fn advance_of(glyph: Glyph) -> Int {
  if glyph.is_empty() { font.advance / 2 } else { font.advance }
}

fn Line.paths(self, scale: F64) -> List<CardPath> {
  var paths = List<CardPath>(), left = -F64(width_of(@glyphs)) / 2.0
  for glyph in @glyphs {
    for points in glyph {
      paths.push(points.map(((x, y)) => vec2((left + F64(x)) * scale, @base + F64(y) * scale)))
    }

    left += F64(advance_of(glyph))
  }

  paths
}
