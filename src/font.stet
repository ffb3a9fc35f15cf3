// A font of capital letters that are made of straight strokes.

pub const width = 4
pub const height = 6

// From one letter's left edge to the next one's.
pub const advance = 6

// A letter's paths. Each point is (x, y), from the lower left corner.
pub type Glyph = List<List<(Int, Int)>>

// Lower-case letters are drawn as capitals. Returns none for a character that the font lacks.
pub fn glyph(char: Char) -> Glyph? {
  paths = try outline(char.upper_ascii())
  paths.split(';').map(path => path.words().map(point => (digit(point[0]), digit(point[1]))))
}

fn digit(byte: u8) -> Int { Int(byte) - '0' }

// Each point is two digits, for x and y, and `;` separates the paths.
table outline(char: Char) -> Str? {
  'A'         => "00 02 04 26 44 42 40; 02 42"
  'B'         => "03 06 36 45 44 33 03 00 30 41 42 33"
  'C'         => "45 36 16 05 01 10 30 41"
  'D'         => "00 06 26 44 42 20 00"
  'E'         => "46 06 03 00 40; 03 33"
  'F'         => "46 06 03 00; 03 33"
  'G'         => "45 36 16 05 01 10 40 43 23"
  'H'         => "00 03 06; 40 43 46; 03 43"
  'I'         => "16 26 36; 10 20 30; 26 20"
  'J'         => "46 41 30 10 01 02"
  'K'         => "00 03 06; 46 13 40; 03 13"
  'L'         => "06 00 40"
  'M'         => "00 06 23 46 40"
  'N'         => "00 06 40 46"
  'O'         => "10 01 05 16 36 45 41 30 10"
  'P'         => "00 03 06 36 45 44 33 03"
  'Q'         => "10 01 05 16 36 45 42 31 20 10; 22 31 40"
  'R'         => "00 03 06 36 45 44 33 13 03; 13 40"
  'S'         => "45 36 16 05 04 13 33 42 41 30 10 01"
  'T'         => "06 26 46; 26 20"
  'U'         => "06 01 10 30 41 46"
  'V'         => "06 20 46"
  'W'         => "06 00 23 40 46"
  'X'         => "00 23 46; 06 23 40"
  'Y'         => "06 23 46; 23 20"
  'Z'         => "06 46 00 40"
  '0'         => "10 01 05 16 36 45 41 30 10; 01 45"
  '1'         => "15 26 20; 10 20 30"
  '2'         => "05 16 36 45 44 00 40"
  '3'         => "05 16 36 45 44 33 42 41 30 10 01; 13 33"
  '4'         => "30 32 36 02 32 42"
  '5'         => "46 06 04 34 43 41 30 00"
  '6'         => "36 16 05 03 01 10 30 41 42 33 03"
  '7'         => "06 46 10"
  '8'         => "13 04 05 16 36 45 44 33 13 02 01 10 30 41 42 33"
  '9'         => "10 30 41 43 45 36 16 05 04 13 43"
  '!'         => "26 23; 21 20"
  '?'         => "05 16 36 45 44 23; 21 20"
  '.'         => "10 11"
  ','         => "21 10"
  '\'' or '’' => "26 24"
  '-'         => "03 43"
  '+'         => "03 23 43; 21 23 25"
  '&'         => "40 04 05 16 25 24 02 01 10 20 42"
  '♥' or '❤'  => "20 03 05 16 24 36 45 43 20"
  else        => none
}
