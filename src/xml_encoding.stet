// Turns an XML file's bytes into text.

// Returns the text without any byte order mark, or none if the bytes don't fit their encoding.
pub fn decode(file: [u8]) -> Text? {
  if from_utf16(file) is some(text) {
    return if file.size % 2 == 0 { text } else { none }
  }

  if file.utf8() is some(text) { return text.trim_prefix("\u{feff}") }

  // All that's traced is spelled in ASCII, so it doesn't matter what the other bytes stand for.
  encoding = try declared_encoding(file)
  if encoding.lower_ascii().starts_with("utf") { none } else { Text.from_latin1(file) }
}

// Whether the first character is `<`, after any byte order mark and white space.
pub fn starts_with_tag(file: [u8]) -> Bool {
  if from_utf16(file) is some(text) { return text.trim_start().starts_with("<") }
  (file.strip_prefix("\u{feff}") else file).trim_start().starts_with("<")
}

// Returns none unless the file begins with one of UTF-16's byte order marks.
fn from_utf16(file: [u8]) -> Text? {
  units = match file.be16(0) {
    some(0xfeff) => file[2..].chunks(2).filter_map(pair => pair.be16(0))
    some(0xfffe) => file[2..].chunks(2).filter_map(pair => pair.le16(0))
    else => return none
  }

  Text.from_utf16(units)
}

fn declared_encoding(file: [u8]) -> [u8]? {
  declaration = (try file.trim_start().strip_prefix("<?xml")).cut('>').0
  (try declaration.cut_bytes("encoding").1).trim_chars(before_name)
}

const before_name = ascii_set(" \t\r\n=\"'")
