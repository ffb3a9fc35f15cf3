// Turns an XML file's bytes into text.
//
// All that's traced is spelled in ASCII, so it doesn't matter what an older encoding's other
// characters stand for. It does matter which bytes belong to them, and that they stay distinct.

pub table Undecodable | message: Str {
  misfit              | "the XML is damaged: its bytes don't fit its encoding"
  unreadable          | "the picture's encoding can't be read"
}

// How an encoding spells the characters beyond ASCII.
type Family =
  | unicode
  | high_bytes  // only in bytes from 0x80 up, unless a control code shifts to another alphabet
  | byte_pairs  // in such a byte and then one more, which may look like ASCII
  | shift_jis   // in pairs too, but for the narrow kana
  | unknown

// Returns the text without any byte order mark.
pub fn decode(file: [u8]) -> Text fails Undecodable {
  if has_foreign_start(file) { fail :unreadable }
  if from_utf16(file) is some(text) {
    if file.size % 2 != 0 { fail :misfit }
    return text
  }

  // The declaration comes first, since pairs of bytes can happen to be valid UTF-8.
  family = family_of(plain_name(declared_encoding(file) else ""))
  if family is not :unicode and file.any(byte => byte < ' ' and not byte.is_space()) {
    fail :unreadable
  }

  match family {
    :unicode => from_utf8(file)
    :high_bytes => Text.from_latin1(file)
    // A file that's been converted to UTF-8 often keeps its old declaration.
    :byte_pairs => from_pairs(file, byte => byte is 0x81..=0xfe) else from_utf8(file)
    :shift_jis => from_pairs(file, byte => byte is 0x81..=0x9f | 0xe0..=0xfc) else from_utf8(file)
    :unknown if file.is_ascii() and file.find_in(changeable) is none => from_utf8(file)
    :unknown => fail :unreadable
  }
}

// UTF-7 and HZ shift with some of these, and ASCII's national variants use the rest for letters.
const changeable = ascii_set(`+~[\]{|}`)

// Whether the first character is `<`, after any byte order mark and white space.
pub fn starts_with_tag(file: [u8]) -> Bool {
  if has_foreign_start(file) { return true }
  if from_utf16(file) is some(text) { return text.trim_start().starts_with("<") }
  (file.strip_prefix("\u{feff}") else file).trim_start().starts_with("<")
}

// Whether it begins as XML does in an encoding where we can't even read the declaration.
fn has_foreign_start(file: [u8]) -> Bool {
  start = file.be32(0) else return false
  match start {
    0x0000_feff | 0xfffe_0000 | 0x0000_003c => true                // UTF-32
    0x003c_0000..=0x003c_ffff | 0x3c00_0000..=0x3c00_ffff => true  // UTF-16 with no mark
    0x4c6f_a794 => true                                            // EBCDIC
    0x2b41_4477 => true                                            // UTF-7
    0x1b24_2943 => true                                            // ISO-2022-KR
    else => false
  }
}

fn from_utf8(file: [u8]) -> Text fails Undecodable {
  (file.utf8() else fail :misfit).trim_prefix("\u{feff}")
}

// Returns none unless the file begins with one of UTF-16's byte order marks.
fn from_utf16(file: [u8]) -> Text? {
  units = match file.be16(0) {
    some(0xfeff) => file[2..].chunks(2).filter_map(pair => pair.be16(0))
    some(0xfffe) => file[2..].chunks(2).filter_map(pair => pair.le16(0))
    else => return none
  }

  Text.from_utf16(units)
}

// Each pair becomes a character of its own. Returns none if one has no second byte that fits.
// GB18030's characters of four bytes are read as two pairs, which each end in a digit.
fn from_pairs(file: [u8], starts_pair: fn(u8) -> Bool) -> Text? {
  var text = "", at = 0
  while at < file.size {
    if starts_pair(file[at]) {
      pair = try file.be16(at)
      if file[at + 1] is not ('0'..='9' | 0x40..=0xfe) { return none }
      text.push_char(Char.of(0x1_0000 + u32(pair)) else panic("plane 1 has no surrogates"))
      at += 2
    } else {
      text.push_char(Char(file[at]))
      at += 1
    }
  }

  text
}

fn declared_encoding(file: [u8]) -> [u8]? {
  declaration = (try file.trim_start().strip_prefix("<?xml")).cut('>').0
  if not (try declaration.first()).is_space() { return none }
  rest = (try declaration.cut_bytes("encoding").1).trim_chars(before_name)
  rest.cut('"').0.cut('\'').0
}

const before_name = ascii_set(" \t\r\n=\"'")

// Returns the letters and digits in lower case, without the x- or cs that an alias may begin with.
fn plain_name(name: [u8]) -> Text {
  plain = Text.from_latin1(name.lower_ascii().filter(byte => byte.is_letter() or byte.is_digit()))
  plain.trim_prefix("x").trim_prefix("cs")
}

fn family_of(name: Str) -> Family {
  for maker in ["cp", "ibm", "ms", "windows"] {
    if name.strip_prefix(maker)?.parse_digits(10) is some(page) { return code_page_family(page) }
  }

  if name.is_empty() or is_listed(name, unicode_names) { return :unicode }
  if is_listed(name, high_byte_names) { return :high_bytes }
  if is_listed(name, byte_pair_names) { return :byte_pairs }
  if is_listed(name, shift_jis_names) { :shift_jis } else { :unknown }
}

// In these lists, * stands for any ending.
fn is_listed(name: Str, names: Str) -> Bool {
  names.words().any(it => if it.strip_suffix("*") is some(start) {
    name.starts_with(start)
  } else {
    name == it
  })
}

const unicode_names = "utf8* utf16* utf32* unicode ucs* iso10646*"
const byte_pair_names = "big5* bigfive cnbig5 gbk gb2312* gb18030* chinese uhc ksc5601* korean"
const shift_jis_names = "shiftjis sjis sjiswin mskanji windows31j"
const high_byte_names = """
  ascii usascii ansi ansix34* iso8859* 8859* isoir100 latin* isolatin* l1 l2 l3 l4 l5 l6 l7 l8
  arabic cyrillic greek hebrew koi8* kz1048 ptcp154 tis620* viscii tcvn* armscii8 georgian* hproman*
  mac macintosh macroman* macce* maccyrillic macgreek maciceland maclatin2 macturkish macuk*
  euc* ujis iso2022*
  """

table code_page_family(page: Int) -> Family {
  864                                     => :unknown  // It has an Arabic sign in place of %.
  367 or 437 or 720 or 737 or 775 or 819  => :high_bytes
  850..=869 or 874 or 1125 or 1250..=1258 => :high_bytes
  936 or 949 or 950                       => :byte_pairs
  932 or 943                              => :shift_jis
  65_001                                  => :unicode
  else                                    => :unknown
}
