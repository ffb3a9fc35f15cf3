import codec
import ./svg { is_picture, trace }
import ./svg_helpers { dash, dash_drawing, outcome, traced }

test "UTF-8 is read with or without its mark" {
  expect decode(each("", "\u{feff}") + "<é/>") == "<é/>"
}

test "UTF-16 is read in either order, unless it's cut short" {
  is_big = each(true, false)
  units: [u16] = [0xfeff, 0x20, 0x3c, 0x2665]
  file = units.flat_map(unit => if is_big { unit.be_bytes() } else { unit.le_bytes() })
  expect starts_with_tag(file) and decode(file) == " <♥"
  expect starts_with_tag(file[..7])
  expect decode(file[..7]) fails :misfit
  expect not starts_with_tag(file[..4])
}

fn with_latin_1(start: Str) -> List<u8> { concat([start, "<a>", [0xe9], "</a>"]) }

test "other bytes are read only if another encoding is declared" {
  start = "<?xml version='1.0' encoding = '{each("ISO-8859-1", "windows-1252")}'?>"
  expect decode(with_latin_1(start)) == "{start}<a>é</a>"
  expect decode(
    with_latin_1(each("", "<?xml version='1.0'?>", `<?xml encoding="UTF-8"?>`))
  ) fails :misfit
}

fn declaring(encoding: Str) -> Text {
  "<?xml version='1.0' encoding='{encoding}' standalone='no'?>"
}

test "a declaration counts even if the bytes happen to be valid UTF-8" {
  // In UTF-8, these are 丁 and a backslash.
  expect not decode(concat([declaring(each("GBK", "x-sjis")), [0xe4, 0xb8, 0x81, 0x5c]])).has('\\')
}

test "UTF-8 is read if it has a mark, or can't be in the encoding that it declares" {
  text = declaring(each("Shift_JIS", "Big5", "UTF-16")) + "<a b='あ'/>"
  expect decode(text) == text
  expect decode("\u{feff}{declaring("GBK")}丁[").ends_with("丁[")
  expect decode("<?xml-stylesheet href='encoding.css'?><é/>").ends_with("<é/>")
}

test "a pair that's cut short is refused" {
  expect decode(concat([declaring("Shift_JIS"), [0x95], each("", "'", "<")])) fails :misfit
}

test "an unknown encoding is read only if every character is the same in any" {
  start = declaring(each("UTF-7", "ISO646-DE", "made-up"))
  expect decode("{start}<a/>") == "{start}<a/>"
  expect decode("{start}<a>{each("+ADw-", "[", "é")}</a>") fails :unreadable
}

test "a picture whose declaration is itself in a foreign encoding is refused as one" {
  file = each("+ADw?xml", "\u{1b}$)C<?xml", "\u{0}<\u{0}?", "<\u{0}\u{0}\u{0}")
  expect starts_with_tag(file)
  expect decode(file) fails :unreadable
}

test "a picture needn't be in UTF-8" {
  latin_1 =
    concat([`<?xml version="1.0" encoding="ISO-8859-1"?><svg id="`, [0xe9], `">`, dash, "</svg>"])
  utf_16 = concat([[0xff, 0xfe], "<svg>{dash}</svg>".bytes.flat_map(byte => [byte, 0])])
  file = each(latin_1, utf_16)
  expect is_picture(file) and outcome(file) == dash_drawing
  expect trace(concat([`<svg id="`, [0xe9], `"/>`])) fails :undecodable(:misfit)
}

test "a picture in Shift_JIS, Big5 or GBK is traced as its UTF-8 copy is" {
  stroked = `<rect width="5" height="5" style="fill:none;font-family:'WORD';stroke:red"/>`
  hidden = `<rect width="5" height="5" style="fill:url(#WORD);display:none"/>`
  (encoding, contents, word, hex) = each(
    ("Shift_JIS", stroked, "表", "955c"),
    ("Shift_JIS", hidden, "グラデーション", "834f83898366815b835683878393"),
    ("Shift_JIS", "<metadata><WORD/></metadata>", "データ", "8366815b835e"),
    ("Big5", stroked, "功", "a55c"),
    ("GBK", stroked, "乗", "815c"),
  )
  picture = "<?xml version='1.0' encoding='{encoding}'?><svg>{contents}{dash}</svg>"
  encoded = codec.from_hex(hex) else panic("it's hex")
  expect outcome(picture.bytes.replace("WORD", encoded))
    == traced(contents.replace("WORD", word) + dash)
}
