test "UTF-8 is read with or without its mark" {
  expect decode(each("", "\u{feff}") + "<é/>") == "<é/>"
}

test "UTF-16 is read in either order, unless it's cut short" {
  is_big = each(true, false)
  units: [u16] = [0xfeff, 0x20, 0x3c, 0x2665]
  file = units.flat_map(unit => if is_big { unit.be_bytes() } else { unit.le_bytes() })
  expect starts_with_tag(file) and decode(file) == " <♥"
  expect starts_with_tag(file[..7])
  expect decode(file[..7]) fails :misfit
  expect not starts_with_tag(file[..4])
}

fn with_latin_1(start: Str) -> List<u8> { concat([start, "<a>", [0xe9], "</a>"]) }

test "other bytes are read only if another encoding is declared" {
  start = "<?xml version='1.0' encoding = '{each("ISO-8859-1", "windows-1252")}'?>"
  expect decode(with_latin_1(start)) == "{start}<a>é</a>"
  expect decode(
    with_latin_1(each("", "<?xml version='1.0'?>", `<?xml encoding="UTF-8"?>`))
  ) fails :misfit
}

fn declaring(encoding: Str) -> Text {
  "<?xml version='1.0' encoding='{encoding}' standalone='no'?>"
}

test "a declaration counts even if the bytes happen to be valid UTF-8" {
  // In UTF-8, these are 丁 and a backslash.
  expect not decode(concat([declaring(each("GBK", "x-sjis")), [0xe4, 0xb8, 0x81, 0x5c]])).has('\\')
}

test "UTF-8 is read if it has a mark, or can't be in the encoding that it declares" {
  text = declaring(each("Shift_JIS", "Big5", "UTF-16")) + "<a b='あ'/>"
  expect decode(text) == text
  expect decode("\u{feff}{declaring("GBK")}丁[").ends_with("丁[")
  expect decode("<?xml-stylesheet href='encoding.css'?><é/>").ends_with("<é/>")
}

test "a pair that's cut short is refused" {
  expect decode(concat([declaring("Shift_JIS"), [0x95], each("", "'", "<")])) fails :misfit
}

test "an unknown encoding is read only if every character is the same in any" {
  start = declaring(each("UTF-7", "ISO646-DE", "made-up"))
  expect decode("{start}<a/>") == "{start}<a/>"
  expect decode("{start}<a>{each("+ADw-", "[", "é")}</a>") fails :unreadable
}

test "a picture whose declaration is itself in a foreign encoding is refused as one" {
  file = each("+ADw?xml", "\u{1b}$)C<?xml", "\u{0}<\u{0}?", "<\u{0}\u{0}\u{0}")
  expect starts_with_tag(file)
  expect decode(file) fails :unreadable
}
