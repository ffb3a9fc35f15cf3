test "UTF-8 is read with or without its mark" {
  expect decode(each("", "\u{feff}") + "<é/>") == "<é/>"
}

test "UTF-16 is read in either order, unless it's cut short" {
  is_big = each(true, false)
  units: [u16] = [0xfeff, 0x20, 0x3c, 0x2665]
  file = units.flat_map(unit => if is_big { unit.be_bytes() } else { unit.le_bytes() })
  expect starts_with_tag(file) and decode(file) == " <♥"
  expect starts_with_tag(file[..7]) and decode(file[..7]) is none
  expect not starts_with_tag(file[..4])
}

fn with_latin_1(start: Str) -> List<u8> { concat([start, "<a>", [0xe9], "</a>"]) }

test "other bytes are read only if another encoding is declared" {
  start = "<?xml version='1.0' encoding = '{each("ISO-8859-1", "windows-1252")}'?>"
  expect decode(with_latin_1(start)) == "{start}<a>é</a>"
  expect decode(with_latin_1(each("", "<?xml version='1.0'?>", `<?xml encoding="UTF-8"?>`))) is none
}
