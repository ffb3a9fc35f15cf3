test "a letter is a list of paths, in either case" {
  expect glyph(each('T', 't')) == [[(0, 6), (2, 6), (4, 6)], [(2, 6), (2, 0)]]
  expect glyph('é') is none
}

test "every glyph stays in its box, and looks like no other" {
  var seen = Set<Glyph>()
  for char in "ABCDEFGHIJKLMNOPQRSTUVWXYZ0123456789!?.,'-+&♥".chars {
    paths = glyph(char) else panic("the font has {char}")
    expect seen.add(paths)
    for path in paths {
      expect path.size >= 2 and path.all(((x, y)) => 0 <= x <= width and 0 <= y <= height)
    }
  }
}
