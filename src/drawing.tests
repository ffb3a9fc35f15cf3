import ./helpers { point, stroke }

test "each line is a path" {
  expect parse("# A corner\n0,0 4,0\t4,3  # and a dash\r\n\n-32768,-1 32767,+1").strokes
    == [stroke(0, 0, 4, 0), stroke(4, 0, 4, 3), stroke(-32768, -1, 32767, 1)]
  expect parse("\u{feff}0,0 1,1").strokes == [stroke(0, 0, 1, 1)]
}

test "a carriage return by itself ends a line" {
  expect parse("0,0 1,0\r0,5 1,5\r").strokes == [stroke(0, 0, 1, 0), stroke(0, 5, 1, 5)]
}

test "a repeated point or stroke counts once" {
  expect parse("0,0 0,0 4,0 0,0\n4,0 0,0").strokes == [stroke(0, 0, 4, 0)]
}

test "a bad point is refused, with its place" {
  word = each("1", "1,", ",1", "1,2,3", "0.5,1", "a,b", "32768,0", "0,-32769", "1, 2")
  expect parse("0,0 1,1\n\n5,5 {word}") fails :bad_point(3, 2)
}

test "a path or a drawing with no stroke is refused" {
  expect parse(each("0,0 1,1\n2,2", "0,0 1,1\n2,2 2,2")) fails :lone_point(2)
  expect parse(each("", "\n", "# 0,0 1,1")) fails :no_strokes
}

test "any paths read back from their text" (paths: List<Polyline>) {
  text = format(paths)
  if paths.find_where(path => Set.of(path).size == 1) is some(index) {
    expect parse(text) fails :lone_point(line) and line == index + 1
  } else if Drawing.of(paths) is some(drawing) {
    expect parse(text) == drawing
  } else {
    expect parse(text) fails :no_strokes
  }
}

test "line endings and comments change neither the strokes nor a mistake's line number" (
  paths: List<Polyline>,
) {
  ending = each("\n", "\r\n", "\r")
  comment = each("", " # 7,7 8,8")
  good = paths.filter(path => Set.of(path).size > 1) + [[point(0, 0), point(1, 1)]]
  text = format(good).replace("\n", comment + ending)
  expect parse(text) == Drawing.of(good)
  expect parse("{text}{ending}?") fails :bad_point(line, 1) and line == good.size + 2
}

test "a drawing is centered and magnified" {
  expect parse("10,10 12,11").fitted().strokes == [stroke(-32767, -16384, 32767, 16383)]
  expect parse("7,0 7,1").fitted().strokes == [stroke(0, -32768, 0, 32767)]
  expect parse("-32768,32767 32767,-32768").fitted().strokes
    == [stroke(-32768, 32767, 32767, -32768)]
}

test "fitting keeps the shape exactly, and fills over half the screen" (paths: List<Polyline>) {
  drawing = Drawing.of(paths) else return
  before = drawing.strokes.flat_map(stroke => [stroke.from, stroke.to])
  after = drawing.fitted().strokes.flat_map(stroke => [stroke.from, stroke.to])
  factor = (Int(after[1].x) + Int(after[1].y) * 65_536 - after[0].x - Int(after[0].y) * 65_536)
    / (Int(before[1].x) + Int(before[1].y) * 65_536 - before[0].x - Int(before[0].y) * 65_536)

  expect factor >= 1 and after.size == before.size
  for i, point in after {
    expect Int(point.x) - after[0].x == (Int(before[i].x) - before[0].x) * factor
    expect Int(point.y) - after[0].y == (Int(before[i].y) - before[0].y) * factor
  }

  expect after.any(point => max(point.x, point.y) >= 16_384)
}
