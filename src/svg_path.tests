import ./helpers { point }
import ./svg { trace }

// Returns each outline's corners, and a z if it's closed.
fn corners(text: Str) -> Text {
  parse(text)
    .map(outline => {
      points = [outline.start] + outline.segments.map(segment => segment.to)
      points.map(it => "{it.x},{it.y}").join(" ") + if outline.is_closed { " z" } else { "" }
    })
    .join("; ")
}

test corners {
  " "                        => ""
  "M1 2 L3 4 H5 V6"          => "1,2 3,4 5,4 5,6"
  "m1 2 l3 4 h5 v6"          => "1,2 4,6 9,6 9,12"
  "M1,2,3,4 5-6"             => "1,2 3,4 5,-6"
  "m1 2 3 4 5 6h1,1"         => "1,2 4,6 9,12 10,12 11,12"
  "M1 1H5V5Zm1 1h1"          => "1,1 5,1 5,5 z; 2,2 3,2"
  "M1 1H5V5zv2z"             => "1,1 5,1 5,5 z; 1,1 1,3 z"
  "M9 9m1 1M1 1H2m1 1h1M9 9" => "1,1 2,1; 3,2 4,2"
  "M1 1H2zz"                 => "1,1 2,1 z"
  "M1 1zM2 2h0"              => "1,1 z; 2,2 2,2"
  "M1 1A5 5 0 1 1 1 1"       => ""
}

test "a path that's misspelled is refused" {
  text = each("L1 1", "1 1", "z", "M", "M1", "M,1 1", "M1 1,", "M1 1,L2 2", "M1 1 2", "M1 1L")
  expect parse(text) fails :malformed
  expect parse("M0 0H1" + each("z1 1", "z,", "X1", "e", ",,2", "px", "é")) fails :malformed
  expect parse("M0 0A5 5 0 {each("2 1", "1 -1", "1.0 1", "1")} 3 3") fails :malformed
}

fn segments(text: Str) -> List<List<Segment>> { parse(text).map(outline => outline.segments) }

test "a curve's short spellings mean the same as its long one" {
  (short, long) = each(
    ("c1 2 3 4 5 6 1 0 2 0 3 3", "C2 3 4 5 6 7C7 7 8 7 9 10"),
    ("q3 0 3 3 0 6 3 3", "C3 1 4 2 4 4C4 8 5 9 7 7"),
    ("C2 3 4 5 6 7S9 9 9 7s1 1 2 0", "C2 3 4 5 6 7C8 9 9 9 9 7C9 5 10 8 11 7"),
    ("Q2 3 4 5T9 9t1 0", "Q2 3 4 5Q6 7 9 9Q12 11 10 9"),
    ("Q2 3 4 5S9 9 9 7T0 0", "Q2 3 4 5C4 5 9 9 9 7Q9 7 0 0"),
    ("C2 3 4 5 6 7h0S9 9 9 7", "C2 3 4 5 6 7h0C6 7 9 9 9 7"),
    ("a5 5 30 0110 0 2,2,0,1,0.5.5", "A5 5 30 0 1 11 1A2 2 0 1 0 11.5 1.5"),
    ("A-5-4 0 0 1 3 3", "A5 4 0 0 1 3 3"),
    ("A0 5 0 1 1 3 3a5 0 0 0 0 1 1", "L3 3 4 4"),
    ("Q2 3 4 5zT9 9", "Q2 3 4 5zM1 1Q1 1 9 9"),
  )
  expect segments("M1 1" + short) == segments("M1 1" + long)
}

test "the box is around a curve, and not its control points" {
  path = trace(`<svg><path d="M0 0Q1 8 2 0" transform="rotate(180 5 5)"/></svg>`)[0]
  expect path.first() == point(16_000, -32_000) and path.last() == point(-16_000, -32_000)
  expect path.has(point(0, 32_000)) and path.all(it => it.y <= 32_000)
}

test "a circle that's made of Bézier curves takes at most 400 strokes" {
  quarters = "M0 9C5 9 9 5 9 0S5-9 0-9-9-5-9 0-5 9 0 9z"
  expect trace("<svg><path d='{quarters}'/></svg>")[0].size - 1 <= 400
}
