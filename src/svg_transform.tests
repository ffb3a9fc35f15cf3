import ./svg_helpers { dash, dash_drawing, outcome, traced }

// Returns where the transform takes the point 3,4.
fn moved(text: Str) -> Text {
  point = parse(text, Transform.identity()).apply(vec2(3.0, 4.0))
  "{point.x.round_to(9)},{point.y.round_to(9)}"
}

test moved {
  " "                                     => "3,4"
  "none"                                  => "3,4"
  "matrix(1 2 3 4 5 6)"                   => "20,28"
  "translate(10)"                         => "13,4"
  "translate(10-20)"                      => "13,-16"
  "scale(-2)"                             => "-6,-8"
  "scale(2,.5)"                           => "6,2"
  "rotate(90)"                            => "-4,3"
  "rotate(-450, 1, 1)"                    => "4,-1"
  "skewX(45)"                             => "7,4"
  "skewY(-45)"                            => "3,1"
  "translate(10 20)scale(2)"              => "16,28"
  " scale ( 2 ) ,\ntranslate( 10 , 20 ) " => "26,48"
}

test "a transform that's misspelled is refused" {
  text = each(
    "scale",
    "scale(",
    "scale(2",
    "scale()",
    "scale(2,)",
    "scale(1 2 3)",
    "Scale(2)",
    "(2)",
    "rotate(9 1)",
    "rotate(9deg)",
    "matrix(1 0 0 1 0)",
    "skewX(1 2)",
    ",scale(2)",
    "scale(2),",
    "scale(2))",
    "scale(2) none",
  )
  expect parse(text, Transform.identity()) fails :malformed
}

test "transforms apply from the shape outward, and end with their element" {
  file = """
    <svg transform="scale(1 -1)">
      <g transform="translate(2)"><a transform="rotate(90)">
        <line x2="1" transform="scale(2)"/>
        <line x2="1"/>
      </a></g>
      <line x1="-2" y2="2"/>
    </svg>
    """
  expect outcome(file).lines()
    == ["32000,-16000 32000,16000", "32000,-16000 32000,0", "-32000,-16000 0,16000"]
}

test "a bad transform is refused only if it's on or around a shape" {
  expect traced(`<line transform="spin(1)"/>`) == `line 1: <line>: "transform" can't be read`
  expect traced(`<g transform="spin(1)">` + "\n<g>{dash}</g></g>")
    == `line 1: <g> around a <line>: "transform" can't be read`
  expect traced(`<g transform="spin(1)"><g/><defs><line/></defs></g>` + dash) == dash_drawing
}

test "transforms that overflow are refused" {
  expect traced(`<g transform="scale(1e200)"><line x2="1" transform="scale(1e200)"/></g>`)
    == "the picture's numbers are too large to work with"
}

test "ordinary transforms can nest deeply" {
  group = "<g transform='{each("translate(1 .1)", "rotate(45)", "scale(2) scale(.5)")}'>"
  expect traced(group.repeat(8000) + dash + "</g>".repeat(8000)) == dash_drawing
}
