// Returns where the transform takes the point 3,4.
fn moved(text: Str) -> Text {
  point = parse(text, Transform.identity()).apply(vec2(3.0, 4.0))
  "{point.x.round_to(9)},{point.y.round_to(9)}"
}

test moved {
  " "                                     => "3,4"
  "none"                                  => "3,4"
  "matrix(1 2 3 4 5 6)"                   => "20,28"
  "translate(10)"                         => "13,4"
  "translate(10-20)"                      => "13,-16"
  "scale(-2)"                             => "-6,-8"
  "scale(2,.5)"                           => "6,2"
  "rotate(90)"                            => "-4,3"
  "rotate(-450, 1, 1)"                    => "4,-1"
  "skewX(45)"                             => "7,4"
  "skewY(-45)"                            => "3,1"
  "translate(10 20)scale(2)"              => "16,28"
  " scale ( 2 ) ,\ntranslate( 10 , 20 ) " => "26,48"
}

test "a transform that's misspelled is refused" {
  text = each(
    "scale",
    "scale(",
    "scale(2",
    "scale()",
    "scale(2,)",
    "scale(1 2 3)",
    "Scale(2)",
    "(2)",
    "rotate(9 1)",
    "rotate(9deg)",
    "matrix(1 0 0 1 0)",
    "skewX(1 2)",
    ",scale(2)",
    "scale(2),",
    "scale(2))",
    "scale(2) none",
  )
  expect parse(text, Transform.identity()) fails :malformed
}
