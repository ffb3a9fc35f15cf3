// What the tests of SVG's modules share. They trace whole pictures.
import ./drawing
import ./svg { trace }

// Returns the drawing, or the reason why there's none.
pub fn outcome(file: [u8]) -> Text {
  drawing.format(trace(file)) catch e { e.text() }
}

pub fn traced(contents: Str) -> Text { outcome("<svg>{contents}</svg>") }

pub const dash = `<line x2="1"/>`
pub const dash_drawing = "-32000,0 32000,0\n"

pub fn expect_full_circle(shape: Str) {
  path = trace("<svg>{shape}</svg>")[0]
  expect path.size - 1 <= 400 and path.first() == path.last()
  for i in 1..path.size {
    (a, b) = (path[i - 1], path[i])
    expect (F64(a.x).hypot(F64(a.y)) - 32_000.0).abs() <= 1.0
    expect (F64(Int(a.x) + b.x).hypot(F64(Int(a.y) + b.y)) / 2.0 - 32_000.0).abs() <= 8.0
  }
}
