import ./drawing
import ./svg { trace }
import ./svg_helpers { dash, dash_drawing, expect_full_circle, traced }

test "each shape runs from its start, in the file's order" {
  shapes = """
    <rect x="-2" y="-1" width="4" height="2px"/>
    <a><g><line x1="1" y1="1" y2="-1"/></g></a>
    <polyline points="0,0 1,0 1,1"/>
    <polygon points="0,0 -1,0 -1-1"/>
    """
  expect traced(shapes).lines() == [
    "-32000,16000 32000,16000 32000,-16000 -32000,-16000 -32000,16000",
    "16000,-16000 0,16000",
    "0,0 16000,0 16000,-16000",
    "0,0 -16000,0 -16000,16000 0,0",
  ]
}

test "a shape with no size or no strokes draws nothing, and doesn't count for the box" {
  nothing = each(
    `<rect x="9" width="0" height="5"/>`,
    `<rect x="9" width="5"/>`,
    `<polygon/>`,
    `<circle cx="9" r="0"/>`,
    `<ellipse rx="9" ry="0"/>`,
    `<ellipse rx="9"/>`,
    `<path/>`,
    `<path d="M9 9"/>`,
    `<polygon points=" "/>`,
    `<polyline points="9,9"/>`,
  )
  expect traced(dash + nothing) == dash_drawing
  expect traced(nothing) == "the picture has nothing to draw"
}

test "a shape of no length is a dot" {
  dot = each(`<line/>`, `<polygon points="0,0"/>`, `<polyline points="0,0 0,0"/>`)
  expect traced(dash + dot) == dash_drawing + "-32000,0 -31999,0\n"
  expect traced(dot + dot) == "the picture is all at one point"
}

// Returns the points of the only outline that are on the edge of its box.
fn edge_points(shape: Str) -> Text {
  path = trace("<svg>{shape}</svg>")[0]
  top = path.map(it => it.y).max() else panic("a path has points")
  drawing.format([path.filter(it => it.x.abs() == 32_000 or it.y.abs() == top)]).trim_end()
}

test edge_points {
  `<circle cx="5" cy="7" r="3"/>`       => "32000,0 0,-32000 -32000,0 0,32000 32000,0"
  `<ellipse rx="4" ry="1"/>`            => "32000,0 0,-8000 -32000,0 0,8000 32000,0"
  `<rect width="8" height="2" rx="9"/>` => "0,8000 32000,0 0,-8000 -32000,0 0,8000"
}

test "a rectangle's corners are rounded, unless a radius is zero" {
  expect edge_points("<rect width='8' height='6' {each("rx='1'", "ry='1'")}/>")
    == "-24000,24000 24000,24000 32000,16000 32000,-16000 24000,-24000 -24000,-24000 "
      + "-32000,-16000 -32000,16000 -24000,24000"
  expect traced(`<rect width="8" height="6" rx="1" ry="0"/>`)
    == traced(`<rect width="8" height="6"/>`)
}

test "a circle that fills the picture takes at most 400 strokes" (degrees: u8) {
  expect_full_circle("<circle r='{each(1e-200, 9.0, 1e200)}' transform='rotate({degrees})'/>")
}

test "a small circle takes few strokes" {
  expect trace(`<svg><circle r="1"/><line x2="999"/></svg>`)[0].size <= 17
}
