import big
import codec
import random
import ./geometry { Bounds }
import ./helpers { point }

// Returns the drawing, or the reason why there's none.
fn outcome(file: [u8]) -> Text {
  drawing.format(trace(file)) catch e { e.text() }
}

fn traced(contents: Str) -> Text { outcome("<svg>{contents}</svg>") }

const dash = `<line x2="1"/>`
const dash_drawing = "-32000,0 32000,0\n"

test "each shape runs from its start, in the file's order" {
  shapes = """
    <rect x="-2" y="-1" width="4" height="2px"/>
    <a><g><line x1="1" y1="1" y2="-1"/></g></a>
    <polyline points="0,0 1,0 1,1"/>
    <polygon points="0,0 -1,0 -1-1"/>
    """
  expect traced(shapes).lines() == [
    "-32000,16000 32000,16000 32000,-16000 -32000,-16000 -32000,16000",
    "16000,-16000 0,16000",
    "0,0 16000,0 16000,-16000",
    "0,0 -16000,0 -16000,16000 0,0",
  ]
}

test "a shape with no size or no strokes draws nothing, and doesn't count for the box" {
  nothing = each(
    `<rect x="9" width="0" height="5"/>`,
    `<rect x="9" width="5"/>`,
    `<polygon/>`,
    `<circle cx="9" r="0"/>`,
    `<ellipse rx="9" ry="0"/>`,
    `<ellipse rx="9"/>`,
    `<path/>`,
    `<path d="M9 9"/>`,
    `<polygon points=" "/>`,
    `<polyline points="9,9"/>`,
  )
  expect traced(dash + nothing) == dash_drawing
  expect traced(nothing) == "the picture has nothing to draw"
}

test "a shape of no length is a dot" {
  dot = each(`<line/>`, `<polygon points="0,0"/>`, `<polyline points="0,0 0,0"/>`)
  expect traced(dash + dot) == dash_drawing + "-32000,0 -31999,0\n"
  expect traced(dot + dot) == "the picture is all at one point"
}

test "any other element is skipped, with all that's inside it" {
  inside = `<g><line y2="9"/><text/></g><rect width="-1"/>`
  name = each("defs", "symbol", "clipPath", "mask", "Line", "e:g", "e:line", "e:text", "polygon")
  expect outcome(`<svg xmlns:e="urn:e">` + "<{name}>{inside}</{name}>{dash}</svg>") == dash_drawing
}

test "an element is SVG's by its namespace, and an attribute by having none" {
  file = each(
    `<svg xmlns="NS"><line x2="1"/><line xmlns="urn:e" y2="1"/><text xmlns=""/></svg>`,
    `<s:svg xmlns:s="NS"><s:line x2="1"/></s:svg>`,
    `<svg xmlns:e="urn:e"><line xmlns="NS" e:x2="9mm" x2="&#49;" e:y2="1"/></svg>`,
  )
  expect outcome(file.replace("NS", "http://www.w3.org/2000/svg")) == dash_drawing
}

test "what can't be traced is refused by name" {
  name = each("text", "image", "use", "switch", "foreignObject", "svg")
  expect traced("{dash}\n<g><{name}/></g>")
    == "line 2: <{name}> can't be traced, so convert it to paths"
}

test traced {
  `<polygon points="0,0 4,0 2"/>` => `line 1: <polygon>: "points" can't be read`
  `<path d="M0 0 4"/>`            => `line 1: <path>: "d" can't be read`
  `<rect width="0" height="-1"/>` => `line 1: <rect>: "height" is negative`
  `<circle r="-1"/>`              => `line 1: <circle>: "r" is negative`
  `<rect rx="-1"/>`               => `line 1: <rect>: "rx" is negative`
  `<line x2="1" y1="2mm"/>`       => `line 1: <line>: "y1" is in a unit other than px`
  `<line x2="1e999"/>`            => `line 1: <line>: "x2" has a number that's too large to work with`
}

test "XML that's damaged is refused, even where it's skipped" {
  flaw =
    each("<g>", "</g>", "<defs><a></b></defs>", "<g a=1/>", `<g a="" a=""/>`, "&", "</svg><svg>")
  expect trace("<svg>{dash}{flaw}</svg>") fails :damaged(_)
}

test "a picture that's cut short anywhere is refused" {
  file = `<?xml version="1.0"?><!DOCTYPE svg SYSTEM "a.dtd"><svg><!-- b --><line x2="1"/></svg>`
  expect outcome(file) == dash_drawing
  for size in 0..file.size { expect trace(file.bytes[..size]) fails :damaged(_) }
}

test "a DOCTYPE's entities are never expanded" {
  entity = each(`"1"`, `SYSTEM "other.txt"`)
  expect trace("<!DOCTYPE svg [<!ENTITY e {entity}>]><svg>{dash}&e;</svg>") fails :damaged(_)
}

test "other XML is refused" {
  expect trace(each("<html><svg/></html>", dash, `<svg xmlns="urn:e"/>`)) fails :not_svg
}

test "transforms apply from the shape outward, and end with their element" {
  file = """
    <svg transform="scale(1 -1)">
      <g transform="translate(2)"><a transform="rotate(90)">
        <line x2="1" transform="scale(2)"/>
        <line x2="1"/>
      </a></g>
      <line x1="-2" y2="2"/>
    </svg>
    """
  expect outcome(file).lines()
    == ["32000,-16000 32000,16000", "32000,-16000 32000,0", "-32000,-16000 0,16000"]
}

test "a bad transform is refused only if it's on or around a shape" {
  expect traced(`<line transform="spin(1)"/>`) == `line 1: <line>: "transform" can't be read`
  expect traced(`<g transform="spin(1)">` + "\n<g>{dash}</g></g>")
    == `line 1: <g> around a <line>: "transform" can't be read`
  expect traced(`<g transform="spin(1)"><g/><defs><line/></defs></g>` + dash) == dash_drawing
}

test "transforms that overflow are refused" {
  expect traced(`<g transform="scale(1e200)"><line x2="1" transform="scale(1e200)"/></g>`)
    == "the picture's numbers are too large to work with"
}

// Whether a shape with these attributes is drawn, in a group with those.
fn is_drawn(group: Str, shape: Str) -> Bool {
  trace("<svg>{dash}<g {group}><g><line y2='1' {shape}/></g></g></svg>").size == 2
}

test is_drawn {
  "", ""                                        => true
  "", "stroke='none'"                           => true
  "", "fill='none'"                             => false
  "", "fill='none' stroke='red'"                => true
  "fill='none'", ""                             => false
  "fill='none'", "fill='red'"                   => true
  "fill='none'", "fill='inherit' stroke=''"     => false
  "fill='none'", "style='fill: initial'"        => true
  "stroke='red'", "fill='none'"                 => true
  "stroke='red'", "fill=' none ' stroke='none'" => false
  "style='fill:none'", "fill='red'"             => true
  "fill='none'", "fill='red' style='fill:inherit'" => false
  "", "fill='none' style='fill:red'"            => true
  "", "fill='none' style='fill:;color:red'"     => false
  "", "style='fill:red; FILL : None ;'"         => false
  "", "style='fill:none ! important; fill:red'" => false
  "", "style='fill-rule:none; x-fill:none'"     => true
  "", "style='fill:/* red; */none'"             => false
  "", `style='font:"a;fill:none;"; mask:url(b;display:none)'` => true
  "", "display='none'"                          => false
  "", "display='none' style='display:inline'"   => true
  "style='display:none'", "display='inline'"    => false
  "visibility='hidden' opacity='0'", ""         => true
}

test "paint ends with its group" {
  expect traced(`<g fill="none"><line y2="1"/></g>` + dash) == dash_drawing
}

test "nothing is refused in what's skipped" {
  skipped = each(
    `<text display="none"/>`,
    `<svg style="display:none"><use/></svg>`,
    `<g display="none" transform="?"><image/><rect width="-1"/></g>`,
    `<g transform="?"><polygon fill="none" points="1" transform="?"/></g>`,
  )
  expect traced(skipped + dash) == dash_drawing
  expect outcome("<svg display='none'>{dash}<text/></svg>") == "the picture has nothing to draw"
}

// What it holds or refers to may have paint of its own.
test "only a shape is skipped for having no paint" {
  expect trace("<svg>{dash}<{each("text", "image", "use")} fill='none'/></svg>") fails :unsupported(
    _
  )
}

test "the box is around a curve, and not its control points" {
  path = trace(`<svg><path d="M0 0Q1 8 2 0" transform="rotate(180 5 5)"/></svg>`)[0]
  expect path.first() == point(16_000, -32_000) and path.last() == point(-16_000, -32_000)
  expect path.has(point(0, 32_000)) and path.all(it => it.y <= 32_000)
}

test "a control point that's too large is refused" {
  expect trace(`<svg><path d="M-1e308 0Q1e308 0 0 0"/></svg>`) fails :untraceable(:too_large)
}

// Returns the points of the only outline that are on the edge of its box.
fn edge_points(shape: Str) -> Text {
  path = trace("<svg>{shape}</svg>")[0]
  top = path.map(it => it.y).max() else panic("a path has points")
  drawing.format([path.filter(it => it.x.abs() == 32_000 or it.y.abs() == top)]).trim_end()
}

test edge_points {
  `<circle cx="5" cy="7" r="3"/>`       => "32000,0 0,-32000 -32000,0 0,32000 32000,0"
  `<ellipse rx="4" ry="1"/>`            => "32000,0 0,-8000 -32000,0 0,8000 32000,0"
  `<rect width="8" height="2" rx="9"/>` => "0,8000 32000,0 0,-8000 -32000,0 0,8000"
}

test "a rectangle's corners are rounded, unless a radius is zero" {
  expect edge_points("<rect width='8' height='6' {each("rx='1'", "ry='1'")}/>")
    == "-24000,24000 24000,24000 32000,16000 32000,-16000 24000,-24000 -24000,-24000 "
      + "-32000,-16000 -32000,16000 -24000,24000"
  expect traced(`<rect width="8" height="6" rx="1" ry="0"/>`)
    == traced(`<rect width="8" height="6"/>`)
}

fn expect_full_circle(shape: Str) {
  path = trace("<svg>{shape}</svg>")[0]
  expect path.size - 1 <= 400 and path.first() == path.last()
  for i in 1..path.size {
    (a, b) = (path[i - 1], path[i])
    expect (F64(a.x).hypot(F64(a.y)) - 32_000.0).abs() <= 1.0
    expect (F64(Int(a.x) + b.x).hypot(F64(Int(a.y) + b.y)) / 2.0 - 32_000.0).abs() <= 8.0
  }
}

test "a circle that fills the picture takes at most 400 strokes" (degrees: u8) {
  expect_full_circle("<circle r='{each(1e-200, 9.0, 1e200)}' transform='rotate({degrees})'/>")
}

test "a small circle takes few strokes" {
  expect trace(`<svg><circle r="1"/><line x2="999"/></svg>`)[0].size <= 17
}

// Returns the corners of the box around an arc from 0,0 to 6,0, beside a line that sets the scale.
fn arc_box(ellipse: Str) -> Text {
  path = trace("<svg><path d='M0 0A{ellipse} 6 0M-32-32 32 32'/></svg>")[0]
  var box = Bounds.of(path[0])
  for place in path { box = box.including(place) }
  drawing.format([[box.low, box.high]]).trim_end()
}

test arc_box {
  "5 5 0 0 1"           => "0,0 6000,1000"
  "5 5 0 0 0"           => "0,-1000 6000,0"
  "5 5 0 1 1"           => "-2000,0 8000,9000"
  "5 5 77 1 0"          => "-2000,-9000 8000,0"
  "5 10 0 1 1"          => "-2000,0 8000,18000"
  "10 5 90 1 1"         => "-2000,0 8000,18000"
  "1 2 0 0 1"           => "0,0 6000,6000"
  "1e-320 1e-320 0 0 1" => "0,0 6000,3000"
  "1e30 1e30 9 0 1"     => "0,0 6000,0"
}

test "a circle that's made of arcs takes at most 400 strokes" {
  arcs = each("a5 5 0 0 1 10 0 5 5 0 0 1-10 0", "a5 5 0 1 0 0 1e-20", "a5 5 0 008 4 5 5 0 10-8-4")
  expect_full_circle("<path d='M7 7{arcs}z'/>")
}

test "a picture is known by its first character" {
  expect is_picture(each("<", "\u{feff}<svg", " \r\n\t<?xml", "\u{feff}\n<!--"))
  expect not is_picture(each("", "\u{feff}", "0,0 1,1", "# <svg>\n0,0 1,1"))
}

test "a picture needn't be in UTF-8" {
  latin_1 =
    concat([`<?xml version="1.0" encoding="ISO-8859-1"?><svg id="`, [0xe9], `">`, dash, "</svg>"])
  utf_16 = concat([[0xff, 0xfe], "<svg>{dash}</svg>".bytes.flat_map(byte => [byte, 0])])
  file = each(latin_1, utf_16)
  expect is_picture(file) and outcome(file) == dash_drawing
  expect trace(concat([`<svg id="`, [0xe9], `"/>`])) fails :undecodable(:misfit)
}

test "a picture that rounding would spoil is refused" {
  shapes = each(
    `<rect x="1e17" width="1" height="1"/>`,
    `<rect x="1e17" width="1" height="1" transform="translate(-1e17)"/>`,
    `<path d="M1e17 0m1 0m-1e17 0v1M0 0v1"/>`,
    `<line y2="1"/><line y2="1" transform="translate(1e17) translate(1) translate(-1e17)"/>`,
    `<rect width="1" height="1" transform="matrix(1 0 1e17 1 0 0) skewX(45) matrix(1 0 -1e17 1 0 0)"/>`,
    `<line x2="1"/><line y2="1" transform="scale(1e-200)scale(1e-200)scale(1e200)scale(1e200)"/>`,
    `<rect width="1" height="1" transform="skewX(90)"/>`,
    `<line x2="1" transform="rotate(123456789012345678)"/>`,
    `<path d="M1000000000.1 0A.1 .1 0 0 1 1000000000.3 0"/>`,
    `<path d="M1 1A5 5 0 1 1 1.000000000000001 1.000000000000002"/>`,
    `<circle r="1e-320"/>`,
  )
  expect trace("<svg>{shapes}</svg>") fails :untraceable(:imprecise)
}

test "a picture far from 0,0 is traced as it is near there" {
  shapes = "<path d='MX 0h3v1.1a1.5 1.5 0 0 1-3 0t1-1z'/><path d='MX 0A1.5 1.5 0 0 1 X 3'/>"
  near = trace("<svg>{shapes.replace("X", "0")}</svg>").flatten()
  far = trace("<svg>{shapes.replace("X", "1e9")}<path d='m1e99 0'/></svg>").flatten()
  expect far.size == near.size
  for i, place in far { expect place.squared_distance(near[i]) <= 2 }
}

test "ordinary transforms can nest deeply" {
  group = "<g transform='{each("translate(1 .1)", "rotate(45)", "scale(2) scale(.5)")}'>"
  expect traced(group.repeat(8000) + dash + "</g>".repeat(8000)) == dash_drawing
}

// Ordinary numbers, and those that are likeliest to overflow, vanish or cancel.
table Extreme        | spelling: Str {
  zero               | "0"
  one                | "1"
  minus_one          | "-1"
  tenth              | ".1"
  right_angle        | "90"
  far                | "1e9"
  past_whole_numbers | "-1e17"
  huge               | "1e160"
  near_the_limit     | "9e299"
  largest            | "-1.7e308"
  tiny               | "1e-160"
  smallest           | "5e-324"
}

test "any numbers give a drawing that sound accepts, or are refused" (seed: Int) {
  var rng = random.new(seed)
  template = each(
    `<path d="M# #C# # # # # #s# # # #"/>`,
    `<path d="m# #q# # # #T# #z"/>`,
    `<path d="M# #A# # # 1 0 # #"/>`,
    `<path d="M0 0a# # # 0 1 # #"/>`,
    `<ellipse rx="#" ry="#" transform="matrix(# # # # # #)"/>`,
    `<rect width="#" height="#" rx="#" transform="rotate(#) skewX(#)"/>`,
  )
  for _ in 0..20 {
    shape = template.char_list().map(char => {
      if char == '#' { "{Extreme.all[rng.below(Extreme.all.size)].spelling} " } else { "{char}" }
    })

    paths = trace("<svg>{shape.join("")}</svg>") catch _ { continue }
    expect drawing.parse(drawing.format(paths)) == drawing.Drawing.of(paths)
    expect paths.flatten().map(it => max(it.x.abs(), it.y.abs())).max() == 32_000
    expect paths.flatten().size <= 1000
  }
}

test "a circle that's made of Bézier curves takes at most 400 strokes" {
  quarters = "M0 9C5 9 9 5 9 0S5-9 0-9-9-5-9 0-5 9 0 9z"
  expect trace("<svg><path d='{quarters}'/></svg>")[0].size - 1 <= 400
}

test "an arc whose angle is too small to square is refused" {
  arc = each("1e9 1e300 0 0 1 1e-160 0", "1e9 -1.7e308 -1 0 1 1e-160 5e-324")
  expect trace("<svg><path d='M0 0a{arc}'/></svg>") fails :untraceable(:imprecise)
}

test "an arc that ends where it starts leaves no dot, and isn't refused" {
  expect traced(`<path d="M.1 .1m.2 .2A5 5 0 0 1 .3 .3M5 5L9 9"/>`) == "-32000,32000 32000,-32000\n"
  expect traced(`<path d="M.1 .1l.2 .2A5 5 0 1 1 .3 .3L9 9"/>`)
    == "-32000,32000 -30562,30562 32000,-32000\n"
}

// Returns a path of random commands, and exactly where it ends, in thousandths.
fn wander(seed: Int) -> (Text, Int, Int) {
  var rng = random.new(seed), path = "M0 0", x = 0, y = 0, start = (0, 0)
  for _ in 0..rng.below(7) {
    (a, b) = (rng.between(-9999, 9999), rng.between(-999, 999) * 10)
    (across, down) = ("{F64(a) / 1000.0}", "{b}e-3")
    (command, to_x, to_y) = match rng.below(10) {
      0 => ("M{across} {down}", a, b)
      1 => ("m{across} {down}", x + a, y + b)
      2 => ("H{across}", a, y)
      3 => ("h{across}", x + a, y)
      4 => ("V{down}", x, b)
      5 => ("v{down}", x, y + b)
      6 => ("L{across} {down}", a, b)
      7 => ("q1 2 {across} {down}", x + a, y + b)
      8 => ("a9 9 0 0 1 {across} {down}", x + a, y + b)
      else => ("z", start.0, start.1)
    }

    path.add(command)
    (x, y) = (to_x, to_y)
    if command[0] is 'M' | 'm' { start = (x, y) }
  }

  (path, x, y)
}

test "an arc whose ends are equal as written draws nothing, however they're reached" (seed: Int) {
  (path, x, y) = wander(seed)
  arc = "A{each("5 5 0 0 1", "5 3 20 1 0", "0 5 0 1 1")} {x}e-3 {F64(y) / 1000.0}"
  rest = each("M5 5L9 9", "l9 9")
  expect trace("<svg><path d='{path}{arc}{rest}'/></svg>")
    == trace("<svg><path d='{path}{rest}'/></svg>")
}

test "a circle that's drawn as one arc fills the drawing" {
  expect_full_circle(`<path d="M90 50A40 40 0 1 1 90 49.99999999999999"/>`)

  // This end is read as a whole number.
  expect_full_circle(`<path d="M50 90A40 40 0 1 0 49.99999999999999999999 90"/>`)
}

type GapPlaces = Int where 4 <= it <= 30

// A relative end gives the gap directly, so no rounding of the ends can turn the ellipse about.
test "an arc whose ends match on one axis is traced as it is with a relative end" (
  seed: Int,
  places: GapPlaces,
  is_ahead: Bool,
) {
  (path, x, y) = wander(seed)
  step = if is_ahead { 1 } else { -1 }
  (dx, dy) = each((step, 0), (0, step))
  scale = big.Integer.from_int(10).pow(places - 3)
  end = "{scale.mul_int(x).add_int(dx)}e-{places} {scale.mul_int(y).add_int(dy)}e-{places}"
  gap = "{dx}e-{places} {dy}e-{places}"
  ellipse = each("40 40 0 1 1", ".7 .7 0 1 0", "50 3 20 1 0")
  absolute = trace("<svg><path d='{path}A{ellipse} {end}'/></svg>").flatten()
  relative = trace("<svg><path d='{path}a{ellipse} {gap}'/></svg>").flatten()
  expect absolute.size == relative.size
  for i, place in absolute { expect place.squared_distance(relative[i]) <= 2 }
}

test "a picture in Shift_JIS, Big5 or GBK is traced as its UTF-8 copy is" {
  stroked = `<rect width="5" height="5" style="fill:none;font-family:'WORD';stroke:red"/>`
  hidden = `<rect width="5" height="5" style="fill:url(#WORD);display:none"/>`
  (encoding, contents, word, hex) = each(
    ("Shift_JIS", stroked, "表", "955c"),
    ("Shift_JIS", hidden, "グラデーション", "834f83898366815b835683878393"),
    ("Shift_JIS", "<metadata><WORD/></metadata>", "データ", "8366815b835e"),
    ("Big5", stroked, "功", "a55c"),
    ("GBK", stroked, "乗", "815c"),
  )
  picture = "<?xml version='1.0' encoding='{encoding}'?><svg>{contents}{dash}</svg>"
  encoded = codec.from_hex(hex) else panic("it's hex")
  expect outcome(picture.bytes.replace("WORD", encoded))
    == traced(contents.replace("WORD", word) + dash)
}
