import ./svg_helpers { dash, dash_drawing, outcome, traced }

test "a picture is known by its first character" {
  expect is_picture(each("<", "\u{feff}<svg", " \r\n\t<?xml", "\u{feff}\n<!--"))
  expect not is_picture(each("", "\u{feff}", "0,0 1,1", "# <svg>\n0,0 1,1"))
}

test "any other element is skipped, with all that's inside it" {
  inside = `<g><line y2="9"/><text/></g><rect width="-1"/>`
  name = each("defs", "symbol", "clipPath", "mask", "Line", "e:g", "e:line", "e:text", "polygon")
  expect outcome(`<svg xmlns:e="urn:e">` + "<{name}>{inside}</{name}>{dash}</svg>") == dash_drawing
}

test "an element is SVG's by its namespace, and an attribute by having none" {
  file = each(
    `<svg xmlns="NS"><line x2="1"/><line xmlns="urn:e" y2="1"/><text xmlns=""/></svg>`,
    `<s:svg xmlns:s="NS"><s:line x2="1"/></s:svg>`,
    `<svg xmlns:e="urn:e"><line xmlns="NS" e:x2="9mm" x2="&#49;" e:y2="1"/></svg>`,
  )
  expect outcome(file.replace("NS", "http://www.w3.org/2000/svg")) == dash_drawing
}

test "nothing is refused in what's skipped" {
  skipped = each(
    `<text display="none"/>`,
    `<svg style="display:none"><use/></svg>`,
    `<g display="none" transform="?"><image/><rect width="-1"/></g>`,
    `<g transform="?"><polygon fill="none" points="1" transform="?"/></g>`,
  )
  expect traced(skipped + dash) == dash_drawing
  expect outcome("<svg display='none'>{dash}<text/></svg>") == "the picture has nothing to draw"
}

test "what can't be traced is refused by name" {
  name = each("text", "image", "use", "switch", "foreignObject", "svg")
  expect traced("{dash}\n<g><{name}/></g>")
    == "line 2: <{name}> can't be traced, so convert it to paths"
}

test traced {
  `<polygon points="0,0 4,0 2"/>` => `line 1: <polygon>: "points" can't be read`
  `<path d="M0 0 4"/>`            => `line 1: <path>: "d" can't be read`
  `<rect width="0" height="-1"/>` => `line 1: <rect>: "height" is negative`
  `<circle r="-1"/>`              => `line 1: <circle>: "r" is negative`
  `<rect rx="-1"/>`               => `line 1: <rect>: "rx" is negative`
  `<line x2="1" y1="2mm"/>`       => `line 1: <line>: "y1" is in a unit other than px`
  `<line x2="1e999"/>`            => `line 1: <line>: "x2" has a number that's too large to work with`
}

test "other XML is refused" {
  expect trace(each("<html><svg/></html>", dash, `<svg xmlns="urn:e"/>`)) fails :not_svg
}

test "XML that's damaged is refused, even where it's skipped" {
  flaw =
    each("<g>", "</g>", "<defs><a></b></defs>", "<g a=1/>", `<g a="" a=""/>`, "&", "</svg><svg>")
  expect trace("<svg>{dash}{flaw}</svg>") fails :damaged(_)
}

test "a picture that's cut short anywhere is refused" {
  file = `<?xml version="1.0"?><!DOCTYPE svg SYSTEM "a.dtd"><svg><!-- b --><line x2="1"/></svg>`
  expect outcome(file) == dash_drawing
  for size in 0..file.size { expect trace(file.bytes[..size]) fails :damaged(_) }
}

test "a DOCTYPE's entities are never expanded" {
  entity = each(`"1"`, `SYSTEM "other.txt"`)
  expect trace("<!DOCTYPE svg [<!ENTITY e {entity}>]><svg>{dash}&e;</svg>") fails :damaged(_)
}
