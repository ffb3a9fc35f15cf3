// The outlines of SVG's shapes, each from the start and in the direction that SVG gives it.
import vectors { vec2 }
import xml
import ./outline { Outline }
import ./svg_numbers { Flaw }
import ./svg_path
import ./transform { Vector }

// Each case has its element's name.
pub type Shape = path | line | polyline | polygon | rect

pub data BadAttribute { name: Text, flaw: Flaw }

pub fn outlines(shape: Shape, tag: xml.Reader) -> List<Outline> fails BadAttribute {
  only = match shape {
    :path => return read(tag, "d", svg_path.parse) else []
    :line => Outline.through([position(tag, "x1", "y1"), position(tag, "x2", "y2")], false)
    :polyline | :polygon =>
      Outline.through(read(tag, "points", svg_numbers.points) else [], shape is :polygon)
    :rect => rectangle(tag)
  }

  if only is some(outline) { [outline] } else { [] }
}

fn rectangle(tag: xml.Reader) -> Outline? fails BadAttribute {
  low = position(tag, "x", "y")
  (width, height) = (size(tag, "width") else 0.0, size(tag, "height") else 0.0)
  if width == 0.0 or height == 0.0 { return none }

  high = low + vec2(width, height)
  Outline.through([low, vec2(high.x, low.y), high, vec2(low.x, high.y)], true)
}

fn position(tag: xml.Reader, x: Str, y: Str) -> Vector fails BadAttribute {
  vec2(read(tag, x, svg_numbers.length) else 0.0, read(tag, y, svg_numbers.length) else 0.0)
}

fn size(tag: xml.Reader, name: Str) -> F64? fails BadAttribute { read(tag, name, svg_numbers.size) }

// Returns none if the tag doesn't have the attribute.
fn read<T>(tag: xml.Reader, name: Str, parse: fn(Str) -> T fails Flaw) -> T? fails BadAttribute {
  text = try tag.attribute(name)
  parse(text) catch flaw { fail BadAttribute { name, flaw } }
}
