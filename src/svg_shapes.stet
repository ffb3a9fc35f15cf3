// The outlines of SVG's shapes, each from the start and in the direction that SVG gives it.
import math { pi, tau }
import vectors { vec2 }
import ./curve { Curve }
import ./geometry { Vector }
import ./outline { Outline, Segment }
import ./svg_numbers { Flaw }
import ./svg_path
import ./xml_tags { Tag }

// Each case has its element's name.
pub type Shape = path | line | polyline | polygon | rect | circle | ellipse

pub data BadAttribute { name: Text, flaw: Flaw }

pub fn outlines(shape: Shape, tag: Tag) -> List<Outline> fails BadAttribute {
  only = match shape {
    :path => return read(tag, "d", svg_path.parse) else []
    :line => Outline.through([position(tag, "x1", "y1"), position(tag, "x2", "y2")], false)
    :polyline | :polygon =>
      Outline.through(read(tag, "points", svg_numbers.points) else [], shape is :polygon)
    :rect => rectangle(tag)
    :circle => ellipse(position(tag, "cx", "cy"), sizes(tag, "r", "r"))
    :ellipse => ellipse(position(tag, "cx", "cy"), sizes(tag, "rx", "ry"))
  }

  if only is some(outline) { [outline] } else { [] }
}

fn rectangle(tag: Tag) -> Outline? fails BadAttribute {
  (low, sides) = (position(tag, "x", "y"), sizes(tag, "width", "height"))
  (rx, ry) = (size(tag, "rx"), size(tag, "ry"))
  if has_zero(sides) { return none }

  corners = [vec2(0.0, 0.0), vec2(sides.x, 0.0), sides, vec2(0.0, sides.y)]
  radii = vec2(rx else ry else 0.0, ry else rx else 0.0).min(sides.scale(0.5))
  if has_zero(radii) {
    return Outline.through(corners.map(corner => low + corner), true)
  }

  // Each side's direction, as long as the radius that's along it.
  ways = [vec2(radii.x, 0.0), vec2(0.0, radii.y), vec2(-radii.x, 0.0), vec2(0.0, -radii.y)]
  var segments = List<Segment>()
  for side, way in ways {
    (corner, next_way) = (corners[(side + 1) % 4], ways[(side + 1) % 4])
    segments.push(Segment { to: low + (corner - way) })
    segments.push(Segment {
      to: low + (corner + next_way),
      curve: Curve.arc(-next_way, way, pi / 2.0),
    })
  }

  Outline { start: low + ways[0], segments, is_closed: true }
}

fn ellipse(center: Vector, radii: Vector) -> Outline? {
  if has_zero(radii) { return none }

  radial = vec2(radii.x, 0.0)
  turn = Segment { to: center + radial, curve: Curve.arc(radial, vec2(0.0, radii.y), tau) }
  Outline { start: turn.to, segments: [turn], is_closed: true }
}

fn has_zero(pair: Vector) -> Bool { pair.x == 0.0 or pair.y == 0.0 }

fn position(tag: Tag, x: Str, y: Str) -> Vector fails BadAttribute {
  vec2(read(tag, x, svg_numbers.length) else 0.0, read(tag, y, svg_numbers.length) else 0.0)
}

fn sizes(tag: Tag, x: Str, y: Str) -> Vector fails BadAttribute {
  vec2(size(tag, x) else 0.0, size(tag, y) else 0.0)
}

fn size(tag: Tag, name: Str) -> F64? fails BadAttribute { read(tag, name, svg_numbers.size) }

// Returns none if the tag doesn't have the attribute.
fn read<T>(tag: Tag, name: Str, parse: fn(Str) -> T fails Flaw) -> T? fails BadAttribute {
  text = try tag.attribute(name)
  parse(text) catch flaw { fail BadAttribute { name, flaw } }
}
