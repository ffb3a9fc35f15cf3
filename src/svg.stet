// Finds what's drawn in an SVG picture, and traces it.
import scan
import xml
import ./drawing { Drawing, Polyline }
import ./outline { Outline }
import ./svg_numbers { Flaw }
import ./svg_shapes { BadAttribute, Shape }
import ./svg_style { Paint }
import ./svg_transform
import ./tracing { Untraceable }
import ./transform { Transform }
import ./xml_encoding

pub type Refusal =
  | damaged(reason: Text)
  | not_svg
  | unsupported(Element)
  | bad_shape(Element, BadAttribute)
  | bad_group(shape: Element, group: Element, Flaw)
  | untraceable(Untraceable)

pub data Element { name: Text, line: Int }

pub Refusal is Shown {
  fn text(self) -> Text {
    match self {
      :damaged(reason) => "the XML is damaged: {reason}"
      :not_svg => "it isn't an SVG picture"
      :unsupported(element) => "{element.label()} can't be traced, so convert it to paths"
      :bad_shape(element, bad) => "{element.label()}: \"{bad.name}\" {bad.flaw.message}"
      :bad_group(shape, group, flaw) =>
        "{group.label()} around a <{shape.name}>: \"transform\" {flaw.message}"
      :untraceable(reason) => reason.message
    }
  }
}

fn Element.at(tag: xml.Reader, lines: scan.LineIndex) -> Element {
  Element { name: tag.local_name, line: lines.line_at(tag.tag_offset()) }
}

fn Element.label(self) -> Text { "line {@line}: <{@name}>" }

const svg_namespace = "http://www.w3.org/2000/svg"

// The reader doesn't recurse, so it needs no limits. It never follows a DOCTYPE to another file.
const xml_limits = xml.Limits {
  max_depth: Int.max_value(),
  max_attributes: Int.max_value(),
  skip_doctype: true,
}

type Role = group | shape(Shape) | unsupported | skipped

// What a group passes on to the elements inside it.
data Group { placement: Placement = :placed(Transform.identity()), paint: Paint = Paint {} }

// A group's bad transform only matters if something in it is drawn.
type Placement = placed(Transform) | misplaced(Element, Flaw)

// No drawing begins with `<`.
pub fn is_picture(file: [u8]) -> Bool { xml_encoding.starts_with_tag(file) }

pub fn trace(file: [u8]) -> List<Polyline> fails Refusal {
  // It's a drawing that `sound` accepts.
  claim if succeeds {
    every path in result { tracing.is_all_strokes(path) }
  }

  claim if succeeds { Drawing.of(result) is not none }

  text = xml_encoding.decode(file) else fail :damaged("its bytes don't fit its encoding")
  outlines = drawn_outlines(text) catch xml.ParseError(e) { fail Refusal.damaged("{e}") }
  paths = tracing.to_paths(outlines) catch e { fail :untraceable(e) }
  proof drawing.one_stroke_is_enough(paths)
  paths
}

fn drawn_outlines(text: Str) -> List<Outline> fails Refusal | xml.ParseError {
  claim never panics

  var reader = xml.new_reader(text, xml_limits), outlines = List<Outline>()
  lines = scan.LineIndex.new(text)

  // The open groups are kept in a list, since recursion would limit how deeply they can nest.
  var groups = List<Group>(), root_namespace = ""
  while reader.next() is some(event) {
    if event is :close { _ = groups.pop() }
    if event is not :open { continue }

    is_root = groups.is_empty()
    if is_root { root_namespace = namespace_of_root(reader) }
    outer = groups.last() else Group {}
    paint = outer.paint.passed_to(reader)
    match role_of(reader, is_root, root_namespace) {
      :group => {
        groups.push(Group { placement: placement_in(outer.placement, reader, lines), paint })
        continue
      }
      :shape(shape) => if paint.is_visible() {
        outlines += placed_outlines(shape, outer.placement, reader, lines)
      }
      :unsupported => fail Refusal.unsupported(Element.at(reader, lines))
      :skipped => {}
    }

    skip_contents(edit reader)
  }

  outlines
}

fn namespace_of_root(tag: xml.Reader) -> Text fails Refusal {
  if tag.local_name != "svg" or not ["", svg_namespace].has(tag.uri) { fail :not_svg }
  tag.uri
}

fn role_of(tag: xml.Reader, is_root: Bool, root_namespace: Str) -> Role {
  is_svg = tag.uri == svg_namespace or tag.uri == root_namespace
  if not is_svg or not svg_style.is_displayed(tag) { return :skipped }

  match tag.local_name {
    "svg" if is_root => :group
    "g" | "a" => :group
    "text" | "image" | "use" | "switch" | "foreignObject" | "svg" => :unsupported
    else => if Shape.from_name(tag.local_name) is some(shape) { :shape(shape) } else { :skipped }
  }
}

fn placement_in(outer: Placement, tag: xml.Reader, lines: scan.LineIndex) -> Placement {
  :placed(transform) = outer else return outer
  :placed(own_transform(tag, transform) catch flaw {
    return :misplaced(Element.at(tag, lines), flaw)
  })
}

fn placed_outlines(
  shape: Shape,
  outer: Placement,
  tag: xml.Reader,
  lines: scan.LineIndex,
) -> List<Outline> fails Refusal {
  element = Element.at(tag, lines)
  transform = match outer {
    :placed(inherited) => own_transform(tag, inherited) catch flaw {
      fail :bad_shape(element, BadAttribute { name: "transform", flaw })
    }
    :misplaced(group, flaw) => fail :bad_group(element, group, flaw)
  }

  outlines = svg_shapes.outlines(shape, tag) catch bad { fail :bad_shape(element, bad) }
  outlines.map(outline => outline.transformed(transform))
}

fn own_transform(tag: xml.Reader, inherited: Transform) -> Transform fails Flaw {
  svg_transform.parse(tag.attribute("transform") else "", inherited)
}

// Reads to the end of the element that has just opened.
fn skip_contents(edit reader: xml.Reader) fails xml.ParseError {
  var depth = 1
  while depth > 0 and reader.next() is some(event) {
    if event is :open { depth += 1 }
    if event is :close { depth -= 1 }
  }
}
