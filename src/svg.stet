// Finds what's drawn in an SVG picture, and traces it.
import scan { ParseError }
import ./drawing { Drawing, Polyline }
import ./outline { Outline }
import ./svg_numbers { Flaw }
import ./svg_shapes { BadAttribute, Shape }
import ./svg_style { Paint }
import ./svg_transform
import ./tracing { Untraceable }
import ./transform { Transform }
import ./xml_encoding { Undecodable }
import ./xml_tags { Namespace, Reader, Tag }

pub type Refusal =
  | damaged(reason: Text)
  | undecodable(Undecodable)
  | not_svg
  | unsupported(Element)
  | bad_shape(Element, BadAttribute)
  | bad_group(shape: Element, group: Element, Flaw)
  | untraceable(Untraceable)

pub data Element { name: Text, line: Int }

pub Refusal is Shown {
  fn text(self) -> Text {
    match self {
      :damaged(reason) => "the XML is damaged: {reason}"
      :undecodable(reason) => "{reason.message}, so save it as UTF-8"
      :not_svg => "it isn't an SVG picture"
      :unsupported(element) => "{element.label()} can't be traced, so convert it to paths"
      :bad_shape(element, bad) => "{element.label()}: \"{bad.name}\" {bad.flaw.message}"
      :bad_group(shape, group, flaw) =>
        "{group.label()} around a <{shape.name}>: \"transform\" {flaw.message}"
      :untraceable(reason) => reason.message
    }
  }
}

fn Element.of(tag: Tag) -> Element { Element { name: tag.name, line: tag.line } }
fn Element.label(self) -> Text { "line {@line}: <{@name}>" }

type Role = group | shape(Shape) | unsupported | skipped

// What a group passes on to the elements inside it.
data Group { placement: Placement = :placed(Transform.identity()), paint: Paint = Paint {} }

// A group's bad transform only matters if something in it is drawn.
type Placement = placed(Transform) | misplaced(Element, Flaw)

// No drawing begins with `<`.
pub fn is_picture(file: [u8]) -> Bool { xml_encoding.starts_with_tag(file) }

pub fn trace(file: [u8]) -> List<Polyline> fails Refusal {
  // It's a drawing that `sound` accepts.
  claim if succeeds {
    every path in result { tracing.is_all_strokes(path) }
  }

  claim if succeeds { Drawing.of(result) is not none }

  text = xml_encoding.decode(file) catch e { fail :undecodable(e) }
  outlines = drawn_outlines(text) catch ParseError(e) { fail Refusal.damaged("{e}") }
  paths = tracing.to_paths(outlines) catch e { fail :untraceable(e) }
  proof drawing.one_stroke_is_enough(paths)
  paths
}

fn drawn_outlines(text: Str) -> List<Outline> fails Refusal | ParseError {
  claim never panics

  var reader = Reader.new(text), outlines = List<Outline>()

  // The open groups are kept in a list, since recursion would limit how deeply they can nest.
  var groups = List<Group>(), root_namespace = Namespace.absent
  while reader.next() is some(event) {
    :open(tag) = event else {
      _ = groups.pop()
      continue
    }

    is_root = groups.is_empty()
    if is_root {
      if tag.name != "svg" or tag.namespace is :other { fail Refusal.not_svg }
      root_namespace = tag.namespace
    }

    outer = groups.last() else Group {}
    paint = outer.paint.passed_to(tag)
    match role_of(tag, is_root, root_namespace) {
      :group => {
        groups.push(Group { placement: placement_in(outer.placement, tag), paint })
        continue
      }
      :shape(shape) => if paint.is_visible() {
        outlines += placed_outlines(shape, outer.placement, tag)
      }
      :unsupported => fail Refusal.unsupported(Element.of(tag))
      :skipped => {}
    }

    skip_contents(edit reader)
  }

  outlines
}

// If the root has no namespace, then an element with none is SVG's too.
fn role_of(tag: Tag, is_root: Bool, root_namespace: Namespace) -> Role {
  is_svg = tag.namespace is :svg or tag.namespace == root_namespace
  if not is_svg or not svg_style.is_displayed(tag) { return :skipped }

  match tag.name {
    "svg" if is_root => :group
    "g" | "a" => :group
    "text" | "image" | "use" | "switch" | "foreignObject" | "svg" => :unsupported
    else => if Shape.from_name(tag.name) is some(shape) { :shape(shape) } else { :skipped }
  }
}

fn placement_in(outer: Placement, tag: Tag) -> Placement {
  :placed(transform) = outer else return outer
  :placed(own_transform(tag, transform) catch flaw { return :misplaced(Element.of(tag), flaw) })
}

fn placed_outlines(shape: Shape, outer: Placement, tag: Tag) -> List<Outline> fails Refusal {
  transform = match outer {
    :placed(inherited) => own_transform(tag, inherited) catch flaw {
      fail :bad_shape(Element.of(tag), BadAttribute { name: "transform", flaw })
    }
    :misplaced(group, flaw) => fail :bad_group(Element.of(tag), group, flaw)
  }

  outlines = svg_shapes.outlines(shape, tag) catch bad { fail :bad_shape(Element.of(tag), bad) }
  outlines.map(outline => outline.transformed(transform))
}

fn own_transform(tag: Tag, inherited: Transform) -> Transform fails Flaw {
  svg_transform.parse(tag.attribute("transform") else "", inherited)
}

// Reads to the end of the element that has just opened.
fn skip_contents(edit reader: Reader) fails ParseError {
  var depth = 1
  while depth > 0 and reader.next() is some(event) {
    depth += if event is :close { -1 } else { 1 }
  }
}
