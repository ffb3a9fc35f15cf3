// Finds what's drawn in an SVG picture, and traces it.
import scan
import xml
import ./drawing { Polyline }
import ./outline { Outline }
import ./svg_shapes { BadAttribute, Shape }
import ./tracing { Untraceable }

pub type Refusal =
  | damaged(reason: Text)
  | not_svg
  | unsupported(Element)
  | bad_shape(Element, BadAttribute)
  | untraceable(Untraceable)

pub data Element { name: Text, line: Int }

pub Refusal is Shown {
  fn text(self) -> Text {
    match self {
      :damaged(reason) => "the XML is damaged: {reason}"
      :not_svg => "it isn't an SVG picture"
      :unsupported(element) => "{element.label()} can't be traced, so convert it to paths"
      :bad_shape(element, bad) => "{element.label()}: \"{bad.name}\" {bad.flaw.message}"
      :untraceable(reason) => reason.message
    }
  }
}

fn Element.label(self) -> Text { "line {@line}: <{@name}>" }

const svg_namespace = "http://www.w3.org/2000/svg"

// The reader doesn't recurse, so it needs no limits. It never follows a DOCTYPE to another file.
const xml_limits = xml.Limits {
  max_depth: Int.max_value(),
  max_attributes: Int.max_value(),
  skip_doctype: true,
}

type Role = group | shape(Shape) | unsupported | skipped

pub fn trace(file: [u8]) -> List<Polyline> fails Refusal {
  text = file.utf8() else fail :damaged("it isn't UTF-8")
  outlines = drawn_outlines(text) catch xml.ParseError(e) { fail Refusal.damaged("{e}") }
  tracing.to_paths(outlines) catch e { fail :untraceable(e) }
}

fn drawn_outlines(text: Str) -> List<Outline> fails Refusal | xml.ParseError {
  var reader = xml.new_reader(text, xml_limits), outlines = List<Outline>()
  _ = reader.next()
  root_namespace = copy reader.uri
  if reader.local_name != "svg" or not ["", svg_namespace].has(root_namespace) {
    fail Refusal.not_svg
  }

  while reader.next() is some(event) {
    if event is not :open { continue }

    is_svg = reader.uri == svg_namespace or reader.uri == root_namespace
    match if is_svg { role_of(reader.local_name) } else { Role.skipped } {
      :group => continue
      :shape(shape) => outlines += svg_shapes.outlines(shape, reader) catch bad {
        fail Refusal.bad_shape(element_at(reader, text), bad)
      }
      :unsupported => fail Refusal.unsupported(element_at(reader, text))
      :skipped => {}
    }

    skip_contents(edit reader)
  }

  outlines
}

fn role_of(name: Str) -> Role {
  match name {
    "g" | "a" => :group
    "text" | "image" | "use" | "switch" | "foreignObject" | "svg" => :unsupported
    else => if Shape.from_name(name) is some(shape) { :shape(shape) } else { :skipped }
  }
}

// Reads to the end of the element that has just opened.
fn skip_contents(edit reader: xml.Reader) fails xml.ParseError {
  var depth = 1
  while depth > 0 and reader.next() is some(event) {
    if event is :open { depth += 1 }
    if event is :close { depth -= 1 }
  }
}

// This counts the lines so far, so it's only for a refusal.
fn element_at(reader: xml.Reader, text: Str) -> Element {
  Element { name: reader.local_name, line: scan.position(text, reader.tag_offset()).line }
}
