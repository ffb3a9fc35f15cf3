// The three properties that decide whether something is drawn: fill, stroke and display.
import html/css_syntax
import ./xml_tags { Tag }

// SVG's defaults are a black fill and no stroke.
pub data Paint { has_fill: Bool = true, has_stroke: Bool = false }

pub fn Paint.is_visible(self) -> Bool { @has_fill or @has_stroke }

// Returns the paint of an element whose parent has this paint.
pub fn Paint.passed_to(self, tag: Tag) -> Paint {
  Paint {
    has_fill: is_painted(property(tag, "fill"), @has_fill, Paint {}.has_fill),
    has_stroke: is_painted(property(tag, "stroke"), @has_stroke, Paint {}.has_stroke),
  }
}

fn is_painted(value: Str, inherited: Bool, initial: Bool) -> Bool {
  match value {
    "none" => false
    "" | "inherit" | "unset" => inherited
    "initial" => initial
    else => true
  }
}

pub fn is_displayed(tag: Tag) -> Bool { property(tag, "display") != "none" }

// Returns the value in lower case, or "" if the element has none of its own. `style` wins over an
// attribute, and its last declaration wins, unless only an earlier one is marked as important.
fn property(tag: Tag, name: Str) -> Text {
  var winner = (tag.attribute(name) else "").trim().lower_ascii(), is_important = false
  style = css_syntax.strip_comments(tag.attribute("style") else "").lower_ascii()
  for declaration in css_syntax.split_outside(style, ";") {
    (key, some(rest)) = declaration.cut(':') else continue
    (value, mark) = css_syntax.cut_outside(rest, "!")
    if key.trim() != name or value.is_blank() { continue }
    if mark?.trim() == "important" or (mark is none and not is_important) {
      winner = value.trim()
      is_important = mark is not none
    }
  }

  winner
}
