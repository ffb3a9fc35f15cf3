// Numbers, lengths and lists of them, as SVG's attributes spell them.
import scan { Scanner }
import vectors { vec2 }
import ./geometry { Vector }

// What's wrong with an attribute's value.
pub table Flaw | message: Str {
  malformed    | "can't be read"
  too_large    | "has a number that's too large to work with"
  negative     | "is negative"
  other_unit   | "is in a unit other than px"
}

const digits = ascii_set("0123456789")

pub fn length(text: Str) -> F64 fails Flaw {
  var input = scan.new(text.trim())
  value = number(edit input)
  if input.rest is "" | "px" { return value }
  is_unit = input.rest == "%" or input.rest.bytes.all(byte => byte.is_letter())
  fail if is_unit { :other_unit } else { :malformed }
}

pub fn size(text: Str) -> F64 fails Flaw {
  value = length(text)
  if value < 0.0 { fail :negative }
  value
}

pub fn points(text: Str) -> List<Vector> fails Flaw {
  all = list(text)
  if all.size % 2 != 0 { fail :malformed }
  List.filled_by(all.size / 2, i => vec2(all[2 * i], all[2 * i + 1]))
}

pub fn list(text: Str) -> List<F64> fails Flaw {
  var input = scan.new(text), all = List<F64>()
  while input.skip_to_token() is not none {
    if not all.is_empty() { _ = input.eat_token(",") }
    all.push(number(edit input))
  }

  all
}

// Reads as much as can be one number, so `.5.5-1` is three.
pub fn number(edit input: Scanner) -> F64 fails Flaw {
  _ = input.skip_to_token()
  start = input.offset()
  skip_sign(edit input)
  has_whole_part = eat_digits(edit input)
  has_fraction = input.eat(".") and eat_digits(edit input)
  if not (has_whole_part or has_fraction) { fail :malformed }

  // The e of `1em` isn't an exponent.
  var ahead = copy input
  if ahead.eat("e") or ahead.eat("E") {
    skip_sign(edit ahead)
    if eat_digits(edit ahead) { input = ahead }
  }

  input.text_since(start).to_float() else fail :too_large
}

fn skip_sign(edit input: Scanner) { _ = input.eat("+") or input.eat("-") }
fn eat_digits(edit input: Scanner) -> Bool { not input.eat_while(digits).is_empty() }
