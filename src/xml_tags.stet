// Reads an XML file's tags in order, and checks that all of it is well-formed.
//
// It doesn't recurse, so elements can nest to any depth. A DOCTYPE is passed over, so no other file
// is read and no entity that it declares is known.
import scan { ParseError, Scanner }

pub type Namespace = absent | svg | other

// `name` is without its prefix, and the attributes' names are with theirs.
pub data Tag { namespace: Namespace, name: Text, line: Int, attributes: Map<Text, Text> }

pub fn Tag.attribute(self, name: Str) -> Str? { (try @attributes.get(name))[..] }

// An empty element opens and closes like any other.
pub type Event = open(Tag) | close

pub type Reader {
  input: Scanner,
  lines: scan.LineIndex,
  open: List<OpenElement> = [],
  bindings: Map<Text, List<Namespace>> = Map(),  // for each prefix, with the innermost last
  stage: Stage = :before_doctype,
}

data OpenElement { name: Text, declared_prefixes: List<Text>, is_empty: Bool }

type Stage = before_doctype | before_root | root_seen

const blank = ascii_set(" \t\r\n")
const declaration_marks = ascii_set(`"'<]`)

pub fn Reader.new(text: Str) -> Reader fails ParseError {
  var input = scan.new(text)
  _ = input.eat_chars_while(is_allowed)
  if not input.is_at_end() { fail input.error("this character isn't allowed") }

  input = scan.new(text)
  input.skip_while(blank)
  if input.rest.strip_prefix("<?xml")?.get(0) is some(next) and blank.has(next) {
    _ = input.eat("<?xml")
    names = read_attributes(edit input).keys().join(" ")
    if names.trim_suffix(" standalone").trim_suffix(" encoding") != "version" {
      fail input.error("this isn't a declaration of the version")
    }

    input.expect_token("?>")
  }

  Reader { input, lines: scan.LineIndex.new(text) }
}

// Returns none at the end of the file.
pub fn Reader.next(edit self) -> Event? fails ParseError {
  if @open.last()?.is_empty == true { return @close() }

  loop {
    @skip_text()
    if @input.is_at_end() {
      if @open.is_empty() and @stage is :root_seen { return none }
      fail @input.error("it ends too soon")
    }

    if skip_comment_or_instruction(edit @input) { continue }
    if not @open.is_empty() and @input.eat("<![CDATA[") {
      skip_past(edit @input, "]]>")
    } else if @stage is :before_doctype and @input.eat("<!DOCTYPE") {
      skip_doctype(edit @input)
      @stage = :before_root
    } else if @input.eat("</") {
      name = read_name(edit @input)
      @input.expect_token(">")
      if @open.last()?.name != name { fail @input.error("this end tag doesn't match") }
      return @close()
    } else {
      return :open(@read_start_tag())
    }
  }
}

fn Reader.skip_text(edit self) fails ParseError {
  start = @input.offset()
  text: Text = @input.eat_until('<')
  if @open.is_empty() and not text.is_blank() {
    fail @input.error_at(start, "there's text outside the root element")
  }

  if text.contains("]]>") or unescaped(text) is none {
    fail @input.error_at(start, "this text has a stray ]]> or &, or an unknown entity")
  }
}

fn Reader.read_start_tag(edit self) -> Tag fails ParseError {
  line = @lines.line_at(@input.offset())
  @input.expect_token("<")
  name = read_name(edit @input)
  attributes = read_attributes(edit @input)
  is_empty = @input.eat("/>")
  if not is_empty { @input.expect_token(">") }
  if @open.is_empty() and @stage is :root_seen { fail @input.error("there's a second root") }
  @stage = :root_seen

  var declared_prefixes = List<Text>()
  for key, value in attributes {
    prefix = if key == "xmlns" { "" } else { key.strip_prefix("xmlns:") else continue }
    @bindings.get_or_insert(prefix, []).push(namespace_named(value))
    declared_prefixes.push(prefix)
  }

  @open.push(OpenElement { name, declared_prefixes, is_empty })
  (prefix, local_name) = if name.cut(':') is (before, some(after)) {
    (before, after)
  } else {
    ("", name[..])
  }

  namespace = @bindings.get(prefix)?.last() else {
    if prefix != "" { fail @input.error("this element's prefix isn't declared") }
    return Tag { namespace: :absent, name: local_name, line, attributes }
  }

  Tag { namespace, name: local_name, line, attributes }
}

fn Reader.close(edit self) -> Event {
  if @open.pop() is some(element) {
    for prefix in element.declared_prefixes { _ = @bindings.get_or_insert(prefix, []).pop() }
  }

  :close
}

table namespace_named(uri: Str) -> Namespace {
  ""                           => :absent
  "http://www.w3.org/2000/svg" => :svg
  else                         => :other
}

// Also skips the white space after them.
fn read_attributes(edit input: Scanner) -> Map<Text, Text> fails ParseError {
  var attributes = Map<Text, Text>()
  while not input.eat_while(blank).is_empty() and input.peek() is some(next) and starts_name(next) {
    name = read_name(edit input)
    if attributes.has(name) { fail input.error("this attribute is repeated") }
    input.expect_token("=")
    input.skip_while(blank)
    value = read_quoted(edit input)
    if value.has('<') { fail input.error("this value has a <") }
    attributes[name] =
      unescaped(value) else fail input.error("this value has a stray &, or an unknown entity")
  }

  attributes
}

fn read_quoted(edit input: Scanner) -> Text fails ParseError {
  quote = if input.eat(`"`) {
    `"`
  } else if input.eat("'") {
    "'"
  } else {
    fail input.error("expected a quote")
  }

  value: Text = input.eat_until_text(quote)
  skip_past(edit input, quote)
  value
}

fn read_name(edit input: Scanner) -> Text fails ParseError {
  if not (input.peek() is some(first) and starts_name(first)) {
    fail input.error("expected a name")
  }

  input.eat_chars_while(char => starts_name(char) or char is '0'..='9' | '-' | '.')
}

fn starts_name(char: Char) -> Bool {
  char is 'a'..='z' | 'A'..='Z' | '_' | ':' or Int(char) > 0x7f
}

fn is_allowed(char: Char) -> Bool {
  Int(char) is 0x9 | 0xa | 0xd | 0x20..=0xfffd | 0x10000..=0x10ffff
}

// Returns none if an & doesn't begin a reference to a character.
fn unescaped(text: Str) -> Text? {
  var input = scan.new(text), plain = ""
  loop {
    plain.add(input.eat_until('&'))
    if not input.eat("&") { return plain }
    plain.push_char(try referenced(input.eat_until(';')))
    if not input.eat(";") { return none }
  }
}

fn referenced(name: Str) -> Char? {
  code = match name {
    "lt" => return '<'
    "gt" => return '>'
    "amp" => return '&'
    "quot" => return '"'
    "apos" => return '\''
    else => if name.strip_prefix("#x") is some(hex) {
      hex.parse_digits(16)
    } else {
      (try name.strip_prefix("#")).parse_digits(10)
    }
  }

  char = try Char.of(try u32.of(try code))
  if is_allowed(char) { char } else { none }
}

// Returns whether there was one.
fn skip_comment_or_instruction(edit input: Scanner) -> Bool fails ParseError {
  if input.eat("<!--") {
    skip_past(edit input, "--")
    if not input.eat(">") { fail input.error("a comment can't hold --") }
  } else if input.eat("<?") {
    if read_name(edit input).lower_ascii() == "xml" { fail input.error("<?xml has to come first") }
    if not input.rest.starts_with("?>") { expect_blank(edit input) }
    skip_past(edit input, "?>")
  } else {
    return false
  }

  true
}

fn skip_doctype(edit input: Scanner) fails ParseError {
  expect_blank(edit input)
  _ = read_name(edit input)
  id_count = if input.eat_token("PUBLIC") { 2 } else if input.eat_token("SYSTEM") { 1 } else { 0 }
  for _ in 0..id_count {
    expect_blank(edit input)
    _ = read_quoted(edit input)
  }

  if input.eat_token("[") { skip_declarations(edit input) }
  input.expect_token(">")
}

// They end at a bracket that isn't in a quote or a comment.
fn skip_declarations(edit input: Scanner) fails ParseError {
  loop {
    _ = input.eat_until_one_of(declaration_marks)
    if input.eat("]") { return }
    if input.is_at_end() { fail input.error("it ends too soon") }
    if not (skip_comment_or_instruction(edit input) or input.eat("<")) {
      _ = read_quoted(edit input)
    }
  }
}

fn expect_blank(edit input: Scanner) fails ParseError {
  if input.eat_while(blank).is_empty() { fail input.error("expected a space") }
}

fn skip_past(edit input: Scanner, end: Str) fails ParseError {
  _ = input.eat_until_text(end)
  if not input.eat(end) { fail input.error("it ends too soon") }
}
