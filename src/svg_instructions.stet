// Reads a path's `d` attribute as instructions, each of which is a command and its numbers.
import scan { Scanner }
import vectors { vec2 }
import ./geometry { Vector }
import ./svg_numbers { Flaw }

pub table Command  | letter: u8 | number_count: Size {
  move             | 'm'        | 2
  close            | 'z'        | 0
  line             | 'l'        | 2
  horizontal       | 'h'        | 1
  vertical         | 'v'        | 1
  cubic            | 'c'        | 6
  smooth_cubic     | 's'        | 4
  quadratic        | 'q'        | 4
  smooth_quadratic | 't'        | 2
  arc              | 'a'        | 7
}

pub data Number { value: F64, spelling: Str }

pub data Instruction { command: Command, is_relative: Bool, numbers: List<Number> }
  where numbers.size == command.number_count

pub fn Instruction.pair(self, at: Size) -> Vector {
  require at + 2 <= @numbers.size

  vec2(@numbers[at].value, @numbers[at + 1].value)
}

pub fn read_each(text: Str, visit: fn(Instruction) fails Flaw) fails Flaw {
  var input = scan.new(text)
  if input.skip_to_token() is not (none | some('m' | 'M')) { fail :malformed }

  while input.skip_to_token() is some(letter) {
    var command =
      Command.all.first_where(it => it.letter == letter.lower_ascii()) else fail :malformed
    is_relative = letter is 'a'..='z'
    _ = input.next()

    // A command repeats while there are numbers, and a move then becomes a line.
    loop {
      visit(Instruction { command, is_relative, numbers: read_numbers(edit input, command) })
      if command is :close or not has_more_numbers(edit input) { break }
      if command is :move { command = :line }
    }
  }
}

fn read_numbers(edit input: Scanner, command: Command) -> List<Number> fails Flaw {
  var numbers = List.filled(command.number_count, Number { value: 0.0, spelling: "" })
  for i, edit number in numbers {
    if i > 0 { _ = input.eat_token(",") }
    start = input.offset()
    is_flag = command is :arc and i is 3 | 4
    value = if is_flag { flag(edit input) } else { svg_numbers.number(edit input) }
    number = Number { value, spelling: input.text_since(start) }
  }

  numbers
}

// A flag is one digit, so the next number can follow it at once.
fn flag(edit input: Scanner) -> F64 fails Flaw {
  if input.eat_token("0") { 0.0 } else if input.eat_token("1") { 1.0 } else { fail :malformed }
}

fn has_more_numbers(edit input: Scanner) -> Bool {
  input.eat_token(",") or (input.skip_to_token() is some(next) and not next.is_letter())
}
