// Reads a path's `d` attribute, which has an outline for each subpath.
import scan { Scanner }
import vectors { vec2 }
import ./curve { Curve }
import ./exact { Exact }
import ./outline { Outline, Segment }
import ./rounding
import ./svg_arc { Arc, Chord }
import ./svg_numbers { Flaw }
import ./transform { Vector }

table Command      | letter: u8 | number_count: Size {
  move             | 'm'        | 2
  close            | 'z'        | 0
  line             | 'l'        | 2
  horizontal       | 'h'        | 1
  vertical         | 'v'        | 1
  cubic            | 'c'        | 6
  smooth_cubic     | 's'        | 4
  quadratic        | 'q'        | 4
  smooth_quadratic | 't'        | 2
  arc              | 'a'        | 7
}

const zero: Vector = vec2(0.0, 0.0)

type Pen {
  finished: List<Outline> = [],
  current: Outline = Outline { start: zero },
  mirrored: Control? = none,
  drift: F64 = 0.0,  // how much rounding has built up since the last absolute move
}

// Where the pen is by the decimals as written, since floats can't tell if an arc's ends are equal.
data ExactPen {
  x: Exact = Exact.zero(),
  y: Exact = Exact.zero(),
  start: (Exact, Exact) = (Exact.zero(), Exact.zero()),
}

// The last command's last control point, mirrored in its end, and as an offset from there. A smooth
// curve of the same kind begins with it.
type Control = cubic(Vector) | quadratic(Vector)

pub fn parse(text: Str) -> List<Outline> fails Flaw {
  var input = scan.new(text), pen = Pen {}, exact_pen = ExactPen {}
  if input.skip_to_token() is not (none | some('m' | 'M')) { fail :malformed }

  // Exact sums are slow, and only an arc with an absolute end needs them.
  needs_exact = text.has('A')
  while input.skip_to_token() is some(letter) {
    var command =
      Command.all.first_where(it => it.letter == letter.lower_ascii()) else fail :malformed
    is_relative = letter is 'a'..='z'
    _ = input.next()

    // A command repeats while there are numbers, and a move then becomes a line.
    loop {
      (numbers, spellings) = read_numbers(edit input, command)
      chord = if needs_exact { exact_pen.follow(command, spellings, is_relative) } else { none }
      pen.follow(command, numbers, is_relative, chord)
      if command is :close or not has_more_numbers(edit input) { break }
      if command is :move { command = :line }
    }
  }

  pen.move_to(pen.position())
  pen.finished
}

// Returns the command's numbers, and how the last two are spelled.
fn read_numbers(edit input: Scanner, command: Command) -> (List<F64>, (Str, Str)) fails Flaw {
  var numbers = List.filled(command.number_count, 0.0), spellings: (Str, Str) = ("", "")
  for i, edit number in numbers {
    if i > 0 { _ = input.eat_token(",") }
    start = input.offset()
    is_flag = command is :arc and i is 3 | 4
    number = if is_flag { flag(edit input) } else { svg_numbers.number(edit input) }
    spellings = (spellings.1, input.text_since(start))
  }

  (numbers, spellings)
}

// A flag is one digit, so the next number can follow it at once.
fn flag(edit input: Scanner) -> F64 fails Flaw {
  if input.eat_token("0") { 0.0 } else if input.eat_token("1") { 1.0 } else { fail :malformed }
}

fn has_more_numbers(edit input: Scanner) -> Bool {
  input.eat_token(",") or (input.skip_to_token() is some(next) and not next.is_letter())
}

// For an arc with an absolute end, returns its chord, which is that end's offset from its start.
fn ExactPen.follow(edit self, command: Command, spellings: (Str, Str), is_relative: Bool) -> Vector?
    fails Flaw {
  (next_to_last, last) = spellings
  (x, y) = match command {
    :close => @start
    :horizontal => (moved(@x, last, is_relative), @y)
    :vertical => (@x, moved(@y, last, is_relative))
    else => (moved(@x, next_to_last, is_relative), moved(@y, last, is_relative))
  }

  (from_x, from_y) = (replace(edit @x, x), replace(edit @y, y))
  if command is :move { @start = (@x, @y) }
  if command is not :arc or is_relative { return none }
  vec2(@x.minus(from_x).to_float(), @y.minus(from_y).to_float())
}

fn moved(from: Exact, spelling: Str, is_relative: Bool) -> Exact fails Flaw {
  number = Exact.parse(spelling.trim_start()) else fail :too_large
  if is_relative { from.plus(number) } else { number }
}

fn Pen.follow(
  edit self,
  command: Command,
  numbers: [F64],
  is_relative: Bool,
  exact_chord: Vector?,
) {
  from = @position()
  origin = if is_relative { from } else { zero }

  // A curve's points are offsets from its start, and the chord is the offset of its end.
  shift = origin - from

  // The end as it would be written with both of its numbers.
  written = match command {
    :close => zero
    :horizontal => vec2(numbers[0], -shift.y)
    :vertical => vec2(-shift.x, numbers[0])
    else => pair(numbers, numbers.size - 2)
  }

  (to, chord) = (origin + written, shift + written)
  if is_relative { @drift += rounding.sum_error(from, written) }
  mirrored = @mirrored.take()
  match command {
    :move => {
      if not is_relative { @drift = 0.0 }
      @move_to(to)
    }
    :close => @close()
    :line | :horizontal | :vertical => @add(Segment { to })
    :cubic => @add_cubic(to, shift + pair(numbers, 0), shift + pair(numbers, 2), chord)
    :smooth_cubic => {
      first = if mirrored is some(:cubic(control)) { control } else { zero }
      @add_cubic(to, first, shift + pair(numbers, 0), chord)
    }
    :quadratic => @add_quadratic(to, shift + pair(numbers, 0), chord)
    :smooth_quadratic => {
      // Each of these takes on the error in the control point before it.
      first = if mirrored is some(:quadratic(control)) { control } else { zero }
      @drift += rounding.error(first.max_abs_component() + shift.max_abs_component())
      @add_quadratic(to, first, chord)
    }
    :arc => {
      arc = Arc {
        radii: pair(numbers, 0).abs(),
        tilt: numbers[2].to_radians(),
        is_large: numbers[3] == 1.0,
        is_clockwise: numbers[4] == 1.0,
      }

      misread = @drift + rounding.reading_error(from) + rounding.reading_error(to)
      error = if is_relative { 0.0 } else { misread }
      @add_arc(to, arc, Chord { rounded: chord, error, exact: exact_chord else chord })
    }
  }
}

fn pair(numbers: [F64], at: Size) -> Vector { vec2(numbers[at], numbers[at + 1]) }

fn Pen.add_cubic(edit self, to: Vector, first: Vector, second: Vector, chord: Vector) {
  @add(Segment { to, curve: Curve.cubic(first, second, chord) })
  @mirrored = :cubic(chord - second)
}

fn Pen.add_quadratic(edit self, to: Vector, control: Vector, chord: Vector) {
  @add(Segment { to, curve: Curve.quadratic(control, chord) })
  @mirrored = :quadratic(chord - control)
}

fn Pen.add_arc(edit self, to: Vector, arc: Arc, chord: Chord) {
  match arc.drawn_over(chord) {
    :nothing => {}
    :line => @add(Segment { to })
    :curve(curve, error) => @add(Segment { to, curve }, error)
  }
}

fn Pen.position(self) -> Vector {
  if @current.is_closed { @current.start } else { @current.segments.last()?.to else @current.start }
}

fn Pen.move_to(edit self, start: Vector) {
  ended = replace(edit @current, Outline { start, error: @drift })
  if ended.is_closed or not ended.segments.is_empty() { @finished.push(ended) }
}

fn Pen.close(edit self) { @current.is_closed = true }

// What follows a closed subpath is a new one, from the same start.
fn Pen.add(edit self, segment: Segment, error: F64 = 0.0) {
  if @current.is_closed { @move_to(@current.start) }
  @current.segments.push(segment)
  @current.error = max(@current.error, @drift + error)
}
