// Follows a path's `d` attribute with a pen, which makes an outline for each subpath.
import vectors { vec2 }
import ./curve { Curve }
import ./geometry { Vector }
import ./outline { Outline, Segment }
import ./rounding
import ./svg_arc { Arc, Chord }
import ./svg_instructions { Instruction }
import ./svg_numbers { Flaw }
import ./svg_tally { Tally }

const zero: Vector = vec2(0.0, 0.0)

type Pen {
  finished: List<Outline> = [],
  current: Outline = Outline { start: zero },
  mirrored: Control? = none,
  drift: F64 = 0.0,  // how much rounding has built up since the last absolute move
  tally: Tally?,     // kept only if an arc will need its exact chord, since that's slow
}

// The last command's last control point, mirrored in its end, and as an offset from there. A smooth
// curve of the same kind begins with it.
type Control = cubic(Vector) | quadratic(Vector)

pub fn parse(text: Str) -> List<Outline> fails Flaw {
  has_absolute_arc = text.has('A')
  var pen = Pen { tally: if has_absolute_arc { Tally.new() } else { none } }
  svg_instructions.read_each(text, instruction => pen.follow(instruction))
  pen.move_to(pen.position())
  pen.finished
}

fn Pen.follow(edit self, instruction: Instruction) fails Flaw {
  Instruction { command, is_relative, numbers } = instruction
  from = @position()
  origin = if is_relative { from } else { zero }

  // A curve's points are offsets from its start, and the chord is the offset of its end.
  shift = origin - from

  // The end as it would be written with both of its numbers.
  written = match command {
    :close => zero
    :horizontal => vec2(numbers[0].value, -shift.y)
    :vertical => vec2(-shift.x, numbers[0].value)
    else => instruction.pair(numbers.size - 2)
  }

  (to, chord) = (origin + written, shift + written)
  if is_relative { @drift += rounding.sum_error(from, written) }
  if edit @tally is some(tally) { tally.add(instruction) }
  mirrored = @mirrored.take()
  match command {
    :move => {
      if not is_relative { @drift = 0.0 }
      @move_to(to)
    }
    :close => @close()
    :line | :horizontal | :vertical => @add(Segment { to })
    :cubic => @add_cubic(to, shift + instruction.pair(0), shift + instruction.pair(2), chord)
    :smooth_cubic => {
      first = if mirrored is some(:cubic(control)) { control } else { zero }
      @add_cubic(to, first, shift + instruction.pair(0), chord)
    }
    :quadratic => @add_quadratic(to, shift + instruction.pair(0), chord)
    :smooth_quadratic => {
      // Each of these takes on the error in the control point before it.
      first = if mirrored is some(:quadratic(control)) { control } else { zero }
      @drift += rounding.error(first.max_abs_component() + shift.max_abs_component())
      @add_quadratic(to, first, chord)
    }
    :arc => @add_arc(to, instruction, chord)
  }
}

fn Pen.add_cubic(edit self, to: Vector, first: Vector, second: Vector, chord: Vector) {
  @add(Segment { to, curve: Curve.cubic(first, second, chord) })
  @mirrored = :cubic(chord - second)
}

fn Pen.add_quadratic(edit self, to: Vector, control: Vector, chord: Vector) {
  @add(Segment { to, curve: Curve.quadratic(control, chord) })
  @mirrored = :quadratic(chord - control)
}

fn Pen.add_arc(edit self, to: Vector, instruction: Instruction, chord: Vector) {
  require instruction.command is :arc

  arc = Arc {
    radii: instruction.pair(0).abs(),
    tilt: instruction.numbers[2].value.to_radians(),
    is_large: instruction.numbers[3].value == 1.0,
    is_clockwise: instruction.numbers[4].value == 1.0,
  }

  // A relative end is the chord itself, so rounding at the two ends can't change it.
  misread = @drift + rounding.reading_error(@position()) + rounding.reading_error(to)
  error = if instruction.is_relative { 0.0 } else { misread }
  exact = if instruction.is_relative { none } else { @tally?.last_chord() }
  match arc.drawn_over(Chord { rounded: chord, error, exact }) {
    :nothing => {}
    :line => @add(Segment { to })
    :curve(curve, curve_error) => @add(Segment { to, curve }, curve_error)
  }
}

fn Pen.position(self) -> Vector {
  if @current.is_closed { @current.start } else { @current.segments.last()?.to else @current.start }
}

fn Pen.move_to(edit self, start: Vector) {
  ended = replace(edit @current, Outline { start, error: @drift })
  if ended.is_closed or not ended.segments.is_empty() { @finished.push(ended) }
}

fn Pen.close(edit self) { @current.is_closed = true }

// What follows a closed subpath is a new one, from the same start.
fn Pen.add(edit self, segment: Segment, error: F64 = 0.0) {
  if @current.is_closed { @move_to(@current.start) }
  @current.segments.push(segment)
  @current.error = max(@current.error, @drift + error)
}
