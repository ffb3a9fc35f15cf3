// Adds up a path's moves by the decimals as written, to give an arc its exact chord.
import vectors { vec2 }
import ./exact { Exact }
import ./geometry { Vector }
import ./svg_instructions { Instruction, Number }
import ./svg_numbers { Flaw }

data Totals { x: Exact = Exact.zero(), y: Exact = Exact.zero() }

pub type Tally { previous: Totals, latest: Totals, at_subpath_start: Totals }

pub fn Tally.new() -> Tally {
  Tally { previous: Totals {}, latest: Totals {}, at_subpath_start: Totals {} }
}

pub fn Tally.add(edit self, instruction: Instruction) fails Flaw {
  Instruction { command, is_relative, numbers } = instruction
  totals = match command {
    :close => @at_subpath_start
    :horizontal => Totals { x: moved(@latest.x, numbers[0], is_relative), y: @latest.y }
    :vertical => Totals { x: @latest.x, y: moved(@latest.y, numbers[0], is_relative) }
    else => Totals {
      x: moved(@latest.x, numbers[numbers.size - 2], is_relative),
      y: moved(@latest.y, numbers[numbers.size - 1], is_relative),
    }
  }

  @previous = replace(edit @latest, totals)
  if command is :move { @at_subpath_start = @latest }
}

// Returns the offset of the last instruction's end from its start.
pub fn Tally.last_chord(self) -> Vector {
  vec2(@latest.x.minus(@previous.x).to_float(), @latest.y.minus(@previous.y).to_float())
}

fn moved(from: Exact, number: Number, is_relative: Bool) -> Exact fails Flaw {
  written = Exact.parse(number.spelling.trim_start()) else fail :too_large
  if is_relative { from.plus(written) } else { written }
}
