// A simulated oscilloscope in X-Y mode.
//
// The beam rests on each sample, and moves in a straight line to the next. A sound doesn't say
// which moves are jumps, so that goes by their length. A short move is taken for part of a stroke,
// and is fully bright. A longer one is a jump, which spreads a little light along its length.
import ./beam
import ./geometry { Point }
import ./wav { Recording }

// The screen's width and height in dots. The beam stays out of a margin around the edge.
pub type Side = Int where 8 <= it <= 4000

const margin = 1.5

// Rounding shifts each end of a move by up to half a unit on each axis, which can add this much.
const rounding_error = F64(2).sqrt()

// A move this short may be along a stroke. The recording's own spacing can't tell us that, since in
// fine detail most moves cut a corner, and are shorter than those along a straight line.
const longest_stroke_move = F64(beam.widest_spacing) + rounding_error

// A stroke's brightness is 1, and every jump's is under this. The display hides jumps by it.
pub const jump_brightness_limit: F32 = 0.5

// Every jump is longer than the widest spacing, so this much light leaves it under that limit.
const most_jump_light = F64(beam.widest_spacing) * F64(jump_brightness_limit)

pub type Scope {
  pub readonly side: Side,
  dots: List<F32>,  // how bright each is, from 0 to 1, row by row from the top
  jump_light: F64,  // a jump's brightness is this divided by its length
}

// Returns a dark screen, with its intensity set to suit the recording.
pub fn Scope.new(side: Side, recording: Recording) -> Scope {
  Scope { side, dots: List.filled(side * side, F32(0)), jump_light: jump_light_for(recording) }
}

// A jump takes as long as a move along a stroke, so it gets as much light. But in a field of dots,
// the estimate of such a move is itself a jump, and so there's a limit.
fn jump_light_for(recording: Recording) -> F64 {
  spacing = estimated_spacing(recording) else return most_jump_light

  // This only shades the jumps, so whole units will do for rounding. `longest_stroke_move` needs
  // the exact figure, or it would take a jump of 514 units for a stroke.
  min(spacing + rounding_error.ceil(), most_jump_light)
}

// Takes the lower quartile of some moves from all through the recording, so as to miss the jumps.
// Returns none if the beam is still in all of those.
fn estimated_spacing(recording: Recording) -> F64? {
  var moves = List<Int>()
  for i in 1..recording.size() by recording.size() / 10_000 + 1 {
    move = recording.sample(i - 1).squared_distance(recording.sample(i))
    if move > 0 { moves.push(move) }
  }

  moves.sort()
  quartile = try moves.get(moves.size / 4)
  F64(quartile).sqrt()
}

pub fn Scope.brightness(self, column: Int, row: Int) -> F32 { @dots[row * @side + column] }

// Dims the whole screen to this part of what it was.
pub fn Scope.fade(edit self, remaining: F32) {
  for edit dot in @dots { dot *= remaining }
}

// Moves the beam to each of the samples in start..end, from the sample before.
pub fn Scope.play(edit self, recording: Recording, start: Size, end: Size) {
  require start <= end <= recording.size()

  for i in start..end { @sweep(recording.sample(max(i - 1, 0)), recording.sample(i)) }
}

fn Scope.sweep(edit self, from: Point, to: Point) {
  (x0, y0) = @position(from)
  (x1, y1) = @position(to)
  length = F64(from.squared_distance(to)).sqrt()
  is_jump = length > longest_stroke_move
  level = F32(if is_jump { @jump_light / length } else { 1.0 })

  // A stroke may have just one sample, between two jumps. A fully bright line covers its own ends,
  // and marking them too would make it ragged.
  if is_jump or from == to {
    @light(dot_at(x0), dot_at(y0), 1.0)
    @light(dot_at(x1), dot_at(y1), 1.0)
  }

  if from == to { return }
  if (x1 - x0).abs() >= (y1 - y0).abs() {
    each_dot(x0, y0, x1, y1, (column, row) => @light(column, row, level))
  } else {
    each_dot(y0, x0, y1, x1, (row, column) => @light(column, row, level))
  }
}

// Visits one dot for each that a line passes on its longer axis, u. It's the dot that the line
// would be in at the middle of that column, so the many short moves along a stroke all agree on it.
inline fn each_dot(u0: F64, v0: F64, u1: F64, v1: F64, visit: fn(Int, Int)) {
  slope = (v1 - v0) / (u1 - u0)
  for u in dot_at(min(u0, u1))..=dot_at(max(u0, u1)) {
    visit(u, dot_at(v0 + (F64(u) + 0.5 - u0) * slope))
  }
}

// Returns where a sample is, in dots from the top left corner.
fn Scope.position(self, sample: Point) -> (F64, F64) {
  scale = (F64(@side) - 2.0 * margin) / 65_535.0
  (margin + (F64(sample.x) + 32_768.0) * scale, margin + (32_767.0 - F64(sample.y)) * scale)
}

fn dot_at(position: F64) -> Int { position.floor().to_int() else panic("a position is finite") }

fn Scope.light(edit self, column: Int, row: Int, level: F32) {
  edit dot = @dots[row * @side + column]
  dot = max(dot, level)
}
