// A simulated oscilloscope in X-Y mode. It knows nothing about strokes or jumps, only samples.
//
// The beam rests on each sample, and moves in a straight line to the next. The faster it moves, the
// less it lights the phosphor, so strokes are bright and jumps are faint.
import ./beam
import ./geometry { Point }
import ./wav { Recording }

// The screen's width and height in dots. The beam stays out of a margin around the edge.
pub type Side = Int where 8 <= it <= 4000

const margin = 1.5

// Rounding its two ends can add more than a unit to a move.
const rounding = 2.0

// A move this short may be along a stroke, so it's never dimmed. The usual move can't tell us that,
// since in fine detail most moves cut a corner, and are shorter than those along a straight line.
// Rounding adds at most a unit on each axis.
const longest_stroke_move = F64(beam.widest_spacing) + F64(2).sqrt()

// In a field of dots, the usual move is itself a jump. This keeps every jump under half as bright
// as a stroke, so that the display leaves it out wherever it can't give it a fainter color.
const longest_bright_move = F64(beam.widest_spacing) / 2.0

pub type Scope {
  pub readonly side: Side,
  dots: List<F32>,   // how bright each is, from 0 to 1, row by row from the top
  bright_move: F64,  // a jump is dimmed by how much longer it is than this
}

// Returns a dark screen, with its intensity set to suit the recording.
pub fn Scope.new(side: Side, recording: Recording) -> Scope {
  Scope { side, dots: List.filled(side * side, F32(0)), bright_move: usual_move(recording) }
}

// Takes the lower quartile of some moves from all through the recording, so as to miss the jumps.
fn usual_move(recording: Recording) -> F64 {
  var moves = List<Int>()
  for i in 1..recording.size() by recording.size() / 10_000 + 1 {
    move = recording.sample(i - 1).squared_distance(recording.sample(i))
    if move > 0 { moves.push(move) }
  }

  moves.sort()
  quartile = moves.get(moves.size / 4) else return longest_bright_move
  min(F64(quartile).sqrt() + rounding, longest_bright_move)
}

pub fn Scope.brightness(self, column: Int, row: Int) -> F32 { @dots[row * @side + column] }

// Dims the whole screen to this part of what it was.
pub fn Scope.fade(edit self, remaining: F32) {
  for edit dot in @dots { dot *= remaining }
}

// Moves the beam to each of the samples in start..end, from the sample before.
pub fn Scope.play(edit self, recording: Recording, start: Size, end: Size) {
  require start <= end <= recording.size()

  for i in start..end { @sweep(recording.sample(max(i - 1, 0)), recording.sample(i)) }
}

fn Scope.sweep(edit self, from: Point, to: Point) {
  (x0, y0) = @position(from)
  (x1, y1) = @position(to)
  length = F64(from.squared_distance(to)).sqrt()
  level = F32(if length <= longest_stroke_move { 1.0 } else { @bright_move / length })

  // A stroke may have just one sample, between two jumps. A fully bright line covers its own ends,
  // and marking them too would make it ragged.
  if level < 1.0 or from == to {
    @light(dot_at(x0), dot_at(y0), 1.0)
    @light(dot_at(x1), dot_at(y1), 1.0)
  }

  if from == to { return }
  if (x1 - x0).abs() >= (y1 - y0).abs() {
    each_dot(x0, y0, x1, y1, (column, row) => @light(column, row, level))
  } else {
    each_dot(y0, x0, y1, x1, (row, column) => @light(column, row, level))
  }
}

// Visits one dot for each that a line passes on its longer axis, u. It's the dot that the line
// would be in at the middle of that column, so the many short moves along a stroke all agree on it.
inline fn each_dot(u0: F64, v0: F64, u1: F64, v1: F64, visit: fn(Int, Int)) {
  slope = (v1 - v0) / (u1 - u0)
  for u in dot_at(min(u0, u1))..=dot_at(max(u0, u1)) {
    visit(u, dot_at(v0 + (F64(u) + 0.5 - u0) * slope))
  }
}

// Returns where a sample is, in dots from the top left corner.
fn Scope.position(self, sample: Point) -> (F64, F64) {
  scale = (F64(@side) - 2.0 * margin) / 65_535.0
  (margin + (F64(sample.x) + 32_768.0) * scale, margin + (32_767.0 - F64(sample.y)) * scale)
}

fn dot_at(position: F64) -> Int { position.floor().to_int() else panic("a position is finite") }

fn Scope.light(edit self, column: Int, row: Int, level: F32) {
  edit dot = @dots[row * @side + column]
  dot = max(dot, level)
}
