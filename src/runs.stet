// A run is all that the beam traces between one jump and the next, or the whole loop if there's no
// jump. These functions find the runs in a loop's strokes, which are in the order that it traces.
import ./geometry { Stroke }

// Whether the beam jumps after stroke i. The first stroke comes after the last.
pub spec fn jumps_after(strokes: [Stroke], i: Int) -> Bool {
  0 <= i < strokes.size
    and strokes[i].to != strokes[if i + 1 < strokes.size { i + 1 } else { 0 }].from
}

// Whether no run is split between the end of the list and its start.
pub spec fn are_whole(strokes: [Stroke]) -> Bool {
  jumps_after(strokes, strokes.size - 1)
    or every i in 0..strokes.size { not jumps_after(strokes, i) }
}

// Whether the lists differ only in where they begin.
pub spec fn is_same_loop(a: [Stroke], b: [Stroke]) -> Bool {
  any start in 0..b.size { a == b[start..] + b[..start] }
}

// Returns the same loop, but beginning where a run does. A tour may begin in the middle of one.
pub fn made_whole(strokes: [Stroke]) -> List<Stroke> {
  require strokes.size > 0

  claim is_same_loop(result, strokes) and are_whole(result)
  claim is_permutation(result, strokes)

  start = start_of_a_run(strokes)
  strokes[start..] + strokes[..start]
}

fn start_of_a_run(strokes: [Stroke]) -> Size {
  require strokes.size > 0

  if strokes[strokes.size - 1].to != strokes[0].from { return 0 }
  for i in 1..strokes.size {
    if strokes[i - 1].to != strokes[i].from { return i }
  }

  0
}

// Whether stroke i is the last of its run, in a list whose runs are whole.
pub fn ends_at(strokes: [Stroke], i: Int) -> Bool {
  require 0 <= i < strokes.size

  claim result == is_last(strokes, i)

  i == strokes.size - 1 or strokes[i].to != strokes[i + 1].from
}

pub spec fn is_last(strokes: [Stroke], i: Int) -> Bool {
  i == strokes.size - 1 or jumps_after(strokes, i)
}

// Whether the strokes in start..end are one run, and all of it.
pub spec fn is_run(strokes: [Stroke], start: Int, end: Int) -> Bool {
  0 <= start < end <= strokes.size
    and (start == 0 or is_last(strokes, start - 1))
    and is_last(strokes, end - 1)
    and every i in start..end - 1 { not is_last(strokes, i) }
}
