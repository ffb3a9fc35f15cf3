// The beam's route for one loop: an Eulerian tour of a drawing's strokes and the jumps between
// them.
import ./drawing { Drawing }
import ./geometry { Stroke, is_same_line }
import ./network { Network }

// One straight move of the beam. It traces the stroke with this index, or it's a jump.
pub data Leg { line: Stroke, stroke: Size? }

pub type Tour { pub readonly legs: List<Leg> }

// The planner is tested, and its answer is checked on every call by code that's proved.
pub fn plan(drawing: Drawing) -> Tour {
  claim is_closed_walk(result.legs) and traces_each_once(result.legs, drawing.strokes)

  legs = euler_walk(Network.eulerian(drawing.strokes), drawing.strokes.size)
  if not is_tour(legs, drawing.strokes) { panic("the planned route isn't a tour of the drawing") }
  Tour { legs }
}

// Returns the strokes in the order and direction in which the beam traces them.
pub fn Tour.traced_strokes(self) -> List<Stroke> {
  claim result == traced_lines(@legs)
  claim every line in result {
    any leg in @legs { leg.stroke is not none and leg.line == line }
  }

  claim every leg in @legs {
    if leg.stroke is not none { result.has(leg.line) }
  }

  @legs.filter(leg => leg.stroke is not none).map(leg => leg.line)
}

// The lines of the legs that aren't jumps, in order.
pub spec fn traced_lines(legs: [Leg]) -> [Stroke] {
  legs.filter(leg => leg.stroke is not none).map(leg => leg.line)
}

// Each leg starts where the one before it ended, and the last ends where the first began.
pub spec fn is_closed_walk(legs: [Leg]) -> Bool {
  legs.size > 0
    and legs[legs.size - 1].line.to == legs[0].line.from
    and every i in 1..legs.size { legs[i - 1].line.to == legs[i].line.from }
}

// Each stroke has one leg, which runs from one of its ends to the other. The other legs are jumps.
pub spec fn traces_each_once(legs: [Leg], strokes: [Stroke]) -> Bool {
  (every index in 0..strokes.size {
    legs.count(leg => leg.stroke is some(it) and it == index) == 1
  }) and every leg in legs { is_faithful(leg, strokes) }
}

spec fn is_faithful(leg: Leg, strokes: [Stroke]) -> Bool {
  index = leg.stroke else return true
  stroke = strokes.get(index) else return false
  leg.line == stroke or (leg.line.from == stroke.to and leg.line.to == stroke.from)
}

// `traces_each_once` goes by the legs' labels. This goes by where the beam is: no stroke is drawn
// twice, whether in the same direction or there and back, and none is left out.
pub spec fn lights_each_once(traced: [Stroke], drawn: [Stroke]) -> Bool {
  every stroke in drawn { traced.count(line => is_same_line(line, stroke)) == 1 }
}

// A drawing's strokes all differ, so a traced leg lies on one only if it has that one's label.
pub proof fn no_stroke_is_lit_twice(legs: [Leg], drawing: Drawing) {
  require traces_each_once(legs, drawing.strokes)

  claim lights_each_once(traced_lines(legs), drawing.strokes)
}

fn is_tour(legs: [Leg], strokes: [Stroke]) -> Bool {
  claim result == (is_closed_walk(legs) and traces_each_once(legs, strokes))

  last = legs.last() else return false
  if last.line.to != legs[0].line.from { return false }
  for i in 1..legs.size {
    if legs[i - 1].line.to != legs[i].line.from { return false }
  }

  var times_traced = List.filled(strokes.size, 0)
  for at, leg in legs {
    invariant every index in 0..strokes.size {
      times_traced[index] == legs[..at].count(done => done.stroke is some(it) and it == index)
    }

    index = leg.stroke else continue
    stroke = strokes.get(index) else return false
    if leg.line != stroke and leg.line != stroke.reversed() { return false }
    times_traced[index] += 1
  }

  times_traced.all(times => times == 1)
}

// A move along an edge of the network.
data Step { edge: Size, from: Size, to: Size }

// Hierholzer's algorithm: walk until there's no unused edge to take, then back up, and start again
// from the first junction that still has one. The steps that were backed over make up the tour.
fn euler_walk(network: Network, stroke_count: Size) -> List<Leg> {
  var exits = Exits.new(network), trail = List<Step>(), legs = List<Leg>()
  var here: Size = 0
  loop {
    if exits.take_from(here) is some(index) {
      edge = network.edges[index]
      next = if edge.a == here { edge.b } else { edge.a }
      trail.push(Step { edge: index, from: here, to: next })
      here = next
    } else {
      step = trail.pop() else return legs
      line = Stroke { from: network.junctions[step.to], to: network.junctions[step.from] }
      legs.push(Leg { line, stroke: if step.edge < stroke_count { step.edge } else { none } })
      here = step.from
    }
  }
}

// The edges at every junction, in one list. Those at junction j that haven't been looked at yet are
// edges[starts[j]..ends[j]].
type Exits { edges: List<Size>, starts: List<Size>, ends: List<Size>, is_used: List<Bool> }

fn Exits.new(network: Network) -> Exits {
  var starts = List<Size>(), total: Size = 0
  for degree in network.degrees() {
    starts.push(total)
    total += degree
  }

  var edges = List<Size>.filled(total, 0), ends = copy starts
  for index, edge in network.edges {
    for junction in [edge.a, edge.b] {
      edges[ends[junction]] = index
      ends[junction] += 1
    }
  }

  Exits { edges, starts, ends, is_used: List.filled(network.edges.size, false) }
}

// Returns an unused edge at the junction, and marks it as used. Strokes are taken before jumps.
fn Exits.take_from(edit self, junction: Size) -> Size? {
  while @starts[junction] < @ends[junction] {
    edge = @edges[@starts[junction]]
    @starts[junction] += 1
    if not replace(edit @is_used[edge], true) { return edge }
  }

  none
}
