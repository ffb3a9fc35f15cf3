import ./drawing
import ./helpers { Spread, scribble, stroke }

// Returns the jumps that a drawing gets, each with its lesser end first.
fn jumps_for(text: Str) -> List<Stroke> {
  strokes = drawing.parse(text).strokes
  network = Network.eulerian(strokes)
  network.edges[strokes.size..].map(edge => {
    (a, b) = (network.junctions[edge.a], network.junctions[edge.b])
    if a < b { Stroke { from: a, to: b } } else { Stroke { from: b, to: a } }
  })
}

test "a closed shape needs no jump, and an open one needs a jump back" {
  expect jumps_for("0,0 4,0 2,3 0,0").is_empty()
  expect jumps_for("0,0 4,0 4,4") == [stroke(0, 0, 4, 4)]
}

test "dashes are joined end to end" {
  expect jumps_for("0,0 5,0\n6,0 9,0") == [stroke(5, 0, 6, 0), stroke(0, 0, 9, 0)]
}

test "two closed shapes are joined there and back, where they're closest" {
  expect jumps_for("0,0 4,0 2,3 0,0\n9,0 6,0 8,3 9,0") == [stroke(4, 0, 6, 0), stroke(4, 0, 6, 0)]
}

fn Network.squared_length(self, edge: Edge) -> Int {
  @junctions[edge.a].squared_distance(@junctions[edge.b])
}

fn Network.every_pair_by_length(self) -> List<Edge> {
  var pairs = List<Edge>()
  for a in 0..@junctions.size {
    for b in 0..a { pairs.push(Edge { a, b }) }
  }

  pairs.sorted_by(edge => @squared_length(edge))
}

// Gives the edge's two pieces one label, and returns whether they had different ones.
fn merge(edit labels: [Int], edge: Edge) -> Bool {
  (kept, dropped) = (labels[edge.a], labels[edge.b])
  for edit label in labels {
    if label == dropped { label = kept }
  }

  kept != dropped
}

test "the pieces are joined by jumps as short as Kruskal's" (seed: Int, count: u8, spread: Spread) {
  network = Network.of(scribble(seed, count % 32, spread).strokes)
  var labels = List.filled_by(network.junctions.size, i => i), expected = List<Int>()
  for edge in network.edges { _ = merge(edit labels, edge) }
  for edge in network.every_pair_by_length() {
    if merge(edit labels, edge) { expected.push(network.squared_length(edge)) }
  }

  jumps = network.jumps_between_pieces()
  expect jumps.map(edge => network.squared_length(edge)).sorted() == expected
}

test "no two odd junctions are closer to each other than both are to their partners" (
  seed: Int,
  count: u8,
  spread: Spread,
) {
  network = Network.of(scribble(seed, count % 32, spread).strokes)
  jumps = network.jumps_between_odd_junctions()
  for first in jumps {
    for second in jumps {
      shorter = min(network.squared_length(first), network.squared_length(second))
      for a in [first.a, first.b] {
        for b in [second.a, second.b] {
          expect a == b or network.squared_length(Edge { a, b }) >= shorter
        }
      }
    }
  }
}

test "with its jumps, a drawing is one piece with no odd junction" (
  seed: Int,
  count: u8,
  spread: Spread,
) {
  network = Network.eulerian(scribble(seed, count, spread).strokes)
  ends = network.edges.flat_map(edge => [edge.a, edge.b])
  var labels = List.filled_by(network.junctions.size, i => i)
  for edge in network.edges { _ = merge(edit labels, edge) }
  for junction, label in labels {
    expect label == labels[0] and ends.count(end => end == junction) % 2 == 0
  }
}
