// A drawing as a graph, with the jumps that let the beam cover it in one closed walk.
//
// A closed walk that takes each edge once exists if the graph is in one piece, and an even number
// of edges meet at each junction. So the pieces are joined by a minimum spanning tree of jumps, and
// then the odd junctions are paired, nearest first.
import graph { UnionFind }
import ./geometry { Point, Stroke }
import ./point_tree { PointTree }

// Its ends are indexes of junctions.
pub data Edge { a: Size, b: Size }

// Edge i is stroke i, and the jumps come after the strokes.
pub type Network { pub readonly junctions: List<Point>, pub readonly edges: List<Edge> }

pub fn Network.eulerian(strokes: [Stroke]) -> Network {
  var network = Network.of(strokes)
  network.edges.append(network.jumps_between_pieces())
  network.edges.append(network.jumps_between_odd_junctions())
  network
}

// Strokes meet only where they share an end, and not where they cross.
fn Network.of(strokes: [Stroke]) -> Network {
  var indexes = Map<Point, Size>(), edges = List<Edge>()
  for stroke in strokes {
    a = indexes.get_or_insert(stroke.from, indexes.size)
    b = indexes.get_or_insert(stroke.to, indexes.size)
    edges.push(Edge { a, b })
  }

  Network { junctions: indexes.keys(), edges }
}

// Returns how many edges meet at each junction.
pub fn Network.degrees(self) -> List<Size> {
  var degrees = List<Size>.filled(@junctions.size, 0)
  for edge in @edges {
    degrees[edge.a] += 1
    degrees[edge.b] += 1
  }

  degrees
}

// The shortest jump that's been found so far from one piece to any other.
type CandidateJump { edge: Edge, squared_length: Int }

// Borůvka's algorithm: in each round, every piece takes its shortest jump to another piece, which
// at least halves their number.
fn Network.jumps_between_pieces(self) -> List<Edge> {
  var pieces = UnionFind.new(), piece_count = @junctions.size
  for edge in @edges {
    if pieces.union(edge.a, edge.b) { piece_count -= 1 }
  }

  var tree = PointTree.new(@junctions), jumps = List<Edge>()
  while piece_count > 1 {
    piece_of = List.filled_by(@junctions.size, junction => pieces.find(junction))
    for junction, piece in piece_of { tree.set_group(junction, piece) }

    var shortest = List<CandidateJump?>.filled(@junctions.size, none)
    for junction, piece in piece_of {
      limit = shortest[piece]?.squared_length else Int.max_value()
      neighbor = tree.nearest_outside(piece, @junctions[junction], limit) else continue
      edge = Edge { a: junction, b: neighbor.index }
      shortest[piece] = CandidateJump { edge, squared_length: neighbor.squared_distance }
    }

    for found in shortest {
      if found is some(jump) and pieces.union(jump.edge.a, jump.edge.b) {
        jumps.push(jump.edge)
        piece_count -= 1
      }
    }
  }

  jumps
}

// Follows a chain of nearest neighbors until two junctions are each other's nearest, pairs them,
// and carries on from the rest of the chain. That gives the same pairs as always taking the closest
// two that are left, with only a few searches for each junction.
fn Network.jumps_between_odd_junctions(self) -> List<Edge> {
  degrees = @degrees()
  var odd = List<Size>()
  for junction, degree in degrees {
    if degree % 2 == 1 { odd.push(junction) }
  }

  points = odd.map(junction => @junctions[junction])
  var tree = PointTree.new(points), chain = List<Size>(), jumps = List<Edge>()
  for start in 0..odd.size {
    if tree.group_of(start) == reached { continue }
    tree.set_group(start, reached)
    chain.push(start)
    while chain.last() is some(tip) {
      previous = chain.get(chain.size - 2)
      limit = previous.map(it => points[it].squared_distance(points[tip])) else Int.max_value()
      if tree.nearest_outside(reached, points[tip], limit) is some(nearer) {
        tree.set_group(nearer.index, reached)
        chain.push(nearer.index)
      } else {
        partner = previous else panic("a graph has an even number of odd junctions")
        jumps.push(Edge { a: odd[partner], b: odd[tip] })
        chain.truncate(chain.size - 2)
      }
    }
  }

  jumps
}

// The group of the odd junctions that are on the chain or already paired.
const reached = 1
