// A k-d tree of points, each of which is in a group. It finds the nearest point outside a given
// group, and passes over a whole branch at once if all of the branch is in that group.
import sorted
import ./geometry { Bounds, Point }

// The branch that takes up nodes[start..end] has its root in the middle, and a smaller branch on
// each side of that.
pub type PointTree {
  nodes: List<Node>,
  positions: List<Size>,  // where each point is in `nodes`
}

type Node {
  point: Point,
  index: Size,  // in the list that the tree was made from
  group: Size = 0,
  branch_bounds: Bounds,
  is_branch_one_group: Bool = true,
}

pub data Neighbor { index: Size, squared_distance: Int }

// All of the points start in group 0.
pub fn PointTree.new(points: [Point]) -> PointTree {
  var nodes = List.filled_by(points.size, index => {
    Node { point: points[index], index, branch_bounds: Bounds.of(points[index]) }
  })

  arrange(edit nodes)
  var positions = List<Size>.filled(points.size, 0)
  for position, node in nodes { positions[node.index] = position }
  PointTree { nodes, positions }
}

fn arrange(edit branch: [Node]) {
  if branch.size <= 1 { return }
  var bounds = Bounds.of(branch[0].point)
  for node in branch { bounds = bounds.including(node.point) }

  middle = branch.size / 2
  if bounds.width() >= bounds.height() {
    sorted.select_nth(edit branch, middle, (a, b) => a.point.x < b.point.x)
  } else {
    sorted.select_nth(edit branch, middle, (a, b) => a.point.y < b.point.y)
  }

  branch[middle].branch_bounds = bounds
  arrange(edit branch[..middle])
  arrange(edit branch[middle + 1..])
}

pub fn PointTree.group_of(self, index: Size) -> Size { @nodes[@positions[index]].group }

pub fn PointTree.set_group(edit self, index: Size, group: Size) {
  position = @positions[index]
  if @nodes[position].group == group { return }
  @nodes[position].group = group
  refresh_path(edit @nodes, position)
}

// Brings the branches that hold a position up to date, from the smallest to the largest.
fn refresh_path(edit branch: [Node], position: Size) {
  middle = branch.size / 2
  if position < middle { refresh_path(edit branch[..middle], position) }
  if position > middle {
    refresh_path(edit branch[middle + 1..], position - middle - 1)
  }

  group = branch[middle].group
  branch[middle].is_branch_one_group =
    is_all_in(branch[..middle], group) and is_all_in(branch[middle + 1..], group)
}

fn is_all_in(branch: [Node], group: Size) -> Bool {
  root = branch.get(branch.size / 2) else return true
  root.is_branch_one_group and root.group == group
}

// Returns the nearest point that isn't in the group, if its squared distance is under the limit.
pub fn PointTree.nearest_outside(
  self,
  group: Size,
  point: Point,
  limit: Int = Int.max_value(),
) -> Neighbor? {
  var best = Neighbor { index: 0, squared_distance: limit }
  search(@nodes, group, point, edit best)
  if best.squared_distance < limit { best } else { none }
}

fn search(branch: [Node], group: Size, point: Point, edit best: Neighbor) {
  if is_all_in(branch, group) { return }
  middle = branch.size / 2
  root = branch[middle]
  bounds = root.branch_bounds
  if point.squared_distance(bounds.closest_to(point)) >= best.squared_distance { return }

  squared_distance = point.squared_distance(root.point)
  if root.group != group and squared_distance < best.squared_distance {
    best = Neighbor { index: root.index, squared_distance }
  }

  // The side that the point is on goes first, since what it finds often rules out the other.
  is_before = if bounds.width() >= bounds.height() {
    point.x < root.point.x
  } else {
    point.y < root.point.y
  }

  (before, after) = (branch[..middle], branch[middle + 1..])
  search(if is_before { before } else { after }, group, point, edit best)
  search(if is_before { after } else { before }, group, point, edit best)
}
