import random
import ./helpers { point }

test "a point's own group is passed over, and so is anything at or past the limit" {
  var tree = PointTree.new([point(0, 0), point(1, 0), point(3, 4)])
  expect tree.nearest_outside(0, point(0, 0)) is none

  tree.set_group(2, 7)
  expect tree.nearest_outside(0, point(0, 0)) == Neighbor { index: 2, squared_distance: 25 }
  expect tree.nearest_outside(0, point(0, 0), limit: 25) is none
  expect PointTree.new([]).nearest_outside(1, point(0, 0)) is none
}

// A small screen has many ties, and points that are in the same place.
test "the tree agrees with a look at every point" (seed: Int, count: u8, is_small: Bool) {
  var rng = random.new(seed)
  reach = if is_small { 3 } else { 32_767 }
  points = List.filled_by(count, _ => point(rng.between(-reach, reach), rng.between(-reach, reach)))
  var tree = PointTree.new(points), groups = List.filled(points.size, 0)
  for here in points {
    (changed, group) = (rng.below(points.size), rng.below(3))
    tree.set_group(changed, group)
    groups[changed] = group

    skipped = rng.below(3)
    var distances = List<Int>()
    for i, other in points {
      if groups[i] != skipped { distances.push(here.squared_distance(other)) }
    }

    found = tree.nearest_outside(skipped, here)
    expect found?.squared_distance == distances.min()
    if found is some(neighbor) {
      expect groups[neighbor.index] != skipped
      expect here.squared_distance(points[neighbor.index]) == neighbor.squared_distance
    }
  }
}
