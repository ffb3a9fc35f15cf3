import ./helpers { loop_of }

test "a seed always makes the same card, and seeds differ" {
  expect make("Hi", 7) == make("Hi", 7)
  expect Set.of(List.filled_by(20, seed => make("Hi", seed))).size == 20
}

test "a card reads back from its text, and is drawn 50 times a second" (seed: Int) {
  paths = make("Will you be mine?", seed)
  expect drawing.Drawing.of(paths) == drawing.parse(drawing.format(paths))
  expect loop_of(paths, 96_000 / 50).size == 1920
}

// Counts the edges that a ray from the point to the right crosses.
fn is_inside(point: Vector, outline: CardPath) -> Bool {
  var crossings = 0
  for i in 1..outline.size {
    (a, b) = (outline[i - 1], outline[i])
    if (a.y > point.y) != (b.y > point.y) {
      if point.x < a.x + (b.x - a.x) * (point.y - a.y) / (b.y - a.y) { crossings += 1 }
    }
  }

  crossings % 2 == 1
}

test "any message stays inside the heart" (word_sizes: List<u8>) {
  outline = whole(half_heart(48))
  message = word_sizes.first_items(12).map(size => "M".repeat(1 + size % 12)).join(" ")
  for path in lettering.write(message) {
    for point in path { expect is_inside(point, outline) }
  }
}
