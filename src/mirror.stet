// Mirrors a loop of samples, for an oscilloscope that shows a channel backwards.
//
// A channel is flipped by turning its sign round. But -32768 has no opposite in 16 bits, and
// clipping it would bend the image. So all of a channel that has it also moves down by one unit.

must not panic

import ./geometry { Point }

// x is the left channel, and y is the right.
pub type Flip = x | y | both

pub fn apply(flip: Flip, edit samples: [Point]) {
  claim is_flipped(samples, old samples, flip)

  if flip is :x | :both {
    is_full = samples.any(sample => sample.x == i16.min_value())
    for edit sample in samples {
      sample.x = if is_full { -1 - sample.x } else { -sample.x }
    }
  }

  if flip is :y | :both {
    is_full = samples.any(sample => sample.y == i16.min_value())
    for edit sample in samples {
      sample.y = if is_full { -1 - sample.y } else { -sample.y }
    }
  }
}

// Each sample has its sign turned round in the channels that are named, and is the same otherwise.
pub spec fn is_flipped(after: [Point], before: [Point], flip: Flip) -> Bool {
  x_drop = if (any sample in before { sample.x == -32_768 }) { 1 } else { 0 }
  y_drop = if (any sample in before { sample.y == -32_768 }) { 1 } else { 0 }
  after.size == before.size and every i in 0..before.size {
    after[i].x == (if flip is :y { Int(before[i].x) } else { -Int(before[i].x) - x_drop })
      and after[i].y == (if flip is :x { Int(before[i].y) } else { -Int(before[i].y) - y_drop })
  }
}

// The image is never bent or shrunk, even at the screen's edge: any two samples are just as far
// apart as they were, but the other way round on a flipped axis.
pub proof fn image_is_exact(after: [Point], before: [Point], flip: Flip, i: Size, j: Size) {
  require is_flipped(after, before, flip) and i < before.size and j < before.size

  spec (dx, dy) = (before[j].x - before[i].x, before[j].y - before[i].y)
  claim after[j].x - after[i].x == if flip is :y { dx } else { -dx }
  claim after[j].y - after[i].y == if flip is :x { dy } else { -dy }
}
