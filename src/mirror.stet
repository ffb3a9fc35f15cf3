// Mirrors a loop of samples, for an oscilloscope that shows a channel backwards.
//
// A channel is flipped by turning its sign round. But -32768 has no opposite in 16 bits, and
// clipping it would bend the picture. So all of a channel that has it also moves down by one unit.

must not panic

import ./geometry { Point }

// x is the left channel, and y is the right.
pub type Flip = x | y | both

pub fn apply(flip: Flip, edit samples: [Point]) {
  if flip is :x | :both {
    is_full = samples.any(sample => sample.x == i16.min_value())
    for edit sample in samples {
      sample.x = if is_full { -1 - sample.x } else { -sample.x }
    }
  }

  if flip is :y | :both {
    is_full = samples.any(sample => sample.y == i16.min_value())
    for edit sample in samples {
      sample.y = if is_full { -1 - sample.y } else { -sample.y }
    }
  }
}
