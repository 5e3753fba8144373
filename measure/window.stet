// The weighting that keeps distant pixels, and their noise, out of a sum.

import math { pi }

// Returns 1 out to half of `reach`, and then falls smoothly to 0 at `reach`. The flat top leaves an
// edge's blur as it is, where the usual Hamming window would narrow it and flatter the lens.
pub fn weight(distance: F64, reach: F64) -> F64 {
  share = distance.abs() / reach
  if share >= 1.0 { return 0.0 }
  if share <= 0.5 { return 1.0 }
  0.5 - 0.5 * (2.0 * pi * share).cos()
}

expect weight(-4.0, 8.0) == 1.0 and weight(6.0, 8.0).is_near(0.5, 1e-12) and weight(9.0, 8.0) == 0.0
expect weight(4.5, 8.0).is_near(0.962, 0.001) and weight(7.5, 8.0).is_near(0.038, 0.001)
