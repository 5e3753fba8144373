// Looks for what isn't the same all along an edge, such as dust, a hot pixel or a mark's corner.

import ./points { Point }
import ./profile { Sample }

// How far a pixel may be from the profile, as a share of the step, apart from its noise.
const max_departure = 0.1

// Noise alone goes this far in about two pixels of a billion.
const max_departure_to_noise = 6.0

// A pixel is compared with the profile this far to each side of it. So an edge may waver a little,
// and a pixel that has a sample to itself can't vouch for itself.
const leeway = 0.25

// Whether some pixel is far lighter, or far darker, than the profile on both sides of it. `noise`
// is a pixel's on the noisier side, as a share of the step.
pub fn has_blemish(points: [Point], samples: [Sample], noise: F64) -> Bool {
  allowed = max_departure + max_departure_to_noise * noise
  for point in points {
    // The outermost pixels have a sample on only one side, and next to no weight in the curve.
    before = samples.get(count_below(samples, point.distance - leeway) - 1) else continue
    after = samples.get(count_below(samples, point.distance + leeway)) else continue
    (low, high) = (min(before.share, after.share), max(before.share, after.share))
    if not (low - allowed <= point.share <= high + allowed) { return true }
  }

  false
}

fn count_below(samples: [Sample], distance: F64) -> Size {
  samples.partition_point(sample => sample.distance < distance)
}
