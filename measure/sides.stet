// Looks at the two sides of an edge's profile, for signs that its curve wouldn't be the lens's.

import ./profile { Sample }

// How much the step may change from the third quarter of the reach to the last. Noise alone changes
// it by up to about 0.005.
const max_drift = 0.025

// Whether the profile has leveled off by the end of its reach. If it hasn't, then a haze goes on
// past the reach and the curve would flatter the lens, or the light is too uneven to trust.
pub fn has_settled(samples: [Sample], reach: F64) -> Bool {
  inner = step_between(samples, 0.5 * reach, 0.75 * reach)
  outer = step_between(samples, 0.75 * reach, reach)
  outer.is_near(inner, max_drift)
}

// The step from one side to the other, by the samples that are `near` to `far` pixels from the
// edge.
fn step_between(samples: [Sample], near: F64, far: F64) -> F64 {
  mean_share(samples, near, far) - mean_share(samples, -far, -near)
}

fn mean_share(samples: [Sample], from: F64, to: F64) -> F64 {
  band = samples.filter(sample => from <= sample.distance <= to)
  band.sum(sample => sample.share) / F64(band.size)
}
