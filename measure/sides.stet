// Looks at the two sides of an edge's profile, for signs that its curve wouldn't be the lens's.

import ./profile { Sample, step_within }

// How far the step near the edge may be from the step between the region's sides.
const step_tolerance = 0.15

// How much the step may change from the third quarter of the reach to the last. Noise alone changes
// it by up to about 0.005.
const max_drift = 0.025

// How much the step just beside the edge may exceed the step further out. Light that's as uneven as
// `max_drift` allows can add about 0.05.
const max_overshoot = 0.06

// Overshoot is looked for in this many bands, which are wide enough to average the noise.
const bands = 8

// Whether the edge accounts for the step between the region's sides. If it doesn't, then there's a
// second edge, or the light is uneven.
pub fn has_whole_step(samples: [Sample], reach: F64) -> Bool {
  step_within(samples, reach).is_near(1.0, step_tolerance)
}

// Whether the profile has leveled off by the end of its reach. If it hasn't, then a haze goes on
// past the reach and the curve would flatter the lens, or the light is too uneven to trust.
pub fn has_settled(samples: [Sample], reach: F64) -> Bool {
  inner = step_between(samples, 0.5 * reach, 0.75 * reach)
  outer = step_between(samples, 0.75 * reach, reach)
  outer.is_near(inner, max_drift)
}

// Whether the edge has the light and dark fringes that sharpening leaves. A lens only spreads
// light, so its own profile never passes the levels of the sides.
pub fn overshoots(samples: [Sample], reach: F64) -> Bool {
  settled = step_between(samples, 0.5 * reach, 0.75 * reach)
  width = 0.5 * reach / F64(bands)
  for band in 0..bands {
    near = F64(band) * width
    if step_between(samples, near, near + width) > settled + max_overshoot { return true }
  }

  false
}

// The step from one side to the other, by the samples that are `near` to `far` pixels from the
// edge.
fn step_between(samples: [Sample], near: F64, far: F64) -> F64 {
  mean_share(samples, near, far) - mean_share(samples, -far, -near)
}

pub fn mean_share(samples: [Sample], from: F64, to: F64) -> F64 {
  band = samples.filter(sample => from <= sample.distance <= to)
  band.sum(sample => sample.share) / F64(band.size)
}
