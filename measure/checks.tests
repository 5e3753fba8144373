import ../tests/chart { Target, rise }
import ./curve { Reach, binned, contrast_curve }
import ./fit { fit_edge }
import ./profile { Sample }

// Checks a profile and its curve, as if they came from a patch that has nothing else wrong with it.
fn checked_curve(samples: [Sample]) -> Curve {
  patch = Patch(Target {}.rows())
  check_profile(patch, Profile { reach: 16.0, points: [], samples: samples.list() })
  curve = contrast_curve(samples, Reach { least: 8.0, most: 16.0 })
  check_curve(patch, fit_edge(patch), curve, 1874)
  curve
}

fn with_second_step(height: F64, at: F64) -> List<Sample> {
  binned(distance => rise(distance, 1.0) + if distance > at { height } else { 0.0 })
}

// Adds a light fringe `at` pixels to one side and a dark one to the other, each a pixel wide.
fn with_fringes(height: F64, at: F64) -> List<Sample> {
  binned(distance => {
    fringe = if distance.abs().is_near(at, 0.5) { height * distance.sign() } else { 0.0 }
    rise(distance, 0.5) + fringe
  })
}

// The edge rises too far, and falls back 7 pixels later.
fn with_fall(height: F64) -> List<Sample> {
  binned(distance => (1.0 + height) * rise(distance, 0.15) - height * rise(distance - 7.0, 0.15))
}

test "a Gaussian blur passes, with or without a faint double image" {
  (blur, ghost) = each((0.3, 0.0), (0.7, 0.0), (1.0, 0.0), (0.3, 0.02))
  samples = binned(at => (1.0 - ghost) * rise(at, blur) + ghost * rise(at - 10.0, blur))
  expect checked_curve(samples) succeeds
}

test "a second edge beyond the window's reach is noticed" {
  near_step = each(0.0, 0.8, 1.2)
  samples = binned(distance => near_step * rise(distance, 1.0))
  expect checked_curve(samples) fails :uneven_sides
}

test "the step near the edge may be 15% away from the whole step" {
  (within, beyond) = each((0.851, 0.849), (1.149, 1.151))
  expect checked_curve(binned(distance => within * rise(distance, 1.0))) succeeds
  expect checked_curve(binned(distance => beyond * rise(distance, 1.0))) fails :uneven_sides
}

test "the step may drift by 2.5% over the last quarter of the reach, on either side" {
  (side, sign) = (each(12.0, -12.0), each(1.0, -1.0))
  expect checked_curve(with_second_step(sign * 0.024, side)) succeeds
  expect checked_curve(with_second_step(sign * 0.026, side)) fails :uneven_sides
}

test "a sharpened edge is rejected" {
  samples = binned(distance => 1.6 * rise(distance, 0.7) - 0.6 * rise(distance, 2.0))
  expect checked_curve(samples) fails :sharpened
}

test "an edge may overshoot by 6% of its step, near it or further out" {
  at = each(2.5, 7.5)
  expect checked_curve(with_fringes(0.029, at)) succeeds
  expect checked_curve(with_fringes(0.031, at)) fails :sharpened
}

test "contrast may rise to 1.1, and no higher" {
  // At 1 cycle in 14 pixels, the fall adds twice its height to the contrast.
  expect checked_curve(with_fall(0.048))[14].is_near(1.094, 0.002)
  expect checked_curve(with_fall(0.052)) fails :sharpened
}
