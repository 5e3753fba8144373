import ../tests/chart { gaussian_contrast, rise }

const reach = Reach { least: 8.0, most: 16.0 }

// A profile whose samples are each the mean over a bin.
fn binned(shade: fn(F64) -> F64) -> List<Sample> {
  List.filled_by(256, at => {
    distance = (F64(at) - 127.5) / 8.0
    parts = List.filled_by(10, part => shade(distance + (F64(part) - 4.5) / 80.0))
    Sample { distance, share: parts.sum() / 10.0, spread: 0.125 }
  })
}

fn with_second_step(height: F64, at: F64) -> List<Sample> {
  binned(distance => rise(distance, 1.0) + if distance > at { height } else { 0.0 })
}

// Adds a light fringe `at` pixels to one side and a dark one to the other, each a pixel wide.
fn with_fringes(height: F64, at: F64) -> List<Sample> {
  binned(distance => {
    fringe = if distance.abs().is_near(at, 0.5) { height * distance.sign() } else { 0.0 }
    rise(distance, 0.5) + fringe
  })
}

// The edge rises too far, and falls back 7 pixels later.
fn with_fall(height: F64) -> List<Sample> {
  binned(distance => (1.0 + height) * rise(distance, 0.15) - height * rise(distance - 7.0, 0.15))
}

test "a Gaussian blur gives a Gaussian curve" {
  blur = each(0.3, 0.7, 1.0)
  for k, contrast in contrast_curve(binned(distance => rise(distance, blur)), reach) {
    expect contrast.is_near(gaussian_contrast(F64(k) / 200.0, blur), 0.0002)
  }
}

test "a second edge beyond the window's reach is noticed" {
  near_step = each(0.0, 0.8, 1.2)
  samples = binned(distance => near_step * rise(distance, 1.0))
  expect contrast_curve(samples, reach) fails :uneven_sides
}

test "the step near the edge may be 15% away from the whole step" {
  (within, beyond) = each((0.851, 0.849), (1.149, 1.151))
  expect contrast_curve(binned(distance => within * rise(distance, 1.0)), reach) succeeds
  expect contrast_curve(binned(distance => beyond * rise(distance, 1.0)), reach) fails :uneven_sides
}

test "the step may drift by 2.5% over the last quarter of the reach, on either side" {
  (side, sign) = (each(12.0, -12.0), each(1.0, -1.0))
  expect contrast_curve(with_second_step(sign * 0.024, side), reach) succeeds
  expect contrast_curve(with_second_step(sign * 0.026, side), reach) fails :uneven_sides
}

test "what's far from the edge is left out of the finest detail" {
  samples = binned(distance => 0.98 * rise(distance, 0.3) + 0.02 * rise(distance - 10.0, 0.3))
  curve = contrast_curve(samples, Reach { least: 4.0, most: 16.0 })
  main_edge = List.filled_by(curve_size, k => gaussian_contrast(F64(k) / 200.0, 0.3))

  // Ten pixels are three cycles at item 60, and two at item 40.
  expect (curve[40] / main_edge[40]).is_near(0.996, 0.002)
  for k in 60..curve_size { expect (curve[k] / main_edge[k]).is_near(0.983, 0.002) }
}

test "a sharpened edge is rejected" {
  samples = binned(distance => 1.6 * rise(distance, 0.7) - 0.6 * rise(distance, 2.0))
  expect contrast_curve(samples, reach) fails :sharpened
}

test "an edge may overshoot by 6% of its step, near it or further out" {
  at = each(2.5, 7.5)
  expect contrast_curve(with_fringes(0.029, at), reach) succeeds
  expect contrast_curve(with_fringes(0.031, at), reach) fails :sharpened
}

test "contrast may rise to 1.1, and no higher" {
  // At 1 cycle in 14 pixels, the fall adds twice its height to the contrast.
  expect contrast_curve(with_fall(0.048), reach)[14].is_near(1.094, 0.002)
  expect contrast_curve(with_fall(0.052), reach) fails :sharpened
}

test "the MTF50 is where the curve first falls to a half" {
  var curve = [1.0; curve_size]
  expect mtf50_of(curve) fails :sharpened

  curve[200] = 0.5
  expect mtf50_of(curve) == 10_000

  (curve[40], curve[41]) = (0.75, 0.25)
  expect mtf50_of(curve) == 2025

  curve[1] = 0.0
  expect mtf50_of(curve) == 25
}
