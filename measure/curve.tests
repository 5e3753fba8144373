import ../tests/chart { gaussian_contrast, rise }

const reach = Reach { least: 8.0, most: 16.0 }

// A profile whose samples are each the mean over a bin.
pub fn binned(shade: fn(F64) -> F64) -> List<Sample> {
  List.filled_by(256, at => {
    distance = (F64(at) - 127.5) / 8.0
    parts = List.filled_by(10, part => shade(distance + (F64(part) - 4.5) / 80.0))
    Sample { distance, share: parts.sum() / 10.0, spread: 0.125 }
  })
}

test "a Gaussian blur gives a Gaussian curve" {
  blur = each(0.3, 0.7, 1.0)
  for k, contrast in contrast_curve(binned(distance => rise(distance, blur)), reach) {
    expect contrast.is_near(gaussian_contrast(F64(k) / 200.0, blur), 0.0002)
  }
}

test "what's far from the edge is left out of the finest detail" {
  samples = binned(distance => 0.98 * rise(distance, 0.3) + 0.02 * rise(distance - 10.0, 0.3))
  curve = contrast_curve(samples, Reach { least: 4.0, most: 16.0 })
  main_edge = List.filled_by(curve_size, k => gaussian_contrast(F64(k) / 200.0, 0.3))

  // Ten pixels are three cycles at item 60, and two at item 40.
  expect (curve[40] / main_edge[40]).is_near(0.996, 0.002)
  for k in 60..curve_size { expect (curve[k] / main_edge[k]).is_near(0.983, 0.002) }
}

test "the MTF50 is where the curve first falls to a half" {
  var curve = [1.0; curve_size]
  expect mtf50_of(curve) is none

  curve[200] = 0.5
  expect mtf50_of(curve) == 10_000

  (curve[40], curve[41]) = (0.75, 0.25)
  expect mtf50_of(curve) == 2025

  curve[1] = 0.0
  expect mtf50_of(curve) == 25
}
