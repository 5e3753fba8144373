import ../tests/chart { Target }
import ./curve { curve_size }
import ./fit { fit_edge }

// The blur is 4 pixels wide and the MTF50 is at item 12. The curve is 0 but for one item.
fn shows(levels: F64, item: Int, contrast: F64, noise: F64 = 0.0) -> Bool {
  patch = Patch(Target { dark: 100.0, light: 100.0 + levels }.rows())
  var curve = [0.0; curve_size]
  curve[item] = contrast
  is_spoiled_by_rounding(
    Patch { ..patch, noise },
    Fit { ..fit_edge(patch), blur_width: 4.0 },
    curve,
    600,
  )
}

test "with under half a level of noise, a step needs 400 levels" {
  patch = Patch(Target { dark: 60.0, light: 459.0 }.rows())
  expect has_too_few_levels(Patch { ..patch, noise: each(0.0, 0.49) })
  for enough in [Patch { ..patch, noise: 0.5 }, Patch { ..patch, right: 460.0 }] {
    expect not has_too_few_levels(enough) and not enough.is_faint(1023)
  }
}

test "rounding shows as contrast over 0.015, from three times the MTF50 to the sensor's limit" {
  expect shows(599.0, each(36, 100), 0.016)
  expect not shows(599.0, each(36, 100), 0.015)
  expect not shows(599.0, each(35, 101), 0.5)
}

test "with ample levels or half a level of noise, that contrast is taken as the lens's" {
  expect not shows(600.0, 50, 0.1)
  expect not shows(599.0, 50, 0.1, noise: 0.5)
}
