// It rises from 0 to 1 between -1 and 1.
fn ramp() -> List<Sample> {
  List.filled_by(129, at => {
    distance = F64(at - 64) / 8.0
    Sample { distance, share: (0.5 + distance / 2.0).clamp(0.0, 1.0), spread: 0.125 }
  })
}

fn is_blemish(distance: F64, share: F64, noise: F64 = 0.0) -> Bool {
  has_blemish([Point { distance, share, column: 0 }], ramp(), noise)
}

test "a pixel may be off by a tenth of the step, and six times the noise" {
  (distance, level) = each((-7.5, 0.0), (3.0, 1.0))
  (noise, allowed) = each((0.0, 0.1), (0.02, 0.22))
  sign = each(1.0, -1.0)
  expect not is_blemish(distance, level + sign * (allowed - 0.001), noise)
  expect is_blemish(distance, level + sign * (allowed + 0.001), noise)
}

test "on the edge itself, a pixel may also be a quarter of a pixel out of place" {
  // The nearest samples that are so far away have shares of 0.375 and 0.6875.
  expect not is_blemish(0.06, each(0.28, 0.78))
  expect is_blemish(0.06, each(0.27, 0.79))
}

test "a row with no step, whose shares aren't numbers, is a blemish" {
  expect is_blemish(3.0, 0.0 / 0.0)
}
