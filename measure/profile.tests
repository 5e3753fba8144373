import ../tests/chart { Target, rise }
import ./fit

fn profile_along(patch: Patch, arc: Arc, reach: F64) -> List<Sample> {
  Profile(patch, arc, reach).samples
}

fn profile_of(target: Target) -> List<Sample> {
  patch = Patch(target.rows())
  profile_along(patch, fit.fit_edge(patch).arc, 8.0)
}

test "the profile has eight samples to a pixel, and follows the true edge" {
  samples = profile_of(Target { degrees: each(2.1, 5.0, -8.0, 95.0, 185.0, 24.0), blur: 0.6 })
  expect 128 <= samples.size <= 129
  expect samples.is_sorted_by(sample => sample.distance)
  expect samples.all(sample => sample.share.is_near(rise(sample.distance, 0.6), 0.001))
}

test "slopes of one in three and one in four leave bins empty, and still give a true profile" {
  samples = profile_of(Target { degrees: (1.0 / each(3.0, 4.0)).atan().to_degrees() })
  expect samples.size < 100
  expect samples.all(sample => sample.share.is_near(rise(sample.distance, 1.0), 0.001))
}

test "a slope of one in two samples the edge too coarsely" {
  expect profile_of(Target { degrees: (0.5).atan().to_degrees() }) fails :in_step_with_pixels
}

test "near that slope, a gap of 0.37 pixels is too wide and one of 0.30 isn't" {
  patch = Patch(Target {}.rows())
  arc = Arc { origin_column: 31.5, origin_row: 31.5, offset: 0.0, slope: 0.5036, bend: 0.0 }
  expect profile_along(patch, arc, 8.0) fails :in_step_with_pixels
  expect profile_along(patch, Arc { ..arc, slope: 0.5038 }, 8.0) succeeds
}

test "the profile goes as far to each side as the region has room for" {
  patch = Patch(Target {}.rows())
  samples = profile_along(patch, fit.fit_edge(patch).arc, 28.0)
  expect samples[0].distance < -27.9 and samples[samples.size - 1].distance > 27.9
  expect (samples.sum(sample => sample.spread) / F64(samples.size)).is_near(0.125, 0.005)
}

test "a blur extends as far as a double image that stands out from the noise" {
  side = each(1.0, -1.0)
  samples = List.filled_by(256, at => {
    distance = (F64(at) - 127.5) / 8.0
    share = 0.98 * rise(distance, 0.5) + 0.02 * rise(distance - 7.0 * side, 0.5)
    Sample { distance, share, spread: 0.125 }
  })

  expect 7.0 < blur_extent(samples, each(0.0, 0.001)) < 8.0
  expect 1.0 < blur_extent(samples, 0.003) < 2.0
}
