import ../tests/chart { Target, rise }
import ./fit

fn profile_of(target: Target) -> List<Sample> {
  patch = Patch(target.rows())
  profile_across(patch, fit.fit_edge(patch).course, 8.0)
}

test "the profile has eight samples to a pixel, and follows the true edge" {
  samples = profile_of(Target { degrees: each(2.1, 5.0, -8.0, 95.0, 185.0, 24.0), blur: 0.6 })
  expect 128 <= samples.size <= 129
  expect samples.is_sorted_by(sample => sample.distance)
  expect samples.all(sample => sample.share.is_near(rise(sample.distance, 0.6), 0.001))
}

test "slopes of one in three and one in four leave bins empty, and still give a true profile" {
  samples = profile_of(Target { degrees: (1.0 / each(3.0, 4.0)).atan().to_degrees() })
  expect samples.size < 100
  expect samples.all(sample => sample.share.is_near(rise(sample.distance, 1.0), 0.001))
}

test "a slope of one in two samples the edge too coarsely" {
  expect profile_of(Target { degrees: (0.5).atan().to_degrees() }) fails :in_step_with_pixels
}
