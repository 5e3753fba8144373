// Sensors that clip before the levels that the bench gives.

import ../../measure/edge { Measurement, measure_edge }
import ../../measure/photo { Area, Photo }
import ../chart { Target, photo_of, rise }
import ./helpers { BlurHundredths, Turns, measure, measure_pixels, mtf50_error }

type CapPercent = Int where 60 <= it <= 110  // Of the step.
type NoiseLevels = Int where 3 <= it <= 150

// Through a sensor that gives no value above `cap`.
fn measure_capped(target: Target, cap: u16) -> Measurement {
  measure_pixels(target.pixels().map(value => min(value, cap)), target.width)
}

test "a sensor that saturates below the white level gives a reason" {
  noisy = Target { noise: 100.0 }
  expect measure_capped(noisy, each(34_000, 39_000)) fails :saturated
  expect mtf50_error(measure_capped(noisy, 41_000), 1.0).abs() < 0.02
  expect mtf50_error(measure(Target {}), 1.0).abs() < 0.02

  pixels = noisy.pixels().map(value => min(value, 34_000))
  photo = Photo { ..photo_of(pixels, 64), white_level: 34_000 }
  expect measure_edge(photo, Area { x: 0, y: 0, width: 64, height: 64 }) fails :clipped
}

test "wherever a noisy sensor saturates, an edge has its true sharpness or a reason" (
  percent: CapPercent,
  noise: NoiseLevels,
  turns: Turns,
  hundredths: BlurHundredths,
  seed: Int,
) {
  blur = F64(hundredths) / 100.0
  target = Target { degrees: 5.0 + 90.0 * F64(turns), blur, noise: F64(noise), seed }
  found = measure_capped(target, u16(10_000 + 300 * percent)) catch _ {
    expect percent <= 100
    return
  }

  expect mtf50_error(found, blur).abs() < 0.02
}

// README.md gives this as a limit. If it improves, change it there too.
test "saturation with no noise goes unnoticed, and reads 32% too high" {
  saturated = Target {}.paint((across, _) => min(0.8, rise(across, 1.0)))
  expect mtf50_error(measure_pixels(saturated), 1.0).is_near(0.32, 0.01)
}

// README.md gives this as a limit. If it improves, change it there too.
test "saturation is hidden by one higher pixel, or by a cap that differs from pixel to pixel" {
  var pixels = Target { noise: 100.0 }.pixels().map(value => min(value, 34_000))
  uneven = List.filled_by(pixels.size, at => min(pixels[at], u16(34_000 - at % 3)))
  expect mtf50_error(measure_pixels(uneven), 1.0).is_near(0.32, 0.01)

  pixels[60] = 34_001
  expect mtf50_error(measure_pixels(pixels), 1.0).is_near(0.32, 0.01)
}
