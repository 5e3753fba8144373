// Charts that aren't evenly or steadily lit.

import math { tau }
import ../../measure/edge { Measurement }
import ../chart { Target, rise, swapped }
import ./helpers { BlurHundredths, Tilt, gaussian_error, measure_pixels, mtf50_error }

type FadePercent = Int where -10 <= it <= 10
type Heading = Int where 0 <= it < 360
type FlickerRows = Int where 20 <= it <= 300

// The chart's light side is four times its dark one, and the light grows by `fade` in 64 pixels.
// That's across the edge at a heading of 0 degrees, and along it at 90.
fn measure_unevenly_lit(target: Target, fade: F64, heading: F64 = 0.0) -> Measurement {
  (sin, cos) = (heading.to_radians().sin(), heading.to_radians().cos())
  pixels = Target { ..target, dark: 0.0 }.paint((across, along) => {
    (0.25 + 0.75 * rise(across, target.blur)) * (1.0 + fade * (across * cos + along * sin) / 64.0)
  })

  measure_pixels(pixels, target.width)
}

// Under a lamp that flickers by 3%, once in `period` rows. Its phase is a share of that.
fn measure_flickering(target: Target, period: F64, phase: F64 = 0.0) -> Measurement {
  var pixels = target.pixels()
  for at, edit value in pixels {
    gain = 1.0 + 0.03 * (tau * (F64(at / target.width) / period + phase)).sin()
    value = u16((F64(value) * gain).round().to_int_clamped(0, 65535))
  }

  measure_pixels(pixels, target.width)
}

test "vignetting of 3% across the region moves the MTF50 by under 2%" {
  (fade_across, fade_along) = each((0.03, 0.0), (-0.03, 0.0), (0.0, 0.03))
  pixels = Target { dark: 0.0 }.paint((across, along) => {
    (0.25 + 0.75 * rise(across, 1.0)) * (1.0 + (fade_across * across + fade_along * along) / 64.0)
  })

  expect mtf50_error(measure_pixels(pixels), 1.0).abs() < 0.02
}

test "light that changes by 10% in 64 pixels moves the curve by under 0.05" (
  percent: FadePercent,
  hundredths: BlurHundredths,
) {
  blur = F64(hundredths) / 100.0
  found = measure_unevenly_lit(Target { blur }, F64(percent) / 100.0)
  allowed = 0.002 + 0.0048 * F64(percent.abs())
  expect gaussian_error(found, blur) < allowed
  expect mtf50_error(found, blur).abs() < 0.7 * allowed
}

test "light may change by 10% in 64 pixels in any direction, at any tilt" (
  tilt: Tilt,
  heading: Heading,
  hundredths: BlurHundredths,
) {
  blur = F64(hundredths) / 100.0
  found = measure_unevenly_lit(Target { degrees: tilt.degrees(), blur }, 0.1, F64(heading))
  expect gaussian_error(found, blur, 200) < 0.1
  expect gaussian_error(found, blur) < 0.05
  expect mtf50_error(found, blur).abs() < 0.035
}

test "light that fades along the edge isn't taken for fine detail" {
  target = Target { height: 94, degrees: 14.112, shift: 0.711, blur: 0.75 }
  found = measure_unevenly_lit(target, -0.1, 90.0)
  expect mtf50_error(found, 0.75).abs() < 0.035
  expect gaussian_error(found, 0.75) < 0.05

  // Nor for sharpening.
  shallow = Target { height: 52, degrees: 2.26, shift: 1.515, blur: 1.937 }
  expect measure_unevenly_lit(shallow, 0.1, 90.0) succeeds
}

test "light that changes steeply across the edge is rejected" {
  expect measure_unevenly_lit(Target { blur: each(0.6, 2.0) }, each(0.3, -0.3)) fails :uneven_sides
}

test "uneven light doesn't change which axis an edge is nearest to" {
  // The light fades down a wide region, which hides the edge's step that way.
  found = measure_unevenly_lit(Target { width: 200, height: 32, degrees: 50.0 }, -0.08, 40.0)
  expect found.direction == :horizontal and found.degrees.is_near(40.0, 0.02)
}

test "uneven light doesn't let an edge that's too close to an axis be measured" {
  // The light fades down the region by enough to hide the edge's step that way.
  target = Target { width: 12_288, height: 32, degrees: 88.5 }
  expect measure_unevenly_lit(target, -0.236, 1.5) fails :too_close_to_axis
}

test "a lamp that flickers from row to row leaves the curve true" (
  tilt: Tilt,
  period: FlickerRows,
  hundredths: BlurHundredths,
) {
  blur = F64(hundredths) / 100.0
  found = measure_flickering(Target { degrees: tilt.degrees(), blur }, F64(period))
  expect gaussian_error(found, blur, 200) < 0.1
  expect gaussian_error(found, blur) < 0.015
  expect mtf50_error(found, blur).abs() < 0.015
}

// README.md gives this as a limit. If it improves, change it there too.
test "a lamp's bands that lie along the edge go unnoticed, and read too high" {
  banded = Target { blur: 1.4 }.with_gains(x => 1.0 + 0.03 * (tau * F64(x) / 8.0).sin())
  expect mtf50_error(measure_pixels(swapped(banded, 64)), 1.4).is_near(0.07, 0.005)
}

// README.md gives this as a limit. If it improves, change it there too.
test "a lamp's bands that cross a nearly diagonal edge can put its curve off by 0.08" {
  found = measure_flickering(Target { height: 192, degrees: 44.7, blur: 0.5 }, 42.0, 0.75)
  expect gaussian_error(found, 0.5).is_near(0.077, 0.003)
}

// README.md gives this as a limit. If it improves, change it there too.
test "light that changes by 10% in 64 pixels moves a sigma of 3 by 5.6%" {
  found = measure_unevenly_lit(Target { width: 128, blur: 3.0 }, 0.1)
  expect mtf50_error(found, 3.0).is_near(-0.056, 0.002)
  expect gaussian_error(found, 3.0).is_near(0.075, 0.002)
}
