// Clean, straight edges with a Gaussian blur, at any tilt and position.

import ../chart { Target }
import ./helpers {
  BlurHundredths, TenthsOfDegree, TenthsOfPixel, Turns, gaussian_error, measure, mtf50_error,
}

type AnyTilt = Int where 0 <= it <= 4500     // In hundredths of a degree.
type AnyShift = Int where -450 <= it <= 450  // In tenths of a pixel.

test "the curve is true, whichever way the edge faces and wherever it lies" (
  turns: Turns,
  tilt: TenthsOfDegree,
  leans_back: Bool,
  shift: TenthsOfPixel,
  hundredths: BlurHundredths,
) {
  degrees = 90.0 * F64(turns) + F64(if leans_back { -tilt } else { tilt }) / 10.0
  blur = F64(hundredths) / 100.0
  found = measure(Target { degrees, shift: F64(shift) / 10.0, blur })
  expect found.direction == if turns % 2 == 0 { :vertical } else { :horizontal }
  expect found.degrees.is_near(F64(tilt) / 10.0, 0.02)

  // Near slopes such as one in three, the samples bunch up and leave uneven gaps.
  tolerance = if tilt <= 130 { 0.005 } else { 0.01 }
  expect gaussian_error(found, blur) < tolerance
  expect mtf50_error(found, blur).abs() < tolerance
}

test "at any tilt and any position, an edge is measured truly or rejected for cause" (
  tilt: AnyTilt,
  shift: AnyShift,
  hundredths: BlurHundredths,
) {
  (degrees, blur) = (F64(tilt) / 100.0, F64(hundredths) / 100.0)
  target = Target { width: 128, degrees, shift: F64(shift) / 10.0, blur }
  angle = degrees.to_radians()
  room = 63.5 * angle.cos() - 31.5 * angle.sin() - target.shift.abs()
  found = measure(target) catch _ {
    repeats = degrees.is_near(26.565, 0.3) or degrees > 44.5
    expect degrees < 2.05 or room < max(8.0, 4.0 * 1.349 * blur) + 1.0 or repeats
    return
  }

  expect degrees > 1.95 and room > 7.8
  expect mtf50_error(found, blur).abs() < 0.015
  expect gaussian_error(found, blur) < 0.015
  expect gaussian_error(found, blur, 200) < 0.1
}

test "samples that bunch up near a slope of one in three move the MTF50 by under 0.7%" {
  expect mtf50_error(measure(Target { degrees: 18.6, shift: 1.8, blur: 0.45 }), 0.45).abs() < 0.007
}

test "a slope of one in four, which puts each bin's pixels at one distance, isn't flattered" {
  expect mtf50_error(measure(Target { degrees: 14.0, shift: -1.3, blur: 0.45 }), 0.45).abs() < 0.005
}

test "a diagonal edge is rejected" {
  expect measure(Target { width: 128, height: 32, degrees: 44.999 }) fails :in_step_with_pixels
}

test "the smallest region, a steep edge and a very soft edge are each measured" {
  target = each(
    Target { width: 32, height: 32, degrees: 2.1, blur: 0.6 },
    Target { width: 128, degrees: 40.0 },
    Target { width: 128, blur: 8.0 },
  )
  expect mtf50_error(measure(target), target.blur).abs() < 0.01
}

test "neither the exposure nor the region's size changes the result" {
  usual = measure(Target {})
  expect usual.contrast.is_near(30_000.0 / 64_744.0, 1e-9)
  expect (measure(Target { dark: 1000.0, light: 5000.0 }).mtf50 - usual.mtf50).abs() <= 1
  expect (measure(Target { width: 200, height: 100 }).mtf50 - usual.mtf50).abs() <= 1
}
