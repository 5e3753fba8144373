// Clean edges with so few levels that rounding can spoil them.

import ../../measure/edge { Measurement, measure_edge }
import ../../measure/photo { Area, Photo }
import ../chart { Target, photo_of }
import ./helpers {
  BlurHundredths, TenthsOfDegree, TenthsOfPixel, Tilt, gaussian_error, mtf50_error,
}

type Levels = Int where 52 <= it <= 900
type PartOfLevel = Int where 0 <= it <= 9  // In tenths.
type AmpleLevels = Int where 400 <= it <= 900
type SoftTenths = Int where 20 <= it <= 200

// Through a sensor whose levels go from 0 to the most that this many bits hold.
fn measure_in_bits(bits: Int, target: Target) -> Measurement {
  pixels = target.pixels()
  white_level = u16((1 << bits) - 1)
  photo = Photo { ..photo_of(pixels, target.width), black_level: 0, white_level }
  measure_edge(photo, Area { x: 0, y: 0, width: target.width, height: target.height })
}

test "an 8-bit edge is too faint if rounding would spoil it" {
  expect measure_in_bits(8, Target { dark: 60.3, light: 73.7, blur: 0.6 }) fails :too_faint

  (blur, part) = (each(0.6, 2.0), each(-0.49, 0.0, 0.49))
  target = Target { dark: 60.0 + part, light: 120.0 - part, blur, noise: 0.6 }
  expect mtf50_error(measure_in_bits(8, target), blur).abs() < 0.025
  expect measure_in_bits(8, Target { ..target, light: 161.0 - part, noise: 0.0 }) fails :too_faint
}

test "a clean edge needs 400 levels, and a noisy one doesn't" {
  clean = Target { degrees: 9.0, blur: 2.0, dark: 100.0, light: 500.0 }
  expect measure_in_bits(10, Target { ..clean, light: each(200.0, 499.0) }) fails :too_faint
  expect gaussian_error(measure_in_bits(10, clean), 2.0) < 0.015
  expect measure_in_bits(10, Target { dark: 100.0, light: 300.0, noise: 1.0 }) succeeds
}

test "400 levels may be too few for a soft edge" {
  soft = Target { width: 128, degrees: 18.435, blur: 8.0, dark: 100.0, light: 500.0 }
  expect measure_in_bits(10, soft) fails :too_faint
  expect measure_in_bits(10, Target { ..soft, degrees: 5.0 }) succeeds
}

test "400 levels are too few near a slope of two in three, where the sampling is at its worst" {
  target = Target { width: 57, height: 36, degrees: 33.5195, shift: -0.2196, blur: 0.457 }
  expect measure_in_bits(10, Target { ..target, dark: 100.4825, light: 501.5125 }) fails :too_faint

  ample = measure_in_bits(10, Target { ..target, dark: 10.4825, light: 1011.5125 })
  expect gaussian_error(ample, 0.457) < 0.015
  expect measure_in_bits(10, Target { ..target, degrees: 33.0, dark: 100.0, light: 500.0 }) succeeds
}

test "however few levels a clean edge has, its curve is true or it's too faint" (
  levels: Levels,
  part: PartOfLevel,
  tilt: TenthsOfDegree,
  hundredths: BlurHundredths,
) {
  (dark, blur) = (60.0 + F64(part) / 10.0, F64(hundredths) / 100.0)
  target = Target { dark, light: dark + F64(levels), degrees: F64(tilt) / 10.0, blur }
  found = measure_in_bits(10, target) catch :too_faint {
    // Sides that are halfway between two levels can round toward each other.
    expect levels < if part == 5 { 401 } else { 400 }
    return
  }

  expect gaussian_error(found, blur) < 0.015
  expect mtf50_error(found, blur).abs() < 0.015
}

test "however soft a clean edge is, rounding leaves its curve true or makes it too faint" (
  levels: AmpleLevels,
  tilt: Tilt,
  shift: TenthsOfPixel,
  tenths: SoftTenths,
) {
  blur = F64(tenths) / 10.0
  target = Target {
    width: 280,
    height: 32,
    degrees: tilt.degrees(),
    shift: F64(shift) / 10.0,
    blur,
    dark: 60.0,
    light: 60.0 + F64(levels),
  }

  found = measure_in_bits(10, target) catch :too_faint { return }
  expect gaussian_error(found, blur) <= 0.015
}
