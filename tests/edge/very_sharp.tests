// Edges with a sigma of under 0.45, which rise within about one pixel.

import math { tau }
import ../chart { Target }
import ./helpers { TenthsOfDegree, Turns, gaussian_error, measure, measure_pixels, mtf50_error }

type SharpestHundredths = Int where 20 <= it <= 44
type UsualTilt = Int where 30 <= it <= 130  // In tenths of a degree.
type PartOfPixel = Int where 0 <= it <= 9   // In tenths.
type WaveTwentieths = Int where 5 <= it <= 12
type WavePeriod = Int where 3 <= it <= 30
type WholeDegrees = Int where 3 <= it <= 13

test "a very sharp, straight edge is measured, and not called ragged" {
  (blur, noise) = each((0.2, 0.0), (0.2, 200.0), (0.25, 0.0))
  found = measure(Target { height: 96, blur, noise })
  expect mtf50_error(found, blur).abs() < 0.06
  if noise == 0.0 { expect gaussian_error(found, blur) < 0.03 }
}

test "a sigma of 0.3 reads 6246" {
  expect measure(Target { height: 96, blur: 0.3 }).mtf50 == 6246
}

test "any straight edge down to a sigma of 0.2 has its true curve, at a usual tilt" (
  hundredths: SharpestHundredths,
  tilt: UsualTilt,
  part: PartOfPixel,
  turns: Turns,
) {
  blur = F64(hundredths) / 100.0
  found =
    measure(Target { degrees: 90.0 * F64(turns) + F64(tilt) / 10.0, shift: F64(part) / 10.0, blur })
  expect gaussian_error(found, blur) < 0.01
  expect mtf50_error(found, blur).abs() < 0.04
}

test "no very sharp, straight edge is called ragged, even over few rows or at an awkward tilt" (
  hundredths: SharpestHundredths,
  tilt: TenthsOfDegree,
  part: PartOfPixel,
) {
  blur = F64(hundredths) / 100.0
  target = Target { height: each(32, 64), degrees: F64(tilt) / 10.0, shift: F64(part) / 10.0, blur }
  expect not (measure(target) fails :ragged)
}

test "a very sharp edge that really waves is ragged" {
  wavy = Target { height: 96, blur: 0.2 }.with_wave(0.5, tau / 20.0)
  expect measure_pixels(wavy) fails :ragged
}

test "any very sharp edge that waves by a quarter of a pixel or more is ragged" (
  hundredths: SharpestHundredths,
  twentieths: WaveTwentieths,
  period: WavePeriod,
  degrees: WholeDegrees,
) {
  target = Target { height: 96, degrees: F64(degrees), blur: F64(hundredths) / 100.0 }
  wavy = target.with_wave(F64(twentieths) / 20.0, tau / F64(period))
  expect measure_pixels(wavy) fails :ragged
}

test "an edge whose contrast never falls to a half is sharpened, and not ragged" {
  expect mtf50_error(measure(Target { height: 96, blur: 0.19 }), 0.19).abs() < 0.01
  expect measure(Target { height: 96, blur: each(0.18, 0.1, 0.05) }) fails :sharpened
}

test "a noisy edge with a sigma of 0.3, at an awkward tilt, scatters by under 5%" {
  errors = List.filled_by(30, seed => {
    mtf50_error(measure(Target { degrees: 18.55, blur: 0.3, noise: 680.0, seed }), 0.3)
  })

  expect (errors.sum(error => error * error) / 30.0).sqrt() < 0.05
}

test "a sigma of 0.3 in the smallest region, near an axis, is off by under 6.5%" {
  found = measure(Target { width: 32, height: 32, degrees: 2.442, shift: 3.263, blur: 0.3 })
  expect gaussian_error(found, 0.3) < 0.035
  expect mtf50_error(found, 0.3).abs() < 0.065
}

// README.md gives this as a limit. If it improves, change it there too.
test "a very sharp edge that crosses only one column can read a quarter too low" {
  found = measure(Target { height: 32, degrees: 2.063, shift: 0.746, blur: 0.217 })
  expect mtf50_error(found, 0.217).is_near(-0.245, 0.005)
}
