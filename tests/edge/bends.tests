// Edges that aren't straight: arcs, as distortion gives, and waves.

import math { tau }
import ../../measure/edge { Measurement }
import ../chart { Target, rise }
import ./helpers { BlurHundredths, gaussian_error, measure_pixels, mtf50_error }

type Radius = Int where 90 <= it <= 500
type GentleTilt = Int where 25 <= it <= 100  // In tenths of a degree.
type AnyRadius = Int where 30 <= it <= 1000
type ArcRows = Int where 32 <= it <= 200
type ArcTilt = Int where 25 <= it <= 400  // In tenths of a degree.

// The edge is an arc of a circle, whose center is on the light side if `radius` is positive.
fn measure_arc(target: Target, radius: F64) -> Measurement {
  pixels = target.paint((across, along) => {
    rise(radius - radius.sign() * (across - radius).hypot(along), target.blur)
  })

  measure_pixels(pixels, target.width)
}

fn arc_error(target: Target, radius: F64) -> F64 {
  gaussian_error(measure_arc(target, radius), target.blur)
}

test "distortion isn't counted as blur" {
  bent = Target {}.paint((across, along) => rise(across - 0.001 * along * along, 0.6))
  expect mtf50_error(measure_pixels(bent), 0.6).abs() < 0.005
}

test "an arc has the same curve as a straight edge, whichever way it bends" (
  radius: Radius,
  bends_back: Bool,
  tilt: GentleTilt,
  hundredths: BlurHundredths,
) {
  blur = F64(hundredths) / 100.0
  target = Target { width: 96, degrees: F64(tilt) / 10.0, blur }
  found = measure_arc(target, F64(if bends_back { -radius } else { radius })) catch :ragged {
    expect radius <= 100
    return
  }

  expect gaussian_error(found, blur) < 0.005
  expect mtf50_error(found, blur).abs() < 0.005
}

test "an arc is ragged if its radius is under 100 pixels" {
  (degrees, blur) = each((5.0, 0.8), (8.3, 0.45), (8.9, 0.45))
  (target, side) = (Target { width: 96, degrees, blur }, each(1.0, -1.0))
  expect measure_arc(target, side * each(62.5, 90.0, 91.0, 99.0)) fails :ragged
  expect mtf50_error(measure_arc(Target { width: 96, blur }, side * 101.0), blur).abs() < 0.005
}

test "a long, tilted arc has its true curve, unless it's tight and so ragged" {
  (target, side) = (Target { height: 96, degrees: 11.7, blur: 0.8 }, each(1.0, -1.0))
  expect arc_error(target, side * 500.0) < 0.015
  error = arc_error(target, side * 120.0) catch :ragged { return }
  expect error < 0.015
}

test "a gentle arc has its true curve even where its slope passes one in two" {
  target = Target { width: 127, height: 149, degrees: 26.886, shift: 0.593, blur: 0.469 }
  expect arc_error(target, 523.0) < 0.015
}

test "any arc has its true curve or a reason, and a gentle one is measured" (
  radius: AnyRadius,
  bends_back: Bool,
  height: ArcRows,
  tilt: ArcTilt,
  hundredths: BlurHundredths,
) {
  target = Target {
    width: height + 48,
    height,
    degrees: F64(tilt) / 10.0,
    blur: F64(hundredths) / 100.0,
  }

  error = arc_error(target, F64(if bends_back { -radius } else { radius })) catch _ {
    expect radius < 500 or height > 160 or tilt > 200
    return
  }

  expect error < 0.015
}

test "waves that are too slight to be ragged can move the curve and the MTF50" {
  target = Target { degrees: 14.1 }
  soft = measure_pixels(Target { ..target, blur: 3.2009 }.with_wave(0.8332, 1.2704))
  expect gaussian_error(soft, 3.2009).is_near(0.125, 0.005)

  lowest = measure_pixels(Target { ..target, blur: 0.701 }.with_wave(0.2053, 1.5024))
  expect mtf50_error(lowest, 0.701).is_near(-0.043, 0.002)

  highest = measure_pixels(Target { ..target, blur: 0.6404 }.with_wave(0.1152, 1.3326))
  expect mtf50_error(highest, 0.6404).is_near(0.02, 0.002)
}

// README.md gives this as a limit. If it improves, change it there too.
test "a slight wave at 5 degrees can put the curve off by 0.04" {
  found = measure_pixels(Target { blur: 0.5 }.with_wave(0.08, tau / 11.5))
  expect gaussian_error(found, 0.5).is_near(0.04, 0.003)
}

// This misses rule 4, as README.md and NOTES.md say. If it improves, change it there too.
test "an arc of sigma 20, on a radius of 162, is off by 0.028" {
  expect arc_error(Target { width: 600, height: 45, blur: 20.0 }, 162.0).is_near(0.028, 0.002)
}
