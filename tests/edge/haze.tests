// Blurs that aren't one Gaussian: hazes, double images and diffraction.

import math { pi, tau }
import ../chart { Target, gaussian_contrast, rise }
import ./helpers { TenthsOfDegree, TenthsOfPixel, curve_error, measure_hazy, measure_pixels }

// A copy of the edge, with some of its light.
data Ghost { percent: GhostPercent, tenths_away: GhostTenths }
type SharpHundredths = Int where 45 <= it <= 100
type HazePercent = Int where 0 <= it <= 40
type HazeSpread = Int where 1 <= it <= 100
type GhostPercent = Int where 0 <= it <= 15
type GhostTenths = Int where -60 <= it <= 60

// A perfect lens's contrast, if diffraction cuts it off at 0.4 cycles per pixel.
fn diffracted_contrast(frequency: F64) -> F64 {
  part = min(1.0, frequency / 0.4)
  2.0 / pi * (part.acos() - part * (1.0 - part * part).sqrt())
}

test "light is read out to 16 pixels or 8 blur widths, and counts in full for half of that" {
  (blur, reach) = each((0.4, 16.0), (1.0, 16.0), (2.5, 8.0 * 1.349 * 2.5))
  (part_of_reach, counted) = each((0.4, 1.0), (0.75, 0.5), (1.1, 0.0))
  distance = part_of_reach * reach * each(1.0, -1.0)
  pixels = Target { width: 128 }.paint((across, _) => {
    rise(across, blur) + 0.02 * rise(across - distance, 0.4)
  })

  // A faint second edge ripples the coarse detail, by as much of it as was counted.
  found = measure_pixels(pixels, 128)
  ghost = 0.02 * counted
  for k in 0..=15 {
    frequency = F64(k) / 200.0
    (main, faint) = (gaussian_contrast(frequency, blur), ghost * gaussian_contrast(frequency, 0.4))
    phase = tau * frequency * distance
    expected = (main + faint * phase.cos()).hypot(faint * phase.sin()) / (1.0 + ghost)
    expect found.curve[k].is_near(expected, 0.002)
  }
}

test "a haze and a double image each give their own curve" {
  hazy = Target {}.paint((across, _) => 0.8 * rise(across, 0.7) + 0.2 * rise(across, 3.0))
  expect 0.005 > curve_error(measure_pixels(hazy), frequency => {
    0.8 * gaussian_contrast(frequency, 0.7) + 0.2 * gaussian_contrast(frequency, 3.0)
  })

  doubled = Target {}.paint((across, _) => 0.7 * rise(across, 0.7) + 0.3 * rise(across - 3.0, 0.7))
  expect 0.005 > curve_error(measure_pixels(doubled), frequency => {
    gaussian_contrast(frequency, 0.7) * (0.58 + 0.42 * (tau * frequency * 3.0).cos()).sqrt()
  })
}

test "a blur of any shape has its true curve, if it ends within 8 pixels" (
  ghosts: [Ghost; 3],
  tilt: TenthsOfDegree,
  hundredths: SharpHundredths,
) {
  blur = F64(hundredths) / 100.0
  spots = [(1.0 - ghosts.sum(ghost => F64(ghost.percent)) / 100.0, 0.0)]
    + ghosts.map(ghost => (F64(ghost.percent) / 100.0, F64(ghost.tenths_away) / 10.0))
  pixels = Target { width: 128, degrees: F64(tilt) / 10.0 }.paint((across, _) => {
    spots.sum(((share, away)) => share * rise(across - away, blur))
  })

  expect 0.015 > curve_error(measure_pixels(pixels, 128), frequency => {
    real = spots.sum(((share, away)) => share * (tau * frequency * away).cos())
    imaginary = spots.sum(((share, away)) => share * (tau * frequency * away).sin())
    gaussian_contrast(frequency, blur) * real.hypot(imaginary)
  })
}

test "a faint double image beside a sharp edge counts even in the finest detail" {
  pixels = Target {}.paint((across, _) => 0.9 * rise(across, 0.45) + 0.1 * rise(across - 7.0, 0.45))
  expect 0.005 > curve_error(measure_pixels(pixels), frequency => {
    gaussian_contrast(frequency, 0.45) * (0.82 + 0.18 * (tau * frequency * 7.0).cos()).sqrt()
  })
}

test "a haze that's still rising where the reading stops is rejected, and not flattered" {
  wide = Target { width: 200, height: 96, blur: 0.8 }
  expect measure_hazy(wide, 0.3, 12.0) fails :uneven_sides
  expect measure_hazy(Target { blur: 0.7, shift: 20.0 }, 0.3, 5.0) fails :uneven_sides

  // With room to read it, the second is measured.
  expect measure_hazy(Target { blur: 0.7 }, 0.3, 5.0) succeeds
}

test "a haze is rejected, or raises the curve by no more than its share of the light" (
  percent: HazePercent,
  spread: HazeSpread,
  shift: TenthsOfPixel,
) {
  share = F64(percent) / 100.0
  target = Target { width: 96, blur: 0.8, shift: F64(shift) / 10.0 }
  found = measure_hazy(target, share, F64(spread)) catch :uneven_sides {
    expect percent > 10 and spread > 4
    return
  }

  error = curve_error(found, frequency => {
    (1.0 - share) * gaussian_contrast(frequency, 0.8)
      + share * gaussian_contrast(frequency, F64(spread))
  })

  expect error < if spread <= 4 { 0.01 } else { share + 0.01 }
}

test "diffraction's faint skirt goes past what's read, and raises the curve a little" {
  frequencies = List.filled_by(100, k => 0.004 * (F64(k) + 0.5))
  terms = frequencies.map(frequency => (frequency, diffracted_contrast(frequency) / frequency))
  (shift, allowed) = each((0.0, 0.04), (19.0, 0.06))
  pixels = Target { shift }.paint((across, _) => {
    0.5 + 0.004 / pi * terms.sum(((frequency, size)) => size * (tau * frequency * across).sin())
  })

  found = measure_pixels(pixels)
  expect curve_error(found, diffracted_contrast) < allowed
  expect 0.0 < F64(found.mtf50) / 1616.0 - 1.0 < allowed
}

// README.md gives this as a limit. If it improves, change it there too.
test "a very wide haze goes unnoticed, and reads 41% too high" {
  veiled = measure_hazy(Target { blur: 0.8 }, 0.3, 200.0)
  expect (F64(veiled.mtf50) / 1632.0).is_near(1.41, 0.01)
}

// README.md gives this as a limit. If it improves, change it there too.
test "a distant double image goes unnoticed, and reads 21% too high" {
  doubled = Target {}.paint((across, _) => 0.9 * rise(across, 0.8) + 0.1 * rise(across - 18.0, 0.8))
  expect (F64(measure_pixels(doubled).mtf50) / 1932.0).is_near(1.21, 0.01)
}
