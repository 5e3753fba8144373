// Marks that lie all along the edge: a sensor's bad columns, and lines on the chart.

import random
import ../../measure/patch { Patch }
import ../chart { Target, rows_of, swapped }
import ./helpers { Turns, measure, measure_pixels, mtf50_error }

type NearColumn = Int where 24 <= it <= 39
type GainPercent = Int where 30 <= it <= 160
type BlurTenths = Int where 6 <= it <= 20

// Its gap is how far it starts beyond 4 sigmas from the edge.
data Line { gap: GapHalves, width: WidthHalves, darker_by: LinePercent, is_on_dark_side: Bool }
type GapHalves = Int where 0 <= it <= 16  // In halves of a pixel.
type WidthHalves = Int where 1 <= it <= 4
type LinePercent = Int where -30 <= it <= 80

// Lowers the 4 rightmost pixels of each even row by 400, and raises those of each odd row. That
// counts as noise of 709 on that side, and changes nothing that's read near the edge.
fn with_noisy_margin(pixels: [u16]) -> List<u16> {
  List.filled_by(pixels.size, at => {
    if at % 64 < 60 { return pixels[at] }
    if at / 64 % 2 == 0 { pixels[at] - 400 } else { pixels[at] + 400 }
  })
}

test "a column may be off by a twentieth of the step" {
  (height, degrees) = each((64, 5.0), (32, 10.0))
  (target, sign) = (Target { height, degrees, blur: 0.45 }, each(1.0, -1.0))

  // This column is at 40,000, and the step is 30,000.
  expect measure_pixels(target.with_bad_column(36, 1.0 + sign * 0.75 * 0.047)) succeeds
  expect measure_pixels(target.with_bad_column(36, 1.0 + sign * 0.75 * 0.053)) fails :blemished
}

test "a bad column within the blur is noticed, even if the edge crosses few others" {
  target = Target { height: 32, degrees: 2.2, blur: 2.0 }
  expect measure_pixels(target.with_bad_column(31, each(0.9, 1.1))) fails :blemished
  expect measure_pixels(target.with_bad_column(31, each(0.96, 1.04))) succeeds
}

test "any bad column or row gives a reason, or moves the MTF50 only a little" (
  column: NearColumn,
  percent: GainPercent,
  tenths: BlurTenths,
  is_swapped: Bool,
) {
  (height, degrees, allowed) =
    each((32, 2.2, 0.12), (32, 5.0, 0.06), (64, 3.0, 0.05), (64, 5.0, 0.05))
  blur = F64(tenths) / 10.0
  pixels = Target { height, degrees, blur }.with_bad_column(column, F64(percent) / 100.0)
  (turned, width) = if is_swapped { (swapped(pixels, 64), height) } else { (pixels, 64) }
  found = measure_pixels(turned, width) catch _ {
    expect (percent - 100).abs() > 3
    return
  }

  expect mtf50_error(found, blur).abs() < allowed
}

test "a sensor's fixed column pattern isn't counted as noise, and moves the MTF50" {
  var rng = random.new(287)  // The worst of 1,000 patterns.
  gains = List.filled_by(64, _ => 1.0 + 0.005 * rng.normal())
  pixels = Target { blur: 2.0 }.with_gains(x => gains[x])
  expect mtf50_error(measure_pixels(pixels), 2.0).is_near(0.035, 0.002)
}

test "the profile may fall back by 4% of the step, on either side, and noise hides little more" {
  (from, to) = each((4.0, 7.0), (-7.0, -4.0))
  (target, sign) = (Target { blur: 0.45 }, each(1.0, -1.0))
  expect measure_pixels(target.with_line(from, to, sign * 0.038)) succeeds
  expect measure_pixels(target.with_line(from, to, sign * 0.042)) fails :blemished
  expect measure_pixels(
    Target { ..target, noise: 680.0 }.with_line(from, to, sign * 0.06)
  ) fails :blemished
}

test "noise of 709 on one side raises the limit for a line to 4.9%" {
  target = Target { blur: 0.45 }
  (fainter, darker) = (target.with_line(4.0, 7.0, 0.047), target.with_line(4.0, 7.0, 0.051))
  expect measure_pixels(fainter) fails :blemished
  expect Patch(rows_of(with_noisy_margin(fainter), 64)).most_noise.is_near(709.0, 0.5)
  expect measure_pixels(with_noisy_margin(fainter)) succeeds
  expect measure_pixels(with_noisy_margin(darker)) fails :blemished
}

test "any line that's clear of the blur gives a reason, or moves the MTF50 by under 12%" (
  line: Line,
  turns: Turns,
  tenths: BlurTenths,
) {
  blur = F64(tenths) / 10.0
  (dark, light) = if line.is_on_dark_side { (40_000.0, 10_000.0) } else { (10_000.0, 40_000.0) }
  from = 4.0 * blur + F64(line.gap) / 2.0
  pixels = Target { degrees: 5.0 + 90.0 * F64(turns), blur, dark, light }.with_line(
    from,
    from + F64(line.width) / 2.0,
    F64(line.darker_by) / 100.0,
  )
  found = measure_pixels(pixels) catch _ {
    expect line.darker_by.abs() > 4
    return
  }

  expect mtf50_error(found, blur).abs() < 0.12
}

// README.md gives this as a limit. If it improves, change it there too.
test "a line within the blur goes unnoticed, and reads 37% too high" {
  close = Target { blur: 0.958 }.with_line(2.34, 3.0, 0.806)
  expect mtf50_error(measure_pixels(close), 0.958).is_near(0.37, 0.01)
}

test "noise, a column pattern and uneven light aren't taken for a stripe" (seed: Int) {
  var rng = random.new(seed)
  gains = List.filled_by(64, _ => 1.0 + 0.005 * rng.normal())
  expect measure(Target { noise: 500.0, seed }) succeeds
  expect measure_pixels(Target {}.with_gains(x => gains[x])) succeeds
  expect measure_pixels(Target {}.with_gains(x => 1.0 - 0.1 * F64(x) / 64.0)) succeeds
}

// README.md gives this as a limit. If it improves, change it there too.
test "a 0.5% column pattern can move the MTF50 by 13%, over few rows and with little tilt" {
  var rng = random.new(1604)  // The worst of 2,000 patterns.
  gains = List.filled_by(64, _ => 1.0 + 0.005 * rng.normal())
  pixels = Target { height: 32, degrees: 2.2, blur: 0.6 }.with_gains(x => gains[x])
  expect mtf50_error(measure_pixels(pixels), 0.6).is_near(0.13, 0.002)
}
