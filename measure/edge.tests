import random
import ../tests/chart { Target, photo_of, rise, swapped }
import ../tests/edge/helpers {
  BlurHundredths, TenthsOfDegree, TenthsOfPixel, Tilt, Turns, gaussian_error, measure, measure_hazy,
  measure_pixels, measure_sharpened, mtf50_error,
}

// A round mark on the chart, at a position across and along the edge. It covers the chart by
// `opacity`, and its `shade` is 0 for dark and 1 for light.
data Speck { across: F64, along: F64, radius: F64, shade: F64 = 0.0, opacity: F64 = 1.0 }
type SpeckTenths = Int where -140 <= it <= 140
type RadiusTenths = Int where 5 <= it <= 50
type OpacityPercent = Int where 0 <= it <= 100
type CapPercent = Int where 60 <= it <= 110  // Of the step.
type NoiseLevels = Int where 3 <= it <= 150
type Levels = Int where 52 <= it <= 900
type PartOfLevel = Int where 0 <= it <= 9  // In tenths.
type AmpleLevels = Int where 400 <= it <= 900
type SoftTenths = Int where 20 <= it <= 200
type NearColumn = Int where 24 <= it <= 39
type GainPercent = Int where 30 <= it <= 160
type BlurTenths = Int where 6 <= it <= 20

// Its gap is how far it starts beyond 4 sigmas from the edge.
data Line { gap: GapHalves, width: WidthHalves, darker_by: LinePercent, is_on_dark_side: Bool }
type GapHalves = Int where 0 <= it <= 16  // In halves of a pixel.
type WidthHalves = Int where 1 <= it <= 4
type LinePercent = Int where -30 <= it <= 80

fn measure_dusty(target: Target, speck: Speck) -> Measurement {
  pixels = target.paint((across, along) => {
    inside = speck.radius - (across - speck.across).hypot(along - speck.along)
    cover = speck.opacity * rise(inside, target.blur)
    (1.0 - cover) * rise(across, target.blur) + cover * speck.shade
  })

  measure_pixels(pixels, target.width)
}

// Through a sensor that gives no value above `cap`.
fn measure_capped(target: Target, cap: u16) -> Measurement {
  measure_pixels(target.pixels().map(value => min(value, cap)), target.width)
}

// Through a sensor whose levels go from 0 to the most that this many bits hold.
fn measure_in_bits(bits: Int, target: Target) -> Measurement {
  pixels = target.pixels()
  white_level = u16((1 << bits) - 1)
  photo = Photo { ..photo_of(pixels, target.width), black_level: 0, white_level }
  measure_edge(photo, Area { x: 0, y: 0, width: target.width, height: target.height })
}

fn measure_sharpened_stairs(degrees: F64, has_hot_pixel: Bool = true) -> Measurement {
  var pixels = Target { degrees, width: 128 }.paint((across, _) => {
    1.28 * rise(across, 0.7) - 0.48 * rise(across, 2.0) + 0.2 * rise(across - 30.0, 1.0)
  })

  if has_hot_pixel { pixels[32 * 128 + 56] = 30_000 }
  measure_pixels(pixels, 128)
}

test "a speck anywhere near the edge gives a reason, or moves the MTF50 only a little" (
  across: SpeckTenths,
  along: SpeckTenths,
  radius: RadiusTenths,
  is_light: Bool,
  percent: OpacityPercent,
  hundredths: BlurHundredths,
) {
  blur = F64(hundredths) / 100.0
  speck = Speck {
    across: F64(across) / 10.0,
    along: F64(along) / 10.0,
    radius: F64(radius) / 10.0,
    shade: if is_light { 1.0 } else { 0.0 },
    opacity: F64(percent) / 100.0,
  }

  found = measure_dusty(Target { blur }, speck) catch _ {
    expect percent >= 10
    return
  }

  expect -0.06 < mtf50_error(found, blur) < 0.03
}

test "a smudge that's too faint to reject can make an edge 5% too soft" {
  smudge = Speck { across: 3.721, along: 10.305, radius: 4.847, shade: 1.0, opacity: 0.3618 }
  expect mtf50_error(measure_dusty(Target { blur: 0.45 }, smudge), 0.45).is_near(-0.053, 0.002)
}

test "a region that takes in a chart's corner gives a reason" {
  (is_checkered, along_edge) = each((false, 31.5), (true, 19.4))
  pixels = Target { degrees: 4.3, shift: -1.5, blur: 0.52 }.paint((across, along) => {
    (first, second) = (rise(across, 0.52), rise(along_edge - along, 0.52))
    first * second + if is_checkered { (1.0 - first) * (1.0 - second) } else { 0.0 }
  })

  expect measure_pixels(pixels) fails :blemished
}

test "noise that's all on the light side isn't taken for a blemish" (seed: Int) {
  var rng = random.new(seed)
  pixels = Target { height: 256, degrees: 3.0 }.pixels().map(value => {
    light = (F64(value) - 10_000.0) / 30_000.0
    u16((F64(value) + 2400.0 * light.sqrt() * rng.normal()).round().to_int_clamped(0, 65535))
  })

  expect measure_pixels(pixels) succeeds
}

test "dust or a hot pixel beside the edge gives a reason" {
  expect measure_dusty(
    Target { blur: 1.63 },
    Speck { across: 6.0, along: 5.9, radius: 1.95 },
  ) fails :blemished
  expect measure_dusty(Target {}, Speck { across: 7.0, along: 9.0, radius: 1.5 }) fails :blemished

  var pixels = Target { blur: 0.55 }.pixels()
  pixels[20 * 64 + 27] = 60_000
  expect measure_pixels(pixels) fails :blemished
}

// README.md gives this as a limit. If it improves, change it there too.
test "sharpening without fringes goes unnoticed, and reads 33% too high" {
  expect mtf50_error(measure_sharpened(Target { blur: 0.8 }, 1.0, 0.8), 0.8).is_near(0.33, 0.01)
}

// README.md gives this as a limit. If it improves, change it there too.
test "saturation with no noise goes unnoticed, and reads 32% too high" {
  saturated = Target {}.paint((across, _) => min(0.8, rise(across, 1.0)))
  expect mtf50_error(measure_pixels(saturated), 1.0).is_near(0.32, 0.01)
}

test "a sensor's fixed column pattern isn't counted as noise, and moves the MTF50" {
  var rng = random.new(287)  // The worst of 1,000 patterns.
  gains = List.filled_by(64, _ => 1.0 + 0.005 * rng.normal())
  pixels = Target { blur: 2.0 }.with_gains(x => gains[x])
  expect mtf50_error(measure_pixels(pixels), 2.0).is_near(0.035, 0.002)
}

test "a sensor that saturates below the white level gives a reason" {
  noisy = Target { noise: 100.0 }
  expect measure_capped(noisy, each(34_000, 39_000)) fails :saturated
  expect mtf50_error(measure_capped(noisy, 41_000), 1.0).abs() < 0.02
  expect mtf50_error(measure(Target {}), 1.0).abs() < 0.02

  pixels = noisy.pixels().map(value => min(value, 34_000))
  photo = Photo { ..photo_of(pixels, 64), white_level: 34_000 }
  expect measure_edge(photo, Area { x: 0, y: 0, width: 64, height: 64 }) fails :clipped
}

// README.md gives this as a limit. If it improves, change it there too.
test "saturation is hidden by one higher pixel, or by a cap that differs from pixel to pixel" {
  var pixels = Target { noise: 100.0 }.pixels().map(value => min(value, 34_000))
  uneven = List.filled_by(pixels.size, at => min(pixels[at], u16(34_000 - at % 3)))
  expect mtf50_error(measure_pixels(uneven), 1.0).is_near(0.32, 0.01)

  pixels[60] = 34_001
  expect mtf50_error(measure_pixels(pixels), 1.0).is_near(0.32, 0.01)
}

test "wherever a noisy sensor saturates, an edge has its true sharpness or a reason" (
  percent: CapPercent,
  noise: NoiseLevels,
  turns: Turns,
  hundredths: BlurHundredths,
  seed: Int,
) {
  blur = F64(hundredths) / 100.0
  target = Target { degrees: 5.0 + 90.0 * F64(turns), blur, noise: F64(noise), seed }
  found = measure_capped(target, u16(10_000 + 300 * percent)) catch _ {
    expect percent <= 100
    return
  }

  expect mtf50_error(found, blur).abs() < 0.02
}

test "sharpening that leaves fringes is rejected, even if the contrast stays under 1.1" {
  target = Target { blur: 1.2, degrees: each(5.0, 95.0, 185.0), noise: each(0.0, 300.0) }
  expect measure_sharpened(target, 1.0, 1.5) fails :sharpened
}

test "sharpening's fringes are noticed even on a very soft edge" {
  expect measure_sharpened(Target { width: 160, blur: 6.0 }, 1.0, 7.5) fails :sharpened
}

test "near the most noise that's allowed, the MTF50 scatters by under 3% and isn't biased" {
  blur = each(0.6, 1.5)
  errors =
    List.filled_by(30, seed => mtf50_error(measure(Target { blur, noise: 680.0, seed }), blur))
  expect (errors.sum() / 30.0).abs() < 0.01
  expect (errors.sum(error => error * error) / 30.0).sqrt() < 0.03
}

test "noise that's allowed doesn't get an edge rejected, even with the least room" (seed: Int) {
  (blur, shift) = each((0.5, 0.0), (0.5, 20.0), (1.5, 19.5), (3.0, 0.0))
  expect measure(Target { blur, shift, noise: 680.0, seed }) succeeds
}

test "an 8-bit edge is too faint if rounding would spoil it" {
  expect measure_in_bits(8, Target { dark: 60.3, light: 73.7, blur: 0.6 }) fails :too_faint

  (blur, part) = (each(0.6, 2.0), each(-0.49, 0.0, 0.49))
  target = Target { dark: 60.0 + part, light: 120.0 - part, blur, noise: 0.6 }
  expect mtf50_error(measure_in_bits(8, target), blur).abs() < 0.025
  expect measure_in_bits(8, Target { ..target, light: 161.0 - part, noise: 0.0 }) fails :too_faint
}

test "a clean edge needs 400 levels, and a noisy one doesn't" {
  clean = Target { degrees: 9.0, blur: 2.0, dark: 100.0, light: 500.0 }
  expect measure_in_bits(10, Target { ..clean, light: each(200.0, 499.0) }) fails :too_faint
  expect gaussian_error(measure_in_bits(10, clean), 2.0) < 0.015
  expect measure_in_bits(10, Target { dark: 100.0, light: 300.0, noise: 1.0 }) succeeds
}

test "400 levels may be too few for a soft edge" {
  soft = Target { width: 128, degrees: 18.435, blur: 8.0, dark: 100.0, light: 500.0 }
  expect measure_in_bits(10, soft) fails :too_faint
  expect measure_in_bits(10, Target { ..soft, degrees: 5.0 }) succeeds
}

test "400 levels are too few near a slope of two in three, where the sampling is at its worst" {
  target = Target { width: 57, height: 36, degrees: 33.5195, shift: -0.2196, blur: 0.457 }
  expect measure_in_bits(10, Target { ..target, dark: 100.4825, light: 501.5125 }) fails :too_faint

  ample = measure_in_bits(10, Target { ..target, dark: 10.4825, light: 1011.5125 })
  expect gaussian_error(ample, 0.457) < 0.015
  expect measure_in_bits(10, Target { ..target, degrees: 33.0, dark: 100.0, light: 500.0 }) succeeds
}

test "however few levels a clean edge has, its curve is true or it's too faint" (
  levels: Levels,
  part: PartOfLevel,
  tilt: TenthsOfDegree,
  hundredths: BlurHundredths,
) {
  (dark, blur) = (60.0 + F64(part) / 10.0, F64(hundredths) / 100.0)
  target = Target { dark, light: dark + F64(levels), degrees: F64(tilt) / 10.0, blur }
  found = measure_in_bits(10, target) catch :too_faint {
    // Sides that are halfway between two levels can round toward each other.
    expect levels < if part == 5 { 401 } else { 400 }
    return
  }

  expect gaussian_error(found, blur) < 0.015
  expect mtf50_error(found, blur).abs() < 0.015
}

test "however soft a clean edge is, rounding leaves its curve true or makes it too faint" (
  levels: AmpleLevels,
  tilt: Tilt,
  shift: TenthsOfPixel,
  tenths: SoftTenths,
) {
  blur = F64(tenths) / 10.0
  target = Target {
    width: 280,
    height: 32,
    degrees: tilt.degrees(),
    shift: F64(shift) / 10.0,
    blur,
    dark: 60.0,
    light: 60.0 + F64(levels),
  }

  found = measure_in_bits(10, target) catch :too_faint { return }
  expect gaussian_error(found, blur) <= 0.015
}

test "what isn't one clean edge gives a reason" {
  expect measure(Target { light: 70_000.0 }) fails :clipped
  expect measure(Target { dark: 0.0 }) fails :clipped
  expect measure(Target { light: 10_000.0, noise: 100.0 }) fails :too_faint
  expect measure(Target { degrees: 0.0 }) fails :too_close_to_axis

  bar = Target {}.paint((across, _) => rise(across + 8.0, 1.0) - rise(across - 8.0, 1.0))
  expect measure_pixels(bar) fails :too_faint

  stairs = Target {}.paint((across, _) => 0.8 * rise(across, 1.0) + 0.2 * rise(across - 22.0, 1.0))
  expect measure_pixels(stairs) fails :uneven_sides

  corner = Target {}.paint((across, along) => rise(across, 1.0) * rise(along + 20.0, 1.0))
  expect measure_pixels(corner) fails :no_room
}

test "an edge with two things wrong gets the earlier reason" {
  pixels = Target { light: 70_000.0 }.pixels()
  photo = photo_of(pixels, 64)
  expect measure_edge(photo, Area { x: 40, y: 0, width: 31, height: 64 }) fails :too_small
  expect measure_edge(photo, Area { x: 40, y: 0, width: 32, height: 64 }) fails :outside_photo
  expect measure(Target { dark: 200.0, light: 1000.0 }) fails :clipped
  expect measure(Target { light: 11_000.0, shift: 24.0 }) fails :too_faint
  expect measure(Target { degrees: 0.0, shift: 25.0 }) fails :no_room

  expect measure_pixels(Target { degrees: 0.0 }.with_wave(1.0)) fails :ragged

  expect measure_sharpened_stairs(0.0) fails :too_close_to_axis
  expect measure_sharpened_stairs((0.5).atan().to_degrees()) fails :in_step_with_pixels
  expect measure_sharpened_stairs(5.0) fails :blemished
  expect measure_sharpened_stairs(5.0, has_hot_pixel: false) fails :uneven_sides

  // Only its dark fringe is left, once the sensor saturates.
  fringed = Target { noise: 100.0 }.paint((across, _) => {
    2.5 * rise(across, 1.0) - 1.5 * rise(across, 2.0)
  })

  expect measure_pixels(fringed.map(value => min(value, 39_000))) fails :sharpened
}

test "noise, a column pattern and uneven light aren't taken for a stripe" (seed: Int) {
  var rng = random.new(seed)
  gains = List.filled_by(64, _ => 1.0 + 0.005 * rng.normal())
  expect measure(Target { noise: 500.0, seed }) succeeds
  expect measure_pixels(Target {}.with_gains(x => gains[x])) succeeds
  expect measure_pixels(Target {}.with_gains(x => 1.0 - 0.1 * F64(x) / 64.0)) succeeds
}

test "a haze and sharpening keep their own reasons, though they lie along the edge too" {
  expect measure_hazy(Target { blur: 0.8 }, 0.2, 12.0) fails :uneven_sides
  expect measure_sharpened(Target { blur: 0.8 }, 2.0, 1.5) fails :sharpened
}

test "any bad column or row gives a reason, or moves the MTF50 only a little" (
  column: NearColumn,
  percent: GainPercent,
  tenths: BlurTenths,
  is_swapped: Bool,
) {
  (height, degrees, allowed) =
    each((32, 2.2, 0.12), (32, 5.0, 0.06), (64, 3.0, 0.05), (64, 5.0, 0.05))
  blur = F64(tenths) / 10.0
  pixels = Target { height, degrees, blur }.with_bad_column(column, F64(percent) / 100.0)
  (turned, width) = if is_swapped { (swapped(pixels, 64), height) } else { (pixels, 64) }
  found = measure_pixels(turned, width) catch _ {
    expect (percent - 100).abs() > 3
    return
  }

  expect mtf50_error(found, blur).abs() < allowed
}

test "any line that's clear of the blur gives a reason, or moves the MTF50 by under 12%" (
  line: Line,
  turns: Turns,
  tenths: BlurTenths,
) {
  blur = F64(tenths) / 10.0
  (dark, light) = if line.is_on_dark_side { (40_000.0, 10_000.0) } else { (10_000.0, 40_000.0) }
  from = 4.0 * blur + F64(line.gap) / 2.0
  pixels = Target { degrees: 5.0 + 90.0 * F64(turns), blur, dark, light }.with_line(
    from,
    from + F64(line.width) / 2.0,
    F64(line.darker_by) / 100.0,
  )
  found = measure_pixels(pixels) catch _ {
    expect line.darker_by.abs() > 4
    return
  }

  expect mtf50_error(found, blur).abs() < 0.12
}

test "a column may be off by a twentieth of the step" {
  (height, degrees) = each((64, 5.0), (32, 10.0))
  (target, sign) = (Target { height, degrees, blur: 0.45 }, each(1.0, -1.0))

  // This column is at 40,000, and the step is 30,000.
  expect measure_pixels(target.with_bad_column(36, 1.0 + sign * 0.75 * 0.047)) succeeds
  expect measure_pixels(target.with_bad_column(36, 1.0 + sign * 0.75 * 0.053)) fails :blemished
}

test "a bad column within the blur is noticed, even if the edge crosses few others" {
  target = Target { height: 32, degrees: 2.2, blur: 2.0 }
  expect measure_pixels(target.with_bad_column(31, each(0.9, 1.1))) fails :blemished
  expect measure_pixels(target.with_bad_column(31, each(0.96, 1.04))) succeeds
}

test "the profile may fall back by 4% of the step, on either side, and noise hides little more" {
  (from, to) = each((4.0, 7.0), (-7.0, -4.0))
  (target, sign) = (Target { blur: 0.45 }, each(1.0, -1.0))
  expect measure_pixels(target.with_line(from, to, sign * 0.038)) succeeds
  expect measure_pixels(target.with_line(from, to, sign * 0.042)) fails :blemished
  expect measure_pixels(
    Target { ..target, noise: 680.0 }.with_line(from, to, sign * 0.06)
  ) fails :blemished
}

test "an edge with a stripe keeps any other reason that it has" {
  striped = Target { noise: 100.0 }.with_line(-7.0, -5.0, -0.15)
  expect measure_pixels(striped) fails :blemished
  expect measure_pixels(striped.map(value => min(value, 34_000))) fails :saturated
}

// README.md gives this as a limit. If it improves, change it there too.
test "a line within the blur goes unnoticed, and reads 37% too high" {
  close = Target { blur: 0.958 }.with_line(2.34, 3.0, 0.806)
  expect mtf50_error(measure_pixels(close), 0.958).is_near(0.37, 0.01)
}
