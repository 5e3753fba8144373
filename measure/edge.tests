import ../tests/chart { Target, photo_of, rise }
import ../tests/edge/helpers {
  BlurHundredths, TenthsOfDegree, TenthsOfPixel, Tilt, Turns, gaussian_error, measure, measure_hazy,
  measure_pixels, measure_sharpened, mtf50_error,
}

type CapPercent = Int where 60 <= it <= 110  // Of the step.
type NoiseLevels = Int where 3 <= it <= 150
type Levels = Int where 52 <= it <= 900
type PartOfLevel = Int where 0 <= it <= 9  // In tenths.
type AmpleLevels = Int where 400 <= it <= 900
type SoftTenths = Int where 20 <= it <= 200

// Through a sensor that gives no value above `cap`.
fn measure_capped(target: Target, cap: u16) -> Measurement {
  measure_pixels(target.pixels().map(value => min(value, cap)), target.width)
}

// Through a sensor whose levels go from 0 to the most that this many bits hold.
fn measure_in_bits(bits: Int, target: Target) -> Measurement {
  pixels = target.pixels()
  white_level = u16((1 << bits) - 1)
  photo = Photo { ..photo_of(pixels, target.width), black_level: 0, white_level }
  measure_edge(photo, Area { x: 0, y: 0, width: target.width, height: target.height })
}

fn measure_sharpened_stairs(degrees: F64, has_hot_pixel: Bool = true) -> Measurement {
  var pixels = Target { degrees, width: 128 }.paint((across, _) => {
    1.28 * rise(across, 0.7) - 0.48 * rise(across, 2.0) + 0.2 * rise(across - 30.0, 1.0)
  })

  if has_hot_pixel { pixels[32 * 128 + 56] = 30_000 }
  measure_pixels(pixels, 128)
}

// README.md gives this as a limit. If it improves, change it there too.
test "sharpening without fringes goes unnoticed, and reads 33% too high" {
  expect mtf50_error(measure_sharpened(Target { blur: 0.8 }, 1.0, 0.8), 0.8).is_near(0.33, 0.01)
}

// README.md gives this as a limit. If it improves, change it there too.
test "saturation with no noise goes unnoticed, and reads 32% too high" {
  saturated = Target {}.paint((across, _) => min(0.8, rise(across, 1.0)))
  expect mtf50_error(measure_pixels(saturated), 1.0).is_near(0.32, 0.01)
}

test "a sensor that saturates below the white level gives a reason" {
  noisy = Target { noise: 100.0 }
  expect measure_capped(noisy, each(34_000, 39_000)) fails :saturated
  expect mtf50_error(measure_capped(noisy, 41_000), 1.0).abs() < 0.02
  expect mtf50_error(measure(Target {}), 1.0).abs() < 0.02

  pixels = noisy.pixels().map(value => min(value, 34_000))
  photo = Photo { ..photo_of(pixels, 64), white_level: 34_000 }
  expect measure_edge(photo, Area { x: 0, y: 0, width: 64, height: 64 }) fails :clipped
}

// README.md gives this as a limit. If it improves, change it there too.
test "saturation is hidden by one higher pixel, or by a cap that differs from pixel to pixel" {
  var pixels = Target { noise: 100.0 }.pixels().map(value => min(value, 34_000))
  uneven = List.filled_by(pixels.size, at => min(pixels[at], u16(34_000 - at % 3)))
  expect mtf50_error(measure_pixels(uneven), 1.0).is_near(0.32, 0.01)

  pixels[60] = 34_001
  expect mtf50_error(measure_pixels(pixels), 1.0).is_near(0.32, 0.01)
}

test "wherever a noisy sensor saturates, an edge has its true sharpness or a reason" (
  percent: CapPercent,
  noise: NoiseLevels,
  turns: Turns,
  hundredths: BlurHundredths,
  seed: Int,
) {
  blur = F64(hundredths) / 100.0
  target = Target { degrees: 5.0 + 90.0 * F64(turns), blur, noise: F64(noise), seed }
  found = measure_capped(target, u16(10_000 + 300 * percent)) catch _ {
    expect percent <= 100
    return
  }

  expect mtf50_error(found, blur).abs() < 0.02
}

test "sharpening that leaves fringes is rejected, even if the contrast stays under 1.1" {
  target = Target { blur: 1.2, degrees: each(5.0, 95.0, 185.0), noise: each(0.0, 300.0) }
  expect measure_sharpened(target, 1.0, 1.5) fails :sharpened
}

test "sharpening's fringes are noticed even on a very soft edge" {
  expect measure_sharpened(Target { width: 160, blur: 6.0 }, 1.0, 7.5) fails :sharpened
}

test "near the most noise that's allowed, the MTF50 scatters by under 3% and isn't biased" {
  blur = each(0.6, 1.5)
  errors =
    List.filled_by(30, seed => mtf50_error(measure(Target { blur, noise: 680.0, seed }), blur))
  expect (errors.sum() / 30.0).abs() < 0.01
  expect (errors.sum(error => error * error) / 30.0).sqrt() < 0.03
}

test "noise that's allowed doesn't get an edge rejected, even with the least room" (seed: Int) {
  (blur, shift) = each((0.5, 0.0), (0.5, 20.0), (1.5, 19.5), (3.0, 0.0))
  expect measure(Target { blur, shift, noise: 680.0, seed }) succeeds
}

test "an 8-bit edge is too faint if rounding would spoil it" {
  expect measure_in_bits(8, Target { dark: 60.3, light: 73.7, blur: 0.6 }) fails :too_faint

  (blur, part) = (each(0.6, 2.0), each(-0.49, 0.0, 0.49))
  target = Target { dark: 60.0 + part, light: 120.0 - part, blur, noise: 0.6 }
  expect mtf50_error(measure_in_bits(8, target), blur).abs() < 0.025
  expect measure_in_bits(8, Target { ..target, light: 161.0 - part, noise: 0.0 }) fails :too_faint
}

test "a clean edge needs 400 levels, and a noisy one doesn't" {
  clean = Target { degrees: 9.0, blur: 2.0, dark: 100.0, light: 500.0 }
  expect measure_in_bits(10, Target { ..clean, light: each(200.0, 499.0) }) fails :too_faint
  expect gaussian_error(measure_in_bits(10, clean), 2.0) < 0.015
  expect measure_in_bits(10, Target { dark: 100.0, light: 300.0, noise: 1.0 }) succeeds
}

test "400 levels may be too few for a soft edge" {
  soft = Target { width: 128, degrees: 18.435, blur: 8.0, dark: 100.0, light: 500.0 }
  expect measure_in_bits(10, soft) fails :too_faint
  expect measure_in_bits(10, Target { ..soft, degrees: 5.0 }) succeeds
}

test "400 levels are too few near a slope of two in three, where the sampling is at its worst" {
  target = Target { width: 57, height: 36, degrees: 33.5195, shift: -0.2196, blur: 0.457 }
  expect measure_in_bits(10, Target { ..target, dark: 100.4825, light: 501.5125 }) fails :too_faint

  ample = measure_in_bits(10, Target { ..target, dark: 10.4825, light: 1011.5125 })
  expect gaussian_error(ample, 0.457) < 0.015
  expect measure_in_bits(10, Target { ..target, degrees: 33.0, dark: 100.0, light: 500.0 }) succeeds
}

test "however few levels a clean edge has, its curve is true or it's too faint" (
  levels: Levels,
  part: PartOfLevel,
  tilt: TenthsOfDegree,
  hundredths: BlurHundredths,
) {
  (dark, blur) = (60.0 + F64(part) / 10.0, F64(hundredths) / 100.0)
  target = Target { dark, light: dark + F64(levels), degrees: F64(tilt) / 10.0, blur }
  found = measure_in_bits(10, target) catch :too_faint {
    // Sides that are halfway between two levels can round toward each other.
    expect levels < if part == 5 { 401 } else { 400 }
    return
  }

  expect gaussian_error(found, blur) < 0.015
  expect mtf50_error(found, blur).abs() < 0.015
}

test "however soft a clean edge is, rounding leaves its curve true or makes it too faint" (
  levels: AmpleLevels,
  tilt: Tilt,
  shift: TenthsOfPixel,
  tenths: SoftTenths,
) {
  blur = F64(tenths) / 10.0
  target = Target {
    width: 280,
    height: 32,
    degrees: tilt.degrees(),
    shift: F64(shift) / 10.0,
    blur,
    dark: 60.0,
    light: 60.0 + F64(levels),
  }

  found = measure_in_bits(10, target) catch :too_faint { return }
  expect gaussian_error(found, blur) <= 0.015
}

test "what isn't one clean edge gives a reason" {
  expect measure(Target { light: 70_000.0 }) fails :clipped
  expect measure(Target { dark: 0.0 }) fails :clipped
  expect measure(Target { light: 10_000.0, noise: 100.0 }) fails :too_faint
  expect measure(Target { degrees: 0.0 }) fails :too_close_to_axis

  bar = Target {}.paint((across, _) => rise(across + 8.0, 1.0) - rise(across - 8.0, 1.0))
  expect measure_pixels(bar) fails :too_faint

  stairs = Target {}.paint((across, _) => 0.8 * rise(across, 1.0) + 0.2 * rise(across - 22.0, 1.0))
  expect measure_pixels(stairs) fails :uneven_sides

  corner = Target {}.paint((across, along) => rise(across, 1.0) * rise(along + 20.0, 1.0))
  expect measure_pixels(corner) fails :no_room
}

test "an edge with two things wrong gets the earlier reason" {
  pixels = Target { light: 70_000.0 }.pixels()
  photo = photo_of(pixels, 64)
  expect measure_edge(photo, Area { x: 40, y: 0, width: 31, height: 64 }) fails :too_small
  expect measure_edge(photo, Area { x: 40, y: 0, width: 32, height: 64 }) fails :outside_photo
  expect measure(Target { dark: 200.0, light: 1000.0 }) fails :clipped
  expect measure(Target { light: 11_000.0, shift: 24.0 }) fails :too_faint
  expect measure(Target { degrees: 0.0, shift: 25.0 }) fails :no_room

  expect measure_pixels(Target { degrees: 0.0 }.with_wave(1.0)) fails :ragged

  expect measure_sharpened_stairs(0.0) fails :too_close_to_axis
  expect measure_sharpened_stairs((0.5).atan().to_degrees()) fails :in_step_with_pixels
  expect measure_sharpened_stairs(5.0) fails :blemished
  expect measure_sharpened_stairs(5.0, has_hot_pixel: false) fails :uneven_sides

  // Only its dark fringe is left, once the sensor saturates.
  fringed = Target { noise: 100.0 }.paint((across, _) => {
    2.5 * rise(across, 1.0) - 1.5 * rise(across, 2.0)
  })

  expect measure_pixels(fringed.map(value => min(value, 39_000))) fails :sharpened
}

test "a haze and sharpening keep their own reasons, though they lie along the edge too" {
  expect measure_hazy(Target { blur: 0.8 }, 0.2, 12.0) fails :uneven_sides
  expect measure_sharpened(Target { blur: 0.8 }, 2.0, 1.5) fails :sharpened
}

test "an edge with a stripe keeps any other reason that it has" {
  striped = Target { noise: 100.0 }.with_line(-7.0, -5.0, -0.15)
  expect measure_pixels(striped) fails :blemished
  expect measure_pixels(striped.map(value => min(value, 34_000))) fails :saturated
}
