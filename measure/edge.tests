// Which reason an edge gets. tests/edge/ has a file for each other subject.

import ../tests/chart { Target, photo_of, rise }
import ../tests/edge/helpers { measure, measure_hazy, measure_pixels, measure_sharpened }

fn measure_sharpened_stairs(degrees: F64, has_hot_pixel: Bool = true) -> Measurement {
  var pixels = Target { degrees, width: 128 }.paint((across, _) => {
    1.28 * rise(across, 0.7) - 0.48 * rise(across, 2.0) + 0.2 * rise(across - 30.0, 1.0)
  })

  if has_hot_pixel { pixels[32 * 128 + 56] = 30_000 }
  measure_pixels(pixels, 128)
}

test "what isn't one clean edge gives a reason" {
  expect measure(Target { light: 70_000.0 }) fails :clipped
  expect measure(Target { dark: 0.0 }) fails :clipped
  expect measure(Target { light: 10_000.0, noise: 100.0 }) fails :too_faint
  expect measure(Target { degrees: 0.0 }) fails :too_close_to_axis

  bar = Target {}.paint((across, _) => rise(across + 8.0, 1.0) - rise(across - 8.0, 1.0))
  expect measure_pixels(bar) fails :too_faint

  stairs = Target {}.paint((across, _) => 0.8 * rise(across, 1.0) + 0.2 * rise(across - 22.0, 1.0))
  expect measure_pixels(stairs) fails :uneven_sides

  corner = Target {}.paint((across, along) => rise(across, 1.0) * rise(along + 20.0, 1.0))
  expect measure_pixels(corner) fails :no_room
}

test "an edge with two things wrong gets the earlier reason" {
  pixels = Target { light: 70_000.0 }.pixels()
  photo = photo_of(pixels, 64)
  expect measure_edge(photo, Area { x: 40, y: 0, width: 31, height: 64 }) fails :too_small
  expect measure_edge(photo, Area { x: 40, y: 0, width: 32, height: 64 }) fails :outside_photo
  expect measure(Target { dark: 200.0, light: 1000.0 }) fails :clipped
  expect measure(Target { light: 11_000.0, shift: 24.0 }) fails :too_faint
  expect measure(Target { degrees: 0.0, shift: 25.0 }) fails :no_room

  expect measure_pixels(Target { degrees: 0.0 }.with_wave(1.0)) fails :ragged

  expect measure_sharpened_stairs(0.0) fails :too_close_to_axis
  expect measure_sharpened_stairs((0.5).atan().to_degrees()) fails :in_step_with_pixels
  expect measure_sharpened_stairs(5.0) fails :blemished
  expect measure_sharpened_stairs(5.0, has_hot_pixel: false) fails :uneven_sides

  // Only its dark fringe is left, once the sensor saturates.
  fringed = Target { noise: 100.0 }.paint((across, _) => {
    2.5 * rise(across, 1.0) - 1.5 * rise(across, 2.0)
  })

  expect measure_pixels(fringed.map(value => min(value, 39_000))) fails :sharpened
}

test "a haze and sharpening keep their own reasons, though they lie along the edge too" {
  expect measure_hazy(Target { blur: 0.8 }, 0.2, 12.0) fails :uneven_sides
  expect measure_sharpened(Target { blur: 0.8 }, 2.0, 1.5) fails :sharpened
}

test "an edge with a stripe keeps any other reason that it has" {
  striped = Target { noise: 100.0 }.with_line(-7.0, -5.0, -0.15)
  expect measure_pixels(striped) fails :blemished
  expect measure_pixels(striped.map(value => min(value, 34_000))) fails :saturated
}
