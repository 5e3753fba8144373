// Draws slanted edges whose true contrast curves are known.

import math { pi }
import random
import ../measure/photo { Photo }

pub const black_level = 256
pub const white_level = 65000

// An edge seen through a lens with a Gaussian blur. Lengths are in pixels.
pub data Target {
  width: Int = 64,
  height: Int = 64,
  // At 0 degrees the edge is vertical with its light side on the right, and at 90 that side is
  // below.
  degrees: F64 = 5.0,
  // How far the edge is from the middle, toward its light side.
  shift: F64 = 0.0,
  // The blur's standard deviation.
  blur: F64 = 1.0,
  dark: F64 = 10_000.0,
  light: F64 = 40_000.0,
  // The noise's standard deviation.
  noise: F64 = 0.0,
  seed: Int = 1,
}

// The share of the step that an edge has risen by at this distance from it.
pub fn rise(distance: F64, blur: F64) -> F64 { 0.5 + 0.5 * (distance / blur / (2.0).sqrt()).erf() }

// The true contrast of such an edge, at a frequency in cycles per pixel.
pub fn gaussian_contrast(frequency: F64, blur: F64) -> F64 {
  (-2.0 * (pi * blur * frequency).powi(2)).exp()
}

// Where that contrast is a half, in cycles per 10,000 pixels.
pub fn gaussian_mtf50(blur: F64) -> F64 { 10_000.0 * ((2.0).ln() / 2.0).sqrt() / (pi * blur) }

// Each is within 0.5% of what's expected.
pub fn are_near(mtf50s: [Int], expected: [Int]) -> Bool {
  mtf50s.size == expected.size
    and List
      .filled_by(mtf50s.size, at => 200 * (mtf50s[at] - expected[at]).abs() <= expected[at])
      .all(is_near => is_near)
}

pub fn photo_of(pixels: [u16], width: Int) -> Photo {
  Photo { pixels, width, height: pixels.size / width, stride: width, black_level, white_level }
}

pub fn rows_of(pixels: [u16], width: Int) -> List<List<u16>> {
  pixels.chunks(width).map(row => row.list())
}

pub fn Target.pixels(self) -> List<u16> { @paint((across, _) => rise(across, @blur)) }

// Draws any scene. `shade` gets a pixel's position across and along the edge, and returns 0 for
// dark and 1 for light.
pub fn Target.paint(self, shade: fn(F64, F64) -> F64) -> List<u16> {
  (sin, cos) = (@degrees.to_radians().sin(), @degrees.to_radians().cos())
  var rng = random.new(@seed), pixels = List<u16>()
  for row in 0..@height {
    for column in 0..@width {
      (x, y) = (F64(column) - F64(@width - 1) / 2.0, F64(row) - F64(@height - 1) / 2.0)
      share = shade(x * cos + y * sin - @shift, y * cos - x * sin)
      value = @dark + (@light - @dark) * share + @noise * rng.normal()
      pixels.push(u16(value.round().to_int_clamped(0, 65535)))
    }
  }

  pixels
}

pub fn Target.rows(self) -> List<List<u16>> { rows_of(@pixels(), @width) }

// The edge swings `amplitude` pixels to each side, by `rate` radians for each pixel along it.
pub fn Target.with_wave(self, amplitude: F64, rate: F64 = 1.0, phase: F64 = 0.0) -> List<u16> {
  @paint((across, along) => rise(across + amplitude * (phase + rate * along).sin(), @blur))
}

// Through a sensor whose columns each multiply their values by a gain.
pub fn Target.with_gains(self, gain_of: fn(Int) -> F64) -> List<u16> {
  var pixels = @pixels()
  for at, edit value in pixels {
    value = u16((F64(value) * gain_of(at % @width)).round().to_int_clamped(0, 65535))
  }

  pixels
}

pub fn Target.with_bad_column(self, column: Int, gain: F64) -> List<u16> {
  @with_gains(x => if x == column { gain } else { 1.0 })
}

// With a line ruled on the chart, between two distances from the edge. It's darker by a share of
// the step.
pub fn Target.with_line(self, from: F64, to: F64, darker_by: F64) -> List<u16> {
  @paint((across, _) => {
    rise(across, @blur) - darker_by * (rise(across - from, @blur) - rise(across - to, @blur))
  })
}

// Swaps rows and columns.
pub fn swapped(pixels: [u16], width: Int) -> List<u16> {
  height = pixels.size / width
  List.filled_by(pixels.size, at => pixels[at % height * width + at / height])
}
