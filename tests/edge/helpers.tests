// What the tests in this folder share: ways to measure a drawn edge, and its errors.

import ../../measure/edge { Measurement, measure_edge }
import ../../measure/photo { Area }
import ../chart { Target, gaussian_contrast, gaussian_mtf50, photo_of, rise }

pub type Turns = Int where 0 <= it <= 3
pub type TenthsOfDegree = Int where 21 <= it <= 250
pub type TenthsOfPixel = Int where -40 <= it <= 40
pub type BlurHundredths = Int where 45 <= it <= 200

// Near a slope of one in a whole number, a few rows alone sample some parts of a pixel.
pub data Tilt { rows_per_column: RowsPerColumn, nudge: Nudge }
pub type RowsPerColumn = Int where 3 <= it <= 24
pub type Nudge = Int where -20 <= it <= 20  // In hundredths of a degree.

pub fn Tilt.degrees(self) -> F64 {
  (1.0 / F64(@rows_per_column)).atan().to_degrees() + F64(@nudge) / 100.0
}

pub fn measure_pixels(pixels: [u16], width: Int = 64) -> Measurement {
  measure_edge(photo_of(pixels, width), Area { x: 0, y: 0, width, height: pixels.size / width })
}

pub fn measure(target: Target) -> Measurement { measure_pixels(target.pixels(), target.width) }

// `share` of the light is spread by a second Gaussian, whose standard deviation is `spread`.
pub fn measure_hazy(target: Target, share: F64, spread: F64) -> Measurement {
  pixels = target.paint((across, _) => {
    (1.0 - share) * rise(across, target.blur) + share * rise(across, spread)
  })

  measure_pixels(pixels, target.width)
}

// After an unsharp mask, whose Gaussian has the standard deviation `spread`.
pub fn measure_sharpened(target: Target, amount: F64, spread: F64) -> Measurement {
  pixels = target.paint((across, _) => {
    (1.0 + amount) * rise(across, target.blur) - amount * rise(across, target.blur.hypot(spread))
  })

  measure_pixels(pixels, target.width)
}

// The greatest difference between the curve and the true contrast. Item 100 is the sensor's limit.
pub fn curve_error(found: Measurement, truth: fn(F64) -> F64, last_item: Int = 100) -> F64 {
  var worst = 0.0
  for k in 0..=last_item {
    worst = max(worst, (found.curve[k] - truth(F64(k) / 200.0)).abs())
  }

  worst
}

// The same, where the truth is a Gaussian blur.
pub fn gaussian_error(found: Measurement, blur: F64, last_item: Int = 100) -> F64 {
  curve_error(found, frequency => gaussian_contrast(frequency, blur), last_item)
}

// As a share of the true MTF50.
pub fn mtf50_error(found: Measurement, blur: F64) -> F64 {
  F64(found.mtf50) / gaussian_mtf50(blur) - 1.0
}
