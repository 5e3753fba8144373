// Derives the contrast at each level of detail, the MTF, from an edge's profile.

import math { pi, tau }
import ./profile { Sample, step_within }
import ./window

export const steps_per_cycle = 200
export const curve_size = steps_per_cycle + 1

// Item k is the contrast at k / 200 cycles per pixel, as a share of the contrast of coarse detail.
// So item 0 is 1, and item 100 is at the finest detail that the sensor can hold.
pub type Curve = [F64; curve_size]

// The detail at which contrast has fallen to half, in cycles per 10,000 pixels. It's a whole number
// so that it's stored and compared exactly.
pub type Mtf50 = Int where 1 <= it <= 10_000

// Fine detail needs only the pixels near the edge, and the others would just add noise. So each
// frequency's window reaches this many of its cycles from the edge, within the limits of a Reach.
const cycles_in_reach = 3.0

// The least and the most that a window reaches from the edge, in pixels.
pub data Reach { least: F64, most: F64 }

// The change between two neighboring samples of a profile.
data Change { middle: F64, width: F64, spread: F64, amount: F64 }

pub fn contrast_curve(samples: [Sample], reach: Reach) -> Curve {
  changes = changes_of(samples)
  step = step_within(samples, reach.most)
  var curve = [1.0; curve_size]
  for k in 1..curve_size {
    frequency = F64(k) / F64(steps_per_cycle)
    window_reach = min(reach.most, max(reach.least, cycles_in_reach / frequency))
    curve[k] = amplitude(changes, frequency, window_reach) / step
  }

  curve
}

// Finds where the curve first falls to a half. Through real pixels, even a perfect lens's does.
pub fn mtf50_of(curve: Curve) -> Mtf50? {
  for frequency in 1..=10_000 {
    if interpolate(curve, frequency) <= 0.5 { return frequency }
  }

  none
}

fn interpolate(curve: Curve, frequency: Mtf50) -> F64 {
  step = 10_000 / steps_per_cycle
  below = (frequency - 1) / step
  part = F64(frequency - below * step) / F64(step)
  curve[below] * (1.0 - part) + curve[below + 1] * part
}

fn changes_of(samples: [Sample]) -> List<Change> {
  var changes = List<Change>()
  for at in 1..samples.size {
    (from, to) = (samples[at - 1], samples[at])
    changes.push(Change {
      middle: (from.distance + to.distance) / 2.0,
      width: to.distance - from.distance,
      spread: (from.spread + to.spread) / 2.0,
      amount: to.share - from.share,
    })
  }

  changes
}

// The size of the changes' Fourier transform at one frequency. Samples aren't evenly spaced, so
// this can't be an FFT.
fn amplitude(changes: [Change], frequency: F64, reach: F64) -> F64 {
  var real = 0.0, imaginary = 0.0
  for change in changes {
    if change.middle.abs() >= reach { continue }
    kept = kept_by(change.width, frequency) * kept_by(change.spread, frequency)
    amount = change.amount * window.weight(change.middle, reach) / kept
    phase = tau * frequency * change.middle
    real += amount * phase.cos()
    imaginary += amount * phase.sin()
  }

  real.hypot(imaginary)
}

// The share of contrast that survives an average over `width`. Binning and taking differences are
// both such averages, and their blur isn't the lens's.
fn kept_by(width: F64, frequency: F64) -> F64 {
  angle = pi * width * frequency
  if angle == 0.0 { 1.0 } else { angle.sin() / angle }
}
