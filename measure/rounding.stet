// Looks for the false detail that rounding to whole levels leaves in a soft edge's curve.
//
// A soft edge climbs so slowly that each level is a little step of its own, and the wider the blur,
// the more of those steps add up. So the levels that do for a sharp edge may not do for it.

import ./curve { Curve, Mtf50, steps_per_cycle }
import ./patch { Patch }

// With this many levels, times the square root of its blur width, no edge in a sweep was spoiled.
const ample_levels = 300.0

// A Gaussian blur has next to no contrast beyond this many times its MTF50.
const mtf50s_to_fade = 3

const max_false_contrast = 0.015

// Whether an edge with few levels for its blur has contrast where that blur should leave none. Any
// that's the lens's own can't be told from rounding's.
pub fn shows_rounding(patch: Patch, blur_width: F64, curve: Curve, mtf50: Mtf50) -> Bool {
  if patch.is_dithered() or patch.step() >= ample_levels * blur_width.sqrt() { return false }
  for k in mtf50s_to_fade * mtf50 * steps_per_cycle / 10_000..=steps_per_cycle / 2 {
    if curve[k] > max_false_contrast { return true }
  }

  false
}
