// Finds the clean edges that rounding to whole levels spoils, though their step would do for most.

import ./curve { Curve, Mtf50, steps_per_cycle }
import ./fit { Fit }
import ./patch { Patch }

// A soft edge climbs so slowly that each level is a little step of its own, and the wider the blur,
// the more of those add up. With this many levels, times the square root of its blur width, no edge
// in a sweep was spoiled.
const ample_levels = 300.0

// A Gaussian blur has next to no contrast beyond this many times its MTF50.
const mtf50s_to_fade = 3

const max_false_contrast = 0.015

// Near a slope of two in three, uneven samples alone can put a curve off by 0.012. That leaves
// little for rounding, so the step needs more levels.
const worst_degrees = 33.69
const worst_degrees_spread = 0.25
const levels_at_worst_degrees = 1000.0

pub fn is_spoiled_by_rounding(patch: Patch, fit: Fit, curve: Curve, mtf50: Mtf50) -> Bool {
  if patch.is_dithered() { return false }

  is_at_worst_degrees = fit.course.degrees().is_near(worst_degrees, worst_degrees_spread)
  if is_at_worst_degrees and patch.step() < levels_at_worst_degrees { return true }
  patch.step() < ample_levels * fit.blur_width.sqrt() and has_false_detail(curve, mtf50)
}

// Any contrast here that's the lens's own can't be told from rounding's.
fn has_false_detail(curve: Curve, mtf50: Mtf50) -> Bool {
  for k in mtf50s_to_fade * mtf50 * steps_per_cycle / 10_000..=steps_per_cycle / 2 {
    if curve[k] > max_false_contrast { return true }
  }

  false
}
