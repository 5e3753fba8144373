// Finds the clean edges that have too few levels, so that rounding to whole ones spoils their
// curve.
//
// Every clean edge needs a least number, which can be checked before it's measured. Some need more,
// and only their fit and their curve show which.

import ./curve { Curve, Mtf50, steps_per_cycle }
import ./fit { Fit }
import ./patch { Patch }

// With less noise than this, in levels, every row rounds alike, so averaging doesn't remove the
// error. The step then needs `min_rounded_step` levels, for a curve that's true to within 0.015.
const dithering_noise = 0.5
const min_rounded_step = 400.0

// A soft edge climbs so slowly that each level is a little step of its own, and the wider the blur,
// the more of those add up. With this many levels, times the square root of its blur width, no edge
// in a sweep was spoiled.
const ample_levels = 300.0

// A Gaussian blur has next to no contrast beyond this many times its MTF50.
const mtf50s_to_fade = 3

const max_false_contrast = 0.015

// Near a slope of two in three, uneven samples alone can put a curve off by 0.012. That leaves
// little for rounding, so the step needs more levels.
const worst_degrees = 33.69
const worst_degrees_spread = 0.25
const levels_at_worst_degrees = 1000.0

pub fn has_too_few_levels(patch: Patch) -> Bool {
  not is_dithered(patch) and patch.step() < min_rounded_step
}

// Whether this edge needs more levels than it has, though they would do for most.
pub fn is_spoiled_by_rounding(patch: Patch, fit: Fit, curve: Curve, mtf50: Mtf50) -> Bool {
  if is_dithered(patch) { return false }

  is_at_worst_degrees = fit.course.degrees().is_near(worst_degrees, worst_degrees_spread)
  if is_at_worst_degrees and patch.step() < levels_at_worst_degrees { return true }
  patch.step() < ample_levels * fit.blur_width.sqrt() and has_false_detail(curve, mtf50)
}

fn is_dithered(patch: Patch) -> Bool { patch.noise >= dithering_noise }

// Any contrast here that's the lens's own can't be told from rounding's.
fn has_false_detail(curve: Curve, mtf50: Mtf50) -> Bool {
  for k in mtf50s_to_fade * mtf50 * steps_per_cycle / 10_000..=steps_per_cycle / 2 {
    if curve[k] > max_false_contrast { return true }
  }

  false
}
