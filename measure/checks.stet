// The checks on an edge, in the order that they're made. The first that fails gives the reason, so
// to reorder them would change what a bench program sees.
//
// A step of the measuring also gives a reason if it can't go on. So the whole order is this:
//
//   Photo.crop              too_small, outside_photo, clipped
//   check_step              too_faint
//   fit_edge                no_room, ragged, too_close_to_axis
//   Profile.new             in_step_with_pixels
//   check_profile           blemished, uneven_sides, sharpened
//   mtf50_of                sharpened
//   check_curve             sharpened, too_faint
//   check_sensor_and_chart  saturated, blemished

import ./blemish { has_blemish }
import ./curve { Curve, Mtf50 }
import ./fit { Fit }
import ./patch { Patch }
import ./profile { Profile }
import ./rejection { Rejection }
import ./rounding { has_too_few_levels, is_spoiled_by_rounding }
import ./sides { has_settled, has_whole_step, overshoots }
import ./stripes { has_bad_column, has_line }

// No lens raises contrast above 1. The rest is allowed for noise.
const max_contrast = 1.1

// `range` is the number of levels from black to white.
pub fn check_step(patch: Patch, range: u16) fails Rejection {
  if patch.is_faint(range) { fail :too_faint }
  if has_too_few_levels(patch) { fail :too_faint }
}

pub fn check_profile(patch: Patch, profile: Profile) fails Rejection {
  noise = patch.noise_share(patch.most_noise)
  if has_blemish(profile.points, profile.samples, noise) { fail :blemished }
  if not has_whole_step(profile.samples, profile.reach) { fail :uneven_sides }
  if not has_settled(profile.samples, profile.reach) { fail :uneven_sides }

  // Sharpening in the camera could hide a knock.
  if overshoots(profile.samples, profile.reach) { fail :sharpened }
}

pub fn check_curve(patch: Patch, fit: Fit, curve: Curve, mtf50: Mtf50) fails Rejection {
  if not curve.all(contrast => contrast <= max_contrast) { fail :sharpened }
  if is_spoiled_by_rounding(patch, fit, curve, mtf50) { fail :too_faint }
}

// These faults can leave a curve that looks like a lens's own.
pub fn check_sensor_and_chart(patch: Patch, fit: Fit, profile: Profile) fails Rejection {
  if patch.is_saturated() { fail :saturated }

  // Stripes come last, since sharpening and uneven light can look like one, and their own reasons
  // say more.
  if has_bad_column(patch, fit.course, profile.points, profile.samples) { fail :blemished }
  if has_line(patch, profile.samples, profile.reach) { fail :blemished }
}
