// Measures one region of a photograph, from its pixels to its contrast curve.

import ./checks { check_curve, check_profile, check_sensor_and_chart, check_step }
import ./curve { Curve, Mtf50, Reach, contrast_curve, mtf50_of }
import ./fit { Fit, fit_edge }
import ./patch { Direction, Patch }
import ./photo { Area, Photo }
import ./profile { Profile, blur_extent }
import ./rejection { Rejection }

// A window is flat for half of its reach, so at this many blur widths it leaves the blur whole.
const blurs_in_reach = 8.0

// Even a sharp edge is read this many pixels out, to take in the haze around it. Reading the whole
// region would make the result depend on its size, and on the vignetting across it.
const haze_reach = 16.0

pub data Measurement {
  direction: Direction,
  // The angle between the edge and that pixel axis.
  degrees: F64,
  // The step between the edge's sides, as a share of the range from black to white.
  contrast: F64,
  mtf50: Mtf50,
  curve: Curve,
}

// Each stage is checked before the next relies on it. checks.stet lists the reasons in their order.
pub fn measure_edge(photo: Photo, area: Area) -> Measurement fails Rejection {
  proved require photo.is_sound()

  claim if succeeds { photo.is_unclipped_in(area) }
  claim if succeeds { result.contrast >= 0.05 and 2.0 <= result.degrees <= 45.0 }

  patch = Patch(photo.crop(area))
  range = photo.white_level - photo.black_level
  check_step(patch, range)

  fit = fit_edge(patch)
  profile = Profile(patch, fit.arc, profile_reach(fit))
  check_profile(patch, profile)

  curve = contrast_curve(profile.samples, window_reach(patch, fit, profile))
  mtf50 = mtf50_of(curve) else fail :sharpened
  check_curve(patch, fit, curve, mtf50)
  check_sensor_and_chart(patch, fit, profile)

  Measurement {
    direction: fit.course.direction(patch),
    degrees: fit.course.degrees(),
    contrast: patch.contrast(range),
    mtf50,
    curve,
  }
}

fn profile_reach(fit: Fit) -> F64 { min(fit.room, max(haze_reach, blur_reach(fit))) }

// A faint double image adds nothing to the blur's width, but has to be in the window's flat half.
fn window_reach(patch: Patch, fit: Fit, profile: Profile) -> Reach {
  extent = blur_extent(profile.samples, patch.averaged_noise_share(patch.noise))
  Reach { least: max(blur_reach(fit), 2.0 * extent), most: profile.reach }
}

fn blur_reach(fit: Fit) -> F64 { blurs_in_reach * fit.blur_width }
