// Measures one region of a photograph, from its pixels to its contrast curve.

import ./blemish { has_blemish }
import ./curve { Curve, Mtf50, Reach, contrast_curve, mtf50_of }
import ./fit { fit_edge }
import ./patch { Direction, Patch }
import ./photo { Area, Photo }
import ./points { points_near }
import ./profile { blur_extent, profile_across }
import ./rejection { Rejection }
import ./rounding { has_too_few_levels, is_spoiled_by_rounding }
import ./stripes { has_bad_column, has_line }

// A window is flat for half of its reach, so at this many blur widths it leaves the blur whole.
const blurs_in_reach = 8.0

// Even a sharp edge is read this many pixels out, to take in the haze around it. Reading the whole
// region would make the result depend on its size, and on the vignetting across it.
const haze_reach = 16.0

pub data Measurement {
  direction: Direction,
  // The angle between the edge and that pixel axis.
  degrees: F64,
  // The step between the edge's sides, as a share of the range from black to white.
  contrast: F64,
  mtf50: Mtf50,
  curve: Curve,
}

pub fn measure_edge(photo: Photo, area: Area) -> Measurement fails Rejection {
  proved require photo.is_sound()

  claim if succeeds { photo.is_unclipped_in(area) }
  claim if succeeds { result.contrast >= 0.05 and 2.0 <= result.degrees <= 45.0 }

  patch = Patch(photo.crop(area))
  range = photo.white_level - photo.black_level
  if patch.is_faint(range) or has_too_few_levels(patch) { fail :too_faint }
  fit = fit_edge(patch)
  blur_reach = blurs_in_reach * fit.blur_width
  most = min(fit.room, max(haze_reach, blur_reach))
  points = points_near(patch, fit.arc, most)
  samples = profile_across(points, patch.rows[0].size)
  if has_blemish(points, samples, patch.noise_share(patch.most_noise)) { fail :blemished }

  // A faint double image adds nothing to the blur's width, but has to be in the window's flat half.
  extent = blur_extent(samples, patch.averaged_noise_share(patch.noise))
  curve = contrast_curve(samples, Reach { least: max(blur_reach, 2.0 * extent), most })
  mtf50 = mtf50_of(curve)
  if is_spoiled_by_rounding(patch, fit, curve, mtf50) { fail :too_faint }
  if patch.is_saturated() { fail :saturated }

  // These come last, since sharpening and uneven light can look like a stripe, and their own
  // reasons say more.
  if has_bad_column(patch, fit.course, points, samples) or has_line(patch, samples, most) {
    fail :blemished
  }

  direction = fit.course.direction(patch)
  Measurement {
    direction,
    degrees: fit.course.degrees(),
    contrast: patch.contrast(range),
    mtf50,
    curve,
  }
}
