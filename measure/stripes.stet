// Looks for a stripe along an edge. Every row has it, so it becomes part of the profile, and no one
// pixel stands out.

import ./course { Course }
import ./patch { Patch }
import ./points { Point }
import ./profile { Sample }
import ./sides { mean_share }

// How much lighter or darker a column may be than the others, as a share of the step. Gains that
// scatter by 0.5% can give 0.036.
const max_column_offset = 0.05

// How far the profile may fall back within a quarter of the reach, as a share of the step. Light
// that's as uneven as `has_settled` allows gives up to 0.025.
const max_setback = 0.04

// Both limits rise by this many times the noise that's left once the rows are averaged.
const noises_allowed = 3.0

// The profile is averaged in bands, which are this many to the reach. Each starts a part of a band
// after the last.
const bands_in_reach = 16
const starts_per_band = 4

// Whether some column is lighter or darker than the others are at the same distances from the edge.
pub fn has_bad_column(patch: Patch, course: Course, points: [Point], samples: [Sample]) -> Bool {
  var departures = List.filled(patch.rows[0].size, 0.0)
  for point in points {
    // The outermost pixels have a sample on only one side, and next to no weight in the curve.
    usual = share_at(samples, point.distance) else continue
    edit departure = departures.get(point.column) else continue
    departure += point.share - usual
  }

  // A column is itself part of the profile, which hides that part of its offset. The fewer columns
  // the edge crosses, the greater the part.
  rows = F64(patch.rows.size)
  hidden = 1.0 / (rows * course.slope.abs())
  allowed = max_column_offset + noise_allowance(patch)
  departures.any(departure => departure.abs() / rows / (1.0 - hidden) > allowed)
}

// Whether the profile falls back anywhere. A lens only spreads light, so its own profile only
// rises.
pub fn has_line(patch: Patch, samples: [Sample], reach: F64) -> Bool {
  width = reach / F64(bands_in_reach)
  shares = List.filled_by((2 * bands_in_reach - 1) * starts_per_band + 1, at => {
    from = F64(at) * width / F64(starts_per_band) - reach
    mean_share(samples, from, from + width)
  })

  allowed = max_setback + noise_allowance(patch)
  for at, share in shares {
    // Over a longer way, light that's only a little uneven would add up to as much.
    nearby = shares[at + 1..].first_items(bands_in_reach / 4 * starts_per_band)
    if nearby.any(later => share - later > allowed) { return true }
  }

  false
}

fn noise_allowance(patch: Patch) -> F64 {
  patch.averaged_noise_share(noises_allowed * patch.most_noise)
}

// Follows a straight line between the samples on each side.
fn share_at(samples: [Sample], distance: F64) -> F64? {
  at = samples.partition_point(sample => sample.distance < distance)
  (before, after) = (try samples.get(at - 1), try samples.get(at))
  part = (distance - before.distance) / (after.distance - before.distance)
  before.share + part * (after.share - before.share)
}
