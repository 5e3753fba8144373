// Combines a patch's rows into one finely sampled profile across its edge.
//
// A tilted edge crosses each row at a different part of a pixel, so the rows together sample it far
// more finely than any one of them does.

import ./arc { Arc }
import ./patch { Patch }
import ./points { Point, points_near }
import ./rejection { Rejection }
import ./window

const bins_per_pixel = 8

// With wider gaps between samples, fine detail would be mistaken for coarser detail in the curve.
const max_gap = 1.0 / 3.0

// A change in the profile counts as blur if it's this share of the step, and this many times the
// noise. A double image that's too faint to count is under 1% of the light.
const min_change = 0.005
const min_change_to_noise = 6.0

pub data Sample {
  // In pixels from the edge.
  distance: F64,
  // From 0 on the edge's left to 1 on its right.
  share: F64,
  // The width that it's an average over. At some slopes a bin's pixels all lie at one distance.
  spread: F64,
}

// The pixels that are within `reach` of an edge, and the samples that they're combined into.
pub data Profile { reach: F64, points: List<Point>, samples: List<Sample> }

data Bin { count: F64 = 0.0, distance_sum: F64 = 0.0, square_sum: F64 = 0.0, share_sum: F64 = 0.0 }

pub fn Profile.new(patch: Patch, arc: Arc, reach: F64) -> Profile fails Rejection {
  points = points_near(patch, arc, reach)
  samples = profile_across(points, patch.rows[0].size)
  Profile { reach, points, samples }
}

// Returns samples from left to right, for points from rows of this `width`. Each lies at the mean
// distance of its bin's pixels, and not at the bin's middle, so unevenly filled bins add no error.
fn profile_across(points: [Point], width: Size) -> List<Sample> fails Rejection {
  claim if succeeds {
    every at in 1..result.size {
      not (result[at].distance - result[at - 1].distance > 1.0 / 3.0)
    }
  }

  var samples = List<Sample>()
  for bin in fill_bins(points, width) {
    if bin.count == 0.0 { continue }
    sample = bin.sample()
    if samples.last() is some(previous) and sample.distance - previous.distance > max_gap {
      fail :in_step_with_pixels
    }

    samples.push(sample)
  }

  samples
}

// The step that a window of this reach takes in, as a share of the step between the region's sides.
pub fn step_within(samples: [Sample], reach: F64) -> F64 {
  var step = 0.0
  for at in 1..samples.size {
    (from, to) = (samples[at - 1], samples[at])
    step += (to.share - from.share) * window.weight((from.distance + to.distance) / 2.0, reach)
  }

  step.abs()
}

// How far from the edge the profile still changes from one pixel to the next. `noise` is what's
// left of a pixel's once the rows are averaged, as a share of the step.
pub fn blur_extent(samples: [Sample], noise: F64) -> F64 {
  least_change = max(min_change, min_change_to_noise * noise)
  var extent = 0.0
  for at in bins_per_pixel..samples.size - bins_per_pixel {
    before = samples[at - bins_per_pixel..at].sum(sample => sample.share)
    after = samples[at..at + bins_per_pixel].sum(sample => sample.share)
    if (after - before).abs() / F64(bins_per_pixel) > least_change {
      extent = max(extent, samples[at].distance.abs())
    }
  }

  extent
}

fn Bin.sample(self) -> Sample {
  distance = @distance_sum / @count
  variance = max(0.0, @square_sum / @count - distance * distance)  // Rounding can take it below 0.

  // An even spread over a width has a variance of a twelfth of its square.
  Sample { distance, share: @share_sum / @count, spread: (12.0 * variance).sqrt() }
}

// The bins span a row's width with the edge in the middle, which is all the room that it can have.
fn fill_bins(points: [Point], width: Size) -> List<Bin> {
  var bins = List.filled(width * bins_per_pixel, Bin {})
  middle_bin = F64(bins.size / 2)
  for point in points {
    index = (middle_bin + point.distance * F64(bins_per_pixel)).floor().to_int() else continue
    edit bin = bins.get(index) else continue
    bin.count += 1.0
    bin.distance_sum += point.distance
    bin.square_sum += point.distance * point.distance
    bin.share_sum += point.share
  }

  bins
}
