// A region's pixels, turned so that its edge crosses every row.

import math { pi }
import ./photo { Rows }

// The pixel axis that an edge is nearest to.
pub type Direction = vertical | horizontal

// The least step between an edge's sides, as a share of the range from black to white.
export const min_contrast = 0.05

// The least ratio of the step to the noise that's left once the rows are averaged. At this ratio,
// an MTF50 scatters by about 2%.
export const min_signal_to_noise = 300.0

// The edge is found in each row alone, so however many rows there are, each needs this ratio.
export const min_row_signal_to_noise = 20.0

// With this much noise on its dark side, in levels, only saturation leaves a light side flat.
const telltale_noise = 2.0

// How many columns on each side give that side's level and noise.
const margin = 4

pub data Patch {
  rows: Rows,
  // The way that its columns run in the photograph.
  direction: Direction,
  // The mean value at each end of the rows. Either may be the lighter.
  left: F64,
  right: F64,
  // The standard deviation of a pixel's noise, as the mean of the two sides' and as the greater.
  noise: F64,
  most_noise: F64,
}

// Takes a region's rows, from the top.
pub fn Patch.new(take rows: Rows) -> Patch {
  columns = transposed(rows)
  if step_across(rows) >= step_across(columns) {
    upright_patch(rows, :vertical)
  } else {
    upright_patch(columns, :horizontal)
  }
}

pub fn Patch.step(self) -> F64 { (@right - @left).abs() }

// Returns 0 for the left side's value and 1 for the right side's.
pub fn Patch.share(self, value: u16) -> F64 { (F64(value) - @left) / (@right - @left) }

// Turns a pixel's noise, in levels, into a share of the step.
pub fn Patch.noise_share(self, noise: F64) -> F64 { noise / @step() }

// The same, for what's left of that noise once the rows are averaged.
pub fn Patch.averaged_noise_share(self, noise: F64) -> F64 {
  @noise_share(noise) / F64(@rows.size).sqrt()
}

// The edge's step, as a share of the range from black to white.
pub fn Patch.contrast(self, range: u16) -> F64 { @step() / F64(range) }

// Whether the step is too small to measure, against that range or against the noise.
pub fn Patch.is_faint(self, range: u16) -> Bool {
  needed_ratio = max(min_row_signal_to_noise, min_signal_to_noise / F64(@rows.size).sqrt())
  not (@contrast(range) >= min_contrast and @step() >= needed_ratio * @noise)
}

// Whether over half of the pixels that give the light side's level hold the highest value of all,
// though the dark side is noisy.
pub fn Patch.is_saturated(self) -> Bool {
  right_start = @rows[0].size - margin
  (dark_start, light_start) = if @left < @right { (0, right_start) } else { (right_start, 0) }
  highest = @rows.filter_map(row => row.max()).max()
  light = @rows.flat_map(row => row[light_start..light_start + margin].list())
  2 * light.count(value => value == highest) > light.size
    and noise_in_margin(@rows, dark_start) >= telltale_noise
}

fn upright_patch(take rows: Rows, direction: Direction) -> Patch {
  left = rows.map(row => mean_value(row.first_items(margin)))
  right = rows.map(row => mean_value(row.last_items(margin)))
  left_noise = noise_in_margin(rows, 0)
  right_noise = noise_in_margin(rows, rows[0].size - margin)
  (noise, most_noise) = ((left_noise + right_noise) / 2.0, max(left_noise, right_noise))
  Patch { rows, direction, left: mean(left), right: mean(right), noise, most_noise }
}

// allow(slow-guard): checking each new row's length costs far less than copying its pixels.
fn transposed(rows: Rows) -> Rows { List.filled_by(rows[0].size, x => rows.map(row => row[x])) }

// The total change from each row's first pixel to its last. It's greatest across the edge.
fn step_across(rows: Rows) -> F64 { rows.sum(row => F64(row[row.size - 1]) - F64(row[0])).abs() }

// Compares each pixel with the one above it, so that uneven light isn't taken for noise. The
// differences aren't squared, so that an edge which strays into a margin adds little.
fn noise_in_margin(rows: Rows, start: Size) -> F64 {
  require start + margin <= rows[0].size

  var total = 0.0
  for y in 1..rows.size {
    (above, row) = (rows[y - 1][..], rows[y][..])
    for x in start..start + margin { total += (F64(row[x]) - F64(above[x])).abs() }
  }

  // Two normal samples differ on average by 2 / sqrt(pi) of their standard deviation.
  total / F64(rows.size - 1) / F64(margin) * pi.sqrt() / 2.0
}

fn mean_value(values: [u16]) -> F64 { values.sum(value => F64(value)) / F64(values.size) }

fn mean(values: [F64]) -> F64 { values.sum() / F64(values.size) }
