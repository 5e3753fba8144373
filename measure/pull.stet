// How the pixels pull on a very sharp edge's crossings.
//
// An edge that rises within one pixel seems to cling to each gap between pixels, and then jump to
// the next. So its crossings weave about its true course, by up to 0.15 pixels at a sigma of 0.2. A
// sigma here is that of a Gaussian blur, along the rows.

import math { pi }
import ./photo { Rows }

// Estimates a very sharp edge's sigma from the four pixels around each row's own crossing, so that
// neither a wavy edge nor uneven light changes it much. It's none if a crossing isn't inside its
// row.
pub fn apparent_sigma(rows: Rows, crossings: [F64]) -> F64? {
  var total = 0.0
  for y, row in rows {
    x = try (try crossings.get(y)).floor().to_int(1, row.size - 3)
    (left, right) = (F64(row[x - 1]), F64(row[x + 2]))
    total += row[x..=x + 1].sum(value => grayness((F64(value) - left) / (right - left)))
  }

  total / F64(rows.size)
}

// What one row gives toward that estimate, if the edge is at this column. It averages to `sigma`,
// if the rows cross every part of a pixel equally often.
pub fn apparent_sigma_at(column: F64, sigma: F64) -> F64 {
  part = column - column.floor()
  grayness(rise(-part, sigma)) + grayness(rise(1.0 - part, sigma))
}

// How far right of this column the edge seems to cross a row, when it's really there.
pub fn pull_at(column: F64, sigma: F64) -> F64 {
  part = column - column.floor()
  2.5 - part - [-1.0, 0.0, 1.0, 2.0].sum(pixel => rise(pixel - part, sigma))
}

// It's 0 at either side's level, and its integral across the edge is the sigma.
fn grayness(share: F64) -> F64 { share * (1.0 - share) * pi.sqrt() }

fn rise(distance: F64, sigma: F64) -> F64 { 0.5 + 0.5 * (distance / sigma / (2.0).sqrt()).erf() }
