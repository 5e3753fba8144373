// Takes the pixels' pull out of a very sharp edge's crossings.
//
// An edge that rises within one pixel seems to cling to each gap between pixels, and then jump to
// the next. So its crossings weave about its true course, by up to 0.15 pixels at a sigma of 0.2. A
// sigma here is that of a Gaussian blur, along the rows.

import math { pi }
import ./course { Course }
import ./photo { Rows }

// With a greater sigma, the pixels' pull is too weak to make an edge seem ragged.
const max_pulled_sigma = 0.35

// The pull depends on the course, which it has itself moved, so it's taken out in passes.
const pull_passes = 4

// A Gaussian's blur width, in sigmas.
const sigmas_in_blur = 1.349

// So few pixels lie within such a blur that counting them doesn't give its width, and `blur_width`
// comes from its sigma instead.
pub data SharpEdge { crossings: List<F64>, blur_width: F64 }

// Returns none unless the edge is very sharp. The pull follows from the blur, and isn't fitted to
// the crossings, so a real wave stays in them.
pub fn without_pull(rows: Rows, crossings: [F64]) -> SharpEdge? {
  apparent = try apparent_sigma(rows, crossings)
  if not (0.0 < apparent <= max_pulled_sigma) { return none }

  var mended = crossings.list(), sigma = apparent
  for _ in 0..pull_passes {
    course = Course.through(mended)
    columns = List.filled_by(crossings.size, y => course.column_at(y))

    // Few rows favor some parts of a pixel, so find the sigma that would appear as this one does.
    sigma *= apparent * F64(columns.size) / columns.sum(column => apparent_sigma_at(column, sigma))
    mended = List.filled_by(crossings.size, y => crossings[y] - pull_at(columns[y], sigma))
  }

  SharpEdge { crossings: mended, blur_width: sigmas_in_blur * apparent }
}

// Estimates a very sharp edge's sigma from the four pixels around each row's own crossing, so that
// neither a wavy edge nor uneven light changes it much. It's none if a crossing isn't inside its
// row.
fn apparent_sigma(rows: Rows, crossings: [F64]) -> F64? {
  var total = 0.0
  for y, row in rows {
    x = try (try crossings.get(y)).floor().to_int(1, row.size - 3)
    (left, right) = (F64(row[x - 1]), F64(row[x + 2]))
    total += row[x..=x + 1].sum(value => grayness((F64(value) - left) / (right - left)))
  }

  total / F64(rows.size)
}

// What one row gives toward that estimate, if the edge is at this column. It averages to `sigma`,
// if the rows cross every part of a pixel equally often.
fn apparent_sigma_at(column: F64, sigma: F64) -> F64 {
  part = column - column.floor()
  grayness(rise(-part, sigma)) + grayness(rise(1.0 - part, sigma))
}

// How far right of this column the edge seems to cross a row, when it's really there.
//
// A crossing is the centroid of a row's changes, and all of those lie among the four nearest
// pixels. If the four were at the left side's level, the edge would seem to be just past the last,
// midway from pixel 2 to pixel 3, which is the 2.5. Each one's rise moves it left by as much.
fn pull_at(column: F64, sigma: F64) -> F64 {
  part = column - column.floor()
  2.5 - part - [-1.0, 0.0, 1.0, 2.0].sum(pixel => rise(pixel - part, sigma))
}

// It's 0 at either side's level, and its integral across the edge is the sigma.
fn grayness(share: F64) -> F64 { share * (1.0 - share) * pi.sqrt() }

fn rise(distance: F64, sigma: F64) -> F64 { 0.5 + 0.5 * (distance / sigma / (2.0).sqrt()).erf() }
