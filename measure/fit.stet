// Finds where an edge crosses each row of a patch, to a small part of a pixel.

import ./arc { Arc }
import ./course { Course }
import ./patch { Patch }
import ./pull { apparent_sigma, apparent_sigma_at, pull_at }
import ./rejection { Rejection }
import ./window

// The least angle between an edge and the pixel axes.
export const min_degrees = 2.0

// An edge needs this many pixels on each side of it, in every row.
export const min_room = 8.0

// Beside a tighter arc, in pixels, a row can curve back toward the edge before it clears the blur.
const min_radius = 100.0

// This many blur widths hold the whole of a Gaussian blur, on one side of the edge.
const blurs_to_settle = 4.0

// Apart from what noise explains, a scatter of this many blur widths would take 2% off the MTF50.
const max_scatter = 0.15

// With a greater sigma, the pixels' pull is too weak to make an edge seem ragged.
const max_pulled_sigma = 0.35

// The pull depends on the course, which it has itself moved, so it's taken out in passes.
const pull_passes = 4

// A Gaussian's blur width, in sigmas.
const sigmas_in_blur = 1.349

// Its lengths are in pixels, at right angles to the edge.
pub data Fit {
  course: Course,
  // The same edge, closely enough to take distances from.
  arc: Arc,
  // How far the edge takes to rise from a quarter of its step to three quarters.
  blur_width: F64,
  // The least distance from the edge to the end of a row.
  room: F64,
}

pub fn fit_edge(patch: Patch) -> Fit fails Rejection {
  var course = Course.through(patch.rows.map(row => rough_crossing(patch, row)))
  blur_width = blur_columns(patch) * course.cosine()
  if not (room_around(course, patch) >= max(min_room, blurs_to_settle * blur_width)) {
    fail :no_room
  }

  // The first pass centers the window on the edge, and the second measures with it there.
  reach = max(min_room / 2.0, blurs_to_settle * blur_width) / course.cosine()
  course = Course.through(fine_crossings(patch, course, reach))
  var crossings = fine_crossings(patch, course, reach)
  noise_scatter = 2.0 * patch.noise_share(patch.noise) * reach.sqrt()

  // Crossings that are smooth already are left alone, since pixels with no gaps between them don't
  // pull.
  if not are_smooth(crossings, blur_width, noise_scatter) {
    crossings = smooth_without_pull(patch, crossings, noise_scatter) else fail :ragged
  }

  course = Course.through(crossings)
  arc = Arc.through(crossings)
  if not (arc.radius() >= min_radius) { fail :ragged }
  if not (course.degrees() >= min_degrees) { fail :too_close_to_axis }
  Fit { course, arc, blur_width, room: room_around(course, patch) }
}

fn are_smooth(crossings: [F64], blur_width: F64, noise_scatter: F64) -> Bool {
  Course.through(crossings).scatter(crossings) <= max_scatter * blur_width + noise_scatter
}

// Returns the crossings without the pixels' pull, if the edge is very sharp and that leaves them
// smooth. The pull follows from the blur, and isn't fitted to the crossings, so a real wave stays
// in them.
fn smooth_without_pull(patch: Patch, crossings: [F64], noise_scatter: F64) -> List<F64>? {
  apparent = try apparent_sigma(patch.rows, crossings)
  if not (0.0 < apparent <= max_pulled_sigma) { return none }

  var mended = crossings.list(), sigma = apparent
  for _ in 0..pull_passes {
    course = Course.through(mended)
    columns = List.filled_by(crossings.size, y => course.column_at(y))

    // Few rows favor some parts of a pixel, so find the sigma that would appear as this one does.
    sigma *= apparent * F64(columns.size) / columns.sum(column => apparent_sigma_at(column, sigma))
    mended = List.filled_by(crossings.size, y => crossings[y] - pull_at(columns[y], sigma))
  }

  // So few pixels lie within such a blur that counting them doesn't give its width.
  if are_smooth(mended, sigmas_in_blur * apparent, noise_scatter) { mended } else { none }
}

// Counts the pixels that belong to the left side, which noise and dust can hardly change.
fn rough_crossing(patch: Patch, row: [u16]) -> F64 {
  F64(row.count(value => patch.share(value) < 0.5)) - 0.5
}

// Finds the centroid of each row's changes, within `reach` of the course.
fn fine_crossings(patch: Patch, course: Course, reach: F64) -> List<F64> {
  var crossings = List<F64>()
  for y, row in patch.rows {
    expected = course.column_at(y)
    var moment = 0.0, total = 0.0
    for x in 1..row.size {
      offset = F64(x) - 0.5 - expected
      change = (F64(row[x]) - F64(row[x - 1])) * window.weight(offset, reach)
      moment += change * offset
      total += change
    }

    // A row with no edge here gives NaN or a wild number, and so the edge is rejected as ragged.
    crossings.push(expected + moment / total)
  }

  crossings
}

// How many pixels of a row are in the middle half of the step, on average.
fn blur_columns(patch: Patch) -> F64 {
  total = patch.rows.sum(row => F64(row.count(value => 0.25 < patch.share(value) < 0.75)))
  total / F64(patch.rows.size)
}

fn room_around(course: Course, patch: Patch) -> F64 {
  var room = F64.infinity()
  for y, row in patch.rows {
    column = course.column_at(y)
    room = min(room, min(column, F64(row.size - 1) - column) * course.cosine_at(F64(y)))
  }

  room
}
