// Finds where an edge crosses each row of a patch, to a small part of a pixel.

import ./arc { Arc }
import ./course { Course }
import ./patch { Patch }
import ./pull { without_pull }
import ./rejection { Rejection }
import ./window

// The least angle between an edge and the pixel axes.
export const min_degrees = 2.0

// An edge needs this many pixels on each side of it, in every row.
export const min_room = 8.0

// Beside a tighter arc, in pixels, a row can curve back toward the edge before it clears the blur.
const min_radius = 100.0

// This many blur widths hold the whole of a Gaussian blur, on one side of the edge.
const blurs_to_settle = 4.0

// Apart from what noise explains, a scatter of this many blur widths would take 2% off the MTF50.
const max_scatter = 0.15

// Its lengths are in pixels, at right angles to the edge.
pub data Fit {
  course: Course,
  // The same edge, closely enough to take distances from.
  arc: Arc,
  // How far the edge takes to rise from a quarter of its step to three quarters.
  blur_width: F64,
  // The least distance from the edge to the end of a row.
  room: F64,
}

pub fn fit_edge(patch: Patch) -> Fit fails Rejection {
  rough = Course.through(patch.rows.map(row => rough_crossing(patch, row)))
  blur_width = blur_columns(patch) * rough.cosine()
  if not (room_around(rough, patch) >= max(min_room, blurs_to_settle * blur_width)) {
    fail :no_room
  }

  // The first pass centers the window on the edge, and the second measures with it there.
  reach = max(min_room / 2.0, blurs_to_settle * blur_width) / rough.cosine()
  centered = Course.through(fine_crossings(patch, rough, reach))
  crossings = smooth_crossings(patch, centered, reach, blur_width) else fail :ragged

  course = Course.through(crossings)
  arc = Arc.through(crossings)
  if not (arc.radius() >= min_radius) { fail :ragged }
  if not (course.degrees() >= min_degrees) { fail :too_close_to_axis }
  Fit { course, arc, blur_width, room: room_around(course, patch) }
}

// Returns where the edge crosses each row, if that's along a smooth course, either as it's seen or
// without the pixels' pull. Crossings that are smooth already are left alone, since pixels with no
// gaps between them don't pull.
fn smooth_crossings(patch: Patch, course: Course, reach: F64, blur_width: F64) -> List<F64>? {
  from_noise = noise_scatter(patch, reach)
  seen = fine_crossings(patch, course, reach)
  if are_smooth(seen, blur_width, from_noise) { return seen }

  sharp = try without_pull(patch.rows, seen)
  if are_smooth(sharp.crossings, sharp.blur_width, from_noise) { sharp.crossings } else { none }
}

fn are_smooth(crossings: [F64], blur_width: F64, from_noise: F64) -> Bool {
  Course.through(crossings).scatter(crossings) <= max_scatter * blur_width + from_noise
}

// How far noise alone may scatter the fine crossings. A crossing is a centroid, so each pixel's
// noise moves it by about that noise's share of the step, and the pixels' errors add up as the
// square root of how many are read. Over the window's shape that comes to 1.7 times the root of its
// reach, and the rest of the 2 allows for chance.
fn noise_scatter(patch: Patch, reach: F64) -> F64 {
  2.0 * patch.noise_share(patch.noise) * reach.sqrt()
}

// Counts the pixels that belong to the left side, which noise and dust can hardly change.
fn rough_crossing(patch: Patch, row: [u16]) -> F64 {
  F64(row.count(value => patch.share(value) < 0.5)) - 0.5
}

// Finds the centroid of each row's changes, within `reach` of the course.
fn fine_crossings(patch: Patch, course: Course, reach: F64) -> List<F64> {
  var crossings = List<F64>()
  for y, row in patch.rows {
    expected = course.column_at(y)
    var moment = 0.0, total = 0.0
    for x in 1..row.size {
      offset = F64(x) - 0.5 - expected
      change = (F64(row[x]) - F64(row[x - 1])) * window.weight(offset, reach)
      moment += change * offset
      total += change
    }

    // A row with no edge here gives NaN or a wild number, and so the edge is rejected as ragged.
    crossings.push(expected + moment / total)
  }

  crossings
}

// How many pixels of a row are in the middle half of the step, on average.
fn blur_columns(patch: Patch) -> F64 {
  total = patch.rows.sum(row => F64(row.count(value => 0.25 < patch.share(value) < 0.75)))
  total / F64(patch.rows.size)
}

fn room_around(course: Course, patch: Patch) -> F64 {
  var room = F64.infinity()
  for y, row in patch.rows {
    column = course.column_at(y)
    room = min(room, min(column, F64(row.size - 1) - column) * course.cosine_at(F64(y)))
  }

  room
}
