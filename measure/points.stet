// The pixels near an edge, each at its distance from it, with the light evened out between rows.

import ./arc { Arc }
import ./patch { Patch }
import ./window

pub data Point {
  // In pixels from the edge.
  distance: F64,
  // From 0 on the edge's left to 1 on its right.
  share: F64,
  // Its column in the patch.
  column: Size,
}

// A row's shares on each side of the edge, beyond its blur.
data Levels { left: F64, right: F64 }

// Returns the pixels that are within `reach` of the edge, as if every row had the same light. Each
// row samples the edge at its own part of a pixel, so a lighter row would pass for fine detail.
pub fn points_near(patch: Patch, arc: Arc, reach: F64) -> List<Point> {
  rows = List.filled_by(patch.rows.size, y => points_in_row(patch, arc, y, reach))
  levels = rows.map(row => levels_of(row, reach))
  usual = Levels {
    left: levels.sum(own => own.left) / F64(levels.size),
    right: levels.sum(own => own.right) / F64(levels.size),
  }

  var points = List<Point>()
  for y, row in rows {
    own = levels[y]
    gain = (usual.right - usual.left) / (own.right - own.left)
    for point in row {
      points.push(Point { ..point, share: usual.left + gain * (point.share - own.left) })
    }
  }

  points
}

fn points_in_row(patch: Patch, arc: Arc, y: Int, reach: F64) -> List<Point> {
  require 0 <= y < patch.rows.size

  var points = List<Point>()
  for x, value in patch.rows[y] {
    if not arc.is_within(reach, x, y) { continue }
    points.push(Point { distance: arc.distance_to(x, y), share: patch.share(value), column: x })
  }

  points
}

// Reads the outer half of the reach, which holds the same part of any haze in every row.
fn levels_of(row: [Point], reach: F64) -> Levels {
  Levels {
    left: share_around(row, -0.75 * reach, 0.25 * reach),
    right: share_around(row, 0.75 * reach, 0.25 * reach),
  }
}

// The weights fall off smoothly, so that it doesn't matter where in a pixel the edge lies.
fn share_around(row: [Point], middle: F64, reach: F64) -> F64 {
  var total = 0.0, weights = 0.0
  for point in row {
    weight = window.weight(point.distance - middle, reach)
    total += weight * point.share
    weights += weight
  }

  total / weights
}
