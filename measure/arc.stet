// The arc of a circle that an edge lies along, which gives each pixel's distance from the edge.
//
// A parabola in the rows is near enough to find an edge. But a bent edge that's tilted strays from
// it by up to a tenth of a pixel, and that would count as blur.

import ./least_squares { multiple_of }

// It's the points where `across == offset + slope * down + bend * (across² + down²)`, counting from
// its origin. In that form a straight edge is no special case, and just has a bend of 0.
pub data Arc { origin_column: F64, origin_row: F64, offset: F64, slope: F64, bend: F64 }

// Fits the column of each row by least squares.
pub fn Arc.through(columns: [F64]) -> Arc {
  count = F64(columns.size)
  (origin_column, origin_row) = (columns.sum() / count, (count - 1.0) / 2.0)
  across = columns.map(column => column - origin_column)
  down = List.filled_by(columns.size, row => F64(row) - origin_row)
  squares = List.filled_by(columns.size, row => across[row].powi(2) + down[row].powi(2))

  // The bend is fitted alone, to the part of the squares that no straight line explains.
  (mean_square, square_slope) = (squares.sum() / count, multiple_of(down, squares))
  curved =
    List.filled_by(columns.size, row => squares[row] - mean_square - square_slope * down[row])
  bend = multiple_of(curved, across)
  slope = multiple_of(down, across) - bend * square_slope
  Arc { origin_column, origin_row, offset: -bend * mean_square, slope, bend }
}

// How far a pixel is to the right of the arc, at right angles to it.
pub fn Arc.distance_to(self, column: Int, row: Int) -> F64 {
  excess = @excess_at(column, row)
  2.0 * excess / (@gradient(0.0) + @gradient(excess))
}

// Whether a pixel is within `reach` of the arc. A bound rules out most without their distances.
pub fn Arc.is_within(self, reach: F64, column: Int, row: Int) -> Bool {
  @excess_at(column, row).abs() <= (@gradient(0.0) + @bend.abs() * reach) * reach
    and @distance_to(column, row).abs() <= reach
}

// In pixels. A straight edge's is infinite.
pub fn Arc.radius(self) -> F64 { @gradient(0.0) / (2.0 * @bend.abs()) }

// How far the left side of the arc's equation is above its right, at a pixel.
fn Arc.excess_at(self, column: Int, row: Int) -> F64 {
  (across, down) = (F64(column) - @origin_column, F64(row) - @origin_row)
  across - @offset - @slope * down - @bend * (across * across + down * down)
}

// How fast the two sides of the arc's equation part, at a point where they differ by `excess`.
fn Arc.gradient(self, excess: F64) -> F64 {
  (1.0 + @slope * @slope - 4.0 * @bend * (@offset + excess)).sqrt()
}
