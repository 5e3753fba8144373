// An edge's course down a patch. It's a parabola, since a lens's distortion bends the edges in the
// corners.

import ./least_squares { multiple_of }
import ./patch { Direction, Patch }

pub data Course { middle_row: F64, middle_column: F64, slope: F64, bend: F64 }

// Fits the column of each row by least squares. Rows are evenly spaced about the middle one, so 1,
// `down` and `down² - mean_square` are orthogonal, and each term can be fitted alone.
pub fn Course.through(columns: [F64]) -> Course {
  count = F64(columns.size)
  middle_row = (count - 1.0) / 2.0
  mean_square = (count * count - 1.0) / 12.0
  downs = List.filled_by(columns.size, row => F64(row) - middle_row)
  slope = multiple_of(downs, columns)
  bend = multiple_of(downs.map(down => down * down - mean_square), columns)
  Course { middle_row, middle_column: columns.sum() / count - bend * mean_square, slope, bend }
}

pub fn Course.column_at(self, row: Int) -> F64 {
  down = F64(row) - @middle_row
  @middle_column + @slope * down + @bend * down * down
}

// The angle between the edge and the nearer pixel axis, at the middle row.
pub fn Course.degrees(self) -> F64 {
  claim not (result > 45.0)

  from_columns = @slope.atan().to_degrees().abs()
  if from_columns > 45.0 { 90.0 - from_columns } else { from_columns }
}

// The axis that the edge is nearer to. In a wide region, uneven light can turn a patch the other
// way.
pub fn Course.direction(self, patch: Patch) -> Direction {
  if @slope.abs() <= 1.0 { return patch.direction }
  if patch.direction is :vertical { :horizontal } else { :vertical }
}

// Turns a distance along a row into one at right angles to the edge.
pub fn Course.cosine_at(self, row: F64) -> F64 {
  1.0 / (@slope + 2.0 * @bend * (row - @middle_row)).hypot(1.0)
}

// The middle row's, which is near enough for sizing windows.
pub fn Course.cosine(self) -> F64 { @cosine_at(@middle_row) }

// The root mean square of the columns' distances from the course.
pub fn Course.scatter(self, columns: [F64]) -> F64 {
  var total = 0.0
  for row, column in columns { total += (column - @column_at(row)).powi(2) }
  (total / F64(columns.size)).sqrt()
}
