test "a parabola is fitted exactly" {
  columns = List.filled_by(33, row => 7.0 + 0.1 * F64(row) + 0.002 * F64(row * row))
  expect Course.through(columns).scatter(columns) < 1e-12
}
