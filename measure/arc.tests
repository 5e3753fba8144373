// The columns of one side of a circle, whose center is to the right of it if `radius` is positive.
fn circle(radius: F64, center_row: F64) -> List<F64> {
  List.filled_by(64, row => {
    30.0 + radius - radius.sign() * (radius * radius - (F64(row) - center_row).powi(2)).sqrt()
  })
}

test "a circle is fitted exactly, and gives each pixel's distance from it" {
  (radius, center_row) = (each(120.0, -120.0, 5000.0), each(31.5, -20.0))
  arc = Arc.through(circle(radius, center_row))
  expect arc.radius().is_near(radius.abs(), 1e-6)

  (column, row) = each((0, 0), (31, 40), (63, 63))
  from_center = (F64(column) - 30.0 - radius).hypot(F64(row) - center_row)
  expect arc.distance_to(column, row).is_near(radius - radius.sign() * from_center, 1e-9)

  distance = arc.distance_to(column, row).abs()
  expect arc.is_within(distance + each(1e-6, 300.0), column, row)
  expect not arc.is_within(distance - 1e-6, column, row)
}

test "a straight edge is an arc too" {
  arc = Arc.through(List.filled_by(33, row => 10.0 + 0.75 * F64(row)))
  expect arc.radius() > 1e12
  expect arc.distance_to(15, 0).is_near(4.0, 1e-12) and arc.distance_to(8, 4).is_near(-4.0, 1e-12)
}
