import ../tests/chart { Target }

test "the pull is how far the centroid of a row's changes is from the edge" {
  (column, sigma) = (10.0 + F64(each(0..10)) / 10.0, each(0.1, 0.2, 0.35))
  centroid = List.filled_by(20, x => F64(x) - column).sum(distance => {
    (column + distance + 0.5) * (rise(distance + 1.0, sigma) - rise(distance, sigma))
  })

  expect pull_at(column, sigma).is_near(centroid - column, 1e-6)
}

test "only a very sharp edge has its pull taken out" {
  // The edge crosses five whole columns, so its rows favor no part of a pixel.
  slope = 5.0 / 64.0
  degrees = slope.atan().to_degrees()
  crossings = List.filled_by(64, y => 31.5 - slope * (F64(y) - 31.5))
  expect without_pull(Target { degrees, blur: 0.2 }.rows(), crossings) is some(sharp)
    and sharp.blur_width.is_near(1.349 * 0.2, 0.01)
  expect without_pull(Target { degrees, blur: 0.45 }.rows(), crossings) is none
}
