test "each reason keeps the number that a bench program knows it by" {
  (reason, number) = each(
    (Rejection.outside_photo, 0),
    (Rejection.too_small, 1),
    (Rejection.clipped, 2),
    (Rejection.too_faint, 3),
    (Rejection.no_room, 4),
    (Rejection.ragged, 5),
    (Rejection.too_close_to_axis, 6),
    (Rejection.in_step_with_pixels, 7),
    (Rejection.uneven_sides, 8),
    (Rejection.sharpened, 9),
    (Rejection.blemished, 10),
    (Rejection.saturated, 11),
  )
  expect Int(reason) == number
}
