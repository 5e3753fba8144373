import math { tau }
import ../tests/chart { Target, rise, rows_of }

fn fit_of(target: Target) -> Fit { fit_edge(Patch(target.rows())) }

fn fit_of_pixels(pixels: [u16]) -> Fit { fit_edge(Patch(rows_of(pixels, 64))) }

fn fit_of_scene(shade: fn(F64, F64) -> F64) -> Fit { fit_of_pixels(Target {}.paint(shade)) }

test "the angle is found, from whichever axis is nearest" {
  tilt = each(2.1, 5.0, 20.0)
  degrees = each(0.0, 90.0, 180.0, 270.0) + each(tilt, -tilt)
  expect fit_of(Target { degrees }).course.degrees().is_near(tilt, 0.01)
}

test "the edge's position, blur and room are found" {
  fit = fit_of(Target { shift: 10.3, blur: 2.0 })
  cosine = (5.0).to_radians().cos()
  expect fit.course.middle_column.is_near(31.5 + 10.3 / cosine, 0.01)
  expect fit.blur_width.is_near(1.349 * 2.0, 0.1)
  expect fit.room.is_near(18.33, 0.05)
}

test "noise hardly moves the angle" {
  expect fit_of(Target { noise: 600.0, seed: each(0..8) }).course.degrees().is_near(5.0, 0.1)
}

test "noise scatters the crossings by 1.7 of the 2 parts that are allowed for it" {
  patch = Patch(Target { width: 128, height: 2000, degrees: 1.0, noise: 300.0 }.rows())
  course = Course.through(patch.rows.map(row => rough_crossing(patch, row)))
  reach = each(8.0, 16.0, 32.0)
  scatter = course.scatter(fine_crossings(patch, course, reach))
  expect (scatter / noise_scatter(patch, reach)).is_near(1.7 / 2.0, 0.05)
}

test "an edge within two degrees of an axis is rejected" {
  degrees = each(0.0, 90.0, 180.0, 270.0) + each(0.0, 1.0, 1.9, -1.9)
  expect fit_of(Target { degrees }) fails :too_close_to_axis
}

test "an edge needs room on both sides, and a blurred one needs more" {
  expect fit_of(Target { shift: each(20.0, -20.0) }) succeeds
  expect fit_of(Target { shift: each(22.0, -22.0, 30.0) }) fails :no_room
  expect fit_of(Target { blur: each(6.0, 50.0) }) fails :no_room
  expect fit_of(Target { blur: 6.0, width: 96 }) succeeds
}

test "the least room is 8 pixels, or 4 blur widths if that's more" {
  (blur, needed) = each((0.5, 8.0), (1.2, 8.0), (2.0, 4.0 * 1.349 * 2.0))
  side = each(1.0, -1.0)

  // The edge is nearest to a side at a corner, which is 31.5 pixels from the middle each way.
  centered_room = 31.5 * ((5.0).to_radians().cos() - (5.0).to_radians().sin())
  expect fit_of(Target { blur, shift: side * (centered_room - needed - 0.2) }) succeeds
  expect fit_of(Target { blur, shift: side * (centered_room - needed + 0.2) }) fails :no_room
}

test "an edge may waver in proportion to its blur, and noise doesn't hide more than that" {
  blur = each(0.6, 2.0)
  expect fit_of_pixels(Target { blur }.with_wave(0.27 * blur)) succeeds
  expect fit_of_pixels(Target { blur }.with_wave(0.34 * blur)) fails :ragged
  expect fit_of_pixels(Target { blur, noise: 600.0 }.with_wave(0.55 * blur)) fails :ragged
}

test "a bent edge is followed" {
  fit = fit_of_scene((across, along) => rise(across - 0.001 * along * along, 1.0))
  expect fit.course.bend.is_near(0.001, 0.00005)
}

test "a wavy or broken edge is rejected" {
  expect fit_of_pixels(Target {}.with_wave(1.0, 1.0 / 3.0)) fails :ragged
  jump = each(1.0, 12.0)
  expect fit_of_scene((across, along) => rise(across + jump * along.sign(), 1.0)) fails :ragged
}

test "a wave that's in step with the pixels doesn't pass for their pull on a sharper edge" {
  (blur, phase) = (each(0.3, 0.45), F64(each(0..12)) / 12.0)
  columns_per_pixel = (5.0).to_radians().sin()
  wavy = Target { blur }.with_wave(0.25, tau * columns_per_pixel, tau * phase)
  expect fit_of_pixels(wavy) fails :ragged
}

test "a very sharp edge's course is found, though the light is uneven" {
  fade = each(0.1, -0.1) / 64.0
  fit = fit_of_scene((across, along) => rise(across, 0.2) * (1.0 + fade * (across + along)))
  expect fit.course.degrees().is_near(5.0, 0.02)
}
