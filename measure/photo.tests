fn photo_of(pixels: [u16], width: Int = 40, height: Int = 40, stride: Int = 50) -> Photo {
  Photo { pixels, width, height, stride, black_level: 100, white_level: 4000 }
}

// Forty rows of forty pixels, with padding between the rows and none after the last.
fn numbered_pixels() -> List<u16> { List.filled_by(1990, at => u16(1000 + at)) }

fn square(x: Int, y: Int) -> Area { Area { x, y, width: 32, height: 32 } }

test "a photograph needs sensible dimensions, enough pixels and levels in order" {
  pixels = numbered_pixels()
  expect photo_of(pixels).check() succeeds
  expect photo_of(pixels[1..]).check() fails :too_few_pixels
  expect photo_of([]).check() fails :too_few_pixels
  expect photo_of(pixels, height: Int.max_value()).check() fails :too_few_pixels
  expect photo_of(pixels, stride: Int.max_value()).check() fails :too_few_pixels
  expect photo_of(pixels, width: each(0, -1, 51)).check() fails :bad_dimensions
  expect photo_of(pixels, height: 0).check() fails :bad_dimensions
  expect Photo { ..photo_of(pixels), black_level: 4000 }.check() fails :bad_levels
}

test "a crop follows the stride, up to the last pixel" {
  pixels = numbered_pixels()
  rows = photo_of(pixels).crop(Area { x: 7, y: 8, width: 33, height: 32 })
  expect rows.size == 32 and rows.all(row => row.size == 33)
  expect rows[0][0] == 1407 and rows[31][32] == 2989
}

test "an area has to be inside the photograph" {
  pixels = numbered_pixels()
  at = each(-1, 9, Int.min_value(), Int.max_value())
  expect photo_of(pixels).crop(square(at, 0)) fails :outside_photo
  expect photo_of(pixels).crop(square(0, at)) fails :outside_photo
}

test "an area has to be large enough" {
  pixels = numbered_pixels()
  side = each(31, 0, Int.min_value())
  expect photo_of(pixels).crop(Area { ..square(0, 0), width: side }) fails :too_small
  expect photo_of(pixels).crop(Area { ..square(0, 0), height: side }) fails :too_small
}

test "one clipped pixel rejects the areas that hold it, and no others" {
  var pixels = numbered_pixels()
  pixels[32 * 50 + 32] = each(0, 100, 4000, 65535)
  expect photo_of(pixels).crop(square(1, 1)) fails :clipped
  expect photo_of(pixels).crop(square(0, 1)) succeeds
  expect photo_of(pixels).crop(square(1, 0)) succeeds

  pixels[32 * 50 + 32] = each(101, 3999)
  expect photo_of(pixels).crop(square(1, 1)) succeeds
}
