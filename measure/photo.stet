// The chart photograph, and cutting a region's pixels out of it.

import ./rejection { Rejection }

// One channel of a photograph, whose values are in proportion to the light. The pixel at (x, y) is
// `pixels[y * stride + x]`, counting from the top left. A value at or beyond either level is
// clipped.
pub data Photo {
  pixels: [u16],
  width: Int,
  height: Int,
  stride: Int,
  black_level: u16,
  white_level: u16,
}

// A rectangle of pixels, whose top left one is at (x, y).
pub data Area { x: Int, y: Int, width: Int, height: Int }

pub type BadPhoto = bad_dimensions | too_few_pixels | bad_levels

pub BadPhoto is Shown {
  fn text(self) -> Text {
    match self {
      :bad_dimensions =>
        "the width and height have to be positive, and the stride at least the width"
      :too_few_pixels => "the photograph has fewer pixels than its dimensions need"
      :bad_levels => "the black level has to be below the white level"
    }
  }
}

// The least width and height of a region, in pixels. Over this many rows, an edge at the least
// angle moves by a whole pixel, which it must to be sampled finely.
export const min_region_side = 32

// A region's pixels, as rows of one length.
pub type Rows = List<List<u16>>
  where it.size >= min_region_side
    and it[0].size >= min_region_side
    and every row in it { row.size == it[0].size }

pub spec fn Photo.is_sound(self) -> Bool {
  0 < @width <= @stride
    and 0 < @height
    and (@height - 1) * @stride + @width <= @pixels.size
    and @black_level < @white_level
}

pub spec fn Photo.contains(self, area: Area) -> Bool {
  0 <= area.x and area.x + area.width <= @width and 0 <= area.y and area.y + area.height <= @height
}

// Every pixel of the area is in the photograph, and strictly between its black and white levels.
pub spec fn Photo.is_unclipped_in(self, area: Area) -> Bool {
  @contains(area) and every y in area.y..area.y + area.height { @row_is_unclipped(area, y) }
}

spec fn Photo.row_is_unclipped(self, area: Area, y: Int) -> Bool {
  start = y * @stride + area.x
  0 <= start <= start + area.width <= @pixels.size
    and every value in @pixels[start..start + area.width] { @black_level < value < @white_level }
}

pub fn Photo.check(self) fails BadPhoto {
  claim succeeds == @is_sound()

  if not (0 < @width <= @stride and 0 < @height) { fail :bad_dimensions }
  if @width > @pixels.size or @height - 1 > (@pixels.size - @width) / @stride {
    fail :too_few_pixels
  }

  if @black_level >= @white_level { fail :bad_levels }
}

// Returns a copy of the area's rows, from the top.
pub fn Photo.crop(self, area: Area) -> Rows fails Rejection {
  proved require @is_sound()

  claim succeeds == (min(area.width, area.height) >= min_region_side and @is_unclipped_in(area))
  claim if succeeds {
    result.size == area.height and every down, row in result {
      start = (area.y + down) * @stride + area.x
      row == @pixels[start..start + area.width]
    }
  }

  if area.width < min_region_side or area.height < min_region_side { fail :too_small }
  if not (0 <= area.x <= @width - area.width and 0 <= area.y <= @height - area.height) {
    fail :outside_photo
  }

  var rows = List<List<u16>>()
  for y in area.y..area.y + area.height {
    start = y * @stride + area.x
    row = @pixels[start..start + area.width]
    if row.any(value => value <= @black_level or value >= @white_level) { fail :clipped }
    rows.push(row.list())
  }

  rows
}
