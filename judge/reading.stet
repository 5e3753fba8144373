// How sharp a lens is at each place in the frame.

import ../measure/curve { Mtf50 }
import ../measure/patch { Direction }

pub type Place = center | top_left | top_right | bottom_left | bottom_right

// Vertical and horizontal edges are never compared with each other, since a sound lens can differ
// between them, and an anamorphic one always does.
pub data Reading { place: Place, direction: Direction, mtf50: Mtf50 }

pub fn Reading.is_at(self, place: Place, direction: Direction) -> Bool {
  @place == place and @direction == direction
}

// Keeps the softest reading for each place and direction, in the order that those first appear.
pub fn softest_of_each(readings: [Reading]) -> List<Reading> {
  var softest = List<Reading>()
  for reading in readings {
    if softest.find_where(kept => kept.is_at(reading.place, reading.direction)) is some(at) {
      if reading.mtf50 < softest[at].mtf50 { softest[at] = reading }
    } else {
      softest.push(reading)
    }
  }

  softest
}

// Whether the center and all four corners can be compared in some one direction.
pub fn covers_frame(readings: [Reading]) -> Bool {
  Direction.all.any(direction => {
    Place.all.all(place => readings.any(reading => reading.is_at(place, direction)))
  })
}
