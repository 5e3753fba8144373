// How sharp a lens is at each place in the frame.

import ../measure/curve { Mtf50 }
import ../measure/patch { Direction }
import ./rules { is_softest, same_spot }

pub type Place = center | top_left | top_right | bottom_left | bottom_right

// Vertical and horizontal edges are never compared with each other, since a sound lens can differ
// between them, and an anamorphic one always does.
pub data Reading { place: Place, direction: Direction, mtf50: Mtf50 }

pub fn Reading.is_at(self, place: Place, direction: Direction) -> Bool {
  @place == place and @direction == direction
}

// Keeps the softest reading for each place and direction, in the order that those first appear.
pub fn softest_of_each(readings: [Reading]) -> List<Reading> {
  claim every kept in result { readings.has(kept) and is_softest(kept, readings) }
  claim every reading in readings {
    any kept in result { same_spot(kept, reading) }
  }

  claim every i in 0..result.size {
    every j in 0..i { not same_spot(result[i], result[j]) }
  }

  var softest = List<Reading>()
  for done, reading in readings {
    invariant every seen in readings[..done] {
      any kept in softest { same_spot(kept, seen) }
    }

    invariant every i in 0..softest.size {
      every j in 0..i { not same_spot(softest[i], softest[j]) }
    }

    if softest.find_where(kept => kept.is_at(reading.place, reading.direction)) is some(at) {
      if reading.mtf50 < softest[at].mtf50 { softest[at] = reading }
    } else {
      softest.push(reading)
    }
  }

  softest
}

// Whether the center and all four corners can be compared in some one direction.
pub fn covers_frame(readings: [Reading]) -> Bool {
  claim result == any direction in Direction.all {
    every place in Place.all {
      any reading in readings { reading.place == place and reading.direction == direction }
    }
  }

  Direction.all.any(direction => covers_frame_in(direction, readings))
}

pub fn covers_frame_in(direction: Direction, readings: [Reading]) -> Bool {
  Place.all.all(place => readings.any(reading => reading.is_at(place, direction)))
}
