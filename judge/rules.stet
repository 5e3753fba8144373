// What it means for a lens to be within its limits, and for its scores to be true, in exact
// arithmetic. Only claims use this, and it shares no code with the scoring that it checks.

import ../measure/patch { Direction }
import ./reading { Place, Reading }
import ./score { Earlier, Limits, Percent, Score }

pub spec fn within_limits(readings: [Reading], earlier: [Earlier], limits: Limits) -> Bool {
  every reading in readings { reading_is_within(reading, readings, earlier, limits) }
}

pub spec fn reading_is_within(
  reading: Reading,
  readings: [Reading],
  earlier: [Earlier],
  limits: Limits,
) -> Bool {
  (if reading.place is :center { reading.mtf50 >= limits.min_center })
    and keeps_up_with_past(reading, earlier, limits)
    and every other in readings {
      if is_softest(other, readings) { keeps_up_with(reading, other, limits) }
    }
}

// No other edge at its place and in its direction is softer.
pub spec fn is_softest(reading: Reading, readings: [Reading]) -> Bool {
  every other in readings {
    if same_spot(reading, other) { reading.mtf50 <= other.mtf50 }
  }
}

pub spec fn same_spot(a: Reading, b: Reading) -> Bool {
  a.place == b.place and a.direction == b.direction
}

// A corner has to keep up with the center and each other corner, in its own direction.
pub spec fn is_rival(reading: Reading, other: Reading) -> Bool {
  reading.place is not :center
    and other.place != reading.place
    and other.direction == reading.direction
}

pub spec fn keeps_up_with(reading: Reading, other: Reading, limits: Limits) -> Bool {
  if is_rival(reading, other) {
    is_within(
      reading,
      other,
      if other.place is :center { limits.max_softness } else { limits.max_lopsidedness },
    )
  }
}

pub spec fn keeps_up_with_past(reading: Reading, earlier: [Earlier], limits: Limits) -> Bool {
  every past in earlier {
    if past.verdict is :passed and same_spot(reading, past.reading) {
      is_within(reading, past.reading, limits.max_loss)
    }
  }
}

pub spec fn repeats_past_directions(readings: [Reading], earlier: [Earlier]) -> Bool {
  every direction in Direction.all {
    if has_passed_everywhere(earlier, direction) {
      every place in Place.all {
        any reading in readings { reading.place == place and reading.direction == direction }
      }
    }
  }
}

// Each of the five places has passed in this direction, on one visit or another.
pub spec fn has_passed_everywhere(earlier: [Earlier], direction: Direction) -> Bool {
  opaque

  every place in Place.all {
    any past in earlier {
      past.verdict is :passed
        and past.reading.place == place
        and past.reading.direction == direction
    }
  }
}

pub spec fn is_within(reading: Reading, standard: Reading, percent: Int) -> Bool {
  100 * reading.mtf50 >= (100 - percent) * standard.mtf50
}

// Each percentage is against the right readings, and each fault is listed just when its limit is
// broken. `frame` has the softest reading at each place and in each direction.
pub spec fn is_true_score(
  scored: Score,
  frame: [Reading],
  earlier: [Earlier],
  limits: Limits,
) -> Bool {
  reading = scored.reading
  centers = frame.filter(other => is_rival(reading, other) and other.place is :center)
  corners = frame.filter(other => is_rival(reading, other) and other.place is not :center)
  passes = earlier.filter(past => past.verdict is :passed and same_spot(reading, past.reading))

  is_shortfall(scored.softness, reading, centers)
    and is_shortfall(scored.lopsidedness, reading, corners)
    and is_shortfall(scored.loss, reading, passes.map(past => past.reading))
    and scored.faults.has(:soft_center)
      == (reading.place is :center and reading.mtf50 < limits.min_center)
    and scored.faults.has(:soft_corner) == ((scored.softness else 0) > limits.max_softness)
    and scored.faults.has(:lopsided) == ((scored.lopsidedness else 0) > limits.max_lopsidedness)
    and scored.faults.has(:softer_than_before) == ((scored.loss else 0) > limits.max_loss)
}

// It's the least whole percentage that the reading is within of every standard, if there are any.
pub spec fn is_shortfall(percent: Percent?, reading: Reading, standards: [Reading]) -> Bool {
  least = percent else return standards.is_empty()
  not standards.is_empty()
    and (every standard in standards { is_within(reading, standard, least) })
    and (least == 0 or any standard in standards { not is_within(reading, standard, least - 1) })
}
