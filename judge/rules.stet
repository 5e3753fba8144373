// What it means for a lens to be within its limits, in exact arithmetic. Only claims use this, and
// it shares no code with the scoring that it checks.

import ./reading { Reading }
import ./score { Earlier, Limits }

pub spec fn within_limits(readings: [Reading], earlier: [Earlier], limits: Limits) -> Bool {
  every reading in readings { reading_is_within(reading, readings, earlier, limits) }
}

pub spec fn reading_is_within(
  reading: Reading,
  readings: [Reading],
  earlier: [Earlier],
  limits: Limits,
) -> Bool {
  (if reading.place is :center { reading.mtf50 >= limits.min_center })
    and keeps_up_with_past(reading, earlier, limits)
    and every other in readings {
      if is_softest(other, readings) { keeps_up_with(reading, other, limits) }
    }
}

// No other edge at its place and in its direction is softer.
pub spec fn is_softest(reading: Reading, readings: [Reading]) -> Bool {
  every other in readings {
    if same_spot(reading, other) { reading.mtf50 <= other.mtf50 }
  }
}

pub spec fn same_spot(a: Reading, b: Reading) -> Bool {
  a.place == b.place and a.direction == b.direction
}

// A corner has to keep up with the center and each other corner, in its own direction.
pub spec fn keeps_up_with(reading: Reading, other: Reading, limits: Limits) -> Bool {
  if reading.place is not :center
      and other.place != reading.place
      and other.direction == reading.direction {
    is_within(
      reading,
      other,
      if other.place is :center { limits.max_softness } else { limits.max_lopsidedness },
    )
  }
}

pub spec fn keeps_up_with_past(reading: Reading, earlier: [Earlier], limits: Limits) -> Bool {
  every past in earlier {
    if past.verdict is :passed and same_spot(reading, past.reading) {
      is_within(reading, past.reading, limits.max_loss)
    }
  }
}

pub spec fn is_within(reading: Reading, standard: Reading, percent: Int) -> Bool {
  100 * reading.mtf50 >= (100 - percent) * standard.mtf50
}
