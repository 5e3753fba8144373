// Compares a reading with the center, the other corners and the lens's past.

import ../measure/curve { Mtf50 }
import ./reading { Reading }
import ./rules { is_shortfall, is_true_score, is_within, keeps_up_with, keeps_up_with_past }

pub type Percent = Int where 0 <= it <= 100

// `incomplete` comes first so that a verdict which a C++ caller leaves zero isn't a pass.
pub type Verdict = incomplete | failed | passed

// A score's reading from an earlier visit of the same lens, with that visit's verdict.
pub data Earlier { reading: Reading, verdict: Verdict }

// What a lens has to meet. A value that's exactly at its limit is allowed.
pub data Limits {
  min_center: Mtf50 = 1500,
  max_softness: Percent = 50,
  max_lopsidedness: Percent = 25,
  max_loss: Percent = 15,
}

pub type Fault = soft_center | soft_corner | lopsided | softer_than_before

// Each percentage is how far the reading falls short of another in the same direction, rounded up.
// It's none if there's nothing to compare with.
pub data Score {
  reading: Reading,
  // A corner's shortfall from the center.
  softness: Percent?,
  // A corner's shortfall from the sharpest of the other corners.
  lopsidedness: Percent?,
  // The shortfall from the best that this place has read, on a visit that passed.
  loss: Percent?,
  // The limits that this reading breaks.
  faults: List<Fault>,
}

// `frame` has the readings of this visit.
pub fn score(reading: Reading, frame: [Reading], earlier: [Earlier], limits: Limits) -> Score {
  claim result.reading == reading and is_true_score(result, frame, earlier, limits)
  claim result.faults.is_empty()
    == ((if reading.place is :center { reading.mtf50 >= limits.min_center })
      and keeps_up_with_past(reading, earlier, limits)
      and every other in frame { keeps_up_with(reading, other, limits) })

  softness = shortfall(reading, centers_for(reading, frame))
  lopsidedness = shortfall(reading, other_corners_for(reading, frame))
  loss = shortfall(reading, passes_for(reading, earlier))

  var faults = List<Fault>()
  if reading.place is :center and reading.mtf50 < limits.min_center { faults.push(:soft_center) }
  if exceeds(softness, limits.max_softness) { faults.push(:soft_corner) }
  if exceeds(lopsidedness, limits.max_lopsidedness) { faults.push(:lopsided) }
  if exceeds(loss, limits.max_loss) { faults.push(:softer_than_before) }
  Score { reading, softness, lopsidedness, loss, faults }
}

fn centers_for(reading: Reading, frame: [Reading]) -> List<Reading> {
  frame.filter(other => reading.place is not :center and other.is_at(:center, reading.direction))
}

fn other_corners_for(reading: Reading, frame: [Reading]) -> List<Reading> {
  frame.filter(other => {
    reading.place is not :center
      and other.place is not :center
      and other.place != reading.place
      and other.direction == reading.direction
  })
}

// A visit that didn't pass sets no standard, since a knock can sharpen one corner as it softens
// another, and the repaired lens would then never pass.
fn passes_for(reading: Reading, earlier: [Earlier]) -> List<Reading> {
  earlier
    .filter(
      past => past.verdict is :passed and past.reading.is_at(reading.place, reading.direction)
    )
    .map(past => past.reading)
}

// How far a reading is below the sharpest of the others. It's rounded up so that it exceeds a limit
// just when the exact share does.
fn shortfall(reading: Reading, others: [Reading]) -> Percent? {
  claim is_shortfall(result, reading, others)
  claim (result is none) == others.is_empty()
  claim every limit: Percent {
    exceeds(result, limit) == not every other in others { is_within(reading, other, limit) }
  }

  sharpest = try others.max_by(other => other.mtf50)
  if reading.mtf50 >= sharpest.mtf50 { return 0 }
  (100 * (sharpest.mtf50 - reading.mtf50)).ceil_div(sharpest.mtf50)
}

fn exceeds(percent: Percent?, limit: Percent) -> Bool { percent is some(value) and value > limit }
