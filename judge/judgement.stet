// Decides whether a lens passes, from the readings of one visit.

import ../measure/patch { Direction }
import ./reading { Place, Reading, covers_frame, softest_of_each }
import ./rules { within_limits }
import ./score { Earlier, Limits, Percent, Score, Verdict, score }

// The greatest of one kind of shortfall across the frame, and where it is.
pub data Worst { percent: Percent, place: Place, direction: Direction }

pub data Judgement {
  // A lens with any fault has failed. One with none is incomplete if a required region was
  // rejected, or if the center and four corners weren't all measured in one direction.
  verdict: Verdict,
  // One for each place and direction that was measured, from its softest edge.
  scores: List<Score>,
  // How far the softest corner is below the center.
  softness: Worst?,
  // How far the softest corner is below the sharpest one.
  lopsidedness: Worst?,
  // The most that any place has lost since its best pass.
  loss: Worst?,
}

pub fn judge(
  readings: [Reading],
  has_all_required: Bool,
  earlier: [Earlier],
  limits: Limits,
) -> Judgement {
  claim (result.verdict is :failed) == not within_limits(readings, earlier, limits)
  claim (result.verdict is :passed)
    == (within_limits(readings, earlier, limits) and has_all_required and covers_frame(readings))

  frame = softest_of_each(readings)
  scores = frame.map(reading => score(reading, frame, earlier, limits))
  verdict: Verdict = if scores.any(scored => not scored.faults.is_empty()) {
    :failed
  } else if has_all_required and covers_frame(readings) {
    :passed
  } else {
    :incomplete
  }

  Judgement {
    verdict,
    softness: worst(scores, scored => scored.softness),
    lopsidedness: worst(scores, scored => scored.lopsidedness),
    loss: worst(scores, scored => scored.loss),
    scores,
  }
}

// A tie goes to the first.
fn worst(scores: [Score], percent_of: fn(Score) -> Percent?) -> Worst? {
  var found: Worst? = none
  for scored in scores {
    percent = percent_of(scored) else continue
    if found is some(so_far) and so_far.percent >= percent { continue }
    found = Worst { percent, place: scored.reading.place, direction: scored.reading.direction }
  }

  found
}
