// Decides whether a lens passes, from the readings of one visit.

import ../measure/patch { Direction }
import ./reading { Place, Reading, covers_frame, covers_frame_in, softest_of_each }
import ./rules { is_softest, is_true_score, repeats_past_directions, same_spot, within_limits }
import ./score { Earlier, Limits, Percent, Score, Verdict, score }

// The greatest of one kind of shortfall across the frame, and where it is.
pub data Worst { percent: Percent, place: Place, direction: Direction }

pub data Judgement {
  // A lens with any fault has failed. One with none is incomplete if a required region was
  // rejected, if any region was rejected as no_room or uneven_sides, or if the center and four
  // corners weren't all measured in one direction, and in each in which all five have passed.
  verdict: Verdict,
  // One for each place and direction that was measured, from its softest edge.
  scores: List<Score>,
  // How far the softest corner is below the center.
  softness: Worst?,
  // How far the softest corner is below the sharpest one.
  lopsidedness: Worst?,
  // The most that any place has lost since its best pass.
  loss: Worst?,
}

// `is_blocked` says that a region was rejected, and can't be excused.
pub fn judge(
  readings: [Reading],
  is_blocked: Bool,
  earlier: [Earlier],
  limits: Limits,
) -> Judgement {
  claim (result.verdict is :failed) == not within_limits(readings, earlier, limits)
  claim (result.verdict is :passed)
    == (within_limits(readings, earlier, limits)
      and not is_blocked
      and covers_frame(readings)
      and repeats_past_directions(readings, earlier))
  claim result.reports_truly(readings, earlier, limits)

  frame = softest_of_each(readings)
  scores = frame.map(reading => score(reading, frame, earlier, limits))
  verdict: Verdict = if scores.any(scored => not scored.faults.is_empty()) {
    :failed
  } else if not is_blocked and covers_frame(readings) and not drops_a_direction(readings, earlier) {
    :passed
  } else {
    :incomplete
  }

  Judgement {
    verdict,
    softness: worst(scores, scored => scored.softness),
    lopsidedness: worst(scores, scored => scored.lopsidedness),
    loss: worst(scores, scored => scored.loss),
    scores,
  }
}

// A loss only shows in a direction that's measured again, so a lens could otherwise avoid its past.
fn drops_a_direction(readings: [Reading], earlier: [Earlier]) -> Bool {
  claim result == not repeats_past_directions(readings, earlier)

  passes = earlier.filter(past => past.verdict is :passed).map(past => past.reading)
  Direction.all.any(direction => {
    covers_frame_in(direction, passes) and not covers_frame_in(direction, readings)
  })
}

// There's one score for each place and direction that was read, from its softest edge. Each score
// is true, and so is the worst of each kind.
pub spec fn Judgement.reports_truly(
  self,
  readings: [Reading],
  earlier: [Earlier],
  limits: Limits,
) -> Bool {
  frame = @scores.map(scored => scored.reading)
  (every kept in frame { readings.has(kept) and is_softest(kept, readings) })
    and (every reading in readings {
      any kept in frame { same_spot(kept, reading) }
    })
    and (every i in 0..frame.size {
      every j in 0..i { not same_spot(frame[i], frame[j]) }
    })
    and (every scored in @scores { is_true_score(scored, frame, earlier, limits) })
    and is_worst(@softness, @scores, scored => scored.softness)
    and is_worst(@lopsidedness, @scores, scored => scored.lopsidedness)
    and is_worst(@loss, @scores, scored => scored.loss)
}

// No score has a greater percentage, and the one that it names has this one.
spec fn is_worst(found: Worst?, scores: [Score], percent_of: pure fn(Score) -> Percent?) -> Bool {
  named = found else return every scored in scores { percent_of(scored) is none }
  (every scored in scores { (percent_of(scored) else 0) <= named.percent })
    and any scored in scores {
      percent_of(scored) == named.percent
        and scored.reading.place == named.place
        and scored.reading.direction == named.direction
    }
}

// A tie goes to the first.
fn worst(scores: [Score], percent_of: pure fn(Score) -> Percent?) -> Worst? {
  claim is_worst(result, scores, percent_of)

  var found: Worst? = none
  for scored in scores {
    percent = percent_of(scored) else continue
    if found is some(so_far) and so_far.percent >= percent { continue }
    found = Worst { percent, place: scored.reading.place, direction: scored.reading.direction }
  }

  found
}
