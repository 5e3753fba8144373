// What a peak, a best focus, a tilt and the nearest position are, in exact arithmetic. Only claims
// use this, and it shares no code with the searches that it checks.

import ../judge/reading { Place }
import ./best { BestFocus, Peak, Position, Step }
import ./frame { Focus, Tilt }

// It's none just when nothing was measured.
pub spec fn is_true_peak(peak: Peak?, steps: [Step]) -> Bool {
  named = peak else return every step in steps { step.outcome is :rejected(_) }
  any top in 0..steps.size { is_top(steps, top) and is_read_at(named, steps[top]) }
}

pub spec fn is_read_at(peak: Peak, step: Step) -> Bool {
  step.position == peak.position
    and step.outcome is :measured(found)
    and found.mtf50 == peak.mtf50
    and found.direction == peak.direction
}

// No step reads higher, and no earlier one reads as high.
pub spec fn is_top(steps: [Step], top: Int) -> Bool {
  0 <= top < steps.size
    and steps[top].outcome is :measured(_)
    and (every step in steps { height(step) <= height(steps[top]) })
    and every at in 0..top { height(steps[at]) < height(steps[top]) }
}

pub spec fn is_true_focus(focus: BestFocus, steps: [Step]) -> Bool {
  (focus is :missing(:never_measured)) == (every step in steps { step.outcome is :rejected(_) })
    and every top in 0..steps.size {
      if is_top(steps, top) { follows_from_top(focus, steps, top) }
    }
}

pub spec fn follows_from_top(focus: BestFocus, steps: [Step], top: Int) -> Bool {
  if not (0 <= top < steps.size) { return false }
  peak = height(steps[top])
  (low, high) = (stop_below(steps, top), stop_above(steps, top))
  if is_rejected_at(steps, low) or is_rejected_at(steps, high) {
    return focus is :missing(:interrupted)
  }

  if low < 0 { return focus is :missing(:needs_lower) }
  if high == steps.size { return focus is :missing(:needs_higher) }
  if high - low - 1 < 3 { return focus is :missing(:too_coarse) }
  between = steps[high - 1].position - steps[low + 1].position
  if 2 * (steps[low + 1].position - steps[low].position) > between
      or 2 * (steps[high].position - steps[high - 1].position) > between {
    return focus is :missing(:too_coarse)
  }

  if (any at in 0..low { 20 * (height(steps[at]) - height(steps[low])) > peak })
      or any at in high + 1..steps.size { 20 * (height(steps[at]) - height(steps[high])) > peak } {
    return focus is :missing(:unsteady)
  }

  focus is :found(position)
    and is_midway(
      position,
      line_between(steps[low], steps[low + 1], peak),
      line_between(steps[high], steps[high - 1], peak),
    )
}

// The index of the first step on each side of the top that isn't high, or else just past that end.
pub spec fn stop_below(steps: [Step], top: Int) -> Int {
  if not (0 <= top < steps.size) { return -1 }
  steps[..top].find_last_where(step => not is_high(step, height(steps[top]))) else -1
}

pub spec fn stop_above(steps: [Step], top: Int) -> Int {
  if not (0 <= top < steps.size) { return steps.size }
  beyond = steps[top..].find_where(step => not is_high(step, height(steps[top])))
  top + (beyond else steps.size - top)
}

// A step's MTF50, or 0 for a rejection, so that a rejection also stops the way to a fall.
pub spec fn height(step: Step) -> Int {
  if step.outcome is :measured(found) { found.mtf50 } else { 0 }
}

pub spec fn is_high(step: Step, peak: Int) -> Bool { 100 * height(step) > 80 * peak }

pub spec fn is_rejected_at(steps: [Step], at: Int) -> Bool {
  0 <= at < steps.size and steps[at].outcome is :rejected(_)
}

pub spec data Fraction { over: Int, under: Int }

// The position at which the line from a fall to its neighbor reaches 80% of the peak.
pub spec fn line_between(fall: Step, neighbor: Step, peak: Int) -> Fraction {
  rise = 100 * (height(neighbor) - height(fall))
  needed = 80 * peak - 100 * height(fall)
  Fraction {
    over: fall.position * rise + (neighbor.position - fall.position) * needed,
    under: rise,
  }
}

// The two's mean is less than half a micrometer below the position, or at most half above it.
pub spec fn is_midway(position: Int, a: Fraction, b: Fraction) -> Bool {
  (sum, under) = (a.over * b.under + b.over * a.under, a.under * b.under)
  (2 * position - 1) * under < sum <= (2 * position + 1) * under
}

// Some photograph on each side of the peak was measured at 80% of it or less.
pub spec fn falls_on_both_sides(peak: Peak, steps: [Step]) -> Bool {
  (any step in steps { step.position < peak.position and has_fallen(step, peak) })
    and any step in steps { step.position > peak.position and has_fallen(step, peak) }
}

pub spec fn has_fallen(step: Step, peak: Peak) -> Bool {
  step.outcome is :measured(found) and 5 * found.mtf50 <= 4 * peak.mtf50
}

// It's the first photograph on its side of the peak that has fallen.
pub spec fn is_fall(fall: Step, peak: Peak, steps: [Step]) -> Bool {
  has_fallen(fall, peak) and every step in steps {
    if lies_between(step.position, peak.position, fall.position) { not has_fallen(step, peak) }
  }
}

pub spec fn lies_between(position: Int, one: Int, other: Int) -> Bool {
  one < position < other or other < position < one
}

// Nothing beyond a fall reads higher than it by over a twentieth of the peak.
pub spec fn stays_down(peak: Peak, steps: [Step]) -> Bool {
  every fall in steps {
    every step in steps {
      if is_fall(fall, peak, steps) and lies_between(fall.position, peak.position, step.position) {
        20 * (height(step) - height(fall)) <= peak.mtf50
      }
    }
  }
}

// Two photographs between the falls are each no further from one fall than half their own distance
// apart.
pub spec fn has_close_falls(peak: Peak, steps: [Step]) -> Bool {
  every low in steps {
    every high in steps {
      if is_fall(low, peak, steps)
          and is_fall(high, peak, steps)
          and low.position < peak.position < high.position {
        any first in steps {
          any last in steps {
            are_close(low.position, first.position, last.position, high.position)
          }
        }
      }
    }
  }
}

pub spec fn are_close(low: Int, first: Int, last: Int, high: Int) -> Bool {
  low < first < last < high and 2 * max(first - low, high - last) <= last - first
}

pub spec fn is_in_order(steps: [Step]) -> Bool {
  every i in 0..steps.size {
    every j in 0..i { steps[j].position < steps[i].position }
  }
}

// One region is at each end of the tilt's diagonal, and both are in its direction.
pub spec fn spans(tilt: Tilt, top: Focus, bottom: Focus) -> Bool {
  top.place == tilt.top
    and bottom.place == tilt.bottom
    and top.direction == tilt.direction
    and bottom.direction == tilt.direction
}

pub spec fn is_true_tilt(tilt: Tilt, focuses: [Focus], max_tilt: Int) -> Bool {
  greatest = tilt.micrometers
    else return not tilt.is_over_limit and every top in focuses {
      every bottom in focuses { not spans(tilt, top, bottom) }
    }

  tilt.is_over_limit == (greatest > max_tilt or greatest < -max_tilt)
    and (any top in focuses {
      any bottom in focuses {
        spans(tilt, top, bottom) and bottom.position - top.position == greatest
      }
    })
    and every top in focuses {
      every bottom in focuses {
        if spans(tilt, top, bottom) { gives_way_to(bottom.position - top.position, greatest) }
      }
    }
}

// A negative difference has to be strictly the greater in size, so a tie goes to the positive one.
pub spec fn gives_way_to(difference: Int, greatest: Int) -> Bool {
  if greatest >= 0 {
    -greatest <= difference <= greatest
  } else {
    greatest <= difference < -greatest
  }
}

pub spec fn are_true_tilts(tilts: [Tilt], focuses: [Focus], max_tilt: Int) -> Bool {
  tilts.size == 4 and every at, tilt in tilts {
    (tilt.direction is :vertical) == (at < 2)
      and tilt.top == (if at % 2 == 0 { Place.top_left } else { :top_right })
      and are_opposite(tilt.top, tilt.bottom)
      and is_true_tilt(tilt, focuses, max_tilt)
  }
}

pub spec fn are_opposite(top: Place, bottom: Place) -> Bool {
  (top is :top_left and bottom is :bottom_right) or (top is :top_right and bottom is :bottom_left)
}

// No two edges of one direction, at opposite corners, focus further apart than the limit.
pub spec fn is_level(focuses: [Focus], max_tilt: Int) -> Bool {
  every top in focuses {
    every bottom in focuses {
      if are_opposite(top.place, bottom.place) and top.direction == bottom.direction {
        -max_tilt <= bottom.position - top.position <= max_tilt
      }
    }
  }
}

// How far a position is from the mean of the center's best focuses, times their count.
pub spec fn distance_from_center(position: Int, focuses: [Focus]) -> Int {
  centers = focuses.filter(focus => focus.place is :center)
  offset = position * centers.size - centers.sum(focus => focus.position)
  max(offset, -offset)
}

// No position is nearer to that mean, and no earlier one is as near.
pub spec fn is_nearest(at: Int, positions: [Position], focuses: [Focus]) -> Bool {
  0 <= at < positions.size and every other, position in positions {
    (least, distance) =
      (distance_from_center(positions[at], focuses), distance_from_center(position, focuses))
    least < distance or (least == distance and at <= other)
  }
}
