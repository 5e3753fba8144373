// Finds where one region is in focus, from its sharpness at each step of a run.

import ../measure/curve { Mtf50 }
import ../measure/patch { Direction }
import ../measure/rejection { Rejection }
import ./rules

export const max_position = 1_000_000

// Where the camera is along its travel, in micrometers.
pub type Position = Int where -max_position <= it <= max_position

pub data Sharpness { mtf50: Mtf50, direction: Direction }

pub type StepOutcome = rejected(Rejection) | measured(Sharpness)

// What one region read in one photograph.
pub data Step { position: Position, outcome: StepOutcome }

// A region's highest MTF50, at the lowest position on a tie, and its direction there.
pub data Peak { position: Position, mtf50: Mtf50, direction: Direction }

// Why a region has no best focus. It gets the first of these that applies. A fall is the first
// photograph on one side of the peak that reads 80% of it or less.
pub type NoFocus =
  // No photograph measured it.
  | never_measured
  // Going one way from the peak, a rejection comes before the fall.
  | interrupted
  // The run ends on that side before the fall.
  | needs_lower
  | needs_higher
  // Fewer than three photographs lie between the falls, or the step to a fall is over half the
  // distance from the first of those to the last.
  | too_coarse
  // A reading beyond a fall exceeds the fall's by over a twentieth of the peak, as after a shake.
  | unsteady

pub type BestFocus = missing(NoFocus) | found(Position)

const fall_percent = 80
const min_steps_between_falls = 3

// How far the readings may rise again beyond a fall, as a share of the peak.
const max_rise_percent = 5

// A position that isn't whole. It's kept exact, so that a best focus is rounded only once.
data Crossing { numerator: Int, denominator: Int }
  where 0 < denominator <= 2 * max_margin
    and -max_position * denominator <= numerator <= max_position * denominator

// A distance from the level of a fall, in hundredths of an MTF50's unit.
const max_margin = 100 * 10_000
type Margin = Int where 0 <= it <= max_margin

type Way = lower | higher

// A fall's index and reading, and where the line to its neighbor crosses 80% of the peak.
data Fall { at: Int, mtf50: Mtf50, crossing: Crossing }

// What's met first on the way from the peak.
type Side = falls(Fall) | interrupted | ends

// Here and below, the steps are in order of position.
pub fn peak_of(steps: [Step]) -> Peak? {
  claim rules.is_true_peak(result, steps)

  find_peak(steps).map(((_, peak)) => peak)
}

// A curve is flat at its top, so its two slopes give the focus more exactly than its peak does.
pub fn best_focus_of(steps: [Step]) -> BestFocus {
  claim rules.is_true_focus(result, steps)

  // A run that never passed through this region's focus doesn't give it one.
  claim if result is :found(_) and rules.is_in_order(steps) {
    peak_of(steps) is some(peak) and rules.falls_on_both_sides(peak, steps)
  }

  // Nor do readings that rise again beyond a fall, since one of them is wrong.
  claim if result is :found(_) and rules.is_in_order(steps) {
    peak_of(steps) is some(peak) and rules.stays_down(peak, steps)
  }

  // Nor does a step to a fall that's so wide that the crossing could be far from the straight
  // line's.
  claim if result is :found(_) and rules.is_in_order(steps) {
    peak_of(steps) is some(peak) and rules.has_close_falls(peak, steps)
  }

  (top, peak) = find_peak(steps) else return :missing(:never_measured)
  match (walk(steps, top, peak, :lower), walk(steps, top, peak, :higher)) {
    (:interrupted, _) | (_, :interrupted) => :missing(:interrupted)
    (:ends, _) => :missing(:needs_lower)
    (_, :ends) => :missing(:needs_higher)
    (:falls(low), :falls(high)) => if is_too_coarse(steps, low.at, high.at) {
      :missing(:too_coarse)
    } else if rises_again(steps[..low.at], low, peak)
        or rises_again(steps[high.at + 1..], high, peak) {
      :missing(:unsteady)
    } else {
      :found(midway(low.crossing, high.crossing))
    }
  }
}

// Takes the falls' indexes. Over a wide step, a straight line is far from the lens's own curve.
fn is_too_coarse(steps: [Step], low: Int, high: Int) -> Bool {
  proved require 0 <= low < high < steps.size

  if high - low - 1 < min_steps_between_falls { return true }
  (first, last) = (steps[low + 1].position, steps[high - 1].position)
  2 * max(first - steps[low].position, steps[high].position - last) > last - first
}

// A lens only gets softer beyond its fall. If it seems not to, the readings can't say which of them
// is wrong.
fn rises_again(beyond: [Step], fall: Fall, peak: Peak) -> Bool {
  beyond.any(step => {
    step.outcome is :measured(found)
      and 100 * (found.mtf50 - fall.mtf50) > max_rise_percent * peak.mtf50
  })
}

// Returns the peak with its index.
fn find_peak(steps: [Step]) -> (Int, Peak)? {
  claim if result is some((top, peak)) {
    rules.is_top(steps, top) and rules.is_read_at(peak, steps[top])
  } else {
    every step in steps { step.outcome is :rejected(_) }
  }

  var highest: (Int, Peak)? = none
  for at, step in steps {
    :measured(found) = step.outcome else continue
    if highest is some((_, so_far)) and so_far.mtf50 >= found.mtf50 { continue }
    highest = (at, Peak { position: step.position, mtf50: found.mtf50, direction: found.direction })
  }

  highest
}

fn walk(steps: [Step], top: Int, peak: Peak, way: Way) -> Side {
  proved require 0 <= top < steps.size and rules.is_read_at(peak, steps[top])

  spec stop = if way is :lower {
    rules.stop_below(steps, top)
  } else {
    rules.stop_above(steps, top)
  }

  spec back = if way is :lower { 1 } else { -1 }

  claim match result {
    :ends => stop == if way is :lower { -1 } else { steps.size }
    :interrupted => rules.is_rejected_at(steps, stop)
    :falls(fall) => fall.at == stop
      and 0 <= stop < steps.size
      and 0 <= stop + back < steps.size
      and rules.has_fallen(steps[stop], peak)
      and fall.mtf50 == rules.height(steps[stop])
      and exact(fall.crossing) == rules.line_between(steps[stop], steps[stop + back], peak.mtf50)
  }

  var neighbor = peak.position, above = margin(peak.mtf50, peak)
  for distance in 1..if way is :lower { top + 1 } else { steps.size - top } {
    spec last = top - back * (distance - 1)

    invariant 0 <= last < steps.size and neighbor == steps[last].position
    invariant above == 100 * rules.height(steps[last]) - 80 * peak.mtf50 and above > 0
    invariant every i in min(top, last)..=max(top, last) { rules.is_high(steps[i], peak.mtf50) }

    at = if way is :lower { top - distance } else { top + distance }
    :measured(found) = steps[at].outcome else return :interrupted
    left = margin(found.mtf50, peak)
    if left <= 0 {
      line = crossing(neighbor, above, steps[at].position, -left)
      return :falls(Fall { at, mtf50: found.mtf50, crossing: line })
    }

    (neighbor, above) = (steps[at].position, left)
  }

  :ends
}

// How far a reading is above the level of a fall, in hundredths.
fn margin(mtf50: Mtf50, peak: Peak) -> Int { 100 * mtf50 - fall_percent * peak.mtf50 }

// Where a straight line meets a level, from `above` it at the neighbor to `below` it at the fall.
fn crossing(neighbor: Position, above: Margin, fall: Position, below: Margin) -> Crossing {
  proved require above > 0

  Crossing { numerator: neighbor * below + fall * above, denominator: above + below }
}

// To the nearest micrometer, a half going lower.
fn midway(from: Crossing, to: Crossing) -> Position {
  claim rules.is_midway(result, exact(from), exact(to))

  denominator = from.denominator * to.denominator
  sum = from.numerator * to.denominator + to.numerator * from.denominator
  (sum - denominator).ceil_div(2 * denominator)
}

spec fn exact(crossing: Crossing) -> rules.Fraction {
  rules.Fraction { over: crossing.numerator, under: crossing.denominator }
}
