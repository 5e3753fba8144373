// Finds where one region is in focus, from its sharpness at each step of a run.

import ../measure/curve { Mtf50 }
import ../measure/patch { Direction }
import ../measure/rejection { Rejection }

export const max_position = 1_000_000

// Where the camera is along its travel, in micrometers.
pub type Position = Int where -max_position <= it <= max_position

pub data Sharpness { mtf50: Mtf50, direction: Direction }

pub type StepOutcome = rejected(Rejection) | measured(Sharpness)

// What one region read in one photograph.
pub data Step { position: Position, outcome: StepOutcome }

// A region's highest MTF50, at the lowest position on a tie, and its direction there.
pub data Peak { position: Position, mtf50: Mtf50, direction: Direction }

// Why a region has no best focus. It gets the first of these that applies. A fall is the first
// photograph on one side of the peak that reads 80% of it or less.
pub type NoFocus =
  // No photograph measured it.
  | never_measured
  // Going one way from the peak, a rejection comes before the fall.
  | interrupted
  // The run ends on that side before the fall.
  | needs_lower
  | needs_higher
  // Fewer than three photographs lie between the falls.
  | too_coarse

pub type BestFocus = missing(NoFocus) | found(Position)

const fall_percent = 80
const min_steps_between_falls = 3

// A position that isn't whole. It's kept exact, so that a best focus is rounded only once.
data Crossing { numerator: Int, denominator: Int }

type Way = lower | higher

// What's met first on the way from the peak. A fall has its index and its crossing.
type Side = falls(Int, Crossing) | interrupted | ends

// Here and below, the steps are in order of position.
pub fn peak_of(steps: [Step]) -> Peak? { find_peak(steps).map(((_, peak)) => peak) }

// A curve is flat at its top, so its two slopes give the focus more exactly than its peak does.
pub fn best_focus_of(steps: [Step]) -> BestFocus {
  (top, peak) = find_peak(steps) else return :missing(:never_measured)
  match (walk(steps, top, peak, :lower), walk(steps, top, peak, :higher)) {
    (:interrupted, _) | (_, :interrupted) => :missing(:interrupted)
    (:ends, _) => :missing(:needs_lower)
    (_, :ends) => :missing(:needs_higher)
    (:falls(low, from), :falls(high, to)) => if high - low - 1 < min_steps_between_falls {
      :missing(:too_coarse)
    } else {
      :found(midway(from, to))
    }
  }
}

// Returns the peak with its index.
fn find_peak(steps: [Step]) -> (Int, Peak)? {
  var highest: (Int, Peak)? = none
  for at, step in steps {
    :measured(found) = step.outcome else continue
    if highest is some((_, so_far)) and so_far.mtf50 >= found.mtf50 { continue }
    highest = (at, Peak { position: step.position, mtf50: found.mtf50, direction: found.direction })
  }

  highest
}

fn walk(steps: [Step], top: Int, peak: Peak, way: Way) -> Side {
  var neighbor = peak.position, above = margin(peak.mtf50, peak)
  for distance in 1..if way is :lower { top + 1 } else { steps.size - top } {
    at = if way is :lower { top - distance } else { top + distance }
    :measured(found) = steps[at].outcome else return :interrupted
    left = margin(found.mtf50, peak)
    if left <= 0 {
      return :falls(at, crossing(neighbor, above, steps[at].position, -left))
    }

    (neighbor, above) = (steps[at].position, left)
  }

  :ends
}

// How far a reading is above the level of a fall, in hundredths.
fn margin(mtf50: Mtf50, peak: Peak) -> Int { 100 * mtf50 - fall_percent * peak.mtf50 }

// Where a straight line meets a level, from `above` it at the neighbor to `below` it at the fall.
fn crossing(neighbor: Position, above: Int, fall: Position, below: Int) -> Crossing {
  Crossing { numerator: neighbor * below + fall * above, denominator: above + below }
}

// To the nearest micrometer, a half going lower.
fn midway(from: Crossing, to: Crossing) -> Position {
  denominator = from.denominator * to.denominator
  sum = from.numerator * to.denominator + to.numerator * from.denominator
  (sum - denominator).ceil_div(2 * denominator)
}
