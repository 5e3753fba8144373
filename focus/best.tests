// A reading of 0 stands for a rejection.
fn step_of(position: Position, mtf50: Int, direction: Direction = :vertical) -> Step {
  if mtf50 == 0 { return Step { position, outcome: :rejected(:clipped) } }
  Step { position, outcome: :measured(Sharpness { mtf50, direction }) }
}

fn steps_of(readings: [Int], first: Int = -40, gap: Int = 20) -> List<Step> {
  List.filled_by(readings.size, at => step_of(first + gap * at, readings[at]))
}

fn focus_of(readings: [Int]) -> BestFocus { best_focus_of(steps_of(readings)) }

test focus_of {
  [1400, 1800, 2000, 1900, 1500]             => :found(2)
  [1500, 1900, 2000, 1800, 1400]             => :found(-3)
  [1600, 1800, 2000, 1900, 1600]             => :found(0)
  [1600, 1800, 2000, 1900, 1601]             => :missing(:needs_higher)
  [1601, 1800, 2000, 1900, 1600]             => :missing(:needs_lower)
  [1400, 1600, 2000, 1900, 1500]             => :missing(:too_coarse)
  []                                         => :missing(:never_measured)
  [0, 0]                                     => :missing(:never_measured)
  [2000]                                     => :missing(:needs_lower)
  [1400, 0, 1800, 2000, 1900, 1500]          => :missing(:interrupted)
  [2000, 1900, 0]                            => :missing(:interrupted)
  [1400, 2000]                               => :missing(:needs_higher)
  [0, 1400, 1800, 2000, 1900, 1500, 0]       => :found(22)
  [1400, 1800, 2000, 1900, 1500, 2000, 0]    => :missing(:unsteady)
  [1400, 1800, 2000, 1900, 1500, 0, 1600]    => :found(2)
  [1400, 1800, 2000, 1900, 1500, 0, 1601]    => :missing(:unsteady)
  [1400, 1800, 2000, 1900, 1500, 900, 1600]  => :found(2)
  [1400, 1800, 2000, 1900, 1500, 1560, 1620] => :missing(:unsteady)
  [1500, 1400, 1800, 2000, 1900, 1500]       => :found(22)
  [1501, 1400, 1800, 2000, 1900, 1500]       => :missing(:unsteady)
  [1501, 1400, 1800, 2000, 1900]             => :missing(:needs_higher)
  [1501, 1400, 2000, 1900, 1500]             => :missing(:too_coarse)
}

fn focus_at(positions: [Int], readings: [Int]) -> BestFocus {
  best_focus_of(List.filled_by(positions.size, at => step_of(positions[at], readings[at])))
}

test focus_at {
  [-40, -20, 0, 20, 40], [1400, 1800, 2000, 1900, 1500]            => :found(2)
  [-40, -20, 0, 20, 41], [1400, 1800, 2000, 1900, 1500]            => :missing(:too_coarse)
  [-41, -20, 0, 20, 40], [1400, 1800, 2000, 1900, 1500]            => :missing(:too_coarse)
  [-40, -20, 0, 21, 42], [1400, 1800, 2000, 1900, 1500]            => :missing(:too_coarse)
  [-40, -20, 0, 20, 41, 60], [1400, 1800, 2000, 1900, 1500, 1700]  => :missing(:too_coarse)
  [-40, -20, 19, 20, 40, 900], [1400, 1800, 2000, 1900, 1500, 100] => :found(2)
}

test "the peak is at the lowest position on a tie, and has its direction there" {
  steps = [step_of(-5, 0), step_of(0, 1999), step_of(5, 2000, :horizontal), step_of(9, 2000)]
  expect peak_of(steps) == Peak { position: 5, mtf50: 2000, direction: :horizontal }
  expect peak_of(steps[..1]) is none
}

test "the longest run and the steepest falls don't overflow" {
  expect best_focus_of(steps_of([1, 10_000, 10_000, 10_000, 1], -1_000_000, 500_000)) == :found(0)
  expect best_focus_of(steps_of([1, 10_000, 10_000, 10_000, 1], 999_996, 1)) == :found(999_998)
  expect best_focus_of(steps_of([1, 10_000, 10_000, 10_000, 1], -1_000_000, 1)) == :found(-999_998)
}

// The ticket's words, in floating point.
fn plain_focus(positions: [Int], readings: [Int]) -> BestFocus {
  peak = readings.max() else 0
  if peak == 0 { return :missing(:never_measured) }
  top = readings.find(peak) else panic("the peak is one of the readings")
  low = readings[..top].find_last_where(mtf50 => 5 * mtf50 <= 4 * peak)
  high = readings[top..].find_where(mtf50 => 5 * mtf50 <= 4 * peak).map(at => top + at)
  if readings[low else top] == 0 or readings[high else top] == 0 { return :missing(:interrupted) }
  lower = low else return :missing(:needs_lower)
  higher = high else return :missing(:needs_higher)
  if readings[lower + 1..higher].size < 3 { return :missing(:too_coarse) }
  half = F64(positions[higher - 1] - positions[lower + 1]) / 2.0
  if [lower + 1, higher].any(at => F64(positions[at] - positions[at - 1]) > half) {
    return :missing(:too_coarse)
  }

  for (fall, beyond) in [(lower, readings[..lower]), (higher, readings[higher + 1..])] {
    if F64((beyond.max() else 0) - readings[fall]) > F64(peak) / 20.0 { return :missing(:unsteady) }
  }

  crossings = [(lower, lower + 1), (higher, higher - 1)].map(((fall, neighbor)) => {
    share = (0.8 * F64(peak) - F64(readings[fall])) / F64(readings[neighbor] - readings[fall])
    F64(positions[fall]) + share * F64(positions[neighbor] - positions[fall])
  })

  // The last term keeps a rounding error from tipping an exact half upward.
  middle = (crossings[0] + crossings[1]) / 2.0
  :found((middle - 0.5 - 1e-9).ceil().to_int() else panic("it's between two positions"))
}

test "every short run agrees with a plain version" {
  positions = each([-47, -31, -30, -8, 2, 39], [-47, -35, -30, -8, 2, 13])
  levels = [0, 1300, 1600, 1601, 1900, 2000]
  size = each(0..=6)
  for code in 0..levels.size.pow(size) {
    readings = List.filled_by(size, at => levels[code / levels.size.pow(at) % levels.size])
    steps = List.filled_by(size, at => step_of(positions[at], readings[at]))
    expect best_focus_of(steps) == plain_focus(positions, readings)
  }
}

type High = Int where 8_001 <= it <= 10_000
type Low = Int where 1 <= it <= 6_400

test "any hump at any spacing agrees with a plain version" (
  lows: [Low; 2],
  highs: [High; 4],
  gaps: [u8; 6],
) {
  readings = [lows[0], highs[0], highs[1], highs[2], highs[3], lows[1]].map(mtf50 => Int(mtf50))
  positions = List.filled_by(6, at => gaps[..=at].sum(gap => Int(gap) + 1) - 400)
  steps = List.filled_by(6, at => step_of(positions[at], readings[at]))
  expect best_focus_of(steps) == plain_focus(positions, readings)

  // With each fall close enough, it has a best focus.
  most = (positions[4] - positions[1]) / 2
  close = [max(positions[0], positions[1] - most)]
    + positions[1..5]
    + [min(positions[5], positions[4] + most)]
  expect focus_at(close, readings) is :found(_)
  expect focus_at(close, readings) == plain_focus(close, readings)
}
