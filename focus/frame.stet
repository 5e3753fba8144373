// Compares the best focuses across the frame, for its tilts and for the photograph to judge.

import ../judge/reading { Place }
import ../measure/patch { Direction }
import ./best { Position }
import ./rules

// The best focus of one region, with its direction at its peak.
pub data Focus { place: Place, direction: Direction, position: Position }

// In micrometers.
pub type MaxTilt = Int where 0 <= it <= 1_000_000

// How far apart the two ends of a diagonal focus, in one direction.
pub data Tilt {
  direction: Direction,
  top: Place,
  bottom: Place,
  // The bottom corner's best focus minus the top corner's, or none if either has none. With several
  // regions at a corner, it's the difference of greatest size, the positive one on a tie.
  micrometers: Int?,
  // Its size is over `max_tilt`, which fails the run.
  is_over_limit: Bool,
}

pub fn tilts_of(focuses: [Focus], max_tilt: MaxTilt) -> List<Tilt> {
  claim rules.are_true_tilts(result, focuses, max_tilt)
  claim result.any(tilt => tilt.is_over_limit) == not rules.is_level(focuses, max_tilt)

  [
    tilt(focuses, :vertical, :top_left, :bottom_right, max_tilt),
    tilt(focuses, :vertical, :top_right, :bottom_left, max_tilt),
    tilt(focuses, :horizontal, :top_left, :bottom_right, max_tilt),
    tilt(focuses, :horizontal, :top_right, :bottom_left, max_tilt),
  ]
}

// Returns the index of the position that's nearest the mean of the center's best focuses, the first
// on a tie. It's none if the center has no best focus.
pub fn nearest_to_center(positions: [Position], focuses: [Focus]) -> Int? {
  claim (result is none)
    == (positions.is_empty() or focuses.all(focus => focus.place is not :center))
  claim if result is some(at) { rules.is_nearest(at, positions, focuses) }

  centers = focuses.filter(focus => focus.place is :center)
  if centers.is_empty() { return none }

  // Each distance is multiplied by the count, so that the mean isn't rounded.
  total = centers.sum(focus => i128(focus.position))
  positions.find_min_by(position => (i128(position) * centers.size - total).abs())
}

fn tilt(
  focuses: [Focus],
  direction: Direction,
  top: Place,
  bottom: Place,
  max_tilt: MaxTilt,
) -> Tilt {
  claim result.direction == direction and result.top == top and result.bottom == bottom
  claim rules.is_true_tilt(result, focuses, max_tilt)

  micrometers =
    greatest_difference(focuses_at(focuses, top, direction), focuses_at(focuses, bottom, direction))
  is_over_limit = micrometers is some(difference) and difference.abs() > max_tilt
  Tilt { direction, top, bottom, micrometers, is_over_limit }
}

fn focuses_at(focuses: [Focus], place: Place, direction: Direction) -> List<Position> {
  focuses
    .filter(focus => focus.place == place and focus.direction == direction)
    .map(focus => focus.position)
}

fn greatest_difference(tops: [Position], bottoms: [Position]) -> Int? {
  highest = (try bottoms.max()) - (try tops.min())
  lowest = (try bottoms.min()) - (try tops.max())
  if highest >= -lowest { highest } else { lowest }
}
