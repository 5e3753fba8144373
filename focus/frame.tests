fn at(place: Place, positions: [Position], direction: Direction = :vertical) -> List<Focus> {
  positions.map(position => Focus { place, direction, position })
}

fn tilt_between(tops: [Position], bottoms: [Position]) -> Int? {
  tilts_of(at(:top_left, tops) + at(:bottom_right, bottoms), 20)[0].micrometers
}

test tilt_between {
  [-40], [40]               => 80
  [40], [-40]               => -80
  [0], []                   => none
  [], [0]                   => none
  [0], [0, -30]             => -30
  [0], [-30, 30]            => 30
  [30, -30], [0]            => 30
  [-5, 10], [0, 3, -2]      => -12
  [1_000_000], [-1_000_000] => -2_000_000
}

test "each direction and diagonal has its own tilt, which is marked only beyond the limit" {
  vertical =
    at(:top_left, [1]) + at(:bottom_right, [21]) + at(:top_right, [9]) + at(:bottom_left, [-12])
  horizontal = at(:top_right, [5], :horizontal) + at(:bottom_left, [-15], :horizontal)
  tilts =
    tilts_of(vertical + horizontal + at(:top_left, [500], :horizontal) + at(:center, [900]), 20)
  expect tilts.map(tilt => tilt.direction) == [:vertical, :vertical, :horizontal, :horizontal]
  expect tilts.map(tilt => tilt.top) == [:top_left, :top_right, :top_left, :top_right]
  expect tilts.map(tilt => tilt.bottom)
    == [:bottom_right, :bottom_left, :bottom_right, :bottom_left]
  expect tilts.map(tilt => tilt.micrometers) == [20, -21, none, -20]
  expect tilts.map(tilt => tilt.is_over_limit) == [false, true, false, false]
}

fn nearest_of(centers: [Position]) -> Int? {
  nearest_to_center([-10, 0, 10, 30], at(:center, centers) + at(:top_left, [30]))
}

test nearest_of {
  []           => none
  [4]          => 1
  [5]          => 1
  [-5]         => 0
  [5, 5, 6]    => 2
  [-5, -5, -4] => 1
  [-1_000_000] => 0
  [1_000_000]  => 3
}

test "the center's mean takes both directions together, with each region counted once" {
  focuses = at(:center, [0, 0]) + at(:center, [30], :horizontal)
  expect nearest_to_center([0, 10, 15, 30], focuses) == 1
}
