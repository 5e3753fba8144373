import ./reading { Place }

fn at(place: Place, mtf50: Mtf50) -> Reading { Reading { place, direction: :vertical, mtf50 } }

fn faults_of(reading: Reading, others: [Reading], earlier: [Earlier] = []) -> List<Fault> {
  score(reading, others.list() + [reading], earlier, Limits {}).faults
}

fn passed(reading: Reading) -> Earlier { Earlier { reading, verdict: :passed } }

test "a corner is compared with the center, the sharpest other corner and its best pass" {
  corner = at(:top_left, 1500)
  frame = [at(:center, 3000), corner, at(:top_right, 1600), at(:bottom_left, 2000)]
  earlier = [1600, 1700, 1550].map(mtf50 => passed(at(:top_left, mtf50)))
  expect score(corner, frame, earlier, Limits {})
    == Score { reading: corner, softness: 50, lopsidedness: 25, loss: 12, faults: [] }
}

test "a reading that's the sharpest falls short by nothing, and the center isn't a corner" {
  (center, corner) = (at(:center, 2000), at(:top_left, 2100))
  frame = [center, corner, at(:top_right, 2000)]
  expect score(corner, frame, [], Limits {})
    == Score { reading: corner, softness: 0, lopsidedness: 0, loss: none, faults: [] }
  expect score(center, frame, [], Limits {})
    == Score { reading: center, softness: none, lopsidedness: none, loss: none, faults: [] }
}

test "each limit allows a tie, and not the least step beyond it" {
  expect faults_of(at(:center, 1500), []) == []
  expect faults_of(at(:center, 1499), []) == [:soft_center]
  expect faults_of(at(:top_left, 1000), [at(:center, 2000)]) == []
  expect faults_of(at(:top_left, 999), [at(:center, 2000)]) == [:soft_corner]
  expect faults_of(at(:top_left, 1500), [at(:top_right, 2000)]) == []
  expect faults_of(at(:top_left, 1499), [at(:top_right, 2000)]) == [:lopsided]
  expect faults_of(at(:center, 1700), [], [passed(at(:center, 2000))]) == []
  expect faults_of(at(:center, 1699), [], [passed(at(:center, 2000))]) == [:softer_than_before]
}

test "other directions, other places' pasts and visits that didn't pass set no standard" {
  across = Place.all.map(place => Reading { place, direction: :horizontal, mtf50: 5000 })
  earlier = across.map(passed) + [
    passed(at(:top_right, 5000)),
    Earlier { reading: at(:top_left, 5000), verdict: each(:failed, :incomplete) },
  ]
  expect faults_of(at(:top_left, 1000), across, earlier) == []
}

test "a lens can't decline in small steps that each pass" {
  earlier = [3000, 2800, 2600, 2600, 2600].map(mtf50 => passed(at(:center, mtf50)))
  expect faults_of(at(:center, 2500), [], earlier) == [:softer_than_before]
}
