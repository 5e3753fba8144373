import ../measure/curve { Mtf50 }

// Takes the center's MTF50 and then the corners', in the order of Place.
fn frame_of(values: [Mtf50], direction: Direction = :vertical) -> List<Reading> {
  List.filled_by(values.size, at => Reading { place: Place.all[at], direction, mtf50: values[at] })
}

fn verdict_of(readings: [Reading], earlier: [Earlier] = []) -> Verdict {
  judge(readings, false, earlier, Limits {}).verdict
}

test "a sound lens passes, with its softness and lopsidedness reported" {
  judgement = judge(frame_of([3000, 2000, 1800, 1900, 1800]), false, [], Limits {})
  expect judgement.verdict == :passed and judgement.scores.size == 5
  expect judgement.softness == Worst { percent: 40, place: :top_right, direction: :vertical }
  expect judgement.lopsidedness == Worst { percent: 10, place: :top_right, direction: :vertical }
  expect judgement.loss is none
}

test "a lens is incomplete without a required region, a corner or any reading" {
  frame = frame_of([3000, 2000, 2000, 2000, 2000])
  expect judge(frame, true, [], Limits {}).verdict == :incomplete
  expect verdict_of(frame[..each(0..5)]) == :incomplete
  expect verdict_of(frame[1..]) == :incomplete
}

test "a fault fails a lens even if something wasn't measured" {
  expect judge(frame_of([3000, 1000]), true, [], Limits {}).verdict == :failed
}

test "an anamorphic lens passes, but not with a fault in its partly measured direction" {
  frame = frame_of([3600, 3000, 3000, 3000, 3000])
  expect verdict_of(frame + frame_of([1800, 1500, 1500], :horizontal)) == :passed
  expect verdict_of(frame + frame_of([1800, 1500, 1000], :horizontal)) == :failed
}

test "a knocked lens fails every retest, and passes once it's repaired" {
  sound = frame_of([3000, 2000, 2000, 2000, 2000])
  knocked = frame_of([3000, 2100, 1650, 2100, 1650])
  expect verdict_of(knocked) == :passed  // Only its past gives it away.

  var earlier = sound.map(reading => Earlier { reading, verdict: :passed })
  for _ in 0..10 {
    judgement = judge(knocked, false, earlier, Limits {})
    expect judgement.verdict == :failed
    expect judgement.loss == Worst { percent: 18, place: :top_right, direction: :vertical }
    earlier += judgement.scores.map(scored => Earlier { reading: scored.reading, verdict: :failed })
  }

  expect verdict_of(sound, earlier) == :passed
}

test "a direction is needed once its five places have passed, even on different visits" {
  upright = frame_of([3000, 2000, 2000, 2000, 2000])
  across = frame_of([3000, 2000, 2000, 2000, 2000], :horizontal)
  first = (upright + across[..3]).map(reading => Earlier { reading, verdict: :passed })
  expect verdict_of(upright, first) == :passed

  (verdict, expected) = each(
    (Verdict.passed, Verdict.incomplete),
    (Verdict.failed, Verdict.passed),
    (Verdict.incomplete, Verdict.passed),
  )
  both = first + (upright + across[3..]).map(reading => Earlier { reading, verdict })
  expect verdict_of(upright + across[..each(0..5)], both) == expected
  expect verdict_of(upright + across, both) == :passed
}
