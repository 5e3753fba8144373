// Claims that compare two calls.

import ./focus/frame { MaxTilt }
import ./judge/rules { has_passed_everywhere }
import ./judge/score { Earlier, Limits }
import ./measure/patch { Direction }
import ./measure/photo { Photo }
import ./sharpness { Exposure, Region, Run, inspect, is_better_or_same, records_of }

// Whatever is added to a lens's history, in any order, a photograph that didn't pass still doesn't.
pub proof fn retesting_never_helps(
  photo: Photo,
  regions: [Region],
  history: [Earlier],
  longer: [Earlier],
  limits: Limits,
) {
  require photo.is_sound(), every past in history { longer.has(past) }
  claim if inspect(photo, regions, longer, limits).judgement.verdict is :passed {
    inspect(photo, regions, history, limits).judgement.verdict is :passed
  }

  prove every direction in Direction.all {
    if has_passed_everywhere(history, direction) { has_passed_everywhere(longer, direction) }
  }
}

// Visits that failed or were incomplete change no verdict, whatever they read and however many
// there are. So a knocked lens sets no standard, and doesn't keep the repaired lens from passing.
pub proof fn only_passes_set_a_standard(
  photo: Photo,
  regions: [Region],
  history: [Earlier],
  longer: [Earlier],
  limits: Limits,
) {
  require photo.is_sound(), every past in history { longer.has(past) }
  require every past in longer { history.has(past) or past.verdict is not :passed }
  claim inspect(photo, regions, longer, limits).judgement.verdict
    == inspect(photo, regions, history, limits).judgement.verdict

  prove every direction in Direction.all {
    has_passed_everywhere(history, direction) == has_passed_everywhere(longer, direction)
  }
}

// A photograph as the bench hands it over.
pub data Shot { position: Int, photo: Photo }

// Starts a run, and hands it these photographs in turn. It fails if one is refused.
pub fn run_of(
  shots: [Shot],
  regions: [Region],
  history: [Earlier],
  limits: Limits,
  max_tilt: MaxTilt,
) -> Run {
  claim if succeeds {
    result.regions == regions
      and result.earlier == history
      and result.limits == limits
      and result.max_tilt == max_tilt
      and holds_just(result.exposures, shots, regions)
  }

  // It keeps the last one at each position.
  claim if succeeds {
    every at, shot in shots {
      -1_000_000 <= shot.position <= 1_000_000
        and if is_last_there(shots, at) {
          any exposure in result.exposures { comes_from(exposure, shot, regions) }
        }
    }
  }

  // Sound photographs at different positions are all accepted.
  claim if every at, shot in shots {
    -1_000_000 <= shot.position <= 1_000_000 and shot.photo.is_sound() and is_last_there(shots, at)
  } {
    succeeds
  }

  var run = Run(regions, history, limits, max_tilt)
  for at, shot in shots {
    invariant every exposure in run.exposures {
      any before in 0..at {
        comes_from(exposure, shots[before], regions)
          and every later in before + 1..at { shots[later].position != exposure.position }
      }
    }

    run.add(shot.position, shot.photo)
  }

  run
}

// Each is from one of the shots, and each shot is there unless a better one has replaced it.
pub spec fn holds_just(exposures: [Exposure], shots: [Shot], regions: [Region]) -> Bool {
  (every exposure in exposures {
    any shot in shots { comes_from(exposure, shot, regions) }
  })
    and every shot in shots {
      shot.photo.is_sound() and any exposure in exposures {
        exposure.position == shot.position
          and is_better_or_same(exposure.records, records_of(shot.photo, regions))
      }
    }
}

pub spec fn comes_from(exposure: Exposure, shot: Shot, regions: [Region]) -> Bool {
  exposure.position == shot.position
    and shot.photo.is_sound()
    and identical(exposure.records, records_of(shot.photo, regions))
}

// No later shot has this one's position.
pub spec fn is_last_there(shots: [Shot], at: Int) -> Bool {
  0 <= at < shots.size
    and every later in at + 1..shots.size { shots[later].position != shots[at].position }
}

// However many retakes a run accepted, and whenever they came, its report is just that of a run
// that was handed only the last photograph at each position.
pub proof fn retakes_are_as_if_first(
  shots: [Shot],
  last_ones: [Shot],
  regions: [Region],
  history: [Earlier],
  limits: Limits,
  max_tilt: MaxTilt,
) {
  require every at in 0..last_ones.size { is_last_there(last_ones, at) }
  require every last in last_ones {
    any at, shot in shots { is_last_there(shots, at) and identical(shot, last) }
  }

  require every shot in shots {
    any last in last_ones { last.position == shot.position }
  }

  claim if run_of(shots, regions, history, limits, max_tilt) returns retaken {
    run_of(last_ones, regions, history, limits, max_tilt) returns direct
      and identical(retaken.report(), direct.report())
  }

  if run_of(shots, regions, history, limits, max_tilt) returns retaken
      and run_of(last_ones, regions, history, limits, max_tilt) returns direct {
    same_members_sorted(retaken.exposures, direct.exposures, (a, b) => a.position < b.position)
  }
}

// The order in which the photographs are handed over changes nothing in the report.
pub proof fn order_changes_nothing(
  shots: [Shot],
  shuffled: [Shot],
  regions: [Region],
  history: [Earlier],
  limits: Limits,
  max_tilt: MaxTilt,
) {
  require is_permutation(shots, shuffled)
  claim if run_of(shots, regions, history, limits, max_tilt) returns one
      and run_of(shuffled, regions, history, limits, max_tilt) returns other {
    identical(one.report(), other.report())
  }

  if run_of(shots, regions, history, limits, max_tilt) returns one
      and run_of(shuffled, regions, history, limits, max_tilt) returns other {
    same_members_sorted(one.exposures, other.exposures, (a, b) => a.position < b.position)
  }
}

// The judged photograph's report is just what inspecting it alone would give.
pub proof fn judges_as_if_alone(
  shots: [Shot],
  regions: [Region],
  history: [Earlier],
  limits: Limits,
  max_tilt: MaxTilt,
) {
  claim if run_of(shots, regions, history, limits, max_tilt) returns run
      and run.report().judged is some(judged) {
    any shot in shots {
      shot.position == judged.position
        and shot.photo.is_sound()
        and identical(judged.report, inspect(shot.photo, regions, history, limits))
    }
  }
}

// Whatever is added to a lens's history, a run that didn't pass still doesn't.
pub proof fn history_never_helps_a_run(
  shots: [Shot],
  regions: [Region],
  history: [Earlier],
  longer: [Earlier],
  limits: Limits,
  max_tilt: MaxTilt,
) {
  require every past in history { longer.has(past) }
  claim if run_of(shots, regions, history, limits, max_tilt) returns one
      and run_of(shots, regions, longer, limits, max_tilt) returns other
      and other.report().verdict is :passed {
    one.report().verdict is :passed
  }

  history_reaches_only_the_judged(shots, regions, history, longer, limits, max_tilt)
  prove every shot in shots {
    if shot.photo.is_sound()
        and inspect(shot.photo, regions, longer, limits).judgement.verdict is :passed {
      inspect(shot.photo, regions, history, limits).judgement.verdict is :passed
    }
  } by {
    retesting_never_helps(shot.photo, regions, history, longer, limits)
  }
}

// Visits that failed or were incomplete change no run's verdict.
pub proof fn only_passes_set_a_runs_standard(
  shots: [Shot],
  regions: [Region],
  history: [Earlier],
  longer: [Earlier],
  limits: Limits,
  max_tilt: MaxTilt,
) {
  require every past in history { longer.has(past) }
  require every past in longer { history.has(past) or past.verdict is not :passed }
  claim if run_of(shots, regions, history, limits, max_tilt) returns one
      and run_of(shots, regions, longer, limits, max_tilt) returns other {
    one.report().verdict == other.report().verdict
  }

  history_reaches_only_the_judged(shots, regions, history, longer, limits, max_tilt)
  prove every shot in shots {
    if shot.photo.is_sound() {
      inspect(shot.photo, regions, longer, limits).judgement.verdict
        == inspect(shot.photo, regions, history, limits).judgement.verdict
    }
  } by {
    only_passes_set_a_standard(shot.photo, regions, history, longer, limits)
  }
}

// With another history, a run has the same verdict unless its judged photograph's changes.
proof fn history_reaches_only_the_judged(
  shots: [Shot],
  regions: [Region],
  history: [Earlier],
  longer: [Earlier],
  limits: Limits,
  max_tilt: MaxTilt,
) {
  claim if run_of(shots, regions, history, limits, max_tilt) returns one
      and run_of(shots, regions, longer, limits, max_tilt) returns other
      and one.report().verdict != other.report().verdict {
    any shot in shots {
      shot.photo.is_sound()
        and inspect(shot.photo, regions, history, limits).judgement.verdict
          != inspect(shot.photo, regions, longer, limits).judgement.verdict
        and (if other.report().verdict is :passed {
          inspect(shot.photo, regions, longer, limits).judgement.verdict is :passed
        })
    }
  }

  if run_of(shots, regions, history, limits, max_tilt) returns one
      and run_of(shots, regions, longer, limits, max_tilt) returns other {
    same_members_sorted(one.exposures, other.exposures, (a, b) => a.position < b.position)
    spec ours = one.report().records
    spec theirs = other.report().records
    prove every at in 0..regions.size { ours[at].steps == theirs[at].steps }
    prove ours == theirs
    if one.report().judged is some(a) and other.report().judged is some(b) {
      prove a.position == b.position
      prove any shot in shots {
        shot.photo.is_sound()
          and identical(a.report, inspect(shot.photo, regions, history, limits))
          and identical(b.report, inspect(shot.photo, regions, longer, limits))
      }
    }
  }
}
