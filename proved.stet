// Claims that compare two calls.

import ./judge/rules { has_passed_everywhere }
import ./judge/score { Earlier, Limits }
import ./measure/patch { Direction }
import ./measure/photo { Photo }
import ./sharpness { Region, inspect }

// Whatever is added to a lens's history, in any order, a photograph that didn't pass still doesn't.
pub proof fn retesting_never_helps(
  photo: Photo,
  regions: [Region],
  history: [Earlier],
  longer: [Earlier],
  limits: Limits,
) {
  require photo.is_sound(), every past in history { longer.has(past) }
  claim if inspect(photo, regions, longer, limits).judgement.verdict is :passed {
    inspect(photo, regions, history, limits).judgement.verdict is :passed
  }

  prove every direction in Direction.all {
    if has_passed_everywhere(history, direction) { has_passed_everywhere(longer, direction) }
  }
}

// Visits that failed or were incomplete change no verdict, whatever they read and however many
// there are. So a knocked lens sets no standard, and doesn't keep the repaired lens from passing.
pub proof fn only_passes_set_a_standard(
  photo: Photo,
  regions: [Region],
  history: [Earlier],
  longer: [Earlier],
  limits: Limits,
) {
  require photo.is_sound(), every past in history { longer.has(past) }
  require every past in longer { history.has(past) or past.verdict is not :passed }
  claim inspect(photo, regions, longer, limits).judgement.verdict
    == inspect(photo, regions, history, limits).judgement.verdict

  prove every direction in Direction.all {
    has_passed_everywhere(history, direction) == has_passed_everywhere(longer, direction)
  }
}
