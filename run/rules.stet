// What the claims on a run mean. Only claims and proofs use this.

part of sharpness

spec fn allows_retake(spoiled: [Record], retake: [Record]) -> Bool {
  not are_all_measured(spoiled) and is_better_or_same(retake, spoiled)
}

pub spec fn is_better_or_same(records: [Record], others: [Record]) -> Bool {
  records.count(record => record.outcome is :rejected(_))
      < others.count(record => record.outcome is :rejected(_))
    or identical(records, others)
}

spec fn are_all_measured(records: [Record]) -> Bool {
  every record in records { record.outcome is :measured(_) }
}

spec fn Run.is_true_record(self, record: FocusRecord, at: Int) -> Bool {
  0 <= at < @regions.size
    and record.region == @regions[at]
    and record.steps.size == @exposures.size
    and (every number, step in record.steps { @exposures[number].gives(step, at) })
    and record.peak == peak_of(record.steps)
    and record.best_focus == best_focus_of(record.steps)
    and focus_rules.is_true_peak(record.peak, record.steps)
    and focus_rules.is_true_focus(record.best_focus, record.steps)
}

spec fn Exposure.gives(self, step: Step, at: Int) -> Bool {
  0 <= at < @records.size and step.position == @position and match @records[at].outcome {
    :rejected(reason) => step.outcome is :rejected(given) and given == reason
    :measured(edge) => step.outcome is :measured(found)
      and found.mtf50 == edge.mtf50
      and found.direction == edge.direction
  }
}

spec fn FocusRecord.has_sound_falls(self) -> Bool {
  @peak is some(peak)
    and focus_rules.falls_on_both_sides(peak, @steps)
    and focus_rules.stays_down(peak, @steps)
    and focus_rules.has_close_falls(peak, @steps)
}

spec fn RunReport.focuses(self) -> [Focus] { @records.filter_map(focus_of) }

spec fn Run.is_truly_judged(self, judged: Judged?, focuses: [Focus]) -> Bool {
  chosen = judged else return every focus in focuses { focus.place is not :center }
  (any focus in focuses { focus.place is :center }) and any at, exposure in @exposures {
    focus_rules.is_nearest(at, @exposures.map(each => each.position), focuses)
      and chosen.position == exposure.position
      and identical(chosen.report, report_on(exposure.records, @earlier, @limits))
  }
}

// Each region that any photograph measured has a best focus. If the judged photograph, whose
// records are `alone`, measured it, then that's in the same direction.
spec fn are_all_focused(alone: [Record], records: [FocusRecord]) -> Bool {
  alone.size == records.size and every at, record in records {
    if record.best_focus is not :missing(:never_measured) {
      record.best_focus is :found(_)
        and if alone[at].outcome is :measured(edge) { record.peak?.direction == edge.direction }
    }
  }
}

spec fn is_history_of(history: [Earlier], judged: Judged?, verdict: Verdict) -> Bool {
  chosen = judged else return history.is_empty()
  scores = chosen.report.judgement.scores
  history.size == scores.size and every at, past in history {
    past.reading == scores[at].reading and past.verdict == verdict
  }
}

// If the five places were measured in one direction and have best focuses in it, it has both tilts.
proof fn has_both_tilts(alone: [Record], records: [FocusRecord], tilts: [Tilt], max_tilt: Int) {
  spec focuses = records.filter_map(focus_of)

  require are_all_focused(alone, records), focus_rules.are_true_tilts(tilts, focuses, max_tilt)
  require every at, record in records { record.region == alone[at].region }
  require every at, record in records {
    if alone[at].outcome is :measured(_) { record.best_focus is not :missing(:never_measured) }
  }

  claim every direction in Direction.all {
    if every place in Place.all {
      any record in alone { record.measures(place, direction) }
    } {
      every tilt in tilts {
        if tilt.direction == direction { tilt.micrometers is not none }
      }
    }
  }
}
