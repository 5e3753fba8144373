// Reports on a run: its best focuses, its tilts, the judged photograph and the verdict.

part of sharpness

pub data FocusRecord {
  region: Region,
  // One for each photograph, lowest position first.
  steps: List<Step>,
  // It's none if no photograph measured the region.
  peak: Peak?,
  // Midway between the positions, on each side of the peak, at which the MTF50 crosses 80% of it.
  best_focus: BestFocus,
}

// The photograph that's nearest the mean of the center's best focuses, the lower on a tie. Its
// report is all that it would give alone, so the verdict in there isn't the run's.
pub data Judged { position: Position, report: Report }

pub data RunReport {
  // A run fails if the judged photograph fails or a tilt is over the limit. Otherwise it passes if
  // that photograph passes, each region that any photograph measured has a best focus, and those
  // measured in that one have it in the same direction.
  verdict: Verdict,
  // One for each region, in the order that they were supplied.
  records: List<FocusRecord>,
  // There are always four: vertical and then horizontal, each from top left and then from top
  // right.
  tilts: List<Tilt>,
  // It's none if no center region has a best focus.
  judged: Judged?,
  // What to add to the lens's history: the judged photograph's readings, under the run's verdict.
  for_history: List<Earlier>,
}

// Reports on the photographs so far. More can be added afterward.
export fn Run.report(self) -> RunReport {
  claim never panics
  claim terminates

  // Each region has exactly one record, in order, with its true steps, peak and best focus.
  claim result.records.size == @regions.size
  claim every at, record in result.records { @is_true_record(record, at) }

  // A region has a best focus only if it was seen to fall on both sides of its peak. None comes
  // from readings that rise again beyond a fall, or from too wide a step to one.
  claim every record in result.records {
    if record.best_focus is :found(_) { record.has_sound_falls() }
  }

  claim focus_rules.are_true_tilts(result.tilts, result.focuses(), @max_tilt)
  claim @is_truly_judged(result.judged, result.focuses())

  // It fails just when the judged photograph does or there's a tilt, and passes whenever nothing is
  // wrong.
  claim (result.verdict is :failed)
    == (not focus_rules.is_level(result.focuses(), @max_tilt)
      or (result.judged is some(judged) and judged.report.judgement.verdict is :failed))
  claim (result.verdict is :passed)
    == (focus_rules.is_level(result.focuses(), @max_tilt)
      and result.judged is some(judged)
      and judged.report.judgement.verdict is :passed
      and are_all_focused(judged.report.records, result.records))

  // A run never passes while a region that any of its photographs measured has no best focus.
  claim if result.verdict is :passed {
    every exposure in @exposures {
      every at, record in result.records {
        if exposure.records[at].outcome is :measured(_) { record.best_focus is :found(_) }
      }
    }
  }

  // Nor for lack of a tilt to compare with the limit: both diagonals have one in some direction.
  claim if result.verdict is :passed {
    any direction in Direction.all {
      every tilt in result.tilts {
        if tilt.direction == direction { tilt.micrometers is not none }
      }
    }
  }

  // The history gets the judged photograph's readings, and as a pass only if the run passed.
  claim is_history_of(result.for_history, result.judged, result.verdict)

  records = List.filled_by(@regions.size, at => @focus_record(at))
  focuses = records.filter_map(focus_of)
  tilts = tilts_of(focuses, @max_tilt)
  judged = @judged(focuses)
  verdict = verdict_on(judged, records, tilts)
  if verdict is :passed and judged is some(chosen) {
    proof has_both_tilts(chosen.report.records, records, tilts, @max_tilt)
  }

  RunReport { verdict, for_history: history_from(judged, verdict), records, tilts, judged }
}

fn Run.focus_record(self, at: Int) -> FocusRecord {
  proved require 0 <= at < @regions.size

  claim @is_true_record(result, at)
  claim if result.best_focus is :found(_) { result.has_sound_falls() }

  steps = @exposures.map(exposure => step_of(exposure.position, exposure.records[at].outcome))
  FocusRecord {
    region: @regions[at],
    peak: peak_of(steps),
    best_focus: best_focus_of(steps),
    steps,
  }
}

fn Run.judged(self, focuses: [Focus]) -> Judged? {
  proved require if @exposures.is_empty() { focuses.is_empty() }

  claim @is_truly_judged(result, focuses)
  claim if result is some(judged) and judged.report.judgement.verdict is :passed {
    any direction in Direction.all {
      every place in Place.all {
        any record in judged.report.records { record.measures(place, direction) }
      }
    }
  }

  at = try nearest_to_center(@exposures.map(exposure => exposure.position), focuses)
  exposure = @exposures[at]
  Judged { position: exposure.position, report: report_on(exposure.records, @earlier, @limits) }
}

fn verdict_on(judged: Judged?, records: [FocusRecord], tilts: [Tilt]) -> Verdict {
  proved require if judged is some(chosen) { chosen.report.records.size == records.size }

  spec is_tilted = tilts.any(tilt => tilt.is_over_limit)

  claim (result is :failed)
    == (is_tilted or (judged is some(chosen) and chosen.report.judgement.verdict is :failed))
  claim (result is :passed)
    == (not is_tilted
      and judged is some(chosen)
      and chosen.report.judgement.verdict is :passed
      and are_all_focused(chosen.report.records, records))

  if tilts.any(tilt => tilt.is_over_limit) { return :failed }
  alone = judged?.report else return :incomplete
  if alone.judgement.verdict is not :passed { return alone.judgement.verdict }

  for at, record in records {
    if record.could_hide_a_tilt(alone.records[at].outcome) { return :incomplete }
  }

  :passed
}

// A measured edge with no best focus is in no tilt. One whose best focus is in another direction
// than it has in the judged photograph isn't in that direction's.
fn FocusRecord.could_hide_a_tilt(self, judged: Outcome) -> Bool {
  match @best_focus {
    :missing(reason) => reason is not :never_measured
    :found(_) => judged is :measured(edge) and @peak?.direction != edge.direction
  }
}

fn history_from(judged: Judged?, verdict: Verdict) -> List<Earlier> {
  claim is_history_of(result, judged, verdict)

  alone = judged?.report else return []
  alone.judgement.scores.map(scored => Earlier { reading: scored.reading, verdict })
}

fn focus_of(record: FocusRecord) -> Focus? {
  claim (result is none) == (record.best_focus is :missing(_) or record.peak is none)
  claim if result is some(focus) {
    focus.place == record.region.place
      and record.peak?.direction == focus.direction
      and record.best_focus == :found(focus.position)
  }

  :found(position) = record.best_focus else return none
  Focus { place: record.region.place, direction: (try record.peak).direction, position }
}

fn step_of(position: Position, outcome: Outcome) -> Step {
  match outcome {
    :rejected(reason) => Step { position, outcome: :rejected(reason) }
    :measured(edge) => Step {
      position,
      outcome: :measured(Sharpness { mtf50: edge.mtf50, direction: edge.direction }),
    }
  }
}
