// A run of photographs through focus, which tells a tilted lens from one that's only out of focus.

part of sharpness

// Takes photographs one at a time, in any order, and keeps none of their pixels.
pub type Run {
  regions: List<Region>,
  earlier: List<Earlier>,
  limits: Limits,
  max_tilt: MaxTilt,
  // In order of position.
  exposures: List<Exposure>,
}

// What's kept of one photograph.
data Exposure { position: Position, records: List<Record> }

// Why a run didn't take a photograph.
pub type Refusal = position_out_of_range(Int) | repeated_position(Position) | bad_photo(BadPhoto)

pub Refusal is Shown {
  fn text(self) -> Text {
    match self {
      :position_out_of_range(position) =>
        "position is {position}, but has to be from {-max_position} to {max_position}"
      :repeated_position(position) => "position {position} already has a photograph"
      :bad_photo(problem) => "{problem}"
    }
  }
}

pub data FocusRecord {
  region: Region,
  // One for each photograph, lowest position first.
  steps: List<Step>,
  // It's none if no photograph measured the region.
  peak: Peak?,
  // Midway between the positions, on each side of the peak, at which the MTF50 crosses 80% of it.
  best_focus: BestFocus,
}

// The photograph that's nearest the mean of the center's best focuses, the lower on a tie. Its
// report is all that it would give alone, so the verdict in there isn't the run's.
pub data Judged { position: Position, report: Report }

pub data RunReport {
  // A run fails if the judged photograph fails or a tilt is over the limit. Otherwise it passes if
  // that photograph passes, and each region measured in it has a best focus in the same direction.
  verdict: Verdict,
  // One for each region, in the order that they were supplied.
  records: List<FocusRecord>,
  // There are always four: vertical and then horizontal, each from top left and then from top
  // right.
  tilts: List<Tilt>,
  // It's none if no center region has a best focus.
  judged: Judged?,
  // What to add to the lens's history: the judged photograph's readings, under the run's verdict.
  for_history: List<Earlier>,
}

// Starts a run, with its own copy of the regions and the earlier results.
export fn Run.new(regions: [Region], earlier: [Earlier], limits: Limits, max_tilt: MaxTilt) -> Run {
  Run { regions: regions.list(), earlier: earlier.list(), limits, max_tilt, exposures: [] }
}

// Measures a photograph that was taken at this position, in micrometers. A refusal leaves the run
// as it was.
export fn Run.add(edit self, position: Int, photo: Photo) fails Refusal {
  // A Position parameter would stop the call for a value out of range, and that loses the run.
  known = Position.of(position) else fail :position_out_of_range(position)
  at = @exposures.partition_point(exposure => exposure.position < known)
  if @exposures.get(at)?.position == known { fail :repeated_position(known) }
  photo.check() catch problem { fail :bad_photo(problem) }
  @exposures.insert(at, Exposure { position: known, records: records_of(photo, @regions) })
}

// Reports on the photographs so far. More can be added afterward.
export fn Run.report(self) -> RunReport {
  records = List.filled_by(@regions.size, at => @focus_record(at))
  focuses = records.filter_map(focus_of)
  tilts = tilts_of(focuses, @max_tilt)
  judged = @judged(focuses)
  verdict = verdict_on(judged, records, tilts)
  RunReport { verdict, for_history: history_from(judged, verdict), records, tilts, judged }
}

// Explains why a run didn't take a photograph.
export fn describe_refusal(refusal: Refusal) -> Text { "{refusal}" }

fn Run.focus_record(self, at: Int) -> FocusRecord {
  steps = @exposures.map(exposure => step_of(exposure.position, exposure.records[at].outcome))
  FocusRecord {
    region: @regions[at],
    peak: peak_of(steps),
    best_focus: best_focus_of(steps),
    steps,
  }
}

fn Run.judged(self, focuses: [Focus]) -> Judged? {
  at = try nearest_to_center(@exposures.map(exposure => exposure.position), focuses)
  exposure = @exposures[at]
  Judged { position: exposure.position, report: report_on(exposure.records, @earlier, @limits) }
}

fn verdict_on(judged: Judged?, records: [FocusRecord], tilts: [Tilt]) -> Verdict {
  if tilts.any(tilt => tilt.is_over_limit) { return :failed }
  alone = judged?.report else return :incomplete
  if alone.judgement.verdict is not :passed { return alone.judgement.verdict }

  // An edge with no best focus is in no tilt, so it could hide one.
  for at, record in alone.records {
    :measured(edge) = record.outcome else continue
    if focus_of(records[at])?.direction != edge.direction { return :incomplete }
  }

  :passed
}

fn history_from(judged: Judged?, verdict: Verdict) -> List<Earlier> {
  alone = judged?.report else return []
  alone.judgement.scores.map(scored => Earlier { reading: scored.reading, verdict })
}

fn focus_of(record: FocusRecord) -> Focus? {
  :found(position) = record.best_focus else return none
  Focus { place: record.region.place, direction: (try record.peak).direction, position }
}

fn step_of(position: Position, outcome: Outcome) -> Step {
  match outcome {
    :rejected(reason) => Step { position, outcome: :rejected(reason) }
    :measured(edge) => Step {
      position,
      outcome: :measured(Sharpness { mtf50: edge.mtf50, direction: edge.direction }),
    }
  }
}
