// A run of photographs through focus, which tells a tilted lens from one that's only out of focus.

part of sharpness

// Takes photographs one at a time, in any order, and keeps none of their pixels.
pub type Run {
  pub readonly regions: List<Region>,
  pub readonly earlier: List<Earlier>,
  pub readonly limits: Limits,
  pub readonly max_tilt: MaxTilt,
  pub readonly exposures: List<Exposure>,
}
  // They're in order of position, and none is repeated.
  claim every i in 0..@exposures.size {
    every j in 0..i { @exposures[j].position < @exposures[i].position }
  }

  claim every exposure in @exposures {
    exposure.records.size == @regions.size
      and every at, record in exposure.records { record.region == @regions[at] }
  }

// What's kept of one photograph.
pub data Exposure { position: Position, records: List<Record> }

// Why a run didn't take a photograph.
pub type Refusal =
  | position_out_of_range(Int)
  // The photograph at that position had every region measured.
  | repeated_position(Position)
  | bad_photo(BadPhoto)
  // A retake has no fewer rejected regions than the old photograph, and doesn't read the same.
  | no_better(Position)

pub Refusal is Shown {
  fn text(self) -> Text {
    match self {
      :position_out_of_range(position) =>
        "position is {position}, but has to be from {-max_position} to {max_position}"
      :repeated_position(position) => "position {position} already has a photograph"
      :bad_photo(problem) => "{problem}"
      :no_better(position) => "position {position} needs a retake with fewer rejected regions"
    }
  }
}

pub data FocusRecord {
  region: Region,
  // One for each photograph, lowest position first.
  steps: List<Step>,
  // It's none if no photograph measured the region.
  peak: Peak?,
  // Midway between the positions, on each side of the peak, at which the MTF50 crosses 80% of it.
  best_focus: BestFocus,
}

// The photograph that's nearest the mean of the center's best focuses, the lower on a tie. Its
// report is all that it would give alone, so the verdict in there isn't the run's.
pub data Judged { position: Position, report: Report }

pub data RunReport {
  // A run fails if the judged photograph fails or a tilt is over the limit. Otherwise it passes if
  // that photograph passes, each region that any photograph measured has a best focus, and those
  // measured in that one have it in the same direction.
  verdict: Verdict,
  // One for each region, in the order that they were supplied.
  records: List<FocusRecord>,
  // There are always four: vertical and then horizontal, each from top left and then from top
  // right.
  tilts: List<Tilt>,
  // It's none if no center region has a best focus.
  judged: Judged?,
  // What to add to the lens's history: the judged photograph's readings, under the run's verdict.
  for_history: List<Earlier>,
}

// Starts a run, with its own copy of the regions and the earlier results.
export fn Run.new(regions: [Region], earlier: [Earlier], limits: Limits, max_tilt: MaxTilt) -> Run {
  claim never panics
  claim terminates
  claim result.regions == regions and result.earlier == earlier and result.limits == limits
  claim result.max_tilt == max_tilt and result.exposures.is_empty()

  Run { regions: regions.list(), earlier: earlier.list(), limits, max_tilt, exposures: [] }
}

// Measures a photograph that was taken at this position, in micrometers. If the one that's already
// there has a rejected region, this is a retake, and takes its place whole. A refusal leaves the
// run as it was.
export fn Run.add(edit self, position: Int, photo: Photo) fails Refusal {
  claim never panics
  claim terminates
  claim succeeds
    == (-1_000_000 <= position <= 1_000_000
      and photo.is_sound()
      and every exposure in old @exposures {
        if exposure.position == position {
          allows_retake(exposure.records, records_of(photo, @regions))
        }
      })

  claim if fails { identical(self, old self) }

  // A photograph in which every region was measured is never replaced.
  claim every exposure in old @exposures {
    if are_all_measured(exposure.records) {
      any kept in @exposures { identical(kept, exposure) }
    }
  }

  // One in which a region was rejected can always be replaced by one in which none is.
  claim if photo.is_sound() and are_all_measured(records_of(photo, @regions)) {
    every exposure in old @exposures {
      if exposure.position == position and not are_all_measured(exposure.records) { succeeds }
    }
  }

  // It keeps the records that the photograph would have alone, in place of any at that position,
  // and changes nothing else.
  claim identical(self, Run { ..old self, exposures: @exposures })
  claim if succeeds {
    any at, added in @exposures {
      added.position == position
        and identical(added.records, inspect(photo, @regions, @earlier, @limits).records)
        and if (old @exposures).get(at)?.position == position {
          identical(@exposures.without(at), (old @exposures).without(at))
        } else {
          identical(@exposures.without(at), old @exposures)
        }
    }
  }

  // A Position parameter would stop the call for a value out of range, and that loses the run.
  known = Position.of(position) else fail :position_out_of_range(position)
  at = @exposures.partition_point(exposure => exposure.position < known)
  is_used = @exposures.get(at)?.position == known
  if is_used and @exposures[at].rejections() == 0 { fail :repeated_position(known) }
  photo.check() catch problem { fail :bad_photo(problem) }

  taken = Exposure { position: known, records: records_of(photo, @regions) }
  if is_used {
    if not taken.may_replace(@exposures[at]) { fail :no_better(known) }
    @exposures[at] = taken
  } else {
    @exposures.insert(at, taken)
  }
}

// Reports on the photographs so far. More can be added afterward.
export fn Run.report(self) -> RunReport {
  claim never panics
  claim terminates

  // Each region has exactly one record, in order, with its true steps, peak and best focus.
  claim result.records.size == @regions.size
  claim every at, record in result.records { @is_true_record(record, at) }

  // No best focus comes from readings that rise again beyond a fall, or from too wide a step to
  // one.
  claim every record in result.records {
    if record.best_focus is :found(_) {
      record.peak is some(peak)
        and focus_rules.stays_down(peak, record.steps)
        and focus_rules.has_close_falls(peak, record.steps)
    }
  }

  claim focus_rules.are_true_tilts(result.tilts, result.focuses(), @max_tilt)
  claim @is_truly_judged(result.judged, result.focuses())

  // It fails just when the judged photograph does or there's a tilt, and passes whenever nothing is
  // wrong.
  claim (result.verdict is :failed)
    == (not focus_rules.is_level(result.focuses(), @max_tilt)
      or (result.judged is some(judged) and judged.report.judgement.verdict is :failed))
  claim (result.verdict is :passed)
    == (focus_rules.is_level(result.focuses(), @max_tilt)
      and result.judged is some(judged)
      and judged.report.judgement.verdict is :passed
      and are_all_focused(judged.report.records, result.records)
      and have_focus_if_measured(result.records))

  // A run never passes while a region that any of its photographs measured has no best focus.
  claim if result.verdict is :passed {
    every exposure in @exposures {
      every at, record in result.records {
        if exposure.records[at].outcome is :measured(_) { record.best_focus is :found(_) }
      }
    }
  }

  // A run never passes with a judged edge that wasn't seen to fall on both sides of its peak.
  claim if result.verdict is :passed and result.judged is some(judged) {
    every at, record in result.records {
      if judged.report.records[at].outcome is :measured(_) {
        record.peak is some(peak) and focus_rules.falls_on_both_sides(peak, record.steps)
      }
    }
  }

  // Nor for lack of a tilt to compare with the limit: both diagonals have one in some direction.
  claim if result.verdict is :passed {
    any direction in Direction.all {
      every tilt in result.tilts {
        if tilt.direction == direction { tilt.micrometers is not none }
      }
    }
  }

  // The history gets the judged photograph's readings, and as a pass only if the run passed.
  claim is_history_of(result.for_history, result.judged, result.verdict)

  records = List.filled_by(@regions.size, at => @focus_record(at))
  focuses = records.filter_map(focus_of)
  tilts = tilts_of(focuses, @max_tilt)
  judged = @judged(focuses)
  verdict = verdict_on(judged, records, tilts)
  if verdict is :passed and judged is some(chosen) {
    proof has_both_tilts(chosen.report.records, records, tilts, @max_tilt)
  }

  RunReport { verdict, for_history: history_from(judged, verdict), records, tilts, judged }
}

// Explains why a run didn't take a photograph.
export fn describe_refusal(refusal: Refusal) -> Text { "{refusal}" }

spec fn allows_retake(spoiled: [Record], retake: [Record]) -> Bool {
  not are_all_measured(spoiled) and is_better_or_same(retake, spoiled)
}

pub spec fn is_better_or_same(records: [Record], others: [Record]) -> Bool {
  records.count(record => record.outcome is :rejected(_))
      < others.count(record => record.outcome is :rejected(_))
    or identical(records, others)
}

spec fn are_all_measured(records: [Record]) -> Bool {
  every record in records { record.outcome is :measured(_) }
}

spec fn Run.is_true_record(self, record: FocusRecord, at: Int) -> Bool {
  0 <= at < @regions.size
    and record.region == @regions[at]
    and record.steps.size == @exposures.size
    and (every number, step in record.steps { @exposures[number].gives(step, at) })
    and record.peak == peak_of(record.steps)
    and record.best_focus == best_focus_of(record.steps)
    and focus_rules.is_true_peak(record.peak, record.steps)
    and focus_rules.is_true_focus(record.best_focus, record.steps)
}

spec fn Exposure.gives(self, step: Step, at: Int) -> Bool {
  0 <= at < @records.size and step.position == @position and match @records[at].outcome {
    :rejected(reason) => step.outcome is :rejected(given) and given == reason
    :measured(edge) => step.outcome is :measured(found)
      and found.mtf50 == edge.mtf50
      and found.direction == edge.direction
  }
}

spec fn RunReport.focuses(self) -> [Focus] { @records.filter_map(focus_of) }

spec fn Run.is_truly_judged(self, judged: Judged?, focuses: [Focus]) -> Bool {
  chosen = judged else return every focus in focuses { focus.place is not :center }
  (any focus in focuses { focus.place is :center }) and any at, exposure in @exposures {
    focus_rules.is_nearest(at, @exposures.map(each => each.position), focuses)
      and chosen.position == exposure.position
      and identical(chosen.report, report_on(exposure.records, @earlier, @limits))
  }
}

// Each region that one photograph measured has a best focus, in the same direction.
spec fn are_all_focused(alone: [Record], records: [FocusRecord]) -> Bool {
  alone.size == records.size and every at, record in records {
    if alone[at].outcome is :measured(edge) {
      record.best_focus is :found(_) and record.peak?.direction == edge.direction
    }
  }
}

spec fn have_focus_if_measured(records: [FocusRecord]) -> Bool {
  every record in records { record.best_focus is :found(_) | :missing(:never_measured) }
}

spec fn is_history_of(history: [Earlier], judged: Judged?, verdict: Verdict) -> Bool {
  chosen = judged else return history.is_empty()
  scores = chosen.report.judgement.scores
  history.size == scores.size and every at, past in history {
    past.reading == scores[at].reading and past.verdict == verdict
  }
}

fn Exposure.rejections(self) -> Int { @records.count(record => record.outcome is :rejected(_)) }

// If two photographs that differ could each replace the other, their order would change the report.
fn Exposure.may_replace(self, spoiled: Exposure) -> Bool {
  proved require @records.size == spoiled.records.size
  proved require every at, record in @records { record.region == spoiled.records[at].region }

  claim result == is_better_or_same(@records, spoiled.records)

  if @rejections() < spoiled.rejections() { return true }
  for at, record in @records {
    if not record.outcome.is_same_as(spoiled.records[at].outcome) { return false }
  }

  true
}

// Floats are compared by their bits, since == takes 0 for -0, and a NaN for unlike itself.
fn Outcome.is_same_as(self, other: Outcome) -> Bool {
  claim result == identical(self, other)

  match (self, other) {
    (:rejected(a), :rejected(b)) => a == b
    (:measured(a), :measured(b)) => a.direction == b.direction
      and a.mtf50 == b.mtf50
      and a.degrees.bits() == b.degrees.bits()
      and a.contrast.bits() == b.contrast.bits()
      and a.curve.map(x => x.bits()) == b.curve.map(x => x.bits())
    else => false
  }
}

fn Run.focus_record(self, at: Int) -> FocusRecord {
  proved require 0 <= at < @regions.size

  claim @is_true_record(result, at)
  claim if result.best_focus is :found(_) {
    result.peak is some(peak)
      and focus_rules.falls_on_both_sides(peak, result.steps)
      and focus_rules.stays_down(peak, result.steps)
      and focus_rules.has_close_falls(peak, result.steps)
  }

  steps = @exposures.map(exposure => step_of(exposure.position, exposure.records[at].outcome))
  FocusRecord {
    region: @regions[at],
    peak: peak_of(steps),
    best_focus: best_focus_of(steps),
    steps,
  }
}

fn Run.judged(self, focuses: [Focus]) -> Judged? {
  proved require if @exposures.is_empty() { focuses.is_empty() }

  claim @is_truly_judged(result, focuses)
  claim if result is some(judged) and judged.report.judgement.verdict is :passed {
    any direction in Direction.all {
      every place in Place.all {
        any record in judged.report.records { record.measures(place, direction) }
      }
    }
  }

  at = try nearest_to_center(@exposures.map(exposure => exposure.position), focuses)
  exposure = @exposures[at]
  Judged { position: exposure.position, report: report_on(exposure.records, @earlier, @limits) }
}

fn verdict_on(judged: Judged?, records: [FocusRecord], tilts: [Tilt]) -> Verdict {
  proved require if judged is some(chosen) { chosen.report.records.size == records.size }

  spec is_tilted = tilts.any(tilt => tilt.is_over_limit)

  claim (result is :failed)
    == (is_tilted or (judged is some(chosen) and chosen.report.judgement.verdict is :failed))
  claim (result is :passed)
    == (not is_tilted
      and judged is some(chosen)
      and chosen.report.judgement.verdict is :passed
      and are_all_focused(chosen.report.records, records)
      and have_focus_if_measured(records))

  if tilts.any(tilt => tilt.is_over_limit) { return :failed }
  alone = judged?.report else return :incomplete
  if alone.judgement.verdict is not :passed { return alone.judgement.verdict }

  // An edge with no best focus is in no tilt, so it could hide one.
  if records.any(
    record => record.best_focus is :missing(reason) and reason is not :never_measured
  ) {
    return :incomplete
  }

  // So could one whose best focus is in another direction than the one that's judged.
  for at, record in alone.records {
    :measured(edge) = record.outcome else continue
    if focus_of(records[at])?.direction != edge.direction { return :incomplete }
  }

  :passed
}

fn history_from(judged: Judged?, verdict: Verdict) -> List<Earlier> {
  claim is_history_of(result, judged, verdict)

  alone = judged?.report else return []
  alone.judgement.scores.map(scored => Earlier { reading: scored.reading, verdict })
}

fn focus_of(record: FocusRecord) -> Focus? {
  claim (result is none) == (record.best_focus is :missing(_) or record.peak is none)
  claim if result is some(focus) {
    focus.place == record.region.place
      and record.peak?.direction == focus.direction
      and record.best_focus == :found(focus.position)
  }

  :found(position) = record.best_focus else return none
  Focus { place: record.region.place, direction: (try record.peak).direction, position }
}

fn step_of(position: Position, outcome: Outcome) -> Step {
  match outcome {
    :rejected(reason) => Step { position, outcome: :rejected(reason) }
    :measured(edge) => Step {
      position,
      outcome: :measured(Sharpness { mtf50: edge.mtf50, direction: edge.direction }),
    }
  }
}

// If the five places were measured in one direction and have best focuses in it, it has both tilts.
proof fn has_both_tilts(alone: [Record], records: [FocusRecord], tilts: [Tilt], max_tilt: Int) {
  spec focuses = records.filter_map(focus_of)

  require are_all_focused(alone, records), focus_rules.are_true_tilts(tilts, focuses, max_tilt)
  require every at, record in records { record.region == alone[at].region }

  claim every direction in Direction.all {
    if every place in Place.all {
      any record in alone { record.measures(place, direction) }
    } {
      every tilt in tilts {
        if tilt.direction == direction { tilt.micrometers is not none }
      }
    }
  }
}
