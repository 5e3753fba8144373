// Measures a lens's sharpness from the slanted edges in a photograph of a chart, and says whether
// the lens has been knocked out of alignment.

// A panic would end a bench program that calls the C functions directly.
must not panic

part run/taking, run/retake, run/report, run/rules

import ./focus/best {
  BestFocus, Peak, Position, Sharpness, Step, best_focus_of, max_position, peak_of,
}
import ./focus/frame { Focus, MaxTilt, Tilt, nearest_to_center, tilts_of }
import ./focus/rules as focus_rules
import ./judge/judgement { Judgement, judge }
import ./judge/reading { Place, Reading, covers_frame }
import ./judge/rules { has_passed_everywhere, repeats_past_directions, within_limits }
import ./judge/score { Earlier, Limits, Verdict }
import ./measure/edge { Measurement, measure_edge }
import ./measure/patch { Direction }
import ./measure/photo { Area, BadPhoto, Photo }
import ./measure/rejection { Rejection }

// An area with one edge across it, and the part of the frame that it stands for. It's required
// unless it says otherwise, so a field that a C++ caller leaves zero is the safe choice. Even an
// optional one blocks a pass if it's rejected as no_room or uneven_sides.
pub data Region { area: Area, place: Place, is_optional: Bool = false }

pub type Outcome = rejected(Rejection) | measured(Measurement)

pub data Record { region: Region, outcome: Outcome }

pub data Report {
  // One for each region, in the order that they were supplied.
  records: List<Record>,
  judgement: Judgement,
}

// Measures each region, and judges the lens against the limits and its own earlier results, which
// may be in any order.
export fn inspect(photo: Photo, regions: [Region], earlier: [Earlier], limits: Limits) -> Report
    fails BadPhoto {
  claim never panics
  claim terminates
  claim succeeds == photo.is_sound()

  // Each region has exactly one record, in order, which doesn't depend on the other regions.
  claim if succeeds {
    result.records.size == regions.size and every at, record in result.records {
      record.region == regions[at]
        and identical(record.outcome, outcome_of(photo, regions[at].area))
    }
  }

  // An edge that's clipped, faint or close to either axis is never given a number.
  claim if succeeds {
    every record in result.records {
      if record.outcome is :measured(found) {
        photo.is_unclipped_in(record.region.area)
          and found.contrast >= 0.05
          and 2.0 <= found.degrees <= 45.0
      }
    }
  }

  // A region is called too small, outside or clipped just when that's the first thing wrong with
  // it.
  claim if succeeds {
    every record in result.records { record.outcome.describes_area(photo, record.region.area) }
  }

  // A lens never passes with a required region unmeasured, or without its center and corners.
  claim if succeeds and result.judgement.verdict is :passed {
    measures_all_required(result.records) and any direction in Direction.all {
      every place in Place.all {
        any record in result.records { record.measures(place, direction) }
      }
    }
  }

  // Nor does it pass with an edge that may be too soft or hazy to measure, even an optional one.
  claim if succeeds and result.judgement.verdict is :passed {
    every record in result.records { not record.may_hide_a_fault() }
  }

  // Nor without its five places in each direction in which all five have passed before.
  claim if succeeds and result.judgement.verdict is :passed {
    every direction in Direction.all {
      if has_passed_everywhere(earlier, direction) {
        every place in Place.all {
          any record in result.records { record.measures(place, direction) }
        }
      }
    }
  }

  // It fails just when a measured edge breaks a limit, and passes whenever nothing is wrong.
  claim if succeeds {
    readings = result.records.filter_map(reading_of)
    is_sound = within_limits(readings, earlier, limits)
    (result.judgement.verdict is :failed) == not is_sound
      and (result.judgement.verdict is :passed)
        == (is_sound
          and measures_all_required(result.records)
          and not result.records.any(record => record.may_hide_a_fault())
          and covers_frame(readings)
          and repeats_past_directions(readings, earlier))
  }

  // The scores, which become the lens's history, and their percentages and faults are true.
  claim if succeeds {
    result.judgement.reports_truly(result.records.filter_map(reading_of), earlier, limits)
  }

  photo.check()
  report_on(records_of(photo, regions), earlier, limits)
}

// Limits to start from, until the rental house has its own for each kind of lens.
export fn default_limits() -> Limits { Limits {} }

// Explains a rejection to the person at the bench.
export fn describe_rejection(rejection: Rejection) -> Text { "{rejection}" }

// Explains what's wrong with a photograph's description.
export fn describe_bad_photo(problem: BadPhoto) -> Text { "{problem}" }

spec fn measures_all_required(records: [Record]) -> Bool {
  every record in records {
    if not record.region.is_optional { record.outcome is :measured(_) }
  }
}

spec fn Record.may_hide_a_fault(self) -> Bool {
  @outcome is :rejected(:no_room) or @outcome is :rejected(:uneven_sides)
}

spec fn Outcome.describes_area(self, photo: Photo, area: Area) -> Bool {
  is_large = area.width >= 32 and area.height >= 32
  (self is :rejected(:too_small)) == not is_large
    and (self is :rejected(:outside_photo)) == (is_large and not photo.contains(area))
    and (self is :rejected(:clipped))
      == (is_large and photo.contains(area) and not photo.is_unclipped_in(area))
}

spec fn Record.measures(self, place: Place, direction: Direction) -> Bool {
  @region.place == place and @outcome is :measured(found) and found.direction == direction
}

pub fn records_of(photo: Photo, regions: [Region]) -> List<Record> {
  proved require photo.is_sound()

  regions.map(region => Record { region, outcome: outcome_of(photo, region.area) })
}

fn report_on(take records: List<Record>, earlier: [Earlier], limits: Limits) -> Report {
  judgement = judge(records.filter_map(reading_of), records.any(blocks_a_pass), earlier, limits)
  Report { records, judgement }
}

fn outcome_of(photo: Photo, area: Area) -> Outcome {
  proved require photo.is_sound()

  claim result.describes_area(photo, area)

  :measured(measure_edge(photo, area) catch reason { return :rejected(reason) })
}

fn blocks_a_pass(record: Record) -> Bool {
  match record.outcome {
    :measured(_) => false
    // The lens itself can cause these, so to excuse them would let a worse lens pass.
    :rejected(:no_room) | :rejected(:uneven_sides) => true
    :rejected(_) => not record.region.is_optional
  }
}

fn reading_of(record: Record) -> Reading? {
  claim match record.outcome {
    :rejected(_) => result is none
    :measured(edge) => result is some(reading)
      and record.measures(reading.place, reading.direction)
      and reading.mtf50 == edge.mtf50
  }

  :measured(found) = record.outcome else return none
  Reading { place: record.region.place, direction: found.direction, mtf50: found.mtf50 }
}
