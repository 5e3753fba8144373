// Runs through focus, from their pixels to their reports.

import random
import ../focus/best { BestFocus }
import ../judge/reading { Place }
import ../judge/score { Earlier, Verdict }
import ../measure/photo { Photo }
import ../measure/rejection { Rejection }
import ../sharpness { Region, Report, Run, RunReport, default_limits, describe_refusal, inspect }
import ./chart { Target, are_near, photo_of }
import ./tiles { Tile, pixels_of, regions_of, tile }

// An edge that's sharpest at the position `focus`. Each has a tile of its own in the photograph.
data Edge {
  place: Place,
  focus: Int = 0,
  degrees: F64 = 5.0,
  is_optional: Bool = false,
  // Its sigma in focus. If it's none, that's 0.8 at the center and 1 in a corner.
  sharpest: F64? = none,
}

// Takes the center's focus and then the corners', in the order of Place.
fn five_edges(focuses: [Int] = [0, 0, 0, 0, 0], degrees: F64 = 5.0) -> List<Edge> {
  Place.all.map(place => Edge { place, focus: focuses[Int(place)], degrees })
}

// A shake blurs every edge further, by that standard deviation.
fn Edge.tile_at(self, position: Int, shake: F64 = 0.0) -> Tile {
  sharpest = @sharpest else if @place is :center { 0.8 } else { 1.0 }
  blur = (F64(position - @focus) / 40.0).hypot(sharpest).hypot(shake)
  Tile { ..tile(@place, Target { blur, degrees: @degrees }), is_optional: @is_optional }
}

fn regions_for(edges: [Edge]) -> List<Region> { regions_of(edges.map(edge => edge.tile_at(0))) }

fn pixels_at(position: Int, edges: [Edge], shake: F64 = 0.0) -> List<u16> {
  pixels_of(edges.map(edge => edge.tile_at(position, shake)))
}

// The same, with a glint in each of the regions at these indexes.
fn glinting(position: Int, spoiled: [Int], edges: [Edge] = five_edges()) -> List<u16> {
  var tiles = edges.map(edge => edge.tile_at(position))
  for at in spoiled { tiles[at] = tiles[at].with_glint() }
  pixels_of(tiles)
}

fn positions(first: Int = -100, last: Int = 100, gap: Int = 10) -> List<Int> {
  List.filled_by((last - first) / gap + 1, at => first + gap * at)
}

fn photograph(edit run: Run, edges: [Edge], where_to: [Int]) {
  for position in where_to { run.add(position, photo_of(pixels_at(position, edges), 64)) }
}

fn run_of(
  edges: [Edge],
  where_to: [Int] = positions(),
  earlier: [Earlier] = [],
  max_tilt: Int = 20,
) -> Run {
  var run = Run(regions_for(edges), earlier, default_limits(), max_tilt)
  photograph(edit run, edges, where_to)
  run
}

fn run_without(skipped: [Int], edges: [Edge] = five_edges()) -> Run {
  run_of(edges, positions().filter(position => not skipped.has(position)))
}

// The photograph at this position has a glint in each of the regions at these indexes.
fn glinted_run(position: Int, spoiled: [Int], edges: [Edge] = five_edges()) -> Run {
  var run = run_without([position], edges)
  run.add(position, photo_of(glinting(position, spoiled, edges), 64))
  run
}

fn shaken_run(edges: [Edge], position: Int, shake: F64) -> Run {
  var run = run_without([position], edges)
  run.add(position, photo_of(pixels_at(position, edges, shake), 64))
  run
}

fn best_focuses(report: RunReport) -> List<BestFocus> {
  report.records.map(record => record.best_focus)
}

fn all_five(focus: BestFocus) -> List<BestFocus> { List.filled(5, focus) }

fn reads_near(report: RunReport, region: Int, position: Int, expected: Int) -> Bool {
  step = report.records[region].steps.first_where(each => each.position == position)
  step?.outcome is some(:measured(found)) and are_near([found.mtf50], [expected])
}

fn peaks(report: RunReport) -> List<Int> {
  report.records.filter_map(record => record.peak.map(peak => Int(peak.mtf50)))
}

fn scores(report: RunReport) -> List<Int> {
  report.for_history.map(past => Int(past.reading.mtf50))
}

fn tilts(report: RunReport) -> List<Int?> { report.tilts.map(tilt => tilt.micrometers) }

fn marks(report: RunReport) -> List<Bool> { report.tilts.map(tilt => tilt.is_over_limit) }

fn alone_at(position: Int, edges: [Edge], earlier: [Earlier] = []) -> Report {
  inspect(photo_of(pixels_at(position, edges), 64), regions_for(edges), earlier, default_limits())
}

test "each region has a record of its steps, its peak and its best focus" {
  report = run_of(five_edges()).report()
  expect report.records.map(record => record.region) == regions_for(five_edges())
  expect best_focuses(report) == all_five(:found(0))
  expect are_near(peaks(report), [2343, 1874, 1874, 1874, 1874])
  for record in report.records {
    expect record.steps.map(step => Int(step.position)) == positions()
    expect record.peak?.position == 0 and record.peak?.direction == :vertical
    expect record.steps[10].outcome is :measured(found) and found.mtf50 == record.peak?.mtf50
  }
}

test "the report is the same with the photographs handed over backward or shuffled" {
  edges = five_edges([23, 23, 23, 23, 23])
  var shuffled = positions(), rng = random.new(1)
  rng.shuffle(edit shuffled)
  report = run_of(edges).report()
  expect best_focuses(report) == all_five(:found(23))
  expect run_of(edges, positions().reversed()).report() == report
  expect run_of(edges, shuffled).report() == report
}

test "a refusal says what's wrong, and leaves the run as it was" {
  edges = five_edges()
  var run = run_of(edges, positions(-100, 0))
  pixels = pixels_at(5, edges)
  photo = photo_of(pixels, 64)
  expect run.add(-50, photo) fails :repeated_position(-50)
  expect run.add(1_000_001, photo) fails :position_out_of_range(1_000_001)
  expect run.add(-1_000_001, photo) fails :position_out_of_range(-1_000_001)
  expect run.add(5, Photo { ..photo, stride: 63 }) fails :bad_photo(:bad_dimensions)
  photograph(edit run, edges, positions(10, 100))
  expect run.report() == run_of(edges).report()

  for position in [5, 1_000_000, -1_000_000] { expect run.add(position, photo) succeeds }
  expect run.report().records[0].steps.size == 24

  expect describe_refusal(:repeated_position(-50)) == "position -50 already has a photograph"
  expect describe_refusal(:position_out_of_range(1_000_001))
    == "position is 1000001, but has to be from -1000000 to 1000000"
  expect describe_refusal(:bad_photo(:bad_dimensions)).contains("stride")
}

test "a sound lens passes though its focus has moved, when one photograph would fail it" {
  first = run_of(five_edges()).report()
  expect first.verdict == :passed and first.judged?.position == 0
  expect tilts(first) == [0, 0, none, none] and not marks(first).has(true)
  expect first.for_history.map(past => past.verdict) == List.filled(5, Verdict.passed)

  (edges, history) = (five_edges([23, 23, 23, 23, 23]), first.for_history)
  missed = alone_at(0, edges, history).judgement
  expect missed.verdict == :failed and missed.loss?.percent == 19

  second = run_of(edges, earlier: history).report()
  expect second.verdict == :passed and second.judged?.position == 20
  expect second.judged?.report == alone_at(20, edges, history)
  expect second.judged?.report.judgement.loss?.percent == 1
}

test "a tilt that one photograph passes fails a run, which then sets no standard" {
  edges = five_edges([0, -40, 40, -40, 40])
  alone = alone_at(0, edges)
  expect alone.judgement.verdict == :passed and alone.judgement.softness?.percent == 44
  expect alone.judgement.lopsidedness?.percent == 0

  report = run_of(edges).report()
  expect report.verdict == :failed and report.judged?.position == 0
  expect report.judged?.report == alone
  expect tilts(report) == [80, -80, none, none] and marks(report) == [true, true, false, false]
  expect are_near(scores(report), [2343, 1326, 1326, 1326, 1326])
  expect report.for_history.all(past => past.verdict == :failed)

  expect run_of(edges, max_tilt: 79).report().verdict == :failed
  expect run_of(edges, max_tilt: 80).report().verdict == :passed
}

test "a curved field isn't a tilt, and fails only if the corners are too soft" {
  gentle = run_of(five_edges([0, 30, 30, 30, 30])).report()
  expect gentle.verdict == :passed and tilts(gentle) == [0, 0, none, none]
  expect are_near(scores(gentle)[1..], [1500, 1500, 1500, 1500])

  strong = run_of(five_edges([0, 60, 60, 60, 60])).report()
  expect strong.verdict == :failed and tilts(strong) == [0, 0, none, none]
  expect are_near(peaks(strong)[1..], [1874, 1874, 1874, 1874])
  expect are_near(scores(strong)[1..], [1040, 1040, 1040, 1040])
  judgement = strong.judged?.report.judgement else panic("a photograph is judged")
  expect judgement.softness?.percent == 56
  expect judgement.scores[1..].all(scored => scored.faults == [:soft_corner])
}

test "a run that's too short is incomplete until it's extended" {
  edges = five_edges([0, 0, 20, 0, 0])
  var run = run_of(edges, positions(-40, 40))
  short = run.report()
  expect short.records[2].best_focus == :missing(:needs_higher)
  expect short.verdict == :incomplete and tilts(short) == [0, none, none, none]
  expect short.judged?.position == 0 and short.judged?.report.judgement.verdict == :passed
  expect short.for_history.map(past => past.verdict) == List.filled(5, Verdict.incomplete)

  photograph(edit run, edges, positions(50, 100))
  longer = run.report()
  expect longer.records[2].best_focus == :found(20)
  expect longer.verdict == :passed and tilts(longer) == [0, -20, none, none]
}

test "an optional edge needs a best focus only if some photograph measured it" {
  measured = Edge { place: :top_right, focus: 20, is_optional: true }
  expect run_of(five_edges() + [measured], positions(-40, 40)).report().verdict == :incomplete

  upright = Edge { ..measured, degrees: 0.5 }
  expect run_of(five_edges() + [upright], positions(-40, 40)).report().verdict == :passed
}

test "an edge's best focus has to be in the direction that it has in the judged photograph" {
  edges = five_edges() + [Edge { place: :top_left, focus: 10, is_optional: true }]
  turned = five_edges() + [Edge { ..edges[5], degrees: 95.0 }]
  var run = run_of(edges, positions().filter(position => position != 10))
  expect run.report().verdict == :passed

  photograph(edit run, turned, [10])
  report = run.report()
  expect report.records[5].best_focus == :found(10)
  expect report.records[5].peak?.direction == :horizontal and report.verdict == :incomplete
}

test "with no best focus at the center none is judged, and only a tilt can fail the run" {
  late = run_of(five_edges(), positions(10, 100)).report()
  expect best_focuses(late) == all_five(:missing(:needs_lower))
  expect late.verdict == :incomplete and late.judged is none and late.for_history.is_empty()

  tilted = run_of(five_edges([100, -40, 40, -40, 40])).report()
  expect tilted.verdict == :failed and tilted.judged is none and tilted.for_history.is_empty()
}

test "a rejection matters only if it comes before the fall" {
  expect run_without([10]).report().verdict == :passed

  report = glinted_run(10, [1]).report()
  expect report.records[1].steps[11].outcome == :rejected(:clipped)
  expect report.records[1].best_focus == :missing(:interrupted) and report.verdict == :incomplete

  expect glinted_run(80, [1]).report().verdict == :passed

  wide = run_of(five_edges(), positions() + [-300, 300]).report()
  expect wide.verdict == :passed
  for record in wide.records {
    expect [0, 22].all(at => record.steps[at].outcome == :rejected(:no_room))
  }
}

test "a run that measures nothing is incomplete" {
  report = run_of(five_edges(), [-300, 300][..each(0, 2)]).report()
  expect best_focuses(report) == all_five(:missing(:never_measured)) and peaks(report).is_empty()
  expect report.verdict == :incomplete and report.judged is none

  var empty = run_of([], [])
  empty.add(0, photo_of([1000], 1))
  expect empty.report().verdict == :incomplete and empty.report().records.is_empty()
}

test "steps that are too coarse give no best focus" {
  coarse = run_of(five_edges(), positions(-80, 80, 40)).report()
  expect best_focuses(coarse) == all_five(:missing(:too_coarse)) and coarse.verdict == :incomplete
  expect run_of(five_edges(), positions(-80, 80, 20)).report().verdict == :passed
}

test "astigmatism isn't a tilt, and the judged photograph lies between its two focuses" {
  edges = five_edges([-10, -10, -10, -10, -10]) + five_edges([20, 20, 20, 20, 20], 95.0)
  report = run_of(edges).report()
  expect tilts(report) == [0, 0, 0, 0]
  expect report.judged?.position == 0 and report.verdict == :passed
}

test "an optional edge can show a tilt" {
  extra = Edge { place: :bottom_right, focus: -30, is_optional: true }
  report = run_of(five_edges() + [extra]).report()
  expect tilts(report) == [-30, 0, none, none] and marks(report) == [true, false, false, false]
  expect report.verdict == :failed
}

test "a run needs each direction that has passed before, as one photograph does" {
  across = run_of(five_edges(degrees: 95.0)).report()
  expect across.verdict == :passed and tilts(across) == [none, none, 0, 0]
  expect run_of(five_edges(), earlier: across.for_history).report().verdict == :incomplete
}

test "wherever an edge focuses between two steps, its best focus is within a micrometer" {
  edge = Edge { place: each(Place.center, Place.top_left), focus: each(-10..=10) }
  report = run_of([edge], positions(-60, 60, each(10, 15))).report()
  expect report.records[0].best_focus is :found(position) and (position - edge.focus).abs() <= 1
}

test "a fall can be added between a sharp photograph and one that's too blurred to measure" {
  var run = run_of(five_edges(), [-300, -10, 0, 10, 300])
  expect best_focuses(run.report()) == all_five(:missing(:interrupted))

  photograph(edit run, five_edges(), [-50, 50])
  expect best_focuses(run.report()) == all_five(:missing(:too_coarse))

  photograph(edit run, five_edges(), [-30, -20, 20, 30])
  expect best_focuses(run.report()) == all_five(:found(0)) and run.report().verdict == :passed
}

test "a retake mends a glint, whether it's handed over at once or later" {
  edges = five_edges()
  var run = run_of(edges, positions(-100, 0))
  run.add(10, photo_of(glinting(10, [1]), 64))
  var at_once = copy run
  photograph(edit run, edges, positions(20, 100))
  spoiled = run.report()
  expect spoiled.records[1].steps[11].outcome == :rejected(:clipped)
  expect spoiled.records[1].best_focus == :missing(:interrupted) and spoiled.verdict == :incomplete

  photograph(edit run, edges, [10])
  report = run.report()
  expect report.verdict == :passed and report.records.all(record => record.steps.size == 21)
  expect reads_near(report, 1, 10, 1818) and best_focuses(report) == all_five(:found(0))
  expect report == run_of(edges).report()

  photograph(edit at_once, edges, positions(10, 100))
  expect at_once.report() == report
}

test "each spoiled photograph needs its own retake" {
  var run = run_without([-10, 10])
  run.add(10, photo_of(glinting(10, [1]), 64))
  run.add(-10, photo_of(glinting(-10, [4]), 64))
  photograph(edit run, five_edges(), [10])
  report = run.report()
  expect report.records[1].best_focus == :found(0)
  expect report.records[4].best_focus == :missing(:interrupted) and report.verdict == :incomplete

  photograph(edit run, five_edges(), [-10])
  expect run.report().verdict == :passed
}

test "a retake can show a tilt" {
  edges = five_edges([0, -40, 40, -40, 40])
  var run = run_without([10], edges)
  run.add(10, photo_of(List.filled(5 * 64 * 64, u16(256)), 64))
  dark = run.report()
  expect [0, 2, 4].all(at => dark.records[at].best_focus == :missing(:interrupted))
  expect tilts(dark) == [none, none, none, none]
  expect dark.judged is none and dark.verdict == :incomplete

  photograph(edit run, edges, [10])
  report = run.report()
  expect report.verdict == :failed and report.judged?.position == 0
  expect tilts(report) == [80, -80, none, none] and marks(report) == [true, true, false, false]
}

test "nothing of the old photograph stays, even where it was measured" {
  var run = run_without([0])
  run.add(0, photo_of(Target { blur: 0.7 }.pixels() + glinting(0, [1])[64 * 64..], 64))
  before = run.report()
  photograph(edit run, five_edges(), [0])
  expect are_near(peaks(before)[..1], [2677])
  expect before.judged?.position == 0 and before.verdict == :incomplete

  report = run.report()
  expect are_near(peaks(report)[..1], [2343]) and report.verdict == :passed
  expect are_near(scores(report), [2343, 1874, 1874, 1874, 1874])
  expect report.for_history.all(past => past.verdict == :passed)
}

test "an optional region that's rejected far from focus allows a retake" {
  edges = five_edges() + [Edge { place: :top_right, is_optional: true }]
  var run = glinted_run(80, [5], edges)
  expect run.report().verdict == :passed

  photograph(edit run, edges, [80])
  expect reads_near(run.report(), 5, 80, 839) and run.report().verdict == :passed
}

test "a rejection for any reason allows a retake" {
  (target, reason) = each(
    (Target { blur: 8.0 }, Rejection.no_room),
    (Target { light: 10_500.0 }, Rejection.too_faint),
    (Target { degrees: 0.5 }, Rejection.too_close_to_axis),
  )
  edges = [Edge { place: :center }]
  var run = run_of(edges, [])
  run.add(0, photo_of(target.pixels(), 64))
  expect run.report().records[0].steps[0].outcome == :rejected(reason)

  photograph(edit run, edges, [0])
  expect run.report() == run_of(edges, [0]).report()
}

test "a retake that's described wrongly can be tried again, and a whole photograph stays" {
  var run = glinted_run(10, [1])
  spoiled = run.report()
  pixels = pixels_at(10, five_edges())
  narrow = Photo { ..photo_of(pixels, 64), stride: 63 }
  expect run.add(10, narrow) fails :bad_photo(:bad_dimensions)
  expect run.report() == spoiled and spoiled.records[1].steps[11].outcome == :rejected(:clipped)

  run.add(10, photo_of(pixels, 64))
  for position in [10, 20] {
    for another in [glinting(position, []), glinting(position, [1])] {
      expect run.add(position, photo_of(another, 64)) fails :repeated_position(used)
        and used == position
    }
  }

  expect run.add(10, narrow) fails :repeated_position(10)
  expect run.report() == run_of(five_edges()).report()
}

test "a run with no regions has no rejected one, so it takes no retake" {
  var run = run_of([], [])
  run.add(0, photo_of([1000], 1))
  expect run.add(0, photo_of([1000], 1)) fails :repeated_position(0)
}

test "a region that's always rejected doesn't keep a glint from being retaken" {
  edges = five_edges() + [Edge { place: :top_right, degrees: 0.5, is_optional: true }]
  var run = glinted_run(10, [1], edges)
  photograph(edit run, edges, [10])
  expect run.report() == run_of(edges).report() and run.report().verdict == :passed
}

test "a spoiled retake has to have fewer rejected regions or read the same, and can be retaken" {
  var run = run_of(five_edges(), [])
  run.add(10, photo_of(glinting(10, [1, 2]), 64))
  before = run.report()
  expect run.add(10, photo_of(glinting(10, [1, 2]), 64)) succeeds
  for worse in [glinting(10, [1, 3]), glinting(10, [1, 2, 3]), glinting(0, [1, 2])] {
    expect run.add(10, photo_of(worse, 64)) fails :no_better(10)
  }

  expect run.report() == before
  expect describe_refusal(:no_better(10))
    == "position 10 needs a retake with fewer rejected regions"

  // It loses a region that the old one measured.
  run.add(10, photo_of(glinting(10, [4]), 64))
  expect run.report().records.map(record => record.peak is none)
    == [false, false, false, false, true]

  photograph(edit run, five_edges(), [10])
  expect run.report() == run_of(five_edges(), [10]).report()
}

test "two photographs at one position give the same report in any order that accepts both" {
  edges = [Edge { place: :center }, Edge { place: :top_left }]
  glints: List<List<Int>> = [[], [0], [1], [0, 1]]
  shots = glints.flat_map(spoiled => [0, 30].map(position => glinting(position, spoiled, edges)))
  (a, b) = (photo_of(shots[each(0..8)], 64), photo_of(shots[each(0..8)], 64))
  var one = run_of(edges, []), other = run_of(edges, [])
  one.add(0, a)
  other.add(0, b)
  one.add(0, b) catch _ { return }
  other.add(0, a) catch _ { return }
  expect one.report() == other.report()
}

test "a shaken photograph that passes for a fall doesn't hide a tilt" {
  edges = five_edges([0, -15, 15, -15, 15])
  steady = run_of(edges).report()
  expect steady.verdict == :failed and tilts(steady) == [30, -30, none, none]

  report = shaken_run(edges, 20, 0.8).report()
  expect [(10, 1860), (20, 1457), (30, 1755)].all(((at, mtf50)) => reads_near(report, 2, at, mtf50))
  expect report.verdict == :incomplete and report.judged is none
  expect tilts(report) == [none, none, none, none]
  (unsteady, left) = (BestFocus.missing(:unsteady), BestFocus.found(-17))
  expect best_focuses(report) == [unsteady, left, unsteady, left, unsteady]

  harder = shaken_run(five_edges([0, -12, 12, -12, 12]), 20, 1.0).report()
  expect harder.verdict == :incomplete and best_focuses(harder) == all_five(unsteady)
}

test "a shake far beyond the fall does no harm" {
  report = shaken_run(five_edges(), 80, 1.0).report()
  expect report.verdict == :passed and best_focuses(report) == all_five(:found(0))
}

// README.md gives this as the most that a shake was found to hide. If it improves, change it there
// too.
test "a shake that's too small to notice can give a tilt of 27 as 20" {
  report = shaken_run(five_edges([1, -13, 14, -13, 14]), -30, 0.64).report()
  expect report.verdict == :passed and tilts(report) == [20, -20, none, none]
}

test "photographs that are added only around the peak don't hide a tilt" {
  edges = five_edges([0, -13, 13, -13, 13])
  var run = run_of(edges, [-80, -10, 0, 10, 80])
  expect run.report().verdict == :incomplete
  expect best_focuses(run.report()) == all_five(:missing(:too_coarse))

  photograph(edit run, edges, [-40, -30, -20, 20, 30, 40])
  expect best_focuses(run.report()) == [BestFocus.found(0)] + all_five(:missing(:too_coarse))[1..]

  photograph(edit run, edges, [-50, 50])
  expect run.report().verdict == :failed and tilts(run.report()) == [26, -26, none, none]
}

test "a glint on an optional edge in the judged photograph doesn't hide its tilt" {
  edges = five_edges() + [Edge { place: :bottom_right, focus: -30, is_optional: true }]
  var run = glinted_run(0, [5], edges)
  spoiled = run.report()
  expect spoiled.records[5].best_focus == :missing(:interrupted) and spoiled.verdict == :incomplete
  expect spoiled.judged?.report.judgement.verdict == :passed
  expect spoiled.for_history.all(past => past.verdict == :incomplete)

  photograph(edit run, edges, [0])
  expect run.report().verdict == :failed and tilts(run.report()) == [-30, 0, none, none]
}

test "an optional edge with a glint in every photograph is excused" {
  edges = five_edges() + [Edge { place: :bottom_right, focus: -30, is_optional: true }]
  var run = run_of(edges, [])
  for position in positions() {
    run.add(position, photo_of(glinting(position, [5], edges), 64))
  }

  report = run.report()
  expect report.records[5].best_focus == :missing(:never_measured) and report.verdict == :passed
}

test "an optional edge that only one distant photograph measured blocks a pass, but not a failure" {
  (focuses, verdict) = each(
    ([0, 0, 0, 0, 0], Verdict.incomplete),
    ([0, -15, 15, -15, 15], Verdict.failed),
    ([0, 60, 60, 60, 60], Verdict.failed),
  )
  edges = five_edges(focuses) + [Edge { place: :center, is_optional: true }]
  var run = run_of(edges, [120])
  for position in positions(-100, 100, 20) {
    run.add(position, photo_of(glinting(position, [5], edges), 64))
  }

  report = run.report()
  expect report.records[5].best_focus == :missing(:interrupted) and report.verdict == verdict
}

test "a line along an optional edge in one photograph blocks a pass, until it's retaken" {
  edges = five_edges() + [Edge { place: :top_right, is_optional: true }]
  var run = run_without([0], edges)
  run.add(0, photo_of(pixels_at(0, five_edges()) + Target {}.with_line(4.25, 5.75, 0.3), 64))
  striped = run.report()
  expect striped.records[5].steps[10].outcome == :rejected(:blemished)
  expect striped.records[5].best_focus == :missing(:interrupted) and striped.verdict == :incomplete

  photograph(edit run, edges, [0])
  expect run.report().verdict == :passed
}

// README.md gives this as a limit. If it improves, change it there too.
test "a twisted field has no tilt, and passes" {
  focuses = [0, 40, -40, -40, 40]
  report = run_of(five_edges(focuses)).report()
  expect best_focuses(report) == focuses.map(focus => BestFocus.found(focus))
  expect tilts(report) == [0, 0, none, none] and report.judged?.position == 0
  expect are_near(scores(report)[1..], [1326, 1326, 1326, 1326]) and report.verdict == :passed
}

// README.md gives this as a limit. If it improves, change it there too.
test "on a curved field, a sound lens can fail once its focus has moved by a micrometer" {
  edges = five_edges([7, 37, 37, 37, 37]).map(edge => Edge { ..edge, sharpest: 0.8 })
  first = run_of(edges, positions(-120, 180, 12)).report()
  expect first.verdict == :passed and first.judged?.position == 12
  expect are_near(scores(first)[1..], [1846, 1846, 1846, 1846])

  moved = edges.map(edge => Edge { ..edge, focus: edge.focus - 1 })
  second = run_of(moved, positions(-120, 180, 12), first.for_history).report()
  expect second.verdict == :failed and second.judged?.position == 0
  expect are_near(scores(second)[1..], [1557, 1557, 1557, 1557])
  expect second.judged?.report.judgement.loss?.percent == 16
}

// README.md gives this as a limit. If it improves, change it there too.
test "a refused retake leaves a pass standing, though it shows an edge that's too soft" {
  edges = five_edges() + [Edge { place: :top_right, is_optional: true, sharpest: 6.0 }]
  var run = glinted_run(0, [5], edges)
  before = run.report()
  expect before.records[5].best_focus == :missing(:never_measured) and before.verdict == :passed

  expect run.add(0, photo_of(pixels_at(0, edges), 64)) fails :no_better(0)
  expect run.report() == before

  clean = run_of(edges).report()
  expect clean.records[5].steps[10].outcome == :rejected(:no_room) and clean.verdict == :incomplete
}

// README.md gives this as a limit. If it improves, change it there too.
test "a best focus can be off by 4 micrometers on a span of 1,200" {
  var run = run_of([Edge { place: :center }], [])
  for position in positions(-1950, 1950, 390) {
    blur = (F64(position - 100) / 1000.0).hypot(0.8)
    run.add(position, photo_of(Target { blur }.pixels(), 64))
  }

  expect best_focuses(run.report()) == [BestFocus.found(96)]
}
