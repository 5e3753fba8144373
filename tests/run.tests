// Runs through focus, from their pixels to their reports.

import random
import ../focus/best { BestFocus }
import ../judge/reading { Place }
import ../judge/score { Earlier }
import ../measure/photo { Area, Photo }
import ../sharpness { Region, Run, RunReport, default_limits, describe_refusal }
import ./chart { Target, photo_of }

// An edge that's sharpest at the position `focus`. Each has a tile of its own in the photograph.
data Edge { place: Place, focus: Int = 0, degrees: F64 = 5.0, is_optional: Bool = false }

// Takes the center's focus and then the corners', in the order of Place.
fn five_edges(focuses: [Int] = [0, 0, 0, 0, 0], degrees: F64 = 5.0) -> List<Edge> {
  Place.all.map(place => Edge { place, focus: focuses[Int(place)], degrees })
}

fn regions_of(edges: [Edge]) -> List<Region> {
  List.filled_by(edges.size, at => {
    area = Area { x: 0, y: 64 * at, width: 64, height: 64 }
    Region { area, place: edges[at].place, is_optional: edges[at].is_optional }
  })
}

fn pixels_at(position: Int, edges: [Edge]) -> List<u16> {
  edges.flat_map(edge => {
    sharpest = if edge.place is :center { 0.8 } else { 1.0 }
    blur = (F64(position - edge.focus) / 40.0).hypot(sharpest)
    Target { blur, degrees: edge.degrees }.pixels()
  })
}

fn positions(first: Int = -100, last: Int = 100, gap: Int = 10) -> List<Int> {
  List.filled_by((last - first) / gap + 1, at => first + gap * at)
}

fn photograph(edit run: Run, edges: [Edge], where_to: [Int]) {
  for position in where_to { run.add(position, photo_of(pixels_at(position, edges), 64)) }
}

fn run_of(
  edges: [Edge],
  where_to: [Int] = positions(),
  earlier: [Earlier] = [],
  max_tilt: Int = 20,
) -> Run {
  var run = Run(regions_of(edges), earlier, default_limits(), max_tilt)
  photograph(edit run, edges, where_to)
  run
}

fn best_focuses(report: RunReport) -> List<BestFocus> {
  report.records.map(record => record.best_focus)
}

fn all_five(focus: BestFocus) -> List<BestFocus> { List.filled(5, focus) }

// Each is within 0.5% of what's expected.
fn are_near(mtf50s: [Int], expected: [Int]) -> Bool {
  mtf50s.size == expected.size
    and List
      .filled_by(mtf50s.size, at => 200 * (mtf50s[at] - expected[at]).abs() <= expected[at])
      .all(is_near => is_near)
}

fn peaks(report: RunReport) -> List<Int> {
  report.records.filter_map(record => record.peak.map(peak => Int(peak.mtf50)))
}

test "each region has a record of its steps, its peak and its best focus" {
  report = run_of(five_edges()).report()
  expect report.records.map(record => record.region) == regions_of(five_edges())
  expect best_focuses(report) == all_five(:found(0))
  expect are_near(peaks(report), [2343, 1874, 1874, 1874, 1874])
  for record in report.records {
    expect record.steps.map(step => Int(step.position)) == positions()
    expect record.peak?.position == 0 and record.peak?.direction == :vertical
    expect record.steps[10].outcome is :measured(found) and found.mtf50 == record.peak?.mtf50
  }
}

test "the report is the same with the photographs handed over backward or shuffled" {
  edges = five_edges([23, 23, 23, 23, 23])
  var shuffled = positions(), rng = random.new(1)
  rng.shuffle(edit shuffled)
  report = run_of(edges).report()
  expect best_focuses(report) == all_five(:found(23))
  expect run_of(edges, positions().reversed()).report() == report
  expect run_of(edges, shuffled).report() == report
}

test "a refusal says what's wrong, and leaves the run as it was" {
  edges = five_edges()
  var run = run_of(edges, positions(-100, 0))
  pixels = pixels_at(5, edges)
  photo = photo_of(pixels, 64)
  expect run.add(-50, photo) fails :repeated_position(-50)
  expect run.add(1_000_001, photo) fails :position_out_of_range(1_000_001)
  expect run.add(-1_000_001, photo) fails :position_out_of_range(-1_000_001)
  expect run.add(5, Photo { ..photo, stride: 63 }) fails :bad_photo(:bad_dimensions)
  photograph(edit run, edges, positions(10, 100))
  expect run.report() == run_of(edges).report()

  for position in [5, 1_000_000, -1_000_000] { expect run.add(position, photo) succeeds }
  expect run.report().records[0].steps.size == 24

  expect describe_refusal(:repeated_position(-50)) == "position -50 already has a photograph"
  expect describe_refusal(:position_out_of_range(1_000_001))
    == "position is 1000001, but has to be from -1000000 to 1000000"
  expect describe_refusal(:bad_photo(:bad_dimensions)).contains("stride")
}
