import random
import ./judge/score { Verdict }
import ./tests/chart { Target, gaussian_mtf50, photo_of, rise, swapped }

// The test photographs are a column of tiles, with one target in each.
fn tile(number: Int) -> Area { Area { x: 0, y: 64 * number, width: 64, height: 64 } }

fn five_regions() -> List<Region> {
  Place.all.map(place => Region { area: tile(Int(place)), place })
}

fn inspect_tiles(targets: [Target], regions: [Region], earlier: [Earlier] = []) -> Report {
  pixels = targets.flat_map(target => target.pixels())
  inspect(photo_of(pixels, 64), regions, earlier, default_limits())
}

fn lens_with(blurs: [F64]) -> List<Target> {
  List.filled_by(blurs.size, at => Target { blur: blurs[at], noise: 100.0, seed: at })
}

fn sound_lens() -> List<Target> { lens_with([0.7, 1.0, 1.0, 1.0, 1.0]) }

fn Record.rejection(self) -> Rejection? {
  if @outcome is :rejected(reason) { reason } else { none }
}

test "a sound lens passes, and each place has its own sharpness" {
  judgement = inspect_tiles(sound_lens(), five_regions()).judgement
  expect judgement.verdict == :passed
  expect judgement.scores.map(scored => scored.reading.place) == Place.all
  for scored in judgement.scores {
    blur = if scored.reading.place is :center { 0.7 } else { 1.0 }
    expect (F64(scored.reading.mtf50) / gaussian_mtf50(blur)).is_near(1.0, 0.02)
  }
}

test "a lens with one soft side fails as lopsided, and the softest corner is named" {
  judgement = inspect_tiles(lens_with([0.7, 0.8, 1.15, 0.8, 1.3]), five_regions()).judgement
  expect judgement.verdict == :failed
  expect judgement.scores.map(scored => scored.faults) == [[], [], [:lopsided], [], [:lopsided]]
  expect judgement.lopsidedness?.place == :bottom_right
}

test "a lens that has softened evenly fails only against its past" {
  first = inspect_tiles(sound_lens(), five_regions()).judgement
  earlier = first.scores.map(scored => Earlier { reading: scored.reading, verdict: first.verdict })
  softer = lens_with([0.9, 1.3, 1.3, 1.3, 1.3])
  expect inspect_tiles(softer, five_regions()).judgement.verdict == :passed
  expect inspect_tiles(softer, five_regions(), earlier).judgement.verdict == :failed
  expect inspect_tiles(sound_lens(), five_regions(), earlier).judgement.loss?.percent == 0
}

// Whether a lens with these blurs is within the default limits, once each MTF50 that's judged is
// multiplied by `factor`. A Gaussian's MTF50 is in inverse proportion to its blur.
fn is_truly_within_limits(blurs: [F64], factor: F64) -> Bool {
  (center, corners) = (blurs[0], blurs[1..])
  factor * gaussian_mtf50(center) >= 1500.0 and corners.all(corner => {
    factor * center / corner >= 0.5 and corners.all(other => factor * other / corner >= 0.75)
  })
}

type BlurHundredths = Int where 50 <= it <= 140
type SofterPercent = Int where 0 <= it <= 45

test "a lens that's truly 2% beyond a limit fails, and one that's 2% within them all passes" (
  center: BlurHundredths,
  corner: BlurHundredths,
  knocks: [SofterPercent; 4],
) {
  corners = knocks.map(percent => F64(corner * (100 + percent)) / 10_000.0)
  blurs = [F64(center) / 100.0] + corners
  verdict = inspect_tiles(lens_with(blurs), five_regions()).judgement.verdict
  if not is_truly_within_limits(blurs, 1.02) { expect verdict == :failed }
  if is_truly_within_limits(blurs, 0.98) { expect verdict == :passed }
}

test "a rejected region keeps its place in the records, and blocks a pass unless it's optional" {
  (target, reason) = each(
    (Target { light: 70_000.0 }, Rejection.clipped),
    (Target { light: 11_000.0 }, Rejection.too_faint),
    (Target { degrees: 0.5 }, Rejection.too_close_to_axis),
  )
  is_optional = each(true, false)
  var regions = five_regions()
  regions.insert(2, Region { area: tile(5), place: :center, is_optional })
  report = inspect_tiles(sound_lens() + [target], regions)
  expect report.records.map(record => record.rejection()) == [none, none, reason, none, none, none]
  expect report.judgement.verdict == if is_optional { Verdict.passed } else { :incomplete }
}

// One region of a photograph, with its own pixels.
data Shot { place: Place, pixels: List<u16>, is_optional: Bool = false }

fn inspect_shots(shots: [Shot], earlier: [Earlier] = []) -> Report {
  pixels = shots.flat_map(shot => shot.pixels)
  regions = List.filled_by(shots.size, at => {
    Region { area: tile(at), place: shots[at].place, is_optional: shots[at].is_optional }
  })

  inspect(photo_of(pixels, 64), regions, earlier, default_limits())
}

// Five required edges with no noise, which by default are vertical and pass.
fn frame(degrees: F64 = 5.0, center: F64 = 0.8, corner: F64 = 1.0) -> List<Shot> {
  Place.all.map(place => {
    blur = if place is :center { center } else { corner }
    Shot { place, pixels: Target { degrees, blur }.pixels() }
  })
}

fn optional(place: Place, target: Target) -> Shot {
  Shot { place, pixels: target.pixels(), is_optional: true }
}

test "an optional edge that's too soft to measure blocks a pass, and changes no score" {
  too_soft = optional(:top_left, Target { blur: 6.0 })
  report = inspect_shots(frame() + [too_soft])
  expect report.records[5].rejection() == :no_room
  expect report.judgement == Judgement { ..inspect_shots(frame()).judgement, verdict: :incomplete }

  soft = optional(:top_left, Target { blur: 4.0 })
  expect inspect_shots(frame() + [soft]).judgement.verdict == :failed
  both = [too_soft, Shot { ..soft, place: :top_right }]
  expect inspect_shots(frame() + both).judgement.verdict == :failed
}

test "an optional edge that's hazy blocks a pass, and one that's too close to an axis doesn't" {
  pixels = Target {}.paint((across, _) => 0.8 * rise(across, 0.8) + 0.2 * rise(across, 12.0))
  hazy = inspect_shots(frame() + [Shot { place: :top_left, pixels, is_optional: true }])
  expect hazy.records[5].rejection() == :uneven_sides and hazy.judgement.verdict == :incomplete

  upright = inspect_shots(frame() + [optional(:top_left, Target { degrees: 0.5 })])
  expect upright.records[5].rejection() == :too_close_to_axis
  expect upright.judgement.verdict == :passed
}

type SoftTenths = Int where 17 <= it <= 400
type TenthsOfDegree = Int where 30 <= it <= 120

test "no optional edge is so soft that its lens passes" (
  place: Place,
  tenths: SoftTenths,
  tilt: TenthsOfDegree,
  noise: u8,
) {
  target = Target { blur: F64(tenths) / 10.0, degrees: F64(tilt) / 10.0, noise: F64(noise) }
  expect inspect_shots(frame() + [optional(place, target)]).judgement.verdict != :passed
}

test "making a corner optional doesn't let a lens pass without it" {
  var regions = five_regions()
  regions[each(0..5)] = Region { area: tile(9), place: :top_left, is_optional: true }
  expect inspect_tiles(sound_lens(), regions).judgement.verdict == :incomplete
}

fn history_of(shots: [Shot], verdict: Verdict = :passed) -> List<Earlier> {
  inspect_shots(shots).judgement.scores.map(scored => Earlier { reading: scored.reading, verdict })
}

test "a lens that passed on vertical edges can't pass on horizontal ones alone" {
  (today, passed) = (frame(95.0, 1.1, 1.4), history_of(frame()))
  afresh = inspect_shots(today).judgement
  expect afresh.verdict == :passed
  expect inspect_shots(today, passed).judgement == Judgement { ..afresh, verdict: :incomplete }
  expect inspect_shots(today, history_of(frame(), :failed)).judgement.verdict == :passed
  expect inspect_shots(today + frame(), passed).judgement.verdict == :passed

  soft = inspect_shots(frame(95.0, 1.4, 1.4), passed).judgement
  expect soft.verdict == :failed and soft.scores[0].faults == [:soft_center]
}

test "an optional edge is needed if all five places have passed in its direction" {
  passed = history_of(frame() + frame(95.0))
  today = frame() + frame(95.0)[..4] + [optional(:bottom_right, Target { degrees: 90.5 })]
  expect inspect_shots(today, passed).judgement.verdict == :incomplete

  without = passed.filter(past => not past.reading.is_at(:bottom_right, :horizontal))
  expect inspect_shots(today, without).judgement.verdict == :passed
}

test "no regions give no records and no pass" {
  report = inspect_tiles(sound_lens(), [])
  expect report.records.is_empty() and report.judgement.verdict == :incomplete
}

test "regions may repeat and come in any order" {
  regions = five_regions().reversed() + five_regions()
  report = inspect_tiles(sound_lens(), regions)
  expect report.records.map(record => record.region) == regions
  expect report.records == report.records.reversed() and report.judgement.verdict == :passed
}

test "a photograph that's described wrongly is refused, with a message" {
  photo = Photo { ..photo_of([1000, 1000], 2), height: 2 }
  expect inspect(photo, five_regions(), [], default_limits()) fails :too_few_pixels
  expect describe_bad_photo(:too_few_pixels).contains("fewer pixels")
  expect describe_rejection(:too_faint).contains("too faint")
}

test "each rejection and each bad photograph has a message of its own" {
  messages = Rejection.all.map(describe_rejection) + BadPhoto.all.map(describe_bad_photo)
  expect Set.of(messages).size == messages.size and not messages.has("")
}

test "any regions at all get one record each" (regions: List<Region>) {
  expect inspect_tiles([Target {}], regions).records.map(record => record.region) == regions
}

test "a photograph of blocks at random levels is never measured as an edge" (seed: Int) {
  var rng = random.new(seed)
  side = rng.between(1, 40)
  levels = List.filled_by(64 * 64, _ => u16(rng.between(1000, 60_000)))
  pixels = List.filled_by(64 * 64, at => levels[at / 64 / side * 64 + at % 64 / side])
  report = inspect(photo_of(pixels, 64), five_regions()[..1], [], default_limits())
  expect report.records[0].outcome is :rejected(_)
}

// A lens that's lopsided, since its top left is soft. That region has these pixels.
fn inspect_soft_lens(usual: Target, top_left: [u16], is_swapped: Bool) -> Report {
  tiles = Place.all.map(place => {
    blur = if place is :center { 0.8 } else { 1.0 }
    pixels = if place is :top_left { top_left.list() } else { Target { ..usual, blur }.pixels() }
    if is_swapped { swapped(pixels, usual.width) } else { pixels }
  })

  (width, height) = if is_swapped {
    (usual.height, usual.width)
  } else {
    (usual.width, usual.height)
  }

  regions = Place.all.map(place => Region {
    area: Area { x: 0, y: height * Int(place), width, height },
    place,
  })

  inspect(photo_of(tiles.join([]), width), regions, [], default_limits())
}

test "a bad column or row of the sensor doesn't let a soft lens pass" {
  (height, degrees, column, gain) =
    each((32, 2.2, 33, 1.25), (32, 2.2, 37, 0.56), (64, 3.0, 30, 0.7))
  (soft, is_swapped) = (Target { height, degrees, blur: 1.4 }, each(false, true))
  clean = inspect_soft_lens(soft, soft.pixels(), is_swapped).judgement
  expect clean.verdict == :failed and (clean.scores[1].reading.mtf50 - 1339).abs() <= 6

  report = inspect_soft_lens(soft, soft.with_bad_column(column, gain), is_swapped)
  expect report.records[1].rejection() == :blemished and report.judgement.verdict == :incomplete
}

test "nor does a line that's ruled along the edge" {
  soft = Target { blur: 1.4, degrees: each(5.0, 185.0) }
  report = inspect_soft_lens(soft, soft.with_line(4.25, 5.75, each(0.3, 0.8)), each(false, true))
  expect report.records[1].rejection() == :blemished and report.judgement.verdict == :incomplete
}
