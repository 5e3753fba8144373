import random
import ./judge/score { Verdict }
import ./tests/chart { Target, are_near, gaussian_mtf50, photo_of, rise }
import ./tests/tiles { Tile, optional, pixels_of, regions_of, tile }

// Each tile is a region, unless others are given.
fn inspect_tiles(tiles: [Tile], earlier: [Earlier] = [], regions: List<Region>? = none) -> Report {
  pixels = pixels_of(tiles)
  inspect(
    photo_of(pixels, tiles[0].width),
    regions else regions_of(tiles),
    earlier,
    default_limits(),
  )
}

// Five required edges, which by default are vertical, have no noise and pass.
fn frame(usual: Target = Target {}, center: F64 = 0.8, corner: F64 = 1.0) -> List<Tile> {
  Place.all.map(place => {
    tile(place, Target { ..usual, blur: if place is :center { center } else { corner } })
  })
}

fn horizontal_frame(center: F64 = 0.8, corner: F64 = 1.0) -> List<Tile> {
  frame(Target { degrees: 95.0 }, center, corner)
}

// Five noisy edges, whose blurs are in the order of Place.
fn lens_with(blurs: [F64]) -> List<Tile> {
  Place.all.map(place => {
    tile(place, Target { blur: blurs[Int(place)], noise: 100.0, seed: Int(place) })
  })
}

fn sound_lens() -> List<Tile> { lens_with([0.7, 1.0, 1.0, 1.0, 1.0]) }

// The usual frame, but for the pixels of its top left region.
fn with_top_left(pixels: [u16], usual: Target = Target {}) -> List<Tile> {
  var tiles = frame(usual)
  tiles[Int(Place.top_left)].pixels = pixels.list()
  tiles
}

fn swapped_if(is_swapped: Bool, tiles: [Tile]) -> List<Tile> {
  if is_swapped { tiles.map(each => each.swapped()) } else { tiles.list() }
}

fn history_of(judgement: Judgement) -> List<Earlier> {
  judgement.scores.map(scored => Earlier { reading: scored.reading, verdict: judgement.verdict })
}

fn Judgement.scores_top_left_near(self, expected: Int) -> Bool {
  scored = @scores.first_where(each => each.reading.place is :top_left) else return false
  are_near([scored.reading.mtf50], [expected])
}

fn Record.rejection(self) -> Rejection? {
  if @outcome is :rejected(reason) { reason } else { none }
}

test "a sound lens passes, and each place has its own sharpness" {
  judgement = inspect_tiles(sound_lens()).judgement
  expect judgement.verdict == :passed
  expect judgement.scores.map(scored => scored.reading.place) == Place.all
  for scored in judgement.scores {
    blur = if scored.reading.place is :center { 0.7 } else { 1.0 }
    expect (F64(scored.reading.mtf50) / gaussian_mtf50(blur)).is_near(1.0, 0.02)
  }
}

test "a lens with one soft side fails as lopsided, and the softest corner is named" {
  judgement = inspect_tiles(lens_with([0.7, 0.8, 1.15, 0.8, 1.3])).judgement
  expect judgement.verdict == :failed
  expect judgement.scores.map(scored => scored.faults) == [[], [], [:lopsided], [], [:lopsided]]
  expect judgement.lopsidedness?.place == :bottom_right
}

test "a lens that has softened evenly fails only against its past" {
  earlier = history_of(inspect_tiles(sound_lens()).judgement)
  softer = lens_with([0.9, 1.3, 1.3, 1.3, 1.3])
  expect inspect_tiles(softer).judgement.verdict == :passed
  expect inspect_tiles(softer, earlier).judgement.verdict == :failed
  expect inspect_tiles(sound_lens(), earlier).judgement.loss?.percent == 0
}

// Whether a lens with these blurs is within the default limits, once each MTF50 that's judged is
// multiplied by `factor`. A Gaussian's MTF50 is in inverse proportion to its blur.
fn is_truly_within_limits(blurs: [F64], factor: F64) -> Bool {
  (center, corners) = (blurs[0], blurs[1..])
  factor * gaussian_mtf50(center) >= 1500.0 and corners.all(corner => {
    factor * center / corner >= 0.5 and corners.all(other => factor * other / corner >= 0.75)
  })
}

type BlurHundredths = Int where 50 <= it <= 140
type SofterPercent = Int where 0 <= it <= 45

test "a lens that's truly 2% beyond a limit fails, and one that's 2% within them all passes" (
  center: BlurHundredths,
  corner: BlurHundredths,
  knocks: [SofterPercent; 4],
) {
  corners = knocks.map(percent => F64(corner * (100 + percent)) / 10_000.0)
  blurs = [F64(center) / 100.0] + corners
  verdict = inspect_tiles(lens_with(blurs)).judgement.verdict
  if not is_truly_within_limits(blurs, 1.02) { expect verdict == :failed }
  if is_truly_within_limits(blurs, 0.98) { expect verdict == :passed }
}

test "a rejected region keeps its place in the records, and blocks a pass unless it's optional" {
  (target, reason) = each(
    (Target { light: 70_000.0 }, Rejection.clipped),
    (Target { light: 11_000.0 }, Rejection.too_faint),
    (Target { degrees: 0.5 }, Rejection.too_close_to_axis),
  )
  is_optional = each(true, false)
  var tiles = sound_lens()
  tiles.insert(2, Tile { ..tile(:center, target), is_optional })
  report = inspect_tiles(tiles)
  expect report.records.map(record => record.rejection()) == [none, none, reason, none, none, none]
  expect report.judgement.verdict == if is_optional { Verdict.passed } else { :incomplete }
}

test "an optional edge that's too soft to measure blocks a pass, and changes no score" {
  too_soft = optional(:top_left, Target { blur: 6.0 })
  report = inspect_tiles(frame() + [too_soft])
  expect report.records[5].rejection() == :no_room
  expect report.judgement == Judgement { ..inspect_tiles(frame()).judgement, verdict: :incomplete }

  soft = optional(:top_left, Target { blur: 4.0 })
  expect inspect_tiles(frame() + [soft]).judgement.verdict == :failed
  both = [too_soft, Tile { ..soft, place: :top_right }]
  expect inspect_tiles(frame() + both).judgement.verdict == :failed
}

test "an optional edge that's hazy blocks a pass, and one that's too close to an axis doesn't" {
  pixels = Target {}.paint((across, _) => 0.8 * rise(across, 0.8) + 0.2 * rise(across, 12.0))
  hazy = inspect_tiles(frame() + [Tile { place: :top_left, pixels, is_optional: true }])
  expect hazy.records[5].rejection() == :uneven_sides and hazy.judgement.verdict == :incomplete

  upright = inspect_tiles(frame() + [optional(:top_left, Target { degrees: 0.5 })])
  expect upright.records[5].rejection() == :too_close_to_axis
  expect upright.judgement.verdict == :passed
}

type SoftTenths = Int where 17 <= it <= 400
type TenthsOfDegree = Int where 30 <= it <= 120

test "no optional edge is so soft that its lens passes" (
  place: Place,
  tenths: SoftTenths,
  tilt: TenthsOfDegree,
  noise: u8,
) {
  target = Target { blur: F64(tenths) / 10.0, degrees: F64(tilt) / 10.0, noise: F64(noise) }
  expect inspect_tiles(frame() + [optional(place, target)]).judgement.verdict != :passed
}

test "making a corner optional doesn't let a lens pass without it" {
  var regions = regions_of(sound_lens())
  outside = Area { x: 0, y: 9 * 64, width: 64, height: 64 }
  regions[each(0..5)] = Region { area: outside, place: :top_left, is_optional: true }
  expect inspect_tiles(sound_lens(), regions: regions).judgement.verdict == :incomplete
}

test "a lens that passed on vertical edges can't pass on horizontal ones alone" {
  (today, passed) = (horizontal_frame(1.1, 1.4), history_of(inspect_tiles(frame()).judgement))
  afresh = inspect_tiles(today).judgement
  expect afresh.verdict == :passed
  expect inspect_tiles(today, passed).judgement == Judgement { ..afresh, verdict: :incomplete }
  failed = passed.map(past => Earlier { ..past, verdict: :failed })
  expect inspect_tiles(today, failed).judgement.verdict == :passed
  expect inspect_tiles(today + frame(), passed).judgement.verdict == :passed

  soft = inspect_tiles(horizontal_frame(1.4, 1.4), passed).judgement
  expect soft.verdict == :failed and soft.scores[0].faults == [:soft_center]
}

test "an optional edge is needed if all five places have passed in its direction" {
  passed = history_of(inspect_tiles(frame() + horizontal_frame()).judgement)
  today = frame() + horizontal_frame()[..4] + [optional(:bottom_right, Target { degrees: 90.5 })]
  expect inspect_tiles(today, passed).judgement.verdict == :incomplete

  without = passed.filter(past => not past.reading.is_at(:bottom_right, :horizontal))
  expect inspect_tiles(today, without).judgement.verdict == :passed
}

test "no regions give no records and no pass" {
  report = inspect_tiles(sound_lens(), regions: [])
  expect report.records.is_empty() and report.judgement.verdict == :incomplete
}

test "regions may repeat and come in any order" {
  regions = regions_of(sound_lens()).reversed() + regions_of(sound_lens())
  report = inspect_tiles(sound_lens(), regions: regions)
  expect report.records.map(record => record.region) == regions
  expect report.records == report.records.reversed() and report.judgement.verdict == :passed
}

test "a photograph that's described wrongly is refused, with a message" {
  photo = Photo { ..photo_of([1000, 1000], 2), height: 2 }
  expect inspect(photo, regions_of(frame()), [], default_limits()) fails :too_few_pixels
  expect describe_bad_photo(:too_few_pixels).contains("fewer pixels")
  expect describe_rejection(:too_faint).contains("too faint")
}

test "each rejection and each bad photograph has a message of its own" {
  messages = Rejection.all.map(describe_rejection) + BadPhoto.all.map(describe_bad_photo)
  expect Set.of(messages).size == messages.size and not messages.has("")
}

test "any regions at all get one record each" (regions: List<Region>) {
  report = inspect_tiles([tile(:center, Target {})], regions: regions)
  expect report.records.map(record => record.region) == regions
}

test "a photograph of blocks at random levels is never measured as an edge" (seed: Int) {
  var rng = random.new(seed)
  side = rng.between(1, 40)
  levels = List.filled_by(64 * 64, _ => u16(rng.between(1000, 60_000)))
  pixels = List.filled_by(64 * 64, at => levels[at / 64 / side * 64 + at % 64 / side])
  report = inspect_tiles([Tile { place: :center, pixels }])
  expect report.records[0].outcome is :rejected(_)
}

test "a bad column or row of the sensor doesn't let a soft lens pass" {
  (height, degrees, column, gain) =
    each((32, 2.2, 33, 1.25), (32, 2.2, 37, 0.56), (64, 3.0, 30, 0.7))
  (soft, is_swapped) = (Target { height, degrees, blur: 1.4 }, each(false, true))
  clean = inspect_tiles(swapped_if(is_swapped, with_top_left(soft.pixels(), soft))).judgement
  expect clean.verdict == :failed and (clean.scores[1].reading.mtf50 - 1339).abs() <= 6

  spoiled = with_top_left(soft.with_bad_column(column, gain), soft)
  report = inspect_tiles(swapped_if(is_swapped, spoiled))
  expect report.records[1].rejection() == :blemished and report.judgement.verdict == :incomplete
}

test "a line that's ruled along the edge doesn't let a soft lens pass" {
  soft = Target { blur: 1.4, degrees: each(5.0, 185.0) }
  spoiled = with_top_left(soft.with_line(4.25, 5.75, each(0.3, 0.8)), soft)
  report = inspect_tiles(swapped_if(each(false, true), spoiled))
  expect report.records[1].rejection() == :blemished and report.judgement.verdict == :incomplete
}

test "an optional edge with a line along it is excused in a single photograph" {
  pixels = Target {}.with_line(4.25, 5.75, 0.3)
  report = inspect_tiles(frame() + [Tile { place: :top_right, pixels, is_optional: true }])
  expect report.records[5].rejection() == :blemished and report.judgement.verdict == :passed
}

// README.md gives this as a limit. If it improves, change it there too.
test "crushed blacks let a soft lens pass, with or without noise" {
  soft = Target { blur: 1.4 }
  truly = inspect_tiles(with_top_left(soft.pixels())).judgement
  expect truly.verdict == :failed and truly.scores_top_left_near(1339)

  noise = each(0.0, 100.0)
  pixels = Target { ..soft, noise }.pixels().map(value => max(value, 16_000))
  crushed = inspect_tiles(with_top_left(pixels)).judgement
  expect crushed.verdict == :passed
  if noise == 0.0 { expect crushed.scores_top_left_near(1772) }
}

// README.md gives this as a limit. If it improves, change it there too.
test "a glint on a place's softest edge raises its standard, and the same lens then fails" {
  softer = optional(:top_left, Target { blur: 1.25 })
  first = inspect_tiles(frame() + [softer]).judgement
  expect first.verdict == :passed and first.scores_top_left_near(1500)

  second = inspect_tiles(frame() + [softer.with_glint()], history_of(first)).judgement
  expect second.verdict == :passed and second.scores_top_left_near(1874)

  third = inspect_tiles(frame() + [softer], history_of(first) + history_of(second)).judgement
  expect third.verdict == :failed and third.scores[1].faults == [:softer_than_before]
  expect third.loss?.percent == 20 and third.loss?.place == :top_left
}

// README.md gives this as a limit. If it improves, change it there too.
test "a softer edge at the same place hides most of another's loss" {
  others = frame(corner: 1.2)
  first = inspect_tiles(others + [tile(:top_left, Target { blur: 0.8 })]).judgement
  expect first.verdict == :passed and first.scores_top_left_near(1562)

  // This edge has lost 41%.
  knocked = tile(:top_left, Target { blur: 1.35 })
  second = inspect_tiles(others + [knocked], history_of(first)).judgement
  expect second.verdict == :passed and second.scores_top_left_near(1389)
  expect second.loss?.percent == 12
}
