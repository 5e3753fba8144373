// Marks at one place near the edge: dust, smudges, hot pixels and a chart's corner.

import random
import ../../measure/edge { Measurement }
import ../chart { Target, rise }
import ./helpers { BlurHundredths, measure_pixels, mtf50_error }

// A round mark on the chart, at a position across and along the edge. It covers the chart by
// `opacity`, and its `shade` is 0 for dark and 1 for light.
data Speck { across: F64, along: F64, radius: F64, shade: F64 = 0.0, opacity: F64 = 1.0 }
type SpeckTenths = Int where -140 <= it <= 140
type RadiusTenths = Int where 5 <= it <= 50
type OpacityPercent = Int where 0 <= it <= 100

fn measure_dusty(target: Target, speck: Speck) -> Measurement {
  pixels = target.paint((across, along) => {
    inside = speck.radius - (across - speck.across).hypot(along - speck.along)
    cover = speck.opacity * rise(inside, target.blur)
    (1.0 - cover) * rise(across, target.blur) + cover * speck.shade
  })

  measure_pixels(pixels, target.width)
}

test "dust or a hot pixel beside the edge gives a reason" {
  expect measure_dusty(
    Target { blur: 1.63 },
    Speck { across: 6.0, along: 5.9, radius: 1.95 },
  ) fails :blemished
  expect measure_dusty(Target {}, Speck { across: 7.0, along: 9.0, radius: 1.5 }) fails :blemished

  var pixels = Target { blur: 0.55 }.pixels()
  pixels[20 * 64 + 27] = 60_000
  expect measure_pixels(pixels) fails :blemished
}

test "a region that takes in a chart's corner gives a reason" {
  (is_checkered, along_edge) = each((false, 31.5), (true, 19.4))
  pixels = Target { degrees: 4.3, shift: -1.5, blur: 0.52 }.paint((across, along) => {
    (first, second) = (rise(across, 0.52), rise(along_edge - along, 0.52))
    first * second + if is_checkered { (1.0 - first) * (1.0 - second) } else { 0.0 }
  })

  expect measure_pixels(pixels) fails :blemished
}

test "noise that's all on the light side isn't taken for a blemish" (seed: Int) {
  var rng = random.new(seed)
  pixels = Target { height: 256, degrees: 3.0 }.pixels().map(value => {
    light = (F64(value) - 10_000.0) / 30_000.0
    u16((F64(value) + 2400.0 * light.sqrt() * rng.normal()).round().to_int_clamped(0, 65535))
  })

  expect measure_pixels(pixels) succeeds
}

test "a speck anywhere near the edge gives a reason, or moves the MTF50 only a little" (
  across: SpeckTenths,
  along: SpeckTenths,
  radius: RadiusTenths,
  is_light: Bool,
  percent: OpacityPercent,
  hundredths: BlurHundredths,
) {
  blur = F64(hundredths) / 100.0
  speck = Speck {
    across: F64(across) / 10.0,
    along: F64(along) / 10.0,
    radius: F64(radius) / 10.0,
    shade: if is_light { 1.0 } else { 0.0 },
    opacity: F64(percent) / 100.0,
  }

  found = measure_dusty(Target { blur }, speck) catch _ {
    expect percent >= 10
    return
  }

  expect -0.06 < mtf50_error(found, blur) < 0.03
}

test "a smudge that's too faint to reject can make an edge 5% too soft" {
  smudge = Speck { across: 3.721, along: 10.305, radius: 4.847, shade: 1.0, opacity: 0.3618 }
  expect mtf50_error(measure_dusty(Target { blur: 0.45 }, smudge), 0.45).is_near(-0.053, 0.002)
}

// README.md gives this as a limit. If it improves, change it there too.
test "near a slope of one in three, a faint smudge can read 8% too high or 10% too low" {
  (blur, degrees, column, row, opacity, error) =
    each((0.6, 18.5, 28, 63, 0.1, 0.078), (0.7, 18.4, 39, 1, 0.15, -0.097))
  var pixels = Target { blur, degrees }.pixels()
  for at, edit value in pixels {
    if F64(at % 64 - column).hypot(F64(at / 64 - row)) > 5.0 { continue }
    value = u16((F64(value) + opacity * (10_000.0 - F64(value))).round().to_int_clamped(0, 65535))
  }

  expect mtf50_error(measure_pixels(pixels), blur).is_near(error, 0.003)
}

// README.md gives this as a limit. If it improves, change it there too.
test "a soft shadow that's 50 pixels across goes unnoticed, and reads 8% too high" {
  pixels = Target { dark: 0.0 }.paint((across, along) => {
    shadow = 0.13 * rise(25.0 - (across - 26.0).hypot(along), 3.0)
    (0.25 + 0.75 * rise(across, 1.4)) * (1.0 - shadow)
  })

  expect mtf50_error(measure_pixels(pixels), 1.4).is_near(0.08, 0.003)
}
