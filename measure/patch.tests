import ../tests/chart { Target, rise, rows_of }

test "a vertical edge keeps its rows, whichever side is light" {
  rows = Target { width: 48, degrees: each(5.0, -30.0) }.rows()
  patch = Patch(rows)
  expect patch.direction == :vertical and patch.rows == rows
  expect patch.left.is_near(10_000.0, 5.0) and patch.right.is_near(40_000.0, 5.0)

  reversed = Patch(Target { degrees: 185.0 }.rows())
  expect reversed.share(40_000) == 0.0 and reversed.share(10_000) == 1.0
}

test "a horizontal edge's columns become its rows" {
  rows = Target { width: 48, degrees: each(85.0, 120.0, 275.0) }.rows()
  patch = Patch(rows)
  expect patch.direction == :horizontal and patch.rows.size == 48
  expect patch.rows[3][40] == rows[40][3]
  expect patch.step() == 30_000.0
}

test "the noise is estimated, and light that fades along the edge isn't counted" {
  target = Target { noise: 200.0, seed: each(0..4) }
  pixels = target.paint((across, along) => rise(across, 1.0) + along * 0.002)
  expect Patch(rows_of(pixels, 64)).noise.is_near(200.0, 30.0)
}

test "noise is given as a share of the step, and averaging 64 rows leaves an eighth of it" {
  patch = Patch(Target { degrees: each(5.0, 185.0) }.rows())
  expect patch.noise_share(600.0) == 0.02 and patch.averaged_noise_share(600.0) == 0.0025
}

test "an edge needs a twentieth of the range" {
  least = Patch(Target { light: 13_000.0 }.rows())
  expect least.contrast(60_000) == 0.05 and not least.is_faint(60_000)
  expect Patch(Target { light: each(12_999.0, 10_000.0) }.rows()).is_faint(60_000)
}

test "an edge that's lost in noise is too faint, until there are enough rows" {
  expect Patch(Target { noise: 1200.0 }.rows()).is_faint(60_000)
  taller = Target { noise: 1200.0, width: 96, height: 256 }
  expect not Patch(taller.rows()).is_faint(60_000)
}

test "no number of rows makes up for rows in which the edge can't be found" {
  target = Target { noise: 1800.0, width: 96, height: 512 }
  expect Patch(target.rows()).is_faint(60_000)
}

test "a step needs 300 times the noise of the averaged rows, and 20 times a pixel's" {
  (height, most_noise) = each((36, 600.0), (100, 1000.0), (225, 1500.0), (400, 1500.0))
  patch = Patch(Target { width: 96, height }.rows())
  expect not Patch { ..patch, noise: most_noise }.is_faint(60_000)
  expect Patch { ..patch, noise: most_noise + 1.0 }.is_faint(60_000)
}

test "noise on just one side counts for half" {
  (left, right) = each((100, 0), (0, 100))
  rows = List.filled_by(32, y => {
    List.filled_by(32, x => u16(if x < 16 { 1000 + y % 2 * left } else { 9000 + y % 2 * right }))
  })

  expect Patch(rows).noise.is_near(50.0 * pi.sqrt() / 2.0, 1e-9)
  expect Patch(rows).most_noise.is_near(100.0 * pi.sqrt() / 2.0, 1e-9)
}

// The dark side's rows differ by `flutter`. The first `flat` of the light margin's 128 pixels hold
// 9000, and the others hold less.
fn rows_with(flat: Int, flutter: Int) -> List<List<u16>> {
  List.filled_by(32, y => {
    List.filled_by(32, x => {
      is_flat = x >= 28 and 4 * y + x - 28 < flat
      u16(if x < 16 { 1000 + y % 2 * flutter } else if is_flat { 9000 } else { 8990 })
    })
  })
}

test "a patch is saturated if over half of its light margin holds its highest value" {
  is_mirrored = each(false, true)
  (flat, flutter, is_saturated) = each((65, 3, true), (64, 3, false), (128, 2, false))
  rows = rows_with(flat, flutter).map(row => if is_mirrored { row.reversed() } else { row })
  expect Patch(rows).is_saturated() == is_saturated
}

test "the highest value is the whole region's" {
  var rows = rows_with(128, 3)
  rows[5][20] = 9001
  expect not Patch(rows).is_saturated()
}
