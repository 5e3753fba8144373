import ../tests/chart { Target }

test "a vertical edge keeps its rows, whichever side is light" {
  rows = Target { width: 48, degrees: each(5.0, -30.0) }.rows()
  patch = Patch(rows)
  expect patch.direction == :vertical and patch.rows == rows
  expect patch.left.is_near(10_000.0, 5.0) and patch.right.is_near(40_000.0, 5.0)

  reversed = Patch(Target { degrees: 185.0 }.rows())
  expect reversed.share(40_000) == 0.0 and reversed.share(10_000) == 1.0
}

test "a horizontal edge's columns become its rows" {
  rows = Target { width: 48, degrees: each(85.0, 120.0, 275.0) }.rows()
  patch = Patch(rows)
  expect patch.direction == :horizontal and patch.rows.size == 48
  expect patch.rows[3][40] == rows[40][3]
  expect patch.step() == 30_000.0
}

test "the noise is estimated, and light that fades along the edge isn't counted" {
  target = Target { noise: 200.0, seed: each(0..4) }
  pixels = target.paint((across, along) => chart.rise(across, 1.0) + along * 0.002)
  expect Patch(pixels.chunks(64).map(row => row.list())).noise.is_near(200.0, 30.0)
}

test "an edge needs a twentieth of the range" {
  expect Patch(Target { light: 13_000.0 }.rows()).contrast(60_000) == 0.05
  expect Patch(Target { light: each(12_999.0, 10_000.0) }.rows()).contrast(60_000) fails :too_faint
}

test "an edge that's lost in noise is too faint, until there are enough rows" {
  expect Patch(Target { noise: 1200.0 }.rows()).contrast(60_000) fails :too_faint
  taller = Target { noise: 1200.0, width: 96, height: 256 }
  expect Patch(taller.rows()).contrast(60_000) succeeds
}

test "no number of rows makes up for rows in which the edge can't be found" {
  target = Target { noise: 1800.0, width: 96, height: 512 }
  expect Patch(target.rows()).contrast(60_000) fails :too_faint
}
