// Photographs that the camera has sharpened.

import ../chart { Target }
import ./helpers { measure_sharpened, mtf50_error }

test "sharpening that leaves fringes is rejected, even if the contrast stays under 1.1" {
  target = Target { blur: 1.2, degrees: each(5.0, 95.0, 185.0), noise: each(0.0, 300.0) }
  expect measure_sharpened(target, 1.0, 1.5) fails :sharpened
}

test "sharpening's fringes are noticed even on a very soft edge" {
  expect measure_sharpened(Target { width: 160, blur: 6.0 }, 1.0, 7.5) fails :sharpened
}

// README.md gives this as a limit. If it improves, change it there too.
test "sharpening without fringes goes unnoticed, and reads 33% too high" {
  expect mtf50_error(measure_sharpened(Target { blur: 0.8 }, 1.0, 0.8), 0.8).is_near(0.33, 0.01)
}
