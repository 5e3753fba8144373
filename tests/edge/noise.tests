// Edges with nearly as much noise as is allowed.

import ../chart { Target }
import ./helpers { gaussian_error, measure, measure_hazy, mtf50_error }

test "noise that's allowed doesn't get an edge rejected, even with the least room" (seed: Int) {
  (blur, shift) = each((0.5, 0.0), (0.5, 20.0), (1.5, 19.5), (3.0, 0.0))
  expect measure(Target { blur, shift, noise: 680.0, seed }) succeeds
}

test "near the most noise that's allowed, the MTF50 scatters by under 3% and isn't biased" {
  blur = each(0.6, 1.5)
  errors =
    List.filled_by(30, seed => mtf50_error(measure(Target { blur, noise: 680.0, seed }), blur))
  expect (errors.sum() / 30.0).abs() < 0.01
  expect (errors.sum(error => error * error) / 30.0).sqrt() < 0.03
}

// README.md gives this as a limit. If it improves, change it there too.
test "a hazy edge's MTF50 scatters by 5%, with noise of 700" {
  errors = List.filled_by(100, seed => {
    found = measure_hazy(Target { blur: 0.6, noise: 700.0, seed }, 0.4, 3.5)
    F64(found.mtf50) / 1609.0 - 1.0
  })

  expect (errors.sum(error => error * error) / 100.0).sqrt().is_near(0.05, 0.005)
}

// README.md gives this as a limit. If it improves, change it there too.
test "noise of 750 can give a sigma of 11 a false contrast of 0.3, though its MTF50 is right" {
  found = measure(Target { width: 256, blur: 11.0, noise: 750.0, seed: 61 })
  expect gaussian_error(found, 11.0).is_near(0.3, 0.01) and mtf50_error(found, 11.0).abs() < 0.03
}
