// Edges with nearly as much noise as is allowed.

import ../chart { Target }
import ./helpers { measure, mtf50_error }

test "noise that's allowed doesn't get an edge rejected, even with the least room" (seed: Int) {
  (blur, shift) = each((0.5, 0.0), (0.5, 20.0), (1.5, 19.5), (3.0, 0.0))
  expect measure(Target { blur, shift, noise: 680.0, seed }) succeeds
}

test "near the most noise that's allowed, the MTF50 scatters by under 3% and isn't biased" {
  blur = each(0.6, 1.5)
  errors =
    List.filled_by(30, seed => mtf50_error(measure(Target { blur, noise: 680.0, seed }), blur))
  expect (errors.sum() / 30.0).abs() < 0.01
  expect (errors.sum(error => error * error) / 30.0).sqrt() < 0.03
}
