// The sum that fits both a course and an arc to an edge's crossings, one term at a time.

// The multiple of `term` that's closest to the values.
pub fn multiple_of(term: [F64], values: [F64]) -> F64 {
  require term.size == values.size

  var product = 0.0, norm = 0.0
  for at, part in term {
    product += part * values[at]
    norm += part * part
  }

  product / norm
}

expect multiple_of([1.0, 2.0], [3.0, 6.0]) == 3.0 and multiple_of([-1.0, 1.0], [5.0, 5.0]) == 0.0
