fn protected_in_pairs(samples: [F32]) -> List<F32> {
  var out = copy samples
  loudest = peak_with(samples, 0.0)
  for k in 0..out.size.ceil_div(2) {
    expect protect(edit out.chunk_up_to(k, 2), loudest, 0.0) <= loudest
  }

  out
}

test "a quiet mix is left alone" {
  expect protected_in_pairs([0.5, -ceiling, 0.0]) == [0.5, -ceiling, 0.0]
  expect protected_in_pairs([]).is_empty()
}

test "a loud mix is turned down evenly, until its peak is at the ceiling" {
  expect protected_in_pairs([1.0, -4.0, 2.0]) == [ceiling / 4.0, -ceiling, ceiling / 2.0]
  expect protected_in_pairs([F32.max_value()]) == [ceiling]
}

test "a mix that has overflowed has an infinite peak, and is refused" {
  var samples: List<F32> = [0.5, each(F32.nan(), F32.infinity(), -F32.infinity()), 0.5]
  expect protect(edit samples, F32.max_value(), 0.0) == F32.infinity()
}

test "a peak is never forgotten" {
  expect peak_with([0.25], 0.5) == 0.5 and peak_with([0.25, -0.75], 0.5) == 0.75
  expect peak_with([0.25], F32.infinity()) == F32.infinity()
}

test "no mix is left above the ceiling" (samples: List<F32>) {
  finite = samples.filter(sample => sample.is_finite())
  expect protected_in_pairs(finite).all(sample => sample.abs() <= ceiling)
}

expect decibels(0.1).is_near(-20.0, 1e-9) and ratio_of(-20.0).is_near(0.1, 1e-9)
