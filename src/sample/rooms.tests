fn energy(samples: [F32], from_ms: Int, to_ms: Int) -> F64 {
  samples[2 * 48 * from_ms..2 * 48 * to_ms].sum(sample => F64(sample) * F64(sample))
}

test "a response lasts three seconds, and dies away to nothing" {
  samples = response(each(Room.all), Point { x: 2.0, y: 8.0 }, 1)
  expect samples.size == 2 * 144_000 and samples.last() == 0.0
  expect samples.all(sample => sample.abs() < 0.8)
  expect energy(samples, 0, 1000) > 30.0 * energy(samples, 1000, 2000)
  expect energy(samples, 1000, 2000) > 30.0 * energy(samples, 2000, 3000) > 0.0
}

test "a source is louder in the nearer ear, and fainter from far away" {
  left = response(:hall, Point { x: -4.0, y: 2.0 }, 1)
  far = response(:hall, Point { x: 0.0, y: 22.0 }, 1)
  expect left[0] > 3.0 * left[1] and far[0] == far[1]
  expect energy(left, 0, 2) > 5.0 * energy(far, 0, 2)
}
