// Test signals, and the plain models that the fast code is compared with.
import random

// Returns samples from -1 to 1.
pub fn noise(seed: Int, size: Size) -> List<F32> {
  var rng = random.new(seed)
  List.filled_by(size, _ => F32(2.0 * rng.float() - 1.0))
}

// Returns the largest difference between two signals of one size, or infinity if either has a NaN.
pub fn worst_error(actual: [F32], expected: [F64]) -> F64 {
  require actual.size == expected.size

  var worst = 0.0
  for i, sample in actual {
    error = (F64(sample) - expected[i]).abs()
    worst = if error.is_nan() { F64.infinity() } else { max(worst, error) }
  }

  worst
}
