// Test signals, and the plain models that the fast code is compared with.
import random

// Returns samples from -1 to 1.
pub fn noise(seed: Int, size: Size) -> List<F32> {
  var rng = random.new(seed)
  List.filled_by(size, _ => F32(2.0 * rng.float() - 1.0))
}

// Returns the largest difference between two signals of one size, or infinity if either has a NaN.
pub fn worst_error(actual: [F32], expected: [F64]) -> F64 {
  require actual.size == expected.size

  var worst = 0.0
  for i, sample in actual {
    error = (F64(sample) - expected[i]).abs()
    worst = if error.is_nan() { F64.infinity() } else { max(worst, error) }
  }

  worst
}

// Adds the convolution of a signal with a stereo response to a mix of left and right pairs, by its
// definition. The mix grows to fit.
pub fn add_direct(edit mix: List<F64>, start: Int, signal: [F32], left: [F32], right: [F32]) {
  mix.grow_to(max(mix.size, 2 * (start + signal.size + left.size - 1)), 0.0)
  for t, sample in signal {
    if sample == 0.0 { continue }
    for delay in 0..left.size {
      mix[2 * (start + t + delay)] += F64(sample) * F64(left[delay])
      mix[2 * (start + t + delay) + 1] += F64(sample) * F64(right[delay])
    }
  }
}

// The error that rounding may leave: 2 millionths of the loudest sample, which is -114 dB.
pub fn tolerance(expected: [F64]) -> F64 { 2e-6 * (expected.map(x => x.abs()).max() else 0.0) }
