// Protection against clipping. A mix that's too loud is turned down as a whole, which changes
// neither the balance between its voices nor the shape of its echoes.

// The highest sample that a mix may have, which is 1 dB below full scale. That leaves room for the
// peaks that a player finds between samples.
pub const ceiling: F32 = 0.891

// The mix is so loud that its samples have overflowed.
pub type Overflow {}

// Turns the samples down if any is above the ceiling, and returns the peak that they had before.
pub fn protect(edit samples: [F32]) -> F32 {
  // Nothing clips, and only a mix that has overflowed is refused.
  claim if succeeds {
    every sample in samples { sample.abs() <= ceiling }
  }

  claim succeeds == every sample in old samples { sample.is_finite() }

  // A mix that's quiet enough is left as it is.
  claim if every sample in old samples { sample.abs() <= ceiling } {
    identical(samples, old samples)
  }

  loudest = peak(samples)
  if not loudest.is_finite() { fail Overflow {} }
  if loudest > ceiling { scale_down(edit samples, loudest) }
  loudest
}

// Returns the largest magnitude, or infinity if a sample isn't a number.
fn peak(samples: [F32]) -> F32 {
  claim if result.is_finite() {
    every sample in samples { sample.abs() <= result }
  }

  var loudest: F32 = 0.0
  for sample in samples {
    if sample.is_nan() { return F32.infinity() }
    if sample.abs() > loudest { loudest = sample.abs() }
  }

  loudest
}

// Dividing first makes the loudest sample exactly 1, so rounding can't lift it above the ceiling.
simd fn scale_down(edit samples: [F32], loudest: F32) {
  proved require ceiling < loudest <= F32.max_value()
  proved require every sample in samples { sample.abs() <= loudest }
  claim every sample in samples { sample.abs() <= ceiling }

  for edit sample in samples { sample = sample / loudest * ceiling }
}

pub fn decibels(ratio: F64) -> F64 { 20.0 * ratio.log10() }

pub fn ratio_of(decibels: F64) -> F64 { F64(10.0).pow(decibels / 20.0) }
