// Protection against clipping. A mix that's too loud is turned down as a whole, which changes
// neither the balance between its voices nor the shape of its echoes.

// The highest sample that a mix may have, which is 1 dB below full scale. That leaves room for the
// peaks that a player finds between samples.
pub const ceiling: F32 = 0.891

// Turns part of a mix down by as much as the whole needs, if the whole's peak is `loudest`. Returns
// the mix's peak with this part, given its peak `so_far`. If that's above `loudest`, it does
// nothing.
pub fn protect(edit samples: [F32], loudest: F32, so_far: F32) -> F32 {
  require loudest.is_finite(), so_far >= 0.0

  // Nothing clips, and a part is only refused if the mix is above `loudest`.
  claim if result <= loudest {
    every sample in samples { sample.abs() <= ceiling }
  }

  claim (result <= loudest)
    == (so_far <= loudest and every sample in old samples { sample.abs() <= loudest })

  // A mix that's quiet enough is left as it is.
  claim if loudest <= ceiling { identical(samples, old samples) }

  peak = peak_with(samples, so_far)
  if peak <= loudest and loudest > ceiling { scale_down(edit samples, loudest) }
  peak
}

// Returns the peak of a mix once it has these samples too, or infinity if one isn't a number.
fn peak_with(samples: [F32], so_far: F32) -> F32 {
  claim if result.is_finite() {
    result >= so_far and every sample in samples { sample.abs() <= result }
  }

  // A new peak is rare, and much slower to find than to rule out.
  if is_within(samples, so_far) { return so_far }

  var loudest = so_far
  for sample in samples {
    if sample.is_nan() { return F32.infinity() }
    if sample.abs() > loudest { loudest = sample.abs() }
  }

  loudest
}

simd fn is_within(samples: [F32], limit: F32) -> Bool {
  claim result == every sample in samples { sample.abs() <= limit }

  for sample in samples {
    if not (sample.abs() <= limit) { return false }
  }

  true
}

// Dividing first makes the loudest sample exactly 1, so rounding can't lift it above the ceiling.
simd fn scale_down(edit samples: [F32], loudest: F32) {
  proved require ceiling < loudest <= F32.max_value()
  proved require every sample in samples { sample.abs() <= loudest }
  claim every sample in samples { sample.abs() <= ceiling }

  for edit sample in samples { sample = sample / loudest * ceiling }
}

pub fn decibels(ratio: F64) -> F64 { 20.0 * ratio.log10() }

pub fn ratio_of(decibels: F64) -> F64 { F64(10.0).pow(decibels / 20.0) }
