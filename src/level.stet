// Protection against clipping. A mix that's too loud is turned down as a whole, which changes
// neither the balance between its voices nor the shape of its echoes.

// The highest sample that a mix may have, which is 1 dB below full scale. That leaves room for the
// peaks that a player finds between samples.
pub const ceiling: F32 = 0.891

// What samples become in a mix whose peak is `loudest`.
pub spec fn protected(samples: [F32], loudest: F32) -> [F32] {
  samples.map(sample => if loudest <= ceiling { sample } else { turned_down(sample, loudest) })
}

// Dividing first makes the loudest sample exactly 1, so rounding can't lift it above the ceiling.
spec fn turned_down(sample: F32, loudest: F32) -> F32 { sample / loudest * ceiling }

// Every sample of a loud mix is multiplied by the same gain, to within rounding. None is left above
// the ceiling, and the loudest is on it, so the mix is turned down no more than it needs.
pub proof fn turns_down_evenly(sample: F32, loudest: F32) {
  require ceiling < loudest <= F32.max_value(), sample.abs() <= loudest

  spec exact = F64(sample) / F64(loudest) * F64(ceiling)
  claim (F64(turned_down(sample, loudest)) - exact).abs() <= 1e-6 * exact.abs() + 1e-30
  claim turned_down(sample, loudest).abs() <= ceiling
  claim if sample.abs() == loudest { turned_down(sample, loudest).abs() == ceiling }

  spec ratio = sample / loudest
  prove -1.0 <= ratio <= 1.0
  prove if sample == loudest { ratio == 1.0 }
  prove if sample == -loudest { ratio == -1.0 }
  prove (F64(ratio * ceiling) - exact).abs() <= 1e-6 * exact.abs() + 1e-30 by {
    cases sample >= 0.0
  }
}

// `peak` is the peak of a mix once it has these samples too, if it was `so_far` without them.
pub spec fn is_peak(peak: F32, samples: [F32], so_far: F32) -> Bool {
  peak >= so_far
    and every sample in samples { loudness(sample) <= peak }
    and (peak == so_far or any sample in samples { loudness(sample) == peak })
}

// A mix that's protected by its own peak doesn't clip, and is left as it is if it's quiet enough.
pub proof fn own_peak_protects(samples: [F32], peak: F32, loudest: F32) {
  require is_peak(peak, samples, 0.0), loudest.is_finite(), loudest == max(peak, ceiling)
  claim peak <= loudest and identical(protected(samples, loudest), protected(samples, peak))
  claim every sample in protected(samples, peak) { sample.abs() <= ceiling }
  claim if every sample in samples { sample.abs() <= ceiling } {
    identical(protected(samples, peak), samples)
  }

  if peak > ceiling {
    prove every sample in samples { turned_down(sample, peak).abs() <= ceiling } by {
      turns_down_evenly(sample, peak)
    }
  }
}

pub spec fn loudness(sample: F32) -> F32 {
  if sample.is_nan() { F32.infinity() } else { sample.abs() }
}

// Turns part of a mix down by as much as the whole needs, if the whole's peak is `loudest`. Returns
// the mix's peak with this part, given its peak `so_far`. If that's above `loudest`, it does
// nothing.
pub fn protect(edit samples: [F32], loudest: F32, so_far: F32) -> F32 {
  require loudest.is_finite(), so_far >= 0.0

  // Nothing clips, and a part is only refused if the mix is above `loudest`.
  claim if result <= loudest {
    every sample in samples { sample.abs() <= ceiling }
  }

  claim (result <= loudest)
    == (so_far <= loudest and every sample in old samples { sample.abs() <= loudest })

  // A mix that's quiet enough is left as it is.
  claim if loudest <= ceiling { identical(samples, old samples) }

  // The peak is exact, and every sample gets the same treatment.
  claim is_peak(result, old samples, so_far)
  claim if result <= loudest { identical(samples, protected(old samples, loudest)) }

  peak = peak_with(samples, so_far)
  if peak <= loudest and loudest > ceiling { scale_down(edit samples, loudest) }
  peak
}

// Returns the peak of a mix once it has these samples too, or infinity if one isn't a number.
fn peak_with(samples: [F32], so_far: F32) -> F32 {
  claim if result.is_finite() {
    result >= so_far and every sample in samples { sample.abs() <= result }
  }

  claim if so_far >= 0.0 { is_peak(result, samples, so_far) }

  // A new peak is rare, and much slower to find than to rule out.
  if is_within(samples, so_far) { return so_far }

  var loudest = so_far
  for sample in samples {
    if sample.is_nan() { return F32.infinity() }
    if sample.abs() > loudest { loudest = sample.abs() }
  }

  loudest
}

simd fn is_within(samples: [F32], limit: F32) -> Bool {
  claim result == every sample in samples { sample.abs() <= limit }

  for sample in samples {
    if not (sample.abs() <= limit) { return false }
  }

  true
}

simd fn scale_down(edit samples: [F32], loudest: F32) {
  proved require ceiling < loudest <= F32.max_value()
  proved require every sample in samples { sample.abs() <= loudest }
  claim every sample in samples { sample.abs() <= ceiling }
  claim every i, sample in samples { identical(sample, turned_down((old samples)[i], loudest)) }

  for edit sample in samples { sample = sample / loudest * ceiling }
}

pub fn decibels(ratio: F64) -> F64 { 20.0 * ratio.log10() }

pub fn ratio_of(decibels: F64) -> F64 { F64(10.0).pow(decibels / 20.0) }
