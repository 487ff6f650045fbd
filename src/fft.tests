import ./signals { noise, worst_error }

// One frequency of the discrete Fourier transform, by its definition.
fn plain_transform(re: [F32], im: [F32], frequency: Int) -> (F64, F64) {
  var sum_re = 0.0, sum_im = 0.0
  for t in 0..re.size {
    angle = -tau * F64(t * frequency % re.size) / F64(re.size)
    sum_re += re[t] * angle.cos() - im[t] * angle.sin()
    sum_im += re[t] * angle.sin() + im[t] * angle.cos()
  }

  (sum_re, sum_im)
}

// The rows are in the order of their numbers' base-4 digits, reversed.
fn frequency_at(rows: Int, row: Int, lane: Int) -> Int {
  var reversed = 0, place = 1
  while place < rows {
    reversed = 4 * reversed + row / place % 4
    place *= 4
  }

  lanes * reversed + lane
}

fn expect_transform(spectrum: [Row], re: [F32], im: [F32]) {
  for i, row in spectrum {
    for k in 0..lanes {
      (plain_re, plain_im) = plain_transform(re, im, frequency_at(spectrum.size, i, k))
      expect worst_error([row.re[k], row.im[k]], [plain_re, plain_im]) < 2e-5
    }
  }
}

test "a mono spectrum is the discrete Fourier transform" {
  plan = Plan.new(each(16, 64, 256))
  signal = noise(1, 2 * plan.block)
  var spectrum = plan.empty_spectrum()
  plan.forward_mono(signal, edit spectrum)
  expect_transform(spectrum, signal, List.filled(signal.size, 0.0))
}

test "a stereo spectrum is the transform of left + i * right, padded with silence" {
  plan = Plan.new(each(16, 64, 256))
  left = noise(2, plan.block)
  right = noise(3, plan.block)
  silence = List<F32>.filled(plan.block, 0.0)
  var spectrum = plan.empty_spectrum()
  plan.forward_stereo(left + right, edit spectrum)
  expect_transform(spectrum, left + silence, right + silence)
}

test "at every size, a product with two impulses delays and scales each channel" {
  plan = Plan.new(each(16, 64, 256, 1024, 4096, 16_384, 65_536))
  block = plan.block
  signal = noise(4, 2 * block)
  var impulses = List<F32>.filled(2 * block, 0.0)
  impulses[3] = 1.0
  impulses[2 * block - 1] = -0.5

  var a = plan.empty_spectrum(), b = plan.empty_spectrum(), sum = plan.empty_spectrum()
  plan.forward_mono(signal, edit a)
  plan.forward_stereo(impulses, edit b)
  add_product(edit sum, a, b)
  var frames = List<F32>.filled(2 * block, 0.0)
  plan.inverse_stereo(edit sum, edit frames)

  var expected = List<F64>()
  for t in 0..block {
    expected.extend([F64(signal[block + t - 3]), -0.5 * F64(signal[t + 1])])
  }

  expect worst_error(frames, expected) < 2e-6
}
