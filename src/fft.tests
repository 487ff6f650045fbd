import ./signals { noise, worst_error }

// A polynomial's value at the point that's so many turns around the unit circle, by its definition.
fn plain_value(samples: [F32], turns: F64) -> (F64, F64) {
  var re = 0.0, im = 0.0
  for t, sample in samples {
    re += sample * (tau * turns * F64(t)).cos()
    im += sample * (tau * turns * F64(t)).sin()
  }

  (re, im)
}

// A node has the remainder by z^m - c, and this is the angle of c, in turns.
fn turns_at(node: Int) -> F64 {
  if node == 1 { 0.25 } else { (turns_at(node / 2) + F64(node % 2)) / 2.0 }
}

test "a spectrum has the block's value at each root of z^n - i" {
  plan = Plan.new(each(1024, 2048, 4096))
  samples = noise(1, plan.block)
  var spectrum = List.filled(plan.rows(), zero)
  plan.forward(samples, edit spectrum)
  for i, row in spectrum {
    for k in 0..lanes {
      (re, im) = plain_value(samples, turns_at(plan.block + i / 2 * 2 * lanes + 2 * k + i % 2))
      expect worst_error([row.re[k], row.im[k]], [re, im]) < 2e-5
    }
  }
}

test "at every size, a product with an impulse delays and scales a block" {
  plan = Plan.new(1 << each(10..=16))
  block = plan.block
  signal = noise(4, block)
  (delay, gain) = each((3, F32(1.0)), (block - 1, F32(-0.5)))
  var impulse = List<F32>.filled(block, 0.0)
  impulse[delay] = gain

  var a = List.filled(plan.rows(), zero), b = List.filled(plan.rows(), zero)
  plan.forward(signal, edit a)
  plan.forward(impulse, edit b)
  product = List.filled_by(plan.rows(), i => zero.plus_product(a[i], b[i]))
  spectra = product + product.map(row => zero.minus_i_times(row))
  var samples = List<F32>()
  for first in [0, plan.rows()] {
    for row in plan.inverse(at => batch_of(spectra[first + at..][..batch_rows])) {
      samples.extend(row.re)
    }
  }

  expected = List.filled_by(2 * block, t => F64(gain * (signal.get(t - delay) else 0.0)))
  expect worst_error(samples, expected) < 2e-6
}
