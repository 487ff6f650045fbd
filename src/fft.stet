// Fourier transforms for convolution, eight frequencies at a time.
//
// A signal of n samples is a polynomial, and its spectrum is that polynomial's value at each nth
// root of 1. The transform finds those values by taking remainders, in two phases:
//
// 1. It cuts the signal into eight strips, and takes its remainder by z^(n/8) - w for each eighth
//    root w. Each remainder goes in its own lane, so lane k gets frequencies k, k + 8, k + 16, ...
// 2. Each round of butterflies splits every remainder into four shorter ones, in all lanes at once.
//
// So no number ever moves between lanes. The frequencies end up out of order, which doesn't matter
// to a product, and the inverse takes them in that same order.
//
// A stereo signal is one complex signal, left + i * right. Multiplying its spectrum by a mono
// signal's convolves both channels at once.
import math { tau }

const lanes = 8

type Lanes = [F32; lanes]

// Eight complex numbers, which fill two vectors.
pub type Row { re: Lanes, im: Lanes }

const zero = Row { re: [0.0; lanes], im: [0.0; lanes] }

// The number of frames in a block, which is half of a transform.
pub type BlockSize = Int where it is 16 | 64 | 256 | 1024 | 4096 | 16_384 | 65_536

// The factors for the second, third and fourth quarters of one remainder.
type Twiddles = [Row; 3]

// The tables for transforms of two blocks. The twiddles are listed round by round.
pub type Plan { pub readonly block: BlockSize, twiddles: List<Twiddles> }

pub fn Plan.new(block: BlockSize) -> Plan {
  var twiddles = List<Twiddles>()

  // Each remainder is by z^size - root. These are the roots' angles, in turns, for each lane.
  var angles: List<List<F64>> = [List.filled_by(lanes, k => F64(k) / 8.0)]
  rounds = (block / 4).trailing_zeros() / 2
  for _ in 0..rounds {
    var next = List<List<F64>>()
    for angle in angles {
      twiddles.push([
        roots(k => 0.25 * angle[k]),
        roots(k => 0.5 * angle[k]),
        roots(k => 0.75 * angle[k]),
      ])

      for quarter in 0..4 { next.push(angle.map(a => (a + F64(quarter)) / 4.0)) }
    }

    angles = next
  }

  Plan { block, twiddles }
}

// The number of rows in a spectrum.
pub fn Plan.rows(self) -> Size { 2 * @block / lanes }

pub fn Plan.empty_spectrum(self) -> List<Row> { List.filled(@rows(), zero) }

// Transforms two consecutive blocks of a mono signal.
pub fn Plan.forward_mono(self, blocks: [F32], edit spectrum: [Row]) {
  require blocks.size == 2 * @block, spectrum.size == @rows()

  spread(blocks, mono_strips, edit spectrum)
  split_all(@twiddles, edit spectrum)
}

// Transforms one stereo block that's followed by a block of silence. The left channel's samples
// come first, and then the right's.
pub fn Plan.forward_stereo(self, channels: [F32], edit spectrum: [Row]) {
  require channels.size == 2 * @block, spectrum.size == @rows()

  spread(channels, stereo_strips, edit spectrum)
  split_all(@twiddles, edit spectrum)
}

// Transforms a spectrum back, using it as scratch space, and writes the second of its two blocks
// as pairs of left and right samples. The first block isn't needed, since a product wraps into it.
pub fn Plan.inverse_stereo(self, edit spectrum: [Row], edit frames: [F32]) {
  require frames.size == 2 * @block, spectrum.size == @rows()

  join_all(@twiddles, edit spectrum)
  gather(spectrum, 1.0 / F32(2 * @block), edit frames)
}

// Adds the product of two spectra to a third.
pub simd fn add_product(edit sum: [Row], a: [Row], b: [Row]) {
  require a.size == sum.size, b.size == sum.size

  for i in 0..sum.size {
    x = a[i]
    y = b[i]
    var row = sum[i]
    for k in 0..lanes {
      row.re[k] = x.re[k].mul_add(y.re[k], (-x.im[k]).mul_add(y.im[k], row.re[k]))
      row.im[k] = x.re[k].mul_add(y.im[k], x.im[k].mul_add(y.re[k], row.im[k]))
    }

    sum[i] = row
  }
}

// Returns the point on the unit circle that's so many turns clockwise from 1, for each lane.
fn roots(turns: fn(Int) -> F64) -> Row {
  var row = zero
  for k in 0..lanes {
    angle = -tau * turns(k)
    row.re[k] = F32(angle.cos())
    row.im[k] = F32(angle.sin())
  }

  row
}

fn row_table(turns: fn(Int, Int) -> F64) -> [Row; lanes] {
  var rows = [zero; lanes]
  for i in 0..lanes { rows[i] = roots(k => turns(i, k)) }
  rows
}

// What a sample of each strip adds to each lane. In stereo, the last four strips are the right
// channel's first four, times i.
const mono_strips = row_table((strip, k) => F64(strip * k) / 8.0)
const stereo_strips = row_table((strip, k) => F64((strip % 4) * k) / 8.0 - F64(strip / 4) / 4.0)

// What each lane adds to the left and the right of strips 4 to 7, in the order L4 R4 L5 R5 ...
const output_strips = row_table((k, out) => F64((4 + out / 2) * k) / 8.0 - F64(out % 2) / 4.0)

// The first phase of a forward transform.
simd fn spread(samples: [F32], strips: [Row; lanes], edit rows: [Row]) {
  require samples.size == lanes * rows.size

  for i in 0..rows.size {
    var row = zero
    for strip in 0..lanes {
      sample = samples[strip * rows.size + i]
      for k in 0..lanes {
        row.re[k] = sample.mul_add(strips[strip].re[k], row.re[k])
        row.im[k] = sample.mul_add(strips[strip].im[k], row.im[k])
      }
    }

    rows[i] = row
  }
}

// The last phase of an inverse transform. Each row gives one frame in each of four strips.
simd fn gather(rows: [Row], scale: F32, edit frames: [F32]) {
  require frames.size == lanes * rows.size

  for i in 0..rows.size {
    var out: Lanes = [0.0; lanes]
    for k in 0..lanes {
      re = rows[i].re[k]
      im = rows[i].im[k]
      for j in 0..lanes {
        out[j] += re.mul_add(output_strips[k].re[j], im * output_strips[k].im[j])
      }
    }

    for j in 0..lanes { out[j] *= scale }
    for strip in 0..4 {
      at = 2 * (strip * rows.size + i)
      frames[at] = out[2 * strip]
      frames[at + 1] = out[2 * strip + 1]
    }
  }
}

// The rounds of forward butterflies. Before a round with n remainders, (n - 1) / 3 have been split.
simd fn split_all(twiddles: [Twiddles], edit rows: [Row]) {
  var count = 1
  while count < rows.size {
    quarter = rows.size / count / 4
    for group in 0..count {
      w = twiddles[(count - 1) / 3 + group]
      edit part = rows.chunk(group, 4 * quarter)
      for i in 0..quarter {
        a = part[i]
        b = part[i + quarter].times(w[0])
        c = part[i + 2 * quarter].times(w[1])
        d = part[i + 3 * quarter].times(w[2])
        part[i] = a.plus(c).plus(b.plus(d))
        part[i + quarter] = a.minus(c).minus_i_times(b.minus(d))
        part[i + 2 * quarter] = a.plus(c).minus(b.plus(d))
        part[i + 3 * quarter] = a.minus(c).plus_i_times(b.minus(d))
      }
    }

    count *= 4
  }
}

// Undoes split_all, apart from a factor of 4 for each round.
simd fn join_all(twiddles: [Twiddles], edit rows: [Row]) {
  var count = rows.size / 4
  while count > 0 {
    quarter = rows.size / count / 4
    for group in 0..count {
      w = twiddles[(count - 1) / 3 + group]
      edit part = rows.chunk(group, 4 * quarter)
      for i in 0..quarter {
        even_sum = part[i].plus(part[i + 2 * quarter])
        even_difference = part[i].minus(part[i + 2 * quarter])
        odd_sum = part[i + quarter].plus(part[i + 3 * quarter])
        odd_difference = part[i + quarter].minus(part[i + 3 * quarter])
        part[i] = even_sum.plus(odd_sum)
        part[i + quarter] = even_difference.plus_i_times(odd_difference).times_conjugate(w[0])
        part[i + 2 * quarter] = even_sum.minus(odd_sum).times_conjugate(w[1])
        part[i + 3 * quarter] = even_difference.minus_i_times(odd_difference).times_conjugate(w[2])
      }
    }

    count /= 4
  }
}

// Builds a row from each lane's real and imaginary parts.
inline fn each_lane(value: fn(Int) -> (F32, F32)) -> Row {
  var row = zero
  for k in 0..lanes { (row.re[k], row.im[k]) = value(k) }
  row
}

inline fn Row.plus(self, b: Row) -> Row { each_lane(k => (@re[k] + b.re[k], @im[k] + b.im[k])) }

inline fn Row.minus(self, b: Row) -> Row { each_lane(k => (@re[k] - b.re[k], @im[k] - b.im[k])) }

inline fn Row.plus_i_times(self, b: Row) -> Row {
  each_lane(k => (@re[k] - b.im[k], @im[k] + b.re[k]))
}

inline fn Row.minus_i_times(self, b: Row) -> Row {
  each_lane(k => (@re[k] + b.im[k], @im[k] - b.re[k]))
}

inline fn Row.times(self, b: Row) -> Row {
  each_lane(
    k => (@re[k].mul_add(b.re[k], -(@im[k] * b.im[k])), @im[k].mul_add(b.re[k], @re[k] * b.im[k]))
  )
}

inline fn Row.times_conjugate(self, b: Row) -> Row {
  each_lane(
    k => (@re[k].mul_add(b.re[k], @im[k] * b.im[k]), @im[k].mul_add(b.re[k], -(@re[k] * b.im[k])))
  )
}
