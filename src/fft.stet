// Fourier transforms for convolution, sixteen frequencies at a time.
//
// A block of n samples is a polynomial, and its spectrum is that polynomial's value at each root of
// z^n - i. The product of two blocks has two blocks of real samples. Since z^n is i at those roots,
// the inverse gives the first as its real parts, and the second as its imaginary parts. So a block
// needs no padding, and no frequency is a mirror image of another.
//
// The transform finds the values by taking remainders. A butterfly splits a remainder by
// z^2m - w^2 into those by z^m - w and z^m + w. That makes a binary tree, whose root is node 1, and
// in which node k's children are 2k and 2k + 1. The frequencies end up out of order, which doesn't
// matter to a product, and the inverse takes them in that same order.
import math { tau }

pub const lanes = 16

pub type Lanes = [F32; lanes]

// Sixteen complex numbers.
pub data Row { re: Lanes, im: Lanes }

pub const zero = Row { re: [0.0; lanes], im: [0.0; lanes] }

// The number of frames in a block.
pub type BlockSize = Int where 128 <= it <= 65_536 and it.is_power_of_two()

// A remainder of this many rows is a leaf, whose splits are all done in registers.
const leaf_rows = 4

// The w of a node and of those below it, numbered as if that node were the root.
type Twiddles<n> { re: [F32; n], im: [F32; n] }

// The tables for one size. `branches` is indexed by node, and `pairs` has an item for each two
// rows.
pub type Plan {
  pub readonly block: BlockSize,
  branches: List<Twiddles<8>>,
  pairs: List<Twiddles<32>>,
}

pub fn Plan.new(block: BlockSize) -> Plan {
  // A left child's w is the square root of its parent's, and a right child's is i times that.
  var w = List.filled(block, (F64(0.5).sqrt(), F64(0.5).sqrt())), turns = List.filled(block, 0.125)
  for node in 2..block by 2 {
    turns[node] = 0.5 * turns[node / 2]
    turns[node + 1] = turns[node] + 0.25
    (cos, sin) = ((tau * turns[node]).cos(), (tau * turns[node]).sin())
    w[node] = (cos, sin)
    w[node + 1] = (-sin, cos)
  }

  pairs = block / lanes / 2
  Plan {
    block,
    branches: List.filled_by(pairs, node => twiddles_below<8>(w, node)),
    pairs: List.filled_by(pairs, pair => twiddles_below<32>(w, pairs + pair)),
  }
}

fn twiddles_below<n>(w: [(F64, F64)], node: Size) -> Twiddles<n> {
  var below = Twiddles<n> { re: [0.0; n], im: [0.0; n] }
  for i in 1..n {
    first = 1 << (i.bit_width() - 1)
    (re, im) = w[node * first + i - first]
    (below.re[i], below.im[i]) = (F32(re), F32(im))
  }

  below
}

// The number of rows in a spectrum.
pub fn Plan.rows(self) -> Size { @block / lanes }

// Each pass over a remainder splits it in eight. The first pass does what's left over.
fn Plan.first_parts(self) -> Size {
  match (@rows() / leaf_rows).trailing_zeros() % 3 {
    1 => 2
    2 => 4
    else => 8
  }
}

pub fn Plan.forward(self, samples: [F32], edit spectrum: [Row]) {
  require samples.size == @block, spectrum.size == @rows()

  parts = @first_parts()
  match parts {
    2 => split_samples<2>(@branches[1], samples, edit spectrum)
    4 => split_samples<4>(@branches[1], samples, edit spectrum)
    else => split_samples<8>(@branches[1], samples, edit spectrum)
  }

  for k in 0..parts { @split(parts + k, edit spectrum.chunk(k, @rows() / parts)) }
}

// Writes the real parts of the inverse transform. `read(first, edit rows)` supplies the spectrum a
// piece at a time, just before each piece is needed.
pub fn Plan.inverse(self, read: fn(Size, edit [Row]), edit scratch: [Row], edit samples: [F32]) {
  require samples.size == @block, scratch.size == @rows()

  parts = @first_parts()
  size = @rows() / parts
  for k in 0..parts {
    edit rows = scratch.chunk(k, size)
    read(k * size, edit rows)
    @join(parts + k, edit rows)
  }

  match parts {
    2 => join_samples<2>(@branches[1], scratch, edit samples)
    4 => join_samples<4>(@branches[1], scratch, edit samples)
    else => join_samples<8>(@branches[1], scratch, edit samples)
  }
}

// A remainder of up to this many rows fits in the fastest cache.
const cached_rows = 256

// Finishes the transform of one node's remainder.
simd fn Plan.split(self, node: Size, edit rows: [Row]) {
  if rows.size > cached_rows {
    split_rows(@branches[node], edit rows)
    for k in 0..8 { @split(8 * node + k, edit rows.chunk(k, rows.size / 8)) }
    return
  }

  var count = 1
  while count * leaf_rows < rows.size {
    size = rows.size / count
    for k in 0..count {
      split_rows(@branches[node * count + k], edit rows.chunk(k, size))
    }

    count *= 8
  }

  for k in 0..count {
    leaf = node * count + k
    first_pair = 2 * leaf - @pairs.size
    split_leaf(@branches[leaf], @pairs[first_pair..][..2], edit rows.chunk(k, leaf_rows))
  }
}

// Undoes `split`, apart from a factor of 2 for each level of the tree.
simd fn Plan.join(self, node: Size, edit rows: [Row]) {
  if rows.size > cached_rows {
    for k in 0..8 { @join(8 * node + k, edit rows.chunk(k, rows.size / 8)) }
    join_rows(@branches[node], edit rows)
    return
  }

  var count = rows.size / leaf_rows
  for k in 0..count {
    leaf = node * count + k
    first_pair = 2 * leaf - @pairs.size
    join_leaf(@branches[leaf], @pairs[first_pair..][..2], edit rows.chunk(k, leaf_rows))
  }

  while count > 1 {
    count /= 8
    size = rows.size / count
    for k in 0..count {
      join_rows(@branches[node * count + k], edit rows.chunk(k, size))
    }
  }
}

// The first pass of a forward transform, which splits real samples into n remainders.
simd fn split_samples<n>(w: Twiddles<8>, samples: [F32], edit rows: [Row]) {
  require samples.size == lanes * rows.size

  size = rows.size / n
  for i in 0..size {
    var x = [zero; n]
    for j in 0..n / 2 {
      low = samples[lanes * (i + j * size)..][..lanes]
      high = samples[lanes * (i + (j + n / 2) * size)..][..lanes]
      x[j] = each_lane(k => (high[k].mul_add(w.re[1], low[k]), high[k] * w.im[1]))
      x[j + n / 2] = each_lane(k => (high[k].mul_add(-w.re[1], low[k]), high[k] * -w.im[1]))
    }

    if n >= 4 { split_level(w, 2, edit x) }
    if n >= 8 { split_level(w, 4, edit x) }
    for j in 0..n { rows[i + j * size] = x[j] }
  }
}

// The last pass of an inverse transform.
simd fn join_samples<n>(w: Twiddles<8>, rows: [Row], edit samples: [F32]) {
  require samples.size == lanes * rows.size

  size = rows.size / n
  scale = 1.0 / F32(samples.size)
  for i in 0..size {
    var x = [zero; n]
    for j in 0..n { x[j] = rows[i + j * size] }
    if n >= 8 { join_level(w, 4, edit x) }
    if n >= 4 { join_level(w, 2, edit x) }
    join_level(w, 1, edit x)
    for j in 0..n {
      edit out = samples[lanes * (i + j * size)..][..lanes]
      for k in 0..lanes { out[k] = x[j].re[k] * scale }
    }
  }
}

inline fn split_rows(w: Twiddles<8>, edit rows: [Row]) {
  size = rows.size / 8
  for i in 0..size {
    var x = [zero; 8]
    for j in 0..8 { x[j] = rows[i + j * size] }
    split_level(w, 1, edit x)
    split_level(w, 2, edit x)
    split_level(w, 4, edit x)
    for j in 0..8 { rows[i + j * size] = x[j] }
  }
}

inline fn join_rows(w: Twiddles<8>, edit rows: [Row]) {
  size = rows.size / 8
  for i in 0..size {
    var x = [zero; 8]
    for j in 0..8 { x[j] = rows[i + j * size] }
    join_level(w, 4, edit x)
    join_level(w, 2, edit x)
    join_level(w, 1, edit x)
    for j in 0..8 { rows[i + j * size] = x[j] }
  }
}

inline fn split_leaf(w: Twiddles<8>, pairs: [Twiddles<32>], edit rows: [Row]) {
  require pairs.size == 2, rows.size == leaf_rows

  var x = [rows[0], rows[1], rows[2], rows[3]]
  split_level(w, 1, edit x)
  split_level(w, 2, edit x)
  split_lanes(pairs, 2, edit x)
  split_lanes(pairs, 4, edit x)
  split_lanes(pairs, 8, edit x)
  split_lanes(pairs, 16, edit x)
  for j in 0..leaf_rows { rows[j] = x[j] }
}

inline fn join_leaf(w: Twiddles<8>, pairs: [Twiddles<32>], edit rows: [Row]) {
  require pairs.size == 2, rows.size == leaf_rows

  var x = [rows[0], rows[1], rows[2], rows[3]]
  join_lanes(pairs, 16, edit x)
  join_lanes(pairs, 8, edit x)
  join_lanes(pairs, 4, edit x)
  join_lanes(pairs, 2, edit x)
  join_level(w, 2, edit x)
  join_level(w, 1, edit x)
  for j in 0..leaf_rows { rows[j] = x[j] }
}

// Splits each of `count` remainders, which follow one another in x.
inline fn split_level<n>(w: Twiddles<8>, count: Size, edit x: [Row; n]) {
  half = n / count / 2
  for pair in 0..n / 2 {
    low = pair + pair / half * half
    (x[low], x[low + half]) = butterfly(x[low], x[low + half], w.in_turn(count + pair / half, 1))
  }
}

inline fn join_level<n>(w: Twiddles<8>, count: Size, edit x: [Row; n]) {
  half = n / count / 2
  for pair in 0..n / 2 {
    low = pair + pair / half * half
    (x[low], x[low + half]) = unbutterfly(x[low], x[low + half], w.in_turn(count + pair / half, 1))
  }
}

// Splits remainders that are no longer than a row. Each pair of rows holds `count` of them, whose
// terms take turns in its lanes. A shuffle puts all their low halves in one row, and their high
// halves in the other.
inline fn split_lanes(pairs: [Twiddles<32>], count: Size, edit x: [Row; leaf_rows]) {
  require pairs.size == 2

  for p in 0..2 {
    (a, b) = (x[2 * p], x[2 * p + 1])
    (x[2 * p], x[2 * p + 1]) = butterfly(zip(a, b, 0), zip(a, b, 8), pairs[p].in_turn(count, count))
  }
}

inline fn join_lanes(pairs: [Twiddles<32>], count: Size, edit x: [Row; leaf_rows]) {
  require pairs.size == 2

  for p in 0..2 {
    (low, high) = unbutterfly(x[2 * p], x[2 * p + 1], pairs[p].in_turn(count, count))
    (x[2 * p], x[2 * p + 1]) = (unzip(low, high, 0), unzip(low, high, 1))
  }
}

// Returns low + w * high and low - w * high. The second is found from the first, in fewer steps.
inline fn butterfly(low: Row, high: Row, w: Row) -> (Row, Row) {
  sum = low.plus_product(high, w)
  (sum, each_lane(k => (low.re[k].mul_add(2.0, -sum.re[k]), low.im[k].mul_add(2.0, -sum.im[k]))))
}

// Undoes a butterfly, apart from a factor of 2.
inline fn unbutterfly(a: Row, b: Row, w: Row) -> (Row, Row) {
  d = each_lane(k => (a.re[k] - b.re[k], a.im[k] - b.im[k]))
  high = each_lane(
    k => (
      d.re[k].mul_add(w.re[k], d.im[k] * w.im[k]),
      d.im[k].mul_add(w.re[k], -(d.re[k] * w.im[k])),
    )
  )

  (a.plus(b), high)
}

// Returns a row in which `count` twiddles take turns.
inline fn Twiddles.in_turn<n>(self, first: Size, count: Size) -> Row {
  each_lane(k => (@re[first + k % count], @im[first + k % count]))
}

// Takes lanes from each row in turn, starting at lane `from`.
inline fn zip(a: Row, b: Row, from: Size) -> Row {
  each_lane(k => if k % 2 == 0 { a.lane(from + k / 2) } else { b.lane(from + k / 2) })
}

// Takes every other lane of one row and then the other, starting at lane `from`.
inline fn unzip(a: Row, b: Row, from: Size) -> Row {
  each_lane(k => if k < 8 {
    a.lane((from + 2 * k) % lanes)
  } else {
    b.lane((from + 2 * k) % lanes)
  })
}

inline fn Row.lane(self, k: Size) -> (F32, F32) { (@re[k], @im[k]) }

// Builds a row from each lane's real and imaginary parts.
inline fn each_lane(value: fn(Int) -> (F32, F32)) -> Row {
  var row = zero
  for k in 0..lanes { (row.re[k], row.im[k]) = value(k) }
  row
}

pub inline fn Row.plus(self, b: Row) -> Row { each_lane(k => (@re[k] + b.re[k], @im[k] + b.im[k])) }

pub inline fn Row.minus_i_times(self, b: Row) -> Row {
  each_lane(k => (@re[k] + b.im[k], @im[k] - b.re[k]))
}

pub inline fn Row.plus_product(self, a: Row, b: Row) -> Row {
  each_lane(
    k => (
      a.re[k].mul_add(b.re[k], (-a.im[k]).mul_add(b.im[k], @re[k])),
      a.re[k].mul_add(b.im[k], a.im[k].mul_add(b.re[k], @im[k])),
    )
  )
}

pub inline fn Row.plus_scaled(self, b: Row, scale: F32) -> Row {
  each_lane(k => (b.re[k].mul_add(scale, @re[k]), b.im[k].mul_add(scale, @im[k])))
}
