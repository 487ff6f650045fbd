// Fourier transforms for convolution, sixteen frequencies at a time.
//
// A block of n samples is a polynomial, and its spectrum is that polynomial's value at each root of
// z^n - i. The product of two blocks has two blocks of real samples. Since z^n is i at those roots,
// the inverse gives the first as its real parts, and the second as its imaginary parts. So a block
// needs no padding, and no frequency is a mirror image of another.
//
// The transform finds the values by taking remainders. A butterfly splits a remainder by
// z^2m - w^2 into those by z^m - w and z^m + w. That makes a binary tree, whose root is node 1, and
// in which node k's children are 2k and 2k + 1. The frequencies end up out of order, which doesn't
// matter to a product, and the inverse takes them in that same order.
import math { tau }

pub const lanes = 16

pub type Lanes = [F32; lanes]

// Sixteen complex numbers.
pub data Row { re: Lanes, im: Lanes }

pub const zero = Row { re: [0.0; lanes], im: [0.0; lanes] }

pub const max_block = 65_536

// The number of frames in a block.
pub type BlockSize = Int where 1024 <= it <= max_block and it.is_power_of_two()

// A remainder of this many rows is a leaf, whose splits are all done in registers.
const leaf_rows = 4

// A twig is the remainder that's split into leaves.
const twig_rows = 8 * leaf_rows

// Each step of a leaf waits for the last, so two leaves are done side by side.
pub const batch_rows = 2 * leaf_rows

pub type Batch = [Row; batch_rows]

// A spectrum's rows are fetched into the cache this far ahead of their use.
pub const rows_ahead = 16

// The w of a node and of those below it, numbered as if that node were the root.
type Twiddles<n> { re: [F32; n], im: [F32; n] }

// The tables for one size. `branches` is indexed by node, and `pairs` has an item for each two
// rows.
pub type Plan {
  pub readonly block: BlockSize,
  branches: List<Twiddles<8>>,
  pairs: List<Twiddles<32>>,
}

pub fn Plan.new(block: BlockSize) -> Plan {
  // A left child's w is the square root of its parent's, and a right child's is i times that.
  var w = List.filled(block, (F64(0.5).sqrt(), F64(0.5).sqrt())), turns = List.filled(block, 0.125)
  for node in 2..block by 2 {
    turns[node] = 0.5 * turns[node / 2]
    turns[node + 1] = turns[node] + 0.25
    (cos, sin) = ((tau * turns[node]).cos(), (tau * turns[node]).sin())
    w[node] = (cos, sin)
    w[node + 1] = (-sin, cos)
  }

  pairs = block / lanes / 2
  Plan {
    block,
    branches: List.filled_by(pairs, node => twiddles_below<8>(w, node)),
    pairs: List.filled_by(pairs, pair => twiddles_below<32>(w, pairs + pair)),
  }
}

fn twiddles_below<n>(w: [(F64, F64)], node: Size) -> Twiddles<n> {
  var below = Twiddles<n> { re: [0.0; n], im: [0.0; n] }
  for i in 1..n {
    first = 1 << (i.bit_width() - 1)
    (re, im) = w[node * first + i - first]
    (below.re[i], below.im[i]) = (F32(re), F32(im))
  }

  below
}

// The number of rows in a spectrum.
pub fn Plan.rows(self) -> Size { @block / lanes }

// Each pass over a remainder splits it in eight. The first pass does what's left over.
fn Plan.first_parts(self) -> Size {
  match (@rows() / leaf_rows).trailing_zeros() % 3 {
    1 => 2
    2 => 4
    else => 8
  }
}

// The spectrum is far away in memory, so it's only written by the leaves, whose arithmetic hides
// the wait. Until then, each remainder of the first pass is split in the fastest cache.
pub simd fn Plan.forward(self, samples: [F32], edit spectrum: [Row]) {
  require samples.size == @block, spectrum.size == @rows()

  parts = @first_parts()
  heads = match parts {
    2 => split_samples<2>(@branches[1], samples)
    4 => split_samples<4>(@branches[1], samples)
    else => split_samples<8>(@branches[1], samples)
  }

  size = @rows() / parts
  var rows = List.filled(size, zero)
  for part in 0..parts {
    node = parts + part
    split_rows(@branches[node], edit rows, (_, i) => heads[i * parts + part])
    var count = 8
    while count * twig_rows < size {
      for k in 0..count {
        split_rows(
          @branches[node * count + k],
          edit rows.chunk(k, size / count),
          (own, i) => own[i],
        )
      }

      count *= 8
    }

    for k in 0..size / twig_rows {
      edit twig = rows.chunk(k, twig_rows)
      if size > twig_rows {
        split_rows(@branches[node * count + k], edit twig, (own, i) => own[i])
      }

      for i in 0..twig_rows by batch_rows {
        at = part * size + k * twig_rows + i
        for j in 0..batch_rows { spectrum.prefetch(at + rows_ahead + j) }
        x = @split_leaves(at, batch_of(twig[i..][..batch_rows]))
        edit out = spectrum[at..][..batch_rows]
        for j in 0..batch_rows { out[j] = x[j] }
      }
    }
  }
}

// Returns the inverse transform's real parts, in the rows' `re`. `batch_at(first)` supplies
// the spectrum's rows, in order.
pub simd fn Plan.inverse(self, batch_at: fn(Size) -> Batch) -> List<Row> {
  parts = @first_parts()
  size = @rows() / parts
  var all = List<Row>()
  all.reserve(@rows())
  for part in 0..parts {
    for at in part * size..(part + 1) * size by batch_rows {
      x = @join_leaves(at, batch_at(at))
      for j in 0..batch_rows { all.push(x[j]) }
    }

    edit rows = all[part * size..]
    var count = size / leaf_rows
    while count > 1 {
      count /= 8
      for k in 0..count {
        join_rows(@branches[(parts + part) * count + k], edit rows.chunk(k, size / count))
      }
    }
  }

  match parts {
    2 => join_samples<2>(@branches[1], edit all)
    4 => join_samples<4>(@branches[1], edit all)
    else => join_samples<8>(@branches[1], edit all)
  }

  all
}

pub inline fn batch_of(rows: [Row]) -> Batch {
  require rows.size == batch_rows

  var batch = [zero; batch_rows]
  for j in 0..batch_rows { batch[j] = rows[j] }
  batch
}

// The first pass of a forward transform, which splits real samples into n remainders. Their rows
// take turns in the result, so that it's written in order and needn't be cleared first.
simd fn split_samples<n>(w: Twiddles<8>, samples: [F32]) -> List<Row> {
  size = samples.size / lanes / n
  var rows = List<Row>()
  rows.reserve(n * size)
  for i in 0..size {
    var x = [zero; n]
    for j in 0..n / 2 {
      low = samples[lanes * (i + j * size)..][..lanes]
      high = samples[lanes * (i + (j + n / 2) * size)..][..lanes]
      x[j] = each_lane(k => (high[k].mul_add(w.re[1], low[k]), high[k] * w.im[1]))
      x[j + n / 2] = each_lane(k => (high[k].mul_add(-w.re[1], low[k]), high[k] * -w.im[1]))
    }

    if n >= 4 { split_level(w, 2, edit x) }
    if n >= 8 { split_level(w, 4, edit x) }
    for j in 0..n { rows.push(x[j]) }
  }

  rows
}

// The last pass of an inverse transform.
simd fn join_samples<n>(w: Twiddles<8>, edit rows: [Row]) {
  size = rows.size / n
  scale = 1.0 / F32(lanes * rows.size)
  for i in 0..size {
    var x = [zero; n]
    for j in 0..n { x[j] = rows[i + j * size] }
    if n >= 8 { join_level(w, 4, edit x) }
    if n >= 4 { join_level(w, 2, edit x) }
    join_level(w, 1, edit x)
    for j in 0..n {
      for k in 0..lanes { rows[i + j * size].re[k] = x[j].re[k] * scale }
    }
  }
}

// Splits a remainder in eight. `row_at(rows, i)` supplies its rows, which may be elsewhere.
inline fn split_rows(w: Twiddles<8>, edit rows: [Row], row_at: fn([Row], Size) -> Row) {
  size = rows.size / 8
  for i in 0..size {
    var x = [zero; 8]
    for j in 0..8 { x[j] = row_at(rows, i + j * size) }
    split_level(w, 1, edit x)
    split_level(w, 2, edit x)
    split_level(w, 4, edit x)
    for j in 0..8 { rows[i + j * size] = x[j] }
  }
}

inline fn join_rows(w: Twiddles<8>, edit rows: [Row]) {
  size = rows.size / 8
  for i in 0..size {
    var x = [zero; 8]
    for j in 0..8 { x[j] = rows[i + j * size] }
    join_level(w, 4, edit x)
    join_level(w, 2, edit x)
    join_level(w, 1, edit x)
    for j in 0..8 { rows[i + j * size] = x[j] }
  }
}

// Finishes the two leaves that start at row `at`.
inline fn Plan.split_leaves(self, at: Size, batch: Batch) -> Batch {
  leaves = @branches[(@rows() + at) / leaf_rows..][..2]
  pairs = @pairs[at / 2..][..4]
  var x = batch
  for p in 0..4 {
    low = p + p / 2 * 2
    (x[low], x[low + 2]) = butterfly(x[low], x[low + 2], leaves[p / 2].in_turn(1, 1))
  }

  for p in 0..4 {
    (x[2 * p], x[2 * p + 1]) = butterfly(x[2 * p], x[2 * p + 1], pairs[p].in_turn(1, 1))
  }

  split_lanes(pairs, 2, edit x)
  split_lanes(pairs, 4, edit x)
  split_lanes(pairs, 8, edit x)
  split_lanes(pairs, 16, edit x)
  x
}

inline fn Plan.join_leaves(self, at: Size, batch: Batch) -> Batch {
  leaves = @branches[(@rows() + at) / leaf_rows..][..2]
  pairs = @pairs[at / 2..][..4]
  var x = batch
  join_lanes(pairs, 16, edit x)
  join_lanes(pairs, 8, edit x)
  join_lanes(pairs, 4, edit x)
  join_lanes(pairs, 2, edit x)
  for p in 0..4 {
    (x[2 * p], x[2 * p + 1]) = unbutterfly(x[2 * p], x[2 * p + 1], pairs[p].in_turn(1, 1))
  }

  for p in 0..4 {
    low = p + p / 2 * 2
    (x[low], x[low + 2]) = unbutterfly(x[low], x[low + 2], leaves[p / 2].in_turn(1, 1))
  }

  x
}

// Splits each of `count` remainders, which follow one another in x.
inline fn split_level<n>(w: Twiddles<8>, count: Size, edit x: [Row; n]) {
  half = n / count / 2
  for pair in 0..n / 2 {
    low = pair + pair / half * half
    (x[low], x[low + half]) = butterfly(x[low], x[low + half], w.in_turn(count + pair / half, 1))
  }
}

inline fn join_level<n>(w: Twiddles<8>, count: Size, edit x: [Row; n]) {
  half = n / count / 2
  for pair in 0..n / 2 {
    low = pair + pair / half * half
    (x[low], x[low + half]) = unbutterfly(x[low], x[low + half], w.in_turn(count + pair / half, 1))
  }
}

// Splits remainders that are no longer than a row. Each pair of rows holds `count` of them, whose
// terms take turns in its lanes. A shuffle puts all their low halves in one row, and their high
// halves in the other.
inline fn split_lanes(pairs: [Twiddles<32>], count: Size, edit x: Batch) {
  require pairs.size == 4

  for p in 0..4 {
    (a, b) = (x[2 * p], x[2 * p + 1])
    (x[2 * p], x[2 * p + 1]) = butterfly(zip(a, b, 0), zip(a, b, 8), pairs[p].in_turn(count, count))
  }
}

inline fn join_lanes(pairs: [Twiddles<32>], count: Size, edit x: Batch) {
  require pairs.size == 4

  for p in 0..4 {
    (low, high) = unbutterfly(x[2 * p], x[2 * p + 1], pairs[p].in_turn(count, count))
    (x[2 * p], x[2 * p + 1]) = (unzip(low, high, 0), unzip(low, high, 1))
  }
}

// Returns low + w * high and low - w * high. The second is found from the first, in fewer steps.
inline fn butterfly(low: Row, high: Row, w: Row) -> (Row, Row) {
  sum = low.plus_product(high, w)
  (sum, each_lane(k => (low.re[k].mul_add(2.0, -sum.re[k]), low.im[k].mul_add(2.0, -sum.im[k]))))
}

// Undoes a butterfly, apart from a factor of 2.
inline fn unbutterfly(a: Row, b: Row, w: Row) -> (Row, Row) {
  d = each_lane(k => (a.re[k] - b.re[k], a.im[k] - b.im[k]))
  high = each_lane(
    k => (
      d.re[k].mul_add(w.re[k], d.im[k] * w.im[k]),
      d.im[k].mul_add(w.re[k], -(d.re[k] * w.im[k])),
    )
  )

  (a.plus(b), high)
}

// Returns a row in which `count` twiddles take turns.
inline fn Twiddles.in_turn<n>(self, first: Size, count: Size) -> Row {
  each_lane(k => (@re[first + k % count], @im[first + k % count]))
}

// Takes lanes from each row in turn, starting at lane `from`.
inline fn zip(a: Row, b: Row, from: Size) -> Row {
  each_lane(k => if k % 2 == 0 { a.lane(from + k / 2) } else { b.lane(from + k / 2) })
}

// Takes every other lane of one row and then the other, starting at lane `from`.
inline fn unzip(a: Row, b: Row, from: Size) -> Row {
  each_lane(k => if k < 8 {
    a.lane((from + 2 * k) % lanes)
  } else {
    b.lane((from + 2 * k) % lanes)
  })
}

inline fn Row.lane(self, k: Size) -> (F32, F32) { (@re[k], @im[k]) }

// Builds a row from each lane's real and imaginary parts.
inline fn each_lane(value: fn(Int) -> (F32, F32)) -> Row {
  var row = zero
  for k in 0..lanes { (row.re[k], row.im[k]) = value(k) }
  row
}

pub inline fn Row.plus(self, b: Row) -> Row { each_lane(k => (@re[k] + b.re[k], @im[k] + b.im[k])) }

pub inline fn Row.minus_i_times(self, b: Row) -> Row {
  each_lane(k => (@re[k] + b.im[k], @im[k] - b.re[k]))
}

pub inline fn Row.plus_product(self, a: Row, b: Row) -> Row {
  each_lane(
    k => (
      a.re[k].mul_add(b.re[k], (-a.im[k]).mul_add(b.im[k], @re[k])),
      a.re[k].mul_add(b.im[k], a.im[k].mul_add(b.re[k], @im[k])),
    )
  )
}

pub inline fn Row.plus_scaled(self, b: Row, scale: F32) -> Row {
  each_lane(k => (b.re[k].mul_add(scale, @re[k]), b.im[k].mul_add(scale, @im[k])))
}
