// Uniformly partitioned convolution, by overlap-add, a stretch of blocks at a time.
//
// An impulse response is cut into blocks, called partitions. Input block b times partition p sounds
// in output blocks b + p and b + p + 1. Every product is added to the spectra of those blocks, so a
// block is transformed back only once, however many responses it has.
//
// A stretch takes three steps, each on all cores: its inputs are transformed, then multiplied, and
// then its output is transformed back. The result is the same on any number of cores.
import parallel
import ./fft { BlockSize, Plan, Row, zero }

// This many partitions are multiplied at once, in registers.
const group_parts = 5

// Each core multiplies this many rows of every spectrum at a time.
const band_rows = 32

// Spectra are stored with this many rows between them. Otherwise the same row of each would compete
// for one place in the cache.
const gap_rows = 1

const band_stride = band_rows + gap_rows

// Chooses the block size for a mix of so many frames, with responses of up to `longest`.
pub fn block_size_for(longest: Size, frames: Size) -> BlockSize {
  sizes: [BlockSize; 6] = [1024, 2048, 4096, 8192, 16_384, 32_768]
  sizes.first_where(size => longest <= size * group_parts and size >= min(frames / 64, 4096))
    else 65_536
}

// The spectrum of each of a response's partitions, for the left ear and then for the right.
pub type Filter { parts: Size, rows: List<Row> }

pub fn Filter.empty() -> Filter { Filter { parts: 0, rows: [] } }

// A bus convolves its input with a blend of filters, each of which has a tap.
pub data Tap { filter: Size, weight: F32 }

// A block of input to one bus. Blocks count from the start of their stretch.
pub data Input { bus: Size, block: Size }

// Inputs to one bus that are in consecutive blocks. `first` is a position in the list of inputs,
// and `parts` is the most that any of the bus's filters has.
type Run { bus: Size, parts: Size, block: Size, first: Size, count: Size }

// `sums` has the spectra of the output, in a ring of `slots` blocks that starts at `first_slot`.
// They're stored by band, then slot, then ear. Only the first `sounding` blocks have anything in
// them, and the rest are silent, whatever their slots hold.
pub type Convolver {
  plan: Plan,
  slots: Size,
  sums: List<Row>,
  first_slot: Size = 0,
  sounding: Size = 0,
  inputs: List<Row> = [],
}

// Makes room for stretches of up to so many blocks, and responses of up to `longest` frames.
pub fn Convolver.new(block: BlockSize, stretch_blocks: Size, longest: Size) -> Convolver {
  plan = Plan.new(block)
  slots = stretch_blocks + longest.ceil_div(block)
  Convolver {
    plan,
    slots,
    sums: List.filled(slots * 2 * plan.rows() / band_rows * band_stride, zero),
  }
}

fn Convolver.stride(self) -> Size { @plan.rows() + gap_rows }

// Makes a filter from a response of so many frames. `read(ear, from, edit samples)` supplies them.
pub fn Convolver.prepare(
  self,
  edit filter: Filter,
  frames: Size,
  read: pure fn(Size, Size, edit [F32]),
) {
  block = @plan.block
  parts = frames.ceil_div(block)
  filter.parts = parts
  spectra = parallel.filled_by(2 * parts, n => {
    from = n / 2 * block
    var samples = List<F32>.filled(block, 0.0), spectrum = List.filled(@plan.rows(), zero)
    read(n % 2, from, edit samples[..min(block, frames - from)])
    @plan.forward(samples, edit spectrum)
    spectrum
  })

  filter.rows.truncate(2 * parts * @plan.rows())
  filter.rows.grow_to(2 * parts * @plan.rows(), zero)
  filter.rows.parallel_chunks(2 * parts * band_rows, (start, edit rows) => {
    for n, spectrum in spectra {
      for i in 0..band_rows {
        rows[i * spectra.size + n] = spectrum[start / spectra.size + i]
      }
    }
  })
}

// Convolves a stretch's inputs, which go fastest if they're sorted by bus and then block.
// `feed(n, edit samples)` supplies input n, by adding it to a block that begins as silence.
pub fn Convolver.add(
  edit self,
  inputs: [Input],
  buses: [List<Tap>],
  filters: [Filter],
  feed: pure fn(Size, edit [F32]),
) {
  stride = @stride()
  plan = @plan
  @inputs.grow_to(max(@inputs.size, inputs.size * stride), zero)
  edit spectra = @inputs[..]
  var sounds = List.filled(inputs.size, false)
  parallel.each_index(inputs.size, n => {
    var samples = List<F32>.filled(plan.block, 0.0)
    feed(n, edit samples)
    edit spectrum = spectra.chunk(n, stride)
    sounds[n] = not is_silent(samples)
    if sounds[n] { plan.forward(samples, edit spectrum[..plan.rows()]) }
  })

  var runs = List<Run>(), reach = 0
  for n, input in inputs {
    if not sounds[n] { continue }
    parts = buses[input.bus].map(tap => filters[tap.filter].parts).max() else 0
    reach = max(reach, input.block + parts + 1)
    if edit runs.last() is some(run) and run.continues_with(n, input) {
      run.count += 1
    } else {
      runs.push(Run { bus: input.bus, parts, block: input.block, first: n, count: 1 })
    }
  }

  if runs.is_empty() { return }
  ring = Ring { slots: @slots, first_slot: @first_slot, sounding: @sounding }
  products = Products { runs, buses, filters, inputs: @inputs, stride, reach }
  @sums.parallel_chunks(@slots * 2 * band_stride, (start, edit sums) => {
    products.add_band(start / sums.size * band_rows, ring, edit sums)
  })

  @sounding = max(@sounding, reach)
}

fn Run.continues_with(self, n: Size, input: Input) -> Bool {
  input.bus == @bus and input.block == @block + @count and n == @first + @count
}

type Ring { slots: Size, first_slot: Size, sounding: Size }

// All that a stretch has to multiply, which sounds in its first `reach` blocks.
type Products {
  runs: [Run],
  buses: [List<Tap>],
  filters: [Filter],
  inputs: [Row],
  stride: Size,
  reach: Size,
}

simd fn Products.add_band(self, first_row: Size, ring: Ring, edit sums: [Row]) {
  var products = List.filled(2 * @reach, zero), blend = List.filled(2 * @reach, zero)
  for at in 0..band_rows {
    row = first_row + at
    for run in @runs {
      taps = @buses[run.bus]
      spectra = if taps.size == 1 and taps[0].weight == 1.0 {
        @filters[taps[0].filter].row(row)
      } else {
        @blend(taps, row, edit blend[..2 * run.parts])
        blend[..2 * run.parts]
      }

      for part in 0..run.parts by group_parts {
        match run.parts - part {
          1 => @add_run<1>(run, spectra, part, row, edit products)
          2 => @add_run<2>(run, spectra, part, row, edit products)
          3 => @add_run<3>(run, spectra, part, row, edit products)
          4 => @add_run<4>(run, spectra, part, row, edit products)
          else => @add_run<group_parts>(run, spectra, part, row, edit products)
        }
      }
    }

    // The imaginary parts of one block's products belong to the next block's real parts.
    var slot = ring.first_slot, before = [zero; 2]
    for b in 0..@reach {
      for ear in 0..2 {
        to = (2 * slot + ear) * band_stride + at
        sums.prefetch(to + 1)
        product = products[2 * b + ear].plus(zero)
        var sum = product.minus_i_times(before[ear])
        if b < ring.sounding { sum = sum.plus(sums[to]) }
        sums[to] = sum
        before[ear] = product
        products[2 * b + ear] = zero
      }

      slot = if slot + 1 == ring.slots { 0 } else { slot + 1 }
    }
  }
}

inline fn Filter.row(self, row: Size) -> [Row] { @rows.chunk(row, 2 * @parts) }

inline fn Products.blend(self, taps: [Tap], row: Size, edit out: [Row]) {
  for edit sum in out { sum = zero }
  for tap in taps {
    from = @filters[tap.filter].row(row)
    edit to = out[..from.size]
    for p in 0..from.size {
      from.prefetch(p + from.size)
      to[p] = to[p].plus_scaled(from[p], tap.weight)
    }
  }
}

// Multiplies a run by n partitions, starting at `part`. The sums for the n blocks that an input
// reaches stay in registers, and move along by one for each input.
inline fn Products.add_run<n>(
  self,
  run: Run,
  spectra: [Row],
  part: Size,
  row: Size,
  edit products: [Row],
) {
  h = spectra[2 * part..][..2 * n]
  edit out = products[2 * (run.block + part)..][..2 * (run.count + n - 1)]
  @add_ear<n>(run, h, spectra.size, row, 0, edit out)
  @add_ear<n>(run, h, spectra.size, row, 1, edit out)
}

inline fn Products.add_ear<n>(
  self,
  run: Run,
  h: [Row],
  next: Size,
  row: Size,
  ear: Size,
  edit out: [Row],
) {
  inputs = @inputs
  stride = @stride
  var sums = [zero; n], g = [zero; n], at = run.first * stride + row
  for p in 0..n { g[p] = h[2 * p + ear] }
  for p in 1..n { sums[p] = out[2 * (p - 1) + ear] }
  for t in 0..run.count {
    if ear == 1 { inputs.prefetch(at + 1) }
    h.prefetch(next + ear * n + min(t, n - 1))
    x = inputs[at]
    for p in 1..n { sums[p - 1] = sums[p].plus_product(x, g[p - 1]) }
    sums[n - 1] = out[2 * (t + n - 1) + ear].plus_product(x, g[n - 1])
    out[2 * t + ear] = sums[0]
    at += stride
  }

  for t in run.count..n { h.prefetch(next + ear * n + t) }
  for p in 1..n { out[2 * (run.count + p - 1) + ear] = sums[p] }
}

// Ends a stretch, whose output fills `out` with `frame_size` items for each frame. The last block
// may be cut short. `put(left, right, edit items)` writes one block, and its results are returned.
pub fn Convolver.finish<T: Plain, R: Owned, E>(
  edit self,
  edit out: [T],
  frame_size: Size,
  put: pure fn([Row], [Row], edit [T]) -> R fails E,
) -> List<R> {
  block = @plan.block
  blocks = out.size.ceil_div(block * frame_size)
  bounds = List.filled_by(blocks + 1, b => min(b * block * frame_size, out.size))
  results = parallel.map_parts(edit out, bounds, (b, edit items) => {
    put(@samples_of(b, 0), @samples_of(b, 1), edit items)
  })

  @first_slot = (@first_slot + blocks) % @slots
  @sounding = max(@sounding - blocks, 0)
  results
}

// Transforms one ear of a block back.
fn Convolver.samples_of(self, b: Size, ear: Size) -> List<Row> {
  if b >= @sounding { return List.filled(@plan.rows(), zero) }

  first = (2 * ((@first_slot + b) % @slots) + ear) * band_stride
  band_size = 2 * @slots * band_stride
  sums = @sums[..]
  @plan.inverse(row => {
    later =
      first + (row + fft.rows_ahead) / band_rows * band_size + (row + fft.rows_ahead) % band_rows
    for j in 0..fft.batch_rows { sums.prefetch(later + j) }
    fft.batch_of(sums[first + row / band_rows * band_size + row % band_rows..][..fft.batch_rows])
  })
}

simd fn is_silent(samples: [F32]) -> Bool {
  for sample in samples {
    if sample != 0.0 { return false }
  }

  true
}
