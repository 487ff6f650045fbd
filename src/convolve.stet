// Uniformly partitioned convolution, by overlap-add, a stretch of blocks at a time.
//
// An impulse response is cut into blocks, called partitions. Input block b times partition p sounds
// in output blocks b + p and b + p + 1. Every product is added to the spectra of those blocks, so a
// block is transformed back only once, however many responses it has.
//
// A stretch takes three steps, each on all cores: its inputs are transformed, then multiplied, and
// then its output is transformed back. The result is the same on any number of cores.
import parallel
import ./fft { BlockSize, Plan, Row, zero }

// This many partitions are multiplied at once, in registers.
const group_parts = 5

// Each core multiplies this many rows of every spectrum at a time.
const band_rows = 32

// It adds up their products this many rows at a time, so that the sums stay in the fastest cache.
const tile_rows = 2

// Spectra are stored with this many rows between them. Otherwise the same row of each would compete
// for one place in the cache.
const gap_rows = 1

// Chooses the block size for a mix of so many frames, with responses of up to `longest`.
pub fn block_size_for(longest: Size, frames: Size) -> BlockSize {
  sizes: [BlockSize; 9] = [128, 256, 512, 1024, 2048, 4096, 8192, 16_384, 32_768]
  sizes.first_where(size => longest <= size * group_parts and size >= min(frames / 64, 4096))
    else 65_536
}

// The spectrum of each of a response's partitions, for the left ear and then for the right.
pub type Filter { parts: Size, rows: List<Row> }

pub fn Filter.empty() -> Filter { Filter { parts: 0, rows: [] } }

// A bus convolves its input with a blend of filters, each of which has a tap.
pub data Tap { filter: Size, weight: F32 }

// A block of input to one bus. Blocks count from the start of their stretch.
pub data Input { bus: Size, block: Size }

// Inputs to one bus that are in consecutive blocks. `first` is a position in the list of inputs,
// and `parts` is the most that any of the bus's filters has.
type Run { bus: Size, parts: Size, block: Size, first: Size, count: Size }

// `sums` has the spectra of the output, in a ring of `slots` blocks that starts at `first_slot`.
// They're stored by band, then slot, then ear. Only the first `sounding` blocks have anything in
// them, and the rest are silent, whatever their slots hold.
pub type Convolver {
  plan: Plan,
  slots: Size,
  sums: List<Row>,
  first_slot: Size = 0,
  sounding: Size = 0,
  inputs: List<Row> = [],
}

// Makes room for stretches of up to so many blocks, and responses of up to `longest` frames.
pub fn Convolver.new(block: BlockSize, stretch_blocks: Size, longest: Size) -> Convolver {
  plan = Plan.new(block)
  slots = stretch_blocks + longest.ceil_div(block)
  Convolver { plan, slots, sums: List.filled(slots * 2 * plan.rows(), zero) }
}

fn Convolver.stride(self) -> Size { @plan.rows() + gap_rows }

fn Convolver.band(self) -> Size { min(band_rows, @plan.rows()) }

// Makes a filter from a response of so many frames. `read(ear, from, edit samples)` supplies them.
pub fn Convolver.prepare(
  self,
  edit filter: Filter,
  frames: Size,
  read: pure fn(Size, Size, edit [F32]),
) {
  block = @plan.block
  parts = frames.ceil_div(block)
  filter.parts = parts
  filter.rows.truncate(2 * parts * @stride())
  filter.rows.grow_to(2 * parts * @stride(), zero)
  filter.rows.parallel_chunks(@stride(), (start, edit spectrum) => {
    n = start / @stride()
    from = n % parts * block
    var samples = List<F32>.filled(block, 0.0)
    read(n / parts, from, edit samples[..min(block, frames - from)])
    @plan.forward(samples, edit spectrum[..@plan.rows()])
  })
}

// Convolves a stretch's inputs, which go fastest if they're sorted by bus and then block.
// `feed(n, edit samples)` supplies input n, by adding it to a block that begins as silence.
pub fn Convolver.add(
  edit self,
  inputs: [Input],
  buses: [List<Tap>],
  filters: [Filter],
  feed: pure fn(Size, edit [F32]),
) {
  stride = @stride()
  plan = @plan
  @inputs.grow_to(max(@inputs.size, inputs.size * stride), zero)
  edit spectra = @inputs[..]
  var sounds = List.filled(inputs.size, false)
  parallel.each_index(inputs.size, n => {
    var samples = List<F32>.filled(plan.block, 0.0)
    feed(n, edit samples)
    edit spectrum = spectra.chunk(n, stride)
    sounds[n] = not is_silent(samples)
    if sounds[n] { plan.forward(samples, edit spectrum[..plan.rows()]) }
  })

  var runs = List<Run>(), reach = 0
  for n, input in inputs {
    if not sounds[n] { continue }
    parts = buses[input.bus].map(tap => filters[tap.filter].parts).max() else 0
    reach = max(reach, input.block + parts + 1)
    if edit runs.last() is some(run) and run.continues_with(n, input) {
      run.count += 1
    } else {
      runs.push(Run { bus: input.bus, parts, block: input.block, first: n, count: 1 })
    }
  }

  if runs.is_empty() { return }
  ring = Ring { slots: @slots, first_slot: @first_slot, sounding: @sounding }
  band = @band()
  products = Products { runs, buses, filters, inputs: @inputs, stride, reach }
  @sums.parallel_chunks(@slots * 2 * band, (start, edit sums) => {
    products.add_band(start / (2 * ring.slots), band, ring, edit sums)
  })

  @sounding = max(@sounding, reach)
}

fn Run.continues_with(self, n: Size, input: Input) -> Bool {
  input.bus == @bus and input.block == @block + @count and n == @first + @count
}

type Ring { slots: Size, first_slot: Size, sounding: Size }

// All that a stretch has to multiply, which sounds in its first `reach` blocks.
type Products {
  runs: [Run],
  buses: [List<Tap>],
  filters: [Filter],
  inputs: [Row],
  stride: Size,
  reach: Size,
}

simd fn Products.add_band(self, first_row: Size, band: Size, ring: Ring, edit sums: [Row]) {
  var tile = List.filled(tile_rows * 2 * @reach, zero)
  for at in 0..band by tile_rows {
    for run in @runs {
      for part in 0..run.parts by group_parts {
        row = first_row + at
        match run.parts - part {
          1 => @add_run<1>(run, part, row, edit tile)
          2 => @add_run<2>(run, part, row, edit tile)
          3 => @add_run<3>(run, part, row, edit tile)
          4 => @add_run<4>(run, part, row, edit tile)
          else => @add_run<group_parts>(run, part, row, edit tile)
        }
      }
    }

    // The imaginary parts of one block's products belong to the next block's real parts.
    for i in 0..tile_rows {
      for ear in 0..2 {
        edit products = tile.chunk(2 * i + ear, @reach)
        var before = zero, slot = ring.first_slot
        for b, edit product in products {
          to = (2 * slot + ear) * band + at + i
          sums.prefetch(to + tile_rows)
          sum = product.minus_i_times(before)
          sums[to] = if b < ring.sounding { sums[to].plus(sum) } else { sum }
          before = product
          product = zero
          slot = if slot + 1 == ring.slots { 0 } else { slot + 1 }
        }
      }
    }
  }
}

// Multiplies a run by n partitions, starting at `part`. The sums for the n blocks that an input
// reaches stay in registers, and move along by one for each input.
inline fn Products.add_run<n>(self, run: Run, part: Size, row: Size, edit tile: [Row]) {
  for i in 0..tile_rows {
    for ear in 0..2 {
      var h = [zero; n], sums = [zero; n]
      for tap in @buses[run.bus] {
        filter = @filters[tap.filter]
        for p in 0..n {
          if part + p < filter.parts {
            at = (ear * filter.parts + part + p) * @stride + row + i
            filter.rows.prefetch(at + tile_rows)
            h[p] = h[p].plus_scaled(filter.rows[at], tap.weight)
          }
        }
      }

      edit out = tile[(2 * i + ear) * @reach + run.block + part..][..run.count + n - 1]
      for p in 1..n { sums[p] = out[p - 1] }
      for t in 0..run.count {
        at = (run.first + t) * @stride + row + i
        if ear == 1 { @inputs.prefetch(at + tile_rows) }
        x = @inputs[at]
        for p in 1..n { sums[p - 1] = sums[p].plus_product(x, h[p - 1]) }
        sums[n - 1] = out[t + n - 1].plus_product(x, h[n - 1])
        out[t] = sums[0]
      }

      for p in 1..n { out[run.count + p - 1] = sums[p] }
    }
  }
}

// Ends a stretch, whose output fills `out` with `frame_size` items for each frame. The last block
// may be cut short. `put(left, right, edit items)` writes one block, and its results are returned.
pub fn Convolver.finish<T: Plain, R: Owned, E>(
  edit self,
  edit out: [T],
  frame_size: Size,
  put: pure fn([F32], [F32], edit [T]) -> R fails E,
) -> List<R> {
  block = @plan.block
  blocks = out.size.ceil_div(block * frame_size)
  bounds = List.filled_by(blocks + 1, b => min(b * block * frame_size, out.size))
  results = parallel.map_parts(edit out, bounds, (b, edit items) => {
    var samples = List<F32>.filled(2 * block, 0.0)
    if b < @sounding {
      var scratch = List.filled(@plan.rows(), zero)
      for ear in 0..2 {
        @plan.inverse(
          (first, edit rows) => @read_sums(b, ear, first, edit rows),
          edit scratch,
          edit samples.chunk(ear, block),
        )
      }
    }

    frames = items.size / frame_size
    put(samples[..frames], samples[block..][..frames], edit items)
  })

  @first_slot = (@first_slot + blocks) % @slots
  @sounding = max(@sounding - blocks, 0)
  results
}

fn Convolver.read_sums(self, b: Size, ear: Size, first: Size, edit rows: [Row]) {
  band = @band()
  slot = (@first_slot + b) % @slots
  size = min(band, rows.size)
  for at in 0..rows.size by size {
    row = first + at
    from = ((row / band * @slots + slot) * 2 + ear) * band + row % band
    rows[at..][..size].copy_from(@sums[from..][..size])
  }
}

simd fn is_silent(samples: [F32]) -> Bool {
  for sample in samples {
    if sample != 0.0 { return false }
  }

  true
}
