// Uniformly partitioned convolution, by overlap-add, a stretch of blocks at a time.
//
// An impulse response is cut into blocks, called partitions. Input block b times partition p sounds
// in output blocks b + p and b + p + 1. Every product is added to the spectra of those blocks, so a
// block is transformed back only once, however many responses it has.
//
// A stretch takes three steps, each on all cores: its inputs are transformed, then multiplied, and
// then its output is transformed back. The result is the same on any number of cores.
import parallel
import ./fft { BlockSize, Plan, Row, zero }

// This many partitions are multiplied at once, in registers.
const group_parts = 5

// Each core multiplies this many rows of every spectrum at a time.
const band_rows = 32

// Spectra are stored with this many rows between them. Otherwise the same row of each would compete
// for one place in the cache.
const gap_rows = 1

const band_stride = band_rows + gap_rows

// Chooses the block size for a mix of so many frames, with responses of up to `longest`.
pub fn block_size_for(longest: Size, frames: Size) -> BlockSize {
  sizes: [BlockSize; 6] = [1024, 2048, 4096, 8192, 16_384, 32_768]
  sizes.first_where(size => longest <= size * group_parts and size >= min(frames / 64, 4096))
    else fft.max_block
}

// The spectra of a response's partitions, stored by row, then partition, then ear.
pub type Filter { parts: Size, rows: List<Row> }

pub fn Filter.empty() -> Filter { Filter { parts: 0, rows: [] } }

// A bus convolves its input with a blend of filters, each of which has a tap.
pub data Tap { filter: Size, weight: F32 }

// A block of input to one bus. Blocks count from the start of their stretch.
pub data Input { bus: Size, block: Size }

// `sums` has the spectra of the output, in a ring of `slots` blocks that starts at `first_slot`.
// They're stored by band, then slot, then ear. Only the first `sounding` blocks have anything in
// them, and the rest are silent, whatever their slots hold. `inputs` is room for a stretch's
// spectra.
pub type Convolver {
  plan: Plan,
  slots: Size,
  sums: List<Row>,
  first_slot: Size = 0,
  sounding: Size = 0,
  inputs: List<Row> = [],
}

// Makes room for stretches of up to so many blocks, and responses of up to `longest` frames.
pub fn Convolver.new(block: BlockSize, stretch_blocks: Size, longest: Size) -> Convolver {
  plan = Plan.new(block)
  slots = stretch_blocks + longest.ceil_div(block)
  Convolver {
    plan,
    slots,
    sums: List.filled(slots * 2 * plan.rows() / band_rows * band_stride, zero),
  }
}

fn Convolver.stride(self) -> Size { @plan.rows() + gap_rows }

// The number of rows that `sums` has for each band.
fn Convolver.band_size(self) -> Size { @slots * 2 * band_stride }

// Where a block's left ear starts in a band. Its right ear follows.
fn Convolver.place_of(self, b: Size) -> Size { (@first_slot + b) % @slots * 2 * band_stride }

// Makes a filter from a response of so many frames. `read(ear, from, edit samples)` supplies them.
pub fn Convolver.prepare(
  self,
  edit filter: Filter,
  frames: Size,
  read: pure fn(Size, Size, edit [F32]),
) {
  block = @plan.block
  parts = frames.ceil_div(block)
  filter.parts = parts
  spectra = parallel.filled_by(2 * parts, n => {
    from = n / 2 * block
    var samples = List<F32>.filled(block, 0.0), spectrum = List.filled(@plan.rows(), zero)
    read(n % 2, from, edit samples[..min(block, frames - from)])
    @plan.forward(samples, edit spectrum)
    spectrum
  })

  if filter.rows.size != 2 * parts * @plan.rows() {
    filter.rows = List.filled(2 * parts * @plan.rows(), zero)
  }

  filter.rows.parallel_chunks(2 * parts * band_rows, (start, edit rows) => {
    gather_band(spectra, start / spectra.size, edit rows)
  })
}

// Puts the same row of each spectrum side by side, for a band of rows.
fn gather_band(spectra: [List<Row>], first_row: Size, edit rows: [Row]) {
  for i in 0..band_rows {
    for n, spectrum in spectra { rows[i * spectra.size + n] = spectrum[first_row + i] }
  }
}

// Convolves a stretch's inputs, which go fastest if they're sorted by bus and then block.
// `feed(n, edit samples)` supplies input n, by adding it to a block that begins as silence.
pub fn Convolver.add(
  edit self,
  inputs: [Input],
  buses: [List<Tap>],
  filters: [Filter],
  feed: pure fn(Size, edit [F32]),
) {
  stride = @stride()
  plan = @plan
  @inputs.grow_to(max(@inputs.size, inputs.size * stride), zero)
  edit spectra = @inputs[..]
  var sounds = List.filled(inputs.size, false)
  parallel.each_index(inputs.size, n => {
    var samples = List<F32>.filled(plan.block, 0.0)
    feed(n, edit samples)
    edit spectrum = spectra.chunk(n, stride)
    sounds[n] = not is_silent(samples)
    if sounds[n] { plan.forward(samples, edit spectrum[..plan.rows()]) }
  })

  runs = find_runs(inputs, sounds, buses, filters)
  reach = runs.map(run => Int(run.block) + run.count + run.parts).max() else return
  products = Products {
    runs,
    inputs: @inputs,
    stride,
    filters,
    places: List.filled_by(reach, b => u32(@place_of(b))),
    sounding: @sounding,
  }

  @sums.parallel_chunks(@band_size(), (start, edit sums) => {
    products.add_band(start / sums.size * band_rows, edit sums)
  })

  @sounding = max(@sounding, reach)
}

// Inputs to one bus that are in consecutive blocks. `first` is a position in the list of inputs,
// and `parts` is the most that any of the bus's filters has. If the bus is just one filter, `rows`
// are that filter's. The numbers are narrow so that arithmetic on them needs no guards.
type Run { taps: [Tap], rows: [Row], parts: u32, block: u32, first: u32, count: u32 = 1 }

// A recording may have long silences, and the inputs that don't sound are left out.
fn find_runs(inputs: [Input], sounds: [Bool], buses: [List<Tap>], filters: [Filter]) -> List<Run> {
  from buses, filters

  var runs = List<Run>()
  for n, input in inputs {
    if not sounds[n] { continue }
    if n > 0
        and sounds[n - 1]
        and inputs[n - 1].bus == input.bus
        and inputs[n - 1].block + 1 == input.block {
      runs[runs.size - 1].count += 1
      continue
    }

    taps = buses[input.bus][..]
    runs.push(Run {
      taps,
      rows: if taps.size == 1 and taps[0].weight == 1.0 {
        filters[taps[0].filter].rows[..]
      } else {
        []
      },
      parts: u32(taps.map(tap => filters[tap.filter].parts).max() else 0),
      block: u32(input.block),
      first: u32(n),
    })
  }

  runs
}

// A number of rows, up to the longest stride.
type Rows = Int where 0 <= it <= fft.max_block / fft.lanes + gap_rows

// All that a stretch has to multiply. `places` says where each block that it reaches is in a band
// of the sums, and the first `sounding` of those have echoes from earlier stretches.
type Products {
  runs: [Run],
  inputs: [Row],
  stride: Rows,
  filters: [Filter],
  places: List<u32>,
  sounding: Size,
}

// One row's products are added up for the whole stretch, in the fastest cache, before the next
// row's. Nothing that's read is in a core's own cache, so each read also fetches the next row's.
simd fn Products.add_band(self, first_row: Size, edit sums: [Row]) {
  var products = List.filled(2 * @places.size, zero), blend = List.filled(2 * @places.size, zero)
  for at in 0..band_rows {
    row = Rows(first_row + at)
    for run in @runs {
      size = 2 * Int(run.parts)
      spectra = if run.rows.is_empty() {
        @blend(run.taps, row, edit blend[..size])
        blend[..size]
      } else {
        run.rows[row * size..][..size]
      }

      var part: u32 = 0
      while run.parts - part >= group_parts {
        @add_run<group_parts>(run, spectra, part, row, edit products)
        part += group_parts
      }

      if part == run.parts { continue }
      match run.parts - part {
        1 => @add_run<1>(run, spectra, part, row, edit products)
        2 => @add_run<2>(run, spectra, part, row, edit products)
        3 => @add_run<3>(run, spectra, part, row, edit products)
        else => @add_run<4>(run, spectra, part, row, edit products)
      }
    }

    @move_to_sums(edit products, edit sums[at..])
  }
}

// Stores one row of a blend's spectra. A filter that has fewer partitions is silent in the rest.
inline fn Products.blend(self, taps: [Tap], row: Rows, edit out: [Row]) {
  for edit sum in out { sum = zero }
  for tap in taps {
    filter = @filters[tap.filter]
    from = filter.rows.chunk(row, 2 * filter.parts)
    edit to = out[..from.size]
    for k in 0..from.size {
      from.prefetch(from.size + k)
      to[k] = to[k].plus_scaled(from[k], tap.weight)
    }
  }
}

// Multiplies one row of a run by n partitions, starting at `part`.
inline fn Products.add_run<n>(
  self,
  run: Run,
  spectra: [Row],
  part: u32,
  row: Rows,
  edit products: [Row],
) {
  group = spectra[2 * Int(part)..][..2 * n]
  edit out = products[2 * (Int(run.block) + part)..][..2 * (Int(run.count) + n - 1)]
  @add_ear<n>(run, group, spectra.size, row, 0, edit out)
  @add_ear<n>(run, group, spectra.size, row, 1, edit out)
}

// The sums for the n blocks that an input reaches stay in registers, and move along by one for each
// input. The group's next row is `next` rows further on.
inline fn Products.add_ear<n>(
  self,
  run: Run,
  group: [Row],
  next: Size,
  row: Rows,
  ear: Size,
  edit out: [Row],
) {
  inputs = @inputs
  count = Int(run.count)
  var parts = [zero; n], sums = [zero; n], at = Int(run.first) * @stride + row
  for p in 0..n { parts[p] = group[2 * p + ear] }
  for p in 1..n { sums[p] = out[2 * (p - 1) + ear] }
  for p in 0..n { group.prefetch(next + ear * n + p) }
  for t in 0..count {
    if ear == 1 { inputs.prefetch(at + 1) }
    input = inputs[at]
    for p in 1..n { sums[p - 1] = sums[p].plus_product(input, parts[p - 1]) }
    sums[n - 1] = out[2 * (t + n - 1) + ear].plus_product(input, parts[n - 1])
    out[2 * t + ear] = sums[0]
    at += @stride
  }

  for p in 1..n { out[2 * (count + p - 1) + ear] = sums[p] }
}

// Adds one row's products to the sums, and clears them. The imaginary parts of one block's products
// belong to the next block's real parts, which is a quarter turn.
inline fn Products.move_to_sums(self, edit products: [Row], edit sums: [Row]) {
  var before = [zero; 2]
  for b, place in @places {
    edit out = sums[place..][..band_stride + 1]
    edit pair = products[2 * b..][..2]
    both = [pair[0], pair[1]]
    for ear in 0..2 {
      out.prefetch(ear * band_stride + 1)
      var sum = both[ear].minus_i_times(before[ear])
      if b < @sounding { sum = sum.plus(out[ear * band_stride]) }
      out[ear * band_stride] = sum
      pair[ear] = zero
    }

    before = both
  }
}

// The number of frames in a block.
pub fn Convolver.block(self) -> BlockSize { @plan.block }

// Ends a stretch of so many frames, once its samples have been taken. Only the mix's last block may
// be cut short.
pub fn Convolver.finish(edit self, frames: Size) {
  blocks = frames.ceil_div(@plan.block)
  @first_slot = (@first_slot + blocks) % @slots
  @sounding = max(@sounding - blocks, 0)
}

// Transforms one ear of a block back. Its samples are the rows' real parts.
pub fn Convolver.samples_of(self, b: Size, ear: Size) -> List<Row> {
  if b >= @sounding { return List.filled(@plan.rows(), zero) }

  first = @place_of(b) + ear * band_stride
  band_size = @band_size()
  sums = @sums[..]
  @plan.inverse(row => {
    later =
      first + (row + fft.rows_ahead) / band_rows * band_size + (row + fft.rows_ahead) % band_rows
    for j in 0..fft.batch_rows { sums.prefetch(later + j) }
    fft.batch_of(sums[first + row / band_rows * band_size + row % band_rows..][..fft.batch_rows])
  })
}

simd fn is_silent(samples: [F32]) -> Bool {
  for sample in samples {
    if sample != 0.0 { return false }
  }

  true
}
