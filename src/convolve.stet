// Uniformly partitioned convolution, by overlap-save.
//
// An impulse response is cut into blocks, called partitions. Output block b is then the sum, over
// each partition p, of that partition's spectrum times the spectrum of input blocks b - p - 1 and
// b - p. Every response adds to the same sums, so a block is transformed back only once.
import parallel
import ./fft { BlockSize, Plan, Row }

// Nobody is listening live, so a block can be long. This is about where more partitions cost more
// in products than shorter transforms save.
const max_partitions = 16

// Each thread renders this many blocks at a time. It has to transform some input from before them
// too, so a longer stretch repeats less work, and a shorter one shares the work out more evenly.
const stretch_blocks = 24

// Products are taken over this many rows of every spectrum at a time, so that they stay in cache.
const tile_rows = 256

// An impulse response, from one mono source to two ears.
pub data Response { left: List<F32>, right: List<F32> } where left.size == right.size > 0

// Chooses the block size for responses of up to so many frames.
pub fn block_size_for(longest: Size) -> BlockSize {
  sizes: [BlockSize; 4] = [256, 1024, 4096, 16_384]
  sizes.first_where(size => longest <= size * max_partitions) else 65_536
}

// Convolves each response with its own mono input, and returns the first `frames` frames of their
// sum, as pairs of left and right samples.
//
// `feed(n, from, edit samples)` supplies the input of response n, starting at frame `from`, by
// adding it to samples that begin as silence. `from` may be negative.
//
// The work is divided in the same way on any number of cores, so the result is always the same.
pub fn convolve(
  responses: [Response],
  frames: Size,
  block: BlockSize,
  feed: pure fn(Int, Int, edit [F32]),
) -> List<F32> {
  claim result.size == 2 * frames

  plan = Plan.new(block)
  partitioned = parallel.map(responses, response => partition(plan, response))
  var mix = List<F32>.filled(2 * frames, 0.0)
  mix.parallel_chunks(2 * stretch_blocks * block, (start, edit out) => {
    var stretch = Stretch.new(plan, out.size.ceil_div(2 * block))
    var input = List<F32>()
    for n, partitions in partitioned {
      input.clear()
      input.grow_to((partitions.size + stretch.sums.size) * block, 0.0)
      feed(n, start / 2 - partitions.size * block, edit input)
      stretch.add(plan, input, partitions)
    }

    stretch.finish(plan, edit out)
  })

  mix
}

// Returns the spectrum of each block of a response.
fn partition(plan: Plan, response: Response) -> List<List<Row>> {
  block = plan.block
  List.filled_by(response.left.size.ceil_div(block), p => {
    from = p * block
    size = min(block, response.left.size - from)
    var channels = List<F32>.filled(2 * block, 0.0)
    channels[..size].copy_from(response.left[from..from + size])
    channels[block..block + size].copy_from(response.right[from..from + size])
    var spectrum = plan.empty_spectrum()
    plan.forward_stereo(channels, edit spectrum)
    spectrum
  })
}

// A run of output blocks that's being rendered. `sums` has each block's spectrum so far, and
// `windows` is scratch space for the spectra of one input.
type Stretch { sums: List<List<Row>>, windows: List<List<Row>> = [] }

fn Stretch.new(plan: Plan, blocks: Size) -> Stretch {
  Stretch { sums: List.filled_by(blocks, _ => plan.empty_spectrum()) }
}

// Adds one convolution. The input starts one block before the stretch for each partition.
fn Stretch.add(edit self, plan: Plan, input: [F32], partitions: [List<Row>]) {
  require input.size == (partitions.size + @sums.size) * plan.block

  // Most spots are silent most of the time, and a silent window needs no work.
  block = plan.block
  var sounding = List<Int>()
  for window in 0..input.size / block - 1 {
    samples = input[window * block..(window + 2) * block]
    if is_silent(samples) { continue }
    if @windows.size == sounding.size { @windows.push(plan.empty_spectrum()) }
    plan.forward_mono(samples, edit @windows[sounding.size])
    sounding.push(window)
  }

  for from in 0..plan.rows() by tile_rows {
    to = min(from + tile_rows, plan.rows())
    for slot, window in sounding {
      for p, spectrum in partitions {
        target = window + 1 - partitions.size + p
        if 0 <= target < @sums.size {
          fft.add_product(
            edit @sums[target][from..to],
            @windows[slot][from..to],
            spectrum[from..to],
          )
        }
      }
    }
  }
}

// Writes the stretch's frames. The last block may be cut short.
fn Stretch.finish(edit self, plan: Plan, edit out: [F32]) {
  var frames = List<F32>.filled(2 * plan.block, 0.0)
  for b in 0..@sums.size {
    plan.inverse_stereo(edit @sums[b], edit frames)
    edit part = out.chunk_up_to(b, frames.size)
    part.copy_from(frames[..part.size])
  }
}

simd fn is_silent(samples: [F32]) -> Bool {
  for sample in samples {
    if sample != 0.0 { return false }
  }

  true
}
