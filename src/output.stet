// Turns the mix's samples into the bytes of a file, protected from clipping.
import parallel
import ./fft { BlockSize, Row, lanes }
import ./level { is_peak, protected }
import ./wav { Format, encoded }

// The output is encoded this many frames at a time, so that they stay in the fastest cache.
const piece_frames = 1024

// The mix's peak so far. For proofs, it also has the samples that were measured, as they were
// rendered, in pairs of left and right.
pub data Measured { peak: F32, samples: ProofOnly<List<F32>> }

pub fn Measured.followed_by(self, next: Measured) -> Measured {
  proved require is_peak(@peak, @samples, 0.0), is_peak(next.peak, next.samples, @peak)
  claim is_peak(result.peak, result.samples, 0.0)
  claim identical(result.peak, next.peak) and identical(result.samples, @samples + next.samples)

  Measured { peak: next.peak, samples: proof_only(@samples + next.samples) }
}

// Encodes a stretch, on all cores. `samples_of(b, ear)` supplies its blocks. If that takes the
// mix's peak above `loudest`, what's left in `out` is of no use.
pub fn write_stretch(
  samples_of: pure fn(Size, Size) -> List<Row>,
  block: BlockSize,
  frames: Size,
  format: Format,
  loudest: F32,
  so_far: F32,
  edit out: [u8],
) -> Measured {
  require loudest.is_finite(), so_far >= 0.0, out.size == frames * format.frame_size()
  claim result.samples.size == 2 * frames and is_peak(result.peak, result.samples, so_far)
  claim if result.peak <= loudest { out == encoded(protected(result.samples, loudest), format) }

  size = block * format.frame_size()
  var blocks =
    List.filled(frames.ceil_div(block), Measured { peak: so_far, samples: proof_only([]) })
  parallel.each_index(blocks.size, b => {
    invariant joined(blocks[..b]).size == 2 * min(b * block, frames)
    invariant every done in blocks[..b] { is_peak(done.peak, done.samples, so_far) }
    invariant if every done in blocks[..b] { done.peak <= loudest } {
      out[..min(b * size, out.size)] == encoded(protected(joined(blocks[..b]), loudest), format)
    }

    (left, right) = (samples_of(b, 0), samples_of(b, 1))
    count = min(block, frames - b * block)
    blocks[b] =
      write_block(left, right, count, format, loudest, so_far, edit out.chunk_up_to(b, size))
  })

  join(blocks, so_far)
}

spec fn joined(blocks: [Measured]) -> [F32] { blocks.flat_map(block => block.samples) }

fn join(blocks: [Measured], so_far: F32) -> Measured {
  proved require so_far >= 0.0
  proved require every block in blocks { is_peak(block.peak, block.samples, so_far) }
  claim identical(result.samples, joined(blocks)) and is_peak(result.peak, result.samples, so_far)
  claim every block in blocks { block.peak <= result.peak }

  var peak = so_far
  for b, block in blocks {
    invariant is_peak(peak, joined(blocks[..b]), so_far)

    if block.peak > peak { peak = block.peak }
  }

  Measured { peak, samples: proof_only(joined(blocks)) }
}

// Encodes the first frames of a block, unless the mix has passed `loudest`, and returns the mix's
// peak so far.
fn write_block(
  left: [Row],
  right: [Row],
  frames: Size,
  format: Format,
  loudest: F32,
  so_far: F32,
  edit out: [u8],
) -> Measured {
  require loudest.is_finite(), so_far >= 0.0, out.size == frames * format.frame_size()

  // What's written is below the ceiling.
  claim before wav.encode(written, _, _) {
    every sample in written { sample.abs() <= level.ceiling }
  }

  claim identical(result.samples, pairs(left, right, frames)) and result.samples.size == 2 * frames
  claim is_peak(result.peak, result.samples, so_far)
  claim if result.peak <= loudest { out == encoded(protected(result.samples, loudest), format) }

  var peak = so_far, buffer = [F32(0.0); 2 * piece_frames]
  for piece in 0..frames.ceil_div(piece_frames) {
    spec done = min(piece * piece_frames, frames)

    invariant is_peak(peak, pairs(left, right, done), so_far)
    invariant if peak <= loudest {
      out[..done * format.frame_size()]
        == encoded(protected(pairs(left, right, done), loudest), format)
    }

    at = piece * piece_frames
    size = min(piece_frames, frames - at)
    rows = size.ceil_div(lanes)
    interleave(
      left[at / lanes..][..rows],
      right[at / lanes..][..rows],
      edit buffer[..2 * lanes * rows],
    )
    edit samples = buffer[..2 * size]
    prove identical(pairs(left, right, at + size), pairs(left, right, at) + samples)
    peak = level.protect(edit samples, loudest, peak)
    if peak <= loudest {
      wav.encode(
        samples,
        format,
        edit out[at * format.frame_size()..][..size * format.frame_size()],
      )
    }
  }

  Measured { peak, samples: proof_only(pairs(left, right, frames)) }
}

// A protected sample is well inside PCM's range once it's rounded, so the encoder has none to
// refuse.
pub proof fn rounding_never_clips(sample: F32) {
  require sample.abs() <= level.ceiling
  claim (sample * 32_768.0).round_half_even().abs() < 32_767.0
  claim (sample * 8_388_608.0).round_half_even().abs() < 8_388_607.0
}

// The first frames of a block, in pairs of left and right.
spec fn pairs(left: [Row], right: [Row], frames: Int) -> [F32] {
  range_list(0, 2 * frames).map(i => sample_at(left, right, i))
}

spec fn sample_at(left: [Row], right: [Row], i: Int) -> F32 {
  row = (if i % 2 == 0 { left } else { right }).get(i / (2 * lanes)) else return 0.0
  row.re.get(i / 2 % lanes) else 0.0
}

simd fn interleave(left: [Row], right: [Row], edit out: [F32]) {
  require right.size == left.size, out.size == 2 * lanes * left.size
  claim every i, sample in out { identical(sample, sample_at(left, right, i)) }

  for i in 0..left.size {
    var both = [F32(0.0); 2 * lanes]
    (a, b) = (left[i].re, right[i].re)
    for k in 0..2 * lanes {
      both[k] = if k % 2 == 0 { a[k / 2] } else { b[k / 2] }
    }

    for k in 0..2 * lanes { out[2 * lanes * i + k] = both[k] }
  }
}
