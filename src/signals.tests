// Test signals, and the plain models that the fast code is compared with.
import random
import ./wav { Channel, Rate }

// An impulse response, from one mono source to two ears.
pub data Response { left: List<F32>, right: List<F32> } where left.size == right.size > 0

// A mono or stereo recording, in which full scale is 1.
pub data Sound { rate: Rate, left: List<F32>, right: List<F32>? = none }

pub fn header_of(file: [u8]) -> wav.Header {
  wav.read_header(file.size, (at, count) => copy file[at..at + count])
}

pub fn channel_of(file: [u8], channel: Channel) -> List<F32> {
  header = header_of(file)
  bytes = file[header.start..][..header.frames * header.layout.frame_size()]
  _ = wav.check_samples(bytes, header.layout.encoding)
  var samples = List<F32>.filled(header.frames, 0.0)
  wav.add_samples(bytes, header.layout, channel, 1.0, _ => 1.0, edit samples)
  samples
}

// Reads a whole WAV file.
pub fn sound_of(file: [u8]) -> Sound {
  layout = header_of(file).layout
  right = if layout.is_stereo { channel_of(file, :right) } else { none }
  Sound { rate: layout.rate, left: channel_of(file, :left), right }
}

pub fn float_file(samples: [F32], is_stereo: Bool, rate: Rate) -> List<u8> {
  var file = List<u8>()
  wav.write(samples, is_stereo, rate, :float32, piece => file.extend(piece))
  file
}

// These put a WAV file together by hand.
pub fn chunk(name: Str, contents: [u8]) -> List<u8> {
  var out = copy name.bytes
  out.put_le32(u32(contents.size))
  out.extend(contents)
  if contents.size % 2 == 1 { out.push(0) }
  out
}

pub fn format_fields(tag: u16, channels: u16, bits: u16, rate: u32 = 8000) -> List<u8> {
  var out = List<u8>()
  out.put_le16(tag)
  out.put_le16(channels)
  out.put_le32(rate)
  out.put_le32(rate * channels * bits / 8)
  out.put_le16(channels * bits / 8)
  out.put_le16(bits)
  out
}

pub fn riff(chunks: [u8]) -> List<u8> { chunk("RIFF", concat(["WAVE", chunks])) }

// Returns samples from -1 to 1.
pub fn noise(seed: Int, size: Size) -> List<F32> {
  var rng = random.new(seed)
  List.filled_by(size, _ => F32(2.0 * rng.float() - 1.0))
}

// Returns the largest difference between two signals of one size, or infinity if either has a NaN.
pub fn worst_error(actual: [F32], expected: [F64]) -> F64 {
  require actual.size == expected.size

  var worst = 0.0
  for i, sample in actual {
    error = (F64(sample) - expected[i]).abs()
    worst = if error.is_nan() { F64.infinity() } else { max(worst, error) }
  }

  worst
}

// Adds the convolution of a signal with a stereo response to a mix of left and right pairs, by its
// definition. The mix grows to fit.
pub fn add_direct(edit mix: List<F64>, start: Int, signal: [F32], left: [F32], right: [F32]) {
  mix.grow_to(max(mix.size, 2 * (start + signal.size + left.size - 1)), 0.0)
  for t, sample in signal {
    if sample == 0.0 { continue }
    for delay in 0..left.size {
      mix[2 * (start + t + delay)] += F64(sample) * F64(left[delay])
      mix[2 * (start + t + delay) + 1] += F64(sample) * F64(right[delay])
    }
  }
}

// The error that rounding may leave: 2 millionths of the loudest sample, which is -114 dB.
pub fn tolerance(expected: [F64]) -> F64 { 2e-6 * (expected.map(x => x.abs()).max() else 0.0) }
