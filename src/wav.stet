// Reads and writes WAV files.
must only panic explicitly

pub const min_rate = 1000
pub const max_rate = 768_000

// Frames in a second.
pub type Rate = Int where min_rate <= it <= max_rate

pub table Problem | message: Str {
  not_wav         | "it isn't a WAV file"
  cut_short       | "it's cut short"
  too_few_samples | "its header gives too few samples"
  no_format       | "it doesn't say what format its samples are in"
  unknown_format  | "its samples aren't 8, 16, 24 or 32-bit PCM, or 32 or 64-bit floats"
  bad_channels    | "it isn't mono or stereo"
  bad_rate        | "its sample rate isn't between 1,000 and 768,000 Hz"
  empty           | "it has no samples"
  not_finite      | "one of its samples is infinite or isn't a number"
  too_loud        | "it has a sample more than 120 dB past full scale"
}

const pcm_tag = 1
const float_tag = 3
const extensible_tag = 0xfffe

pub table Encoding | tag: u16  | size: u8 {
  pcm8             | pcm_tag   | 1
  pcm16            | pcm_tag   | 2
  pcm24            | pcm_tag   | 3
  pcm32            | pcm_tag   | 4
  float32          | float_tag | 4
  float64          | float_tag | 8
}

pub data Layout { encoding: Encoding, is_stereo: Bool, rate: Rate }

// The number of bytes in a frame.
pub fn Layout.frame_size(self) -> Size {
  Int(@encoding.size) * if @is_stereo { 2 } else { 1 }
}

// No WAV file has more frames than this, since it records its size in 32 bits.
pub const max_frames = 1 << 32

// What a file holds. Its first sample is at byte `start`.
pub data Header { layout: Layout, start: Size, frames: Size } where 0 < frames <= max_frames

// Where the samples end in their file.
pub spec fn Header.end(self) -> Int { @start + @frames * @layout.frame_size() }

// Finds the samples in a file of so many bytes. `read(at, count)` returns bytes of it, and is never
// asked for any past its end. Floats still have to pass `check_samples` and `check_peak`.
pub fn read_header<E>(size: Size, read: fn(Size, Size) -> List<u8> fails E) -> Header {
  claim never panics

  // The samples lie inside the file.
  claim if succeeds { result.end() <= size }

  format = find_format(size, read)
  if format.end() > size { fail Problem.cut_short }
  layout = read_fields(read(format.start, min(format.size, page_size))).layout()
  samples = find_chunk(size, read, "data") else fail Problem.cut_short
  if has_lost_samples(size, read, samples) { fail Problem.too_few_samples }
  if samples.end() > size or samples.size % layout.frame_size() != 0 { fail Problem.cut_short }
  if samples.size == 0 { fail Problem.empty }
  Header { layout, start: samples.start, frames: samples.size / layout.frame_size() }
}

// Whether a file's header says that it's stereo, in one of the formats that can be written. Its
// rate doesn't matter, and nor does whether the rest of it is there.
pub fn could_be_mix<E>(size: Size, read: fn(Size, Size) -> List<u8> fails E) -> Bool {
  claim never panics

  fields = {
    format = find_format(size, read)
    read_fields(read(format.start, min(min(format.size, size - format.start), page_size)))
  } catch Problem(_) {
    return false
  }

  fields.channels == 2 and Format.all.any(format => fields.encoding() == format.encoding)
}

// Where a chunk's contents are in its file. They can end past the end of one that's cut short.
type Chunk { name: [u8; 4], start: Size, size: Size }

fn Chunk.end(self) -> Int { @start + @size }

// Where the next chunk begins, after any pad byte.
fn Chunk.next(self) -> Int { @end() + @size % 2 }

// A header is read this many bytes at a time.
const page_size = 1024

fn find_format<E>(file_size: Size, read: fn(Size, Size) -> List<u8> fails E) -> Chunk {
  claim if succeeds { result.start <= file_size }

  riff = read(0, min(file_size, 12))
  if riff.slice(0, 4) != "RIFF".bytes or riff.slice(8, 12) != "WAVE".bytes { fail Problem.not_wav }
  find_chunk(file_size, read, "fmt ") else fail Problem.no_format
}

// Returns the first chunk that has this name.
fn find_chunk<E>(file_size: Size, read: fn(Size, Size) -> List<u8> fails E, name: [u8]) -> Chunk? {
  claim if succeeds and result is some(chunk) { chunk.start <= file_size and chunk.size < 1 << 32 }

  chunk = try pass_chunks(file_size, read, 12, other => other != name)
  if chunk.name != name { fail Problem.cut_short }
  chunk
}

// This many bytes may be left over after a file's last whole chunk.
const max_stray_bytes = 4096

// Whether more follows the samples than tags can account for, as when a recorder has crashed before
// it could finish its header.
fn has_lost_samples<E>(
  file_size: Size,
  read: fn(Size, Size) -> List<u8> fails E,
  samples: Chunk,
) -> Bool {
  stray = pass_chunks(file_size, read, samples.next(), name => name.all(c => c is ' '..='~'))
    else return false
  file_size - (stray.start - 8) > max_stray_bytes
}

// Passes over each chunk that fits in the file and has a name that `can_pass`, and returns the
// first that doesn't. Returns none once there's no room left for a name and a size.
fn pass_chunks<E>(
  file_size: Size,
  read: fn(Size, Size) -> List<u8> fails E,
  from: Int,
  can_pass: fn([u8]) -> Bool,
) -> Chunk? {
  require from >= 0
  claim if succeeds and result is some(chunk) { chunk.start <= file_size and chunk.size < 1 << 32 }

  var at = from
  while at <= file_size - 8 {
    first = at
    page = read(first, min(file_size - first, page_size))
    if page.size < 8 { fail Problem.cut_short }
    while at - first <= page.size - 8 and at <= file_size - 8 {
      name = page.load_le32(at - first).le_bytes()
      chunk = Chunk { name, start: at + 8, size: Int(page.load_le32(at - first + 4)) }
      if chunk.end() > file_size or not can_pass(name) { return chunk }
      at = chunk.next()
    }
  }

  none
}

// What a format chunk says, before any of it is checked.
type Fields { tag: u16, channels: u16, rate: u32, frame_size: u16, bits: u16 }

fn read_fields(chunk: [u8]) -> Fields {
  if chunk.size < 16 { fail Problem.no_format }
  var tag = chunk.load_le16(0)
  if tag == extensible_tag { tag = chunk.le16(24) else fail Problem.no_format }
  Fields {
    tag,
    channels: chunk.load_le16(2),
    rate: chunk.load_le32(4),
    frame_size: chunk.load_le16(12),
    bits: chunk.load_le16(14),
  }
}

fn Fields.encoding(self) -> Encoding? {
  encoding = try Encoding.all.first_where(it => it.tag == @tag and 8 * Int(it.size) == @bits)
  if @frame_size == Int(@channels) * Int(encoding.size) { encoding } else { none }
}

fn Fields.layout(self) -> Layout {
  if @channels is not 1 | 2 { fail Problem.bad_channels }
  rate = Rate.of(Int(@rate)) else fail Problem.bad_rate
  encoding = @encoding() else fail Problem.unknown_format
  Layout { encoding, is_stereo: @channels == 2, rate }
}

// Whether a file's samples have to be read to tell if they're good.
pub fn Encoding.is_float(self) -> Bool { @tag == float_tag }

// Returns the peak of some floats, and fails unless each is a finite F32. Any PCM is good, and
// gives 0.
pub simd fn check_samples(bytes: [u8], encoding: Encoding) -> F32 {
  claim never panics

  // Without its sign, a float's bits are in order of size, with infinity and NaN last.
  var bits: u32 = 0
  if encoding is :float32 {
    for i in 0..bytes.size / 4 { bits = max(bits, bytes.load_le32(4 * i) & all_but_sign) }
  } else if encoding is :float64 {
    for i in 0..bytes.size / 8 {
      bits = max(bits, F32(F64.from_bits(bytes.load_le64(8 * i))).bits() & all_but_sign)
    }
  }

  peak = F32.from_bits(bits)
  if not peak.is_finite() { fail Problem.not_finite }
  peak
}

const all_but_sign: u32 = 0x7fff_ffff

// This is 120 dB past full scale, which is the most that a script can turn a sound down.
const max_peak: F32 = 1_000_000.0

pub fn check_peak(peak: F32) {
  if peak > max_peak { fail Problem.too_loud }
}

// Which part of a stereo frame to read. They're all the same in a mono one.
pub type Channel = left | right | average

// Adds one sample from each frame to `out`, times `level`, and times `gain(i)` for frame i. Full
// scale is 1.
pub simd fn add_samples(
  frames: [u8],
  layout: Layout,
  channel: Channel,
  level: F32,
  gain: fn(F32) -> F32,
  edit out: [F32],
) {
  require frames.size == out.size * layout.frame_size()
  require out.size <= 1 << 24  // An F32 counts exactly up to here.
  claim never panics

  is_stereo = layout.is_stereo
  match layout.encoding {
    :pcm8 => add_as(frames, :pcm8, is_stereo, channel, level, gain, edit out)
    :pcm16 => add_as(frames, :pcm16, is_stereo, channel, level, gain, edit out)
    :pcm24 => add_as(frames, :pcm24, is_stereo, channel, level, gain, edit out)
    :pcm32 => add_as(frames, :pcm32, is_stereo, channel, level, gain, edit out)
    :float32 => add_as(frames, :float32, is_stereo, channel, level, gain, edit out)
    :float64 => add_as(frames, :float64, is_stereo, channel, level, gain, edit out)
  }
}

// This is inlined so that each encoding gets vector loops of its own.
inline fn add_as(
  frames: [u8],
  encoding: Encoding,
  is_stereo: Bool,
  channel: Channel,
  level: F32,
  gain: fn(F32) -> F32,
  edit out: [F32],
) {
  require frames.size == out.size * Int(encoding.size) * if is_stereo { 2 } else { 1 }
  require out.size <= 1 << 24

  size = Int(encoding.size)

  // Voices are mono and make up most of the work, so they get a row at a time.
  if not is_stereo {
    whole = out.size / lanes
    var at = [F32(0.0); lanes]
    for k in 0..lanes { at[k] = F32(k) }
    for row in 0..whole {
      var samples = [F32(0.0); lanes]
      bytes = frames[lanes * size * row..][..lanes * size]
      frames.prefetch(lanes * size * row + 1024)
      for k in 0..lanes { samples[k] = audible_sample(bytes, k * size, encoding) }
      edit sums = out[lanes * row..][..lanes]
      for k in 0..lanes { sums[k] = (samples[k] * level).mul_add(gain(at[k]), sums[k]) }
      for k in 0..lanes { at[k] += F32(lanes) }
    }

    for i in lanes * whole..out.size {
      out[i] =
        (audible_sample(frames, i * size, encoding) * level).mul_add(gain(F32(i32(i))), out[i])
    }

    return
  }

  for i in 0..out.size {
    left = audible_sample(frames, 2 * i * size, encoding)
    right = audible_sample(frames, 2 * i * size + size, encoding)
    sample = if channel is :left {
      left
    } else if channel is :right {
      right
    } else {
      0.5 * left + 0.5 * right
    }

    out[i] = (sample * level).mul_add(gain(F32(i32(i))), out[i])
  }
}

// A float file's echo can decay into subnormal numbers, which make a render ten times slower. So
// anything that's 300 dB below full scale counts as silence.
inline fn audible_sample(bytes: [u8], at: Size, encoding: Encoding) -> F32 {
  require at + Int(encoding.size) <= bytes.size

  sample = read_sample(bytes, at, encoding)
  if encoding.is_float() and sample.abs() < 1e-15 { 0.0 } else { sample }
}

inline fn read_sample(bytes: [u8], at: Size, encoding: Encoding) -> F32 {
  require at + Int(encoding.size) <= bytes.size

  match encoding {
    :pcm8 => F32(i32(bytes[at]) - 128) / 128.0
    :pcm16 => F32(i16.wrap(bytes.load_le16(at))) / 32_768.0
    :pcm24 => {
      high_bits = u32(bytes[at]) << 8 | u32(bytes[at + 1]) << 16 | u32(bytes[at + 2]) << 24
      F32(i32.wrap(high_bits)) / 2_147_483_648.0
    }
    :pcm32 => F32(i32.wrap(bytes.load_le32(at))) / 2_147_483_648.0
    :float32 => F32.from_bits(bytes.load_le32(at))
    :float64 => F32(F64.from_bits(bytes.load_le64(at)))
  }
}

// The encodings that can be written.
pub table Format | encoding: Encoding {
  pcm16          | :pcm16
  pcm24          | :pcm24
  float32        | :float32
}

// A WAV file records its size in 32 bits, and this leaves room for the longest header.
const max_sample_bytes = (1 << 32) - 64

// The number of bytes in a stereo frame.
pub fn Format.frame_size(self) -> Size {
  claim result == 2 * stored(0.0, self).size

  2 * Int(@encoding.size)
}

// The most stereo frames that fit in a file.
pub fn Format.max_frames(self) -> Size { max_sample_bytes / @frame_size() }

// Passes a file to `add`, a piece at a time. Stereo samples are in pairs, left and then right.
pub fn write<E>(
  samples: [F32],
  is_stereo: Bool,
  rate: Rate,
  format: Format,
  add: fn([u8]) fails E,
) {
  require samples.size <= 2 * format.max_frames()

  size = Int(format.encoding.size)
  add(header(Layout { encoding: format.encoding, is_stereo, rate }, samples.size * size))
  for piece in samples.chunks(1 << 16) {
    var bytes = List<u8>.filled(piece.size * size, 0)
    encode(piece, format, edit bytes)
    add(bytes)
  }

  if samples.size * size % 2 == 1 { add([0]) }
}

// The start of a stereo file, which has to be followed by exactly so many frames.
pub fn stereo_header(frames: Size, rate: Rate, format: Format) -> List<u8> {
  require frames <= format.max_frames()

  // Both of the sizes that it gives are those of a file with so many frames.
  claim result.le32(4) == result.size + frames * format.frame_size() - 8
  claim result.size >= 8 and result[result.size - 8..][..4] == "data".bytes
  claim result.le32(result.size - 4) == frames * format.frame_size()

  // A player is told the mix's own rate, that it has two channels, and how its samples are stored.
  claim result.le32(24) == rate and result.le16(22) == 2
  claim result.le16(20) == if format is :float32 { 3 } else { 1 }
  claim result.le16(34) == 8 * stored(0.0, format).size

  header(Layout { encoding: format.encoding, is_stereo: true, rate }, frames * format.frame_size())
}

fn header(layout: Layout, sample_bytes: Size) -> List<u8> {
  require sample_bytes <= max_sample_bytes

  channels = if layout.is_stereo { 2 } else { 1 }
  frame_bytes = layout.frame_size()
  is_float = layout.encoding.is_float()
  var out = copy "RIFF".bytes
  out.put_le32(u32((if is_float { 50 } else { 36 }) + sample_bytes + sample_bytes % 2))
  out.extend("WAVEfmt ")
  out.put_le32(if is_float { 18 } else { 16 })
  out.put_le16(layout.encoding.tag)
  out.put_le16(u16(channels))
  out.put_le32(u32(layout.rate))
  out.put_le32(u32(layout.rate * frame_bytes))
  out.put_le16(u16(frame_bytes))
  out.put_le16(8 * u16(layout.encoding.size))

  // Any format but PCM also has to give the size of its extension, and its number of frames.
  if is_float {
    out.put_le16(0)
    out.extend("fact")
    out.put_le32(4)
    out.put_le32(u32(sample_bytes / frame_bytes))
  }

  out.extend("data")
  out.put_le32(u32(sample_bytes))
  out
}

// Samples as a file stores them.
pub spec fn encoded(samples: [F32], format: Format) -> [u8] {
  samples.flat_map(sample => stored(sample, format))
}

// PCM has the nearest step, in two's complement. The low byte comes first.
pub spec fn stored(sample: F32, format: Format) -> [u8] {
  claim result.size == format.encoding.size

  match format {
    :pcm16 => [step_byte(sample, 2, 0), step_byte(sample, 2, 1)]
    :pcm24 => [step_byte(sample, 3, 0), step_byte(sample, 3, 1), step_byte(sample, 3, 2)]
    :float32 => sample.bits().le_bytes()[..]
  }
}

// Byte j of a PCM sample that has n of them.
spec fn step_byte(sample: F32, n: Int, j: Int) -> u8 {
  steps = if n == 2 {
    (sample * 32_768.0).round_half_even().to_int_clamped(-32_768, 32_767)
  } else {
    (sample * 8_388_608.0).round_half_even().to_int_clamped(-8_388_608, 8_388_607)
  }

  u8.wrap(if j == 0 { steps } else if j == 1 { steps >> 8 } else { steps >> 16 })
}

// Bytes are an encoding if each sample's are.
proof fn encoded_by_sample(samples: [F32], format: Format, bytes: [u8], size: Int) {
  require size == format.encoding.size, bytes.size == samples.size * size
  require every i in 0..samples.size {
    bytes[i * size..i * size + size] == stored(samples[i], format)
  }

  claim bytes == encoded(samples, format)

  if samples.size > 0 {
    last = samples.size - 1
    encoded_by_sample(samples[..last], format, bytes[..last * size], size)
  }
}

// Stores samples as a file does. For PCM they have to be within full scale.
pub fn encode(samples: [F32], format: Format, edit out: [u8]) {
  require out.size == samples.size * Int(format.encoding.size)
  claim out == encoded(samples, format)

  match format {
    :pcm16 => encode_pcm<2>(samples, edit out)
    :pcm24 => encode_pcm<3>(samples, edit out)
    :float32 => encode_floats(samples, edit out)
  }

  proof encoded_by_sample(samples, format, out, format.encoding.size)
}

const lanes = 16

// Rounds each sample to the nearest step, and stores that in two's complement, in n bytes.
simd fn encode_pcm<n>(samples: [F32], edit out: [u8]) {
  require 2 <= n <= 3, out.size == n * samples.size
  claim every i in 0..samples.size { is_stored(samples[i], out, i, n) }

  // A sample that doesn't fit is noted in its lane, since a branch for each would be much slower.
  full_scale = 1 << (8 * n - 1)
  whole = samples.size / lanes
  var misfits = [u32(0); lanes]
  for row in 0..whole {
    invariant every i in 0..lanes * row { is_stored(samples[i], out, i, n) }

    var steps = [i32(0); lanes]
    for k in 0..lanes {
      rounded = (samples[lanes * row + k] * F32(full_scale)).round_half_even()
      steps[k] = i32(rounded.to_int_clamped(-full_scale, full_scale - 1))
      misfits[k] = if F32(steps[k]) == rounded { misfits[k] } else { 1 }
    }

    for k in 0..lanes {
      for j in 0..n {
        out[n * (lanes * row + k) + j] = u8.wrap(steps[k] >> (8 * j))
      }
    }
  }

  if misfits.has(1) { panic(clipped) }
  for i in lanes * whole..samples.size {
    steps = (samples[i] * F32(full_scale)).round_half_even().to_int(-full_scale, full_scale - 1)
      else panic(clipped)
    for j in 0..n { out[n * i + j] = u8.wrap(steps >> (8 * j)) }
  }
}

spec fn is_stored(sample: F32, bytes: [u8], i: Int, n: Int) -> Bool {
  bytes.get(n * i) == step_byte(sample, n, 0)
    and bytes.get(n * i + 1) == step_byte(sample, n, 1)
    and (n == 2 or bytes.get(n * i + 2) == step_byte(sample, n, 2))
}

const clipped = "a sample is protected from clipping before it's written"

simd fn encode_floats(samples: [F32], edit out: [u8]) {
  require out.size == 4 * samples.size
  claim every i in 0..samples.size { out[4 * i..4 * i + 4] == samples[i].bits().le_bytes() }

  for i, sample in samples { out.store_le32(4 * i, sample.bits()) }
}
