import random
import ./signals { Sound, channel_of, chunk, format_fields, riff, sound_of }

fn file_of(format: [u8], samples: [u8]) -> List<u8> {
  riff(chunk("fmt ", format) + chunk("data", samples))
}

fn mono(tag: u16, bits: u16, samples: [u8]) -> List<F32> {
  sound_of(file_of(format_fields(tag, 1, bits), samples)).left
}

test "every encoding has the same full scale" {
  expect mono(1, 8, [0, 128, 192]) == [-1.0, 0.0, 0.5]
  expect mono(1, 16, [0, 0x80, 0xff, 0xff, 0, 0x40]) == [-1.0, -1.0 / 32_768.0, 0.5]
  expect mono(1, 24, [0, 0, 0x80, 0xff, 0xff, 0xff, 0, 0, 0x40]) == [-1.0, -1.0 / 8_388_608.0, 0.5]
  expect mono(1, 32, [0, 0, 0, 0x80, 0, 0, 0, 0x40]) == [-1.0, 0.5]
  expect mono(3, 32, [0, 0, 0x80, 0xbf, 0, 0, 0, 0x40]) == [-1.0, 2.0]
  expect mono(3, 64, [0, 0, 0, 0, 0, 0, 0xe0, 0x3f]) == [0.5]
}

test "an extensible stereo file, with a chunk of odd size before its samples" {
  extension: List<u8> = [22, 0, 8, 0, 3, 0, 0, 0, 1, 0]
  format = format_fields(0xfffe, 2, 8, 44_100) + extension + List<u8>.filled(14, 0)
  file = riff(chunk("fmt ", format) + chunk("LIST", "odd") + chunk("data", [0, 64, 128, 192]))
  expect sound_of(file) == Sound { rate: 44_100, left: [-1.0, 0.0], right: [-0.5, 0.5] }
}

test "a header can be longer than a page" {
  padding =
    chunk("JUNK", List<u8>.filled(each(0..12) + page_size - 20, 0)) + List<u8>.filled(2000, 0)
  file = riff(padding + chunk("data", [192]) + chunk("fmt ", format_fields(1, 1, 8)))
  expect sound_of(file).left == [0.5]
}

test "a mono file is the same in each channel, and a stereo one can be averaged" {
  expect channel_of(file_of(format_fields(1, 1, 8), [192]), each(Channel.all)) == [0.5]
  expect channel_of(file_of(format_fields(1, 2, 8), [192, 160]), :average) == [0.375]
}

test "a subnormal sample is silence, but a very quiet one is kept" {
  expect sound_of(signals.float_file([-1e-14, 1e-40], false, 8000)).left == [-1e-14, 0.0]
}

// One sample, by the format's definition.
fn plain_sample(bytes: [u8], encoding: Encoding) -> F32 {
  if encoding is :pcm8 { return F32(Int(bytes[0]) - 128) / 128.0 }
  var number: i128 = 0
  for byte in reverse bytes { number = 256 * number + byte }
  if encoding is :float32 { return F32.from_bits(u32(number)) }
  if encoding is :float64 { return F32(F64.from_bits(u64(number))) }
  half = 1 << (8 * bytes.size - 1)
  F32(F64((Int(number) + half) % (2 * half) - half) / F64(half))
}

test "the decoder matches a plain one" (encoding: Encoding, is_stereo: Bool, frames: u8, seed: u8) {
  layout = Layout { encoding, is_stereo, rate: 8000 }
  var rng = random.new(seed)
  bytes = List.filled_by(Int(frames) * layout.frame_size(), _ => u8(rng.below(256)))
  plain = bytes.chunks(Int(encoding.size)).map(sample => plain_sample(sample, encoding))
  is_good = {
    _ = check_samples(bytes, encoding)
    true
  } catch _ {
    false
  }

  expect is_good == plain.all(sample => sample.is_finite())
  for channel in Channel.all {
    var out = List<F32>.filled(frames, 0.0)
    add_samples(bytes, layout, channel, 1.0, _ => 1.0, edit out)
    for i, sample in out {
      pair = (if is_stereo { [plain[2 * i], plain[2 * i + 1]] } else { [plain[i], plain[i]] }).map(
        x => if x.abs() < 1e-15 { F32(0.0) } else { x }
      )
      expect sample.bits() == match channel {
        :left => pair[0].bits()
        :right => pair[1].bits()
        :average => (0.5 * pair[0] + 0.5 * pair[1]).bits()
      }
    }
  }
}

test "samples are added at their level, each with its own gain" {
  layout = Layout { encoding: :pcm8, is_stereo: each(false, true), rate: 8000 }
  var out = List<F32>.filled(40, 1.0)
  add_samples(
    List<u8>.filled(40 * layout.frame_size(), 192),
    layout,
    :average,
    6.0,
    i => i,
    edit out,
  )
  expect out == List.filled_by(40, i => F32(1 + 3 * i))
}

test "each kind of bad file is named" {
  pcm = format_fields(1, 1, 16)
  whole = file_of(pcm, [1, 2, 3, 4])
  expect sound_of("OggS and so on") fails :not_wav
  expect sound_of(whole[..whole.size - 2]) fails :cut_short
  expect sound_of(file_of(pcm, [1, 2, 3])) fails :cut_short
  expect sound_of(riff(chunk("fmt ", pcm))) fails :cut_short
  expect sound_of(riff(chunk("data", [1, 2]))) fails :no_format
  expect sound_of(file_of(pcm[..14], [1, 2])) fails :no_format
  expect sound_of(file_of(format_fields(7, 1, 8), [1])) fails :unknown_format
  expect sound_of(file_of(format_fields(1, 6, 8), [1, 2, 3, 4, 5, 6])) fails :bad_channels
  expect sound_of(file_of(format_fields(1, 1, 8, 0), [1])) fails :bad_rate
  expect sound_of(file_of(format_fields(0xfffe, 1, 8), [1])) fails :no_format
  expect sound_of(file_of(pcm[..12] + [4, 0] + pcm[14..], [1, 2, 3, 4])) fails :unknown_format
  expect sound_of(file_of(pcm, [])) fails :empty
  expect mono(3, 32, [0, 0, 0xc0, 0x7f]) fails :not_finite
  expect mono(3, 64, F64.max_value().bits().le_bytes()) fails :not_finite
}

type Few = Int where 0 <= it <= 9
type Printable = u8 where 0x20 <= it <= 0x7e
type TagSize = Int where 0 <= it <= 6000

// Returns how many frames a file plays, or else why it can't be used.
fn verdict(file: [u8]) -> Text {
  "{signals.header_of(file).frames} frames" catch problem { problem.message }
}

test "whatever its header says, no more than 4,096 bytes of a sound go unaccounted for" (
  encoding: Encoding,
  is_stereo: Bool,
  sample_bytes: Few,
  tags: List<([Printable; 4], TagSize)>,
  claimed_size: u32,
) {
  format = format_fields(encoding.tag, if is_stereo { 2 } else { 1 }, 8 * u16(encoding.size))
  bare = file_of(format, List<u8>.filled(sample_bytes, 0))
  var whole = copy bare
  whole.store_le32(4, claimed_size)
  for (name, size) in tags {
    whole.extend(chunk(name.map(byte => u8(byte)).utf8_lossy(), List<u8>.filled(size, 0)))
  }

  // Each of these is silence, or only just fails to be a chunk that takes up the rest of the file.
  for left in [0, 7, 4096, 4097, 20_000] {
    size = u32(max(left - 8, 0))
    heads: List<(Str, u32)> = [
      ("\0\0\0\0", 0),
      ("\u{1f}abc", size),
      ("abc\u{7f}", size),
      ("aéb", size),
      ("LIST", size + 1),
    ]
    for (name, size_given) in heads {
      var stray = concat([name, size_given.le_bytes(), List<u8>.filled(size, 0)])
      stray.truncate(left)
      expect verdict(whole + stray)
        == if left > 4096 { "its header gives too few samples" } else { verdict(bare) }
    }
  }
}

test "the last chunk needs no pad byte, and there can be many" {
  start = file_of(format_fields(1, 1, 8), [192])
  odd = chunk("~ ~ ", [0; 5001])
  expect verdict(start + odd[..odd.size - 1]) == "1 frames"
  expect verdict(start + List.filled(3000, chunk("note", "a")).join([])) == "1 frames"
}

fn written(samples: [F32], is_stereo: Bool, format: Format) -> List<u8> {
  var file = List<u8>()
  write(samples, is_stereo, 8000, format, piece => file.extend(piece))
  file
}

test "a PCM file has the standard header, and is padded to an even size" {
  expect written([0.5, -0.5], true, :pcm16) == file_of(format_fields(1, 2, 16), [0, 0x40, 0, 0xc0])
  expect written([-0.5], false, :pcm24) == file_of(format_fields(1, 1, 24), [0, 0, 0xc0])
}

test "a float file also says how many frames it has" {
  format = chunk("fmt ", format_fields(3, 2, 32) + [0, 0])
  samples = chunk("data", [0, 0, 0, 0x3f, 0, 0, 0, 0])
  expect written([0.5, 0.0], true, :float32) == riff(format + chunk("fact", [1, 0, 0, 0]) + samples)
}

test "what's written reads back, to within half a step" (a: i16, b: i16, format: Format) {
  left = F32(a) / 36_777.0
  right = F32(b) / 36_777.0
  sound = sound_of(written([left, right, 0.0, 0.0], true, format))
  half_step: F32 = match format {
    :pcm16 => 0.5 / 32_768.0
    :pcm24 => 0.5 / 8_388_608.0
    :float32 => 0.0
  }

  expect sound.rate == 8000 and sound.left.size == 2
  expect (sound.left[0] - left).abs() <= half_step
  expect sound.right is some(samples) and (samples[0] - right).abs() <= half_step
}

test "the largest file's size fits in its header" {
  format = each(Format.all)
  sample_bytes = format.max_frames() * 2 * Int(format.encoding.size)
  start = header(Layout { encoding: format.encoding, is_stereo: true, rate: 768_000 }, sample_bytes)
  expect Int(start.load_le32(4)) == start.size + sample_bytes - 8
}

// The encoder as it was first written, a sample at a time.
fn plain_encode(samples: [F32], format: Format) -> List<u8> {
  var out = List<u8>()
  for sample in samples {
    match format {
      :pcm16 => out.put_le16(u16.wrap(plain_steps(sample, 32_768.0)))
      :pcm24 => out.extend(u32.wrap(plain_steps(sample, 8_388_608.0)).le_bytes()[..3])
      :float32 => out.put_le32(sample.bits())
    }
  }

  out
}

fn plain_steps(sample: F32, full_scale: F32) -> Int {
  (sample * full_scale).round_half_even().to_int() else panic("it's finite")
}

test "the encoder matches a plain one" (numbers: List<i32>, format: Format, size: u8) {
  // Some are halfway between two steps, and one is at full scale.
  samples = numbers.map(n => F32(n) / 2.2e9)
    + signals.noise(size, size).map(x => 0.99 * x)
    + [1.0 / 65_536.0, -3.0 / 65_536.0, 1.0 / 16_777_216.0, -3.0 / 16_777_216.0, -1.0]
  var out = List<u8>.filled(samples.size * Int(format.encoding.size), 0)
  encode(samples.reversed(), format, edit out)
  expect out == plain_encode(samples.reversed(), format)
}
