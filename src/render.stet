// Renders a mix a stretch at a time, so that it's never all in memory. While the other cores work
// on one stretch, one core passes on the stretch before it.
import parallel
import ./convolve { Convolver, Filter, Input }
import ./fade
import ./fft { BlockSize }
import ./level
import ./mix { Mix }
import ./wav { Format }

// Each stretch reads all of its responses from memory, so a longer one is a little faster, and
// needs more room.
const stretch_frames = 18 << 15

// The output is encoded this many frames at a time, so that they stay in the fastest cache.
const piece_frames = 1024

// How a mix is cut up. A stretch has up to `blocks` blocks.
pub data Sizes { block: BlockSize, blocks: Size } where blocks > 0

pub fn sizes_for(mix: Mix) -> Sizes {
  frames = mix.frames()
  block = convolve.block_size_for(longest_response(mix), frames)
  Sizes { block, blocks: max(min(stretch_frames, frames).ceil_div(block), 1) }
}

fn longest_response(mix: Mix) -> Size { mix.buses.map(bus => bus.frames).max() else 0 }

// Passes the mix to `add` as a WAV file, turned down as if its peak were `loudest`. Returns its
// real peak, which is infinite if the mix has overflowed. If that's above `loudest`, the file is
// unfinished, and has to be written again.
pub fn write<E>(
  mix: Mix,
  sizes: Sizes,
  format: Format,
  loudest: F32,
  add: nonblocking fn([u8]) fails E,
) -> F32 {
  frames = mix.frames()
  var convolver = Convolver.new(sizes.block, sizes.blocks, longest_response(mix))
  filters = mix.buses.map(bus => {
    var filter = Filter.empty()
    convolver.prepare(edit filter, bus.frames, (ear, from, edit samples) => {
      response = mix.library.response(bus.file)
      channel = if ear == 0 { response.left[..] } else { response.right[..] }
      samples.copy_from(channel[from..][..samples.size])
    })

    filter
  })

  var schedule = Schedule.new(mix, sizes), peak: F32 = 0.0
  var ready = wav.stereo_header(frames, mix.library.rate, format), coming = List<u8>()
  while schedule.next() is some(stretch) {
    coming.truncate(stretch.frames * format.frame_size())
    coming.grow_to(stretch.frames * format.frame_size(), 0)
    (_, peak) = parallel.both_complete(
      () => if peak <= loudest { add(ready) },
      () => {
        convolver.add(
          stretch.inputs,
          filters,
          (n, edit samples) => stretch.feed(mix, n, edit samples),
        )
        peaks = convolver.finish(
          edit coming,
          format.frame_size(),
          (left, right, edit out) => write_block(left, right, format, loudest, peak, edit out),
        )

        peaks.max() else peak
      },
    )

    swap(edit ready, edit coming)
  }

  if peak <= loudest { add(ready) }
  peak
}

// Encodes one block, unless the mix has passed `loudest`, and returns the mix's peak so far.
fn write_block(
  left: [F32],
  right: [F32],
  format: Format,
  loudest: F32,
  so_far: F32,
  edit out: [u8],
) -> F32 {
  // What's written is below the ceiling.
  tested claim before wav.encode(written, _, _) {
    every sample in written { sample.abs() <= level.ceiling }
  }

  var peak = so_far, buffer = [F32(0.0); 2 * piece_frames]
  for at in 0..left.size by piece_frames {
    size = min(piece_frames, left.size - at)
    edit samples = buffer[..2 * size]
    interleave(left[at..][..size], right[at..][..size], edit samples)
    peak = level.peak_with(samples, peak)
    if peak > loudest { continue }
    level.protect(edit samples, loudest) catch _ { panic("no sample is above the peak") }
    wav.encode(samples, format, edit out[at * format.frame_size()..][..size * format.frame_size()])
  }

  peak
}

simd fn interleave(left: [F32], right: [F32], edit out: [F32]) {
  require right.size == left.size, out.size == 2 * left.size

  for i in 0..left.size { (out[2 * i], out[2 * i + 1]) = (left[i], right[i]) }
}

// One send's part in a block. `speech` and `send` are positions in the mix's lists.
type Feed { bus: Size, block: Size, speech: Size, send: Size }

// Frames of the mix, and what's spoken in them. Input n is the sum of the feeds from `bounds[n]` up
// to `bounds[n + 1]`.
type Stretch {
  start: Size,
  frames: Size,
  inputs: List<Input>,
  feeds: List<Feed>,
  bounds: List<Size>,
}

fn Stretch.feed(self, mix: Mix, n: Size, edit samples: [F32]) {
  for feed in @feeds[@bounds[n]..@bounds[n + 1]] {
    speech = mix.speeches[feed.speech]
    fade.add_faded(
      edit samples,
      @start + feed.block * samples.size - speech.line.start,
      mix.library.voice(speech.line.file),
      F32(level.ratio_of(speech.line.decibels)),
      speech.sends[feed.send].shares,
      fade.step_at(mix.library.rate),
    )
  }
}

// Cuts a mix into stretches. `waiting` has the speeches that haven't begun, with the next one last,
// and `speaking` has those that aren't over.
type Schedule {
  mix: read Mix,
  sizes: Sizes,
  end: Size,
  waiting: List<Size>,
  speaking: List<Size> = [],
  at: Size = 0,
}

fn Schedule.new(mix: Mix, sizes: Sizes) -> Schedule {
  from mix

  var waiting = List<Size>.filled_by(mix.speeches.size, n => n)
  waiting.sort_by_int(n => -mix.speeches[n].line.start)
  Schedule { mix, sizes, end: mix.frames(), waiting }
}

fn Schedule.next(edit self) -> Stretch? {
  if @at == @end { return none }
  start = @at
  var feeds = List<Feed>(), block = 0
  while block < @sizes.blocks and @at < @end {
    @add_feeds(block, edit feeds)
    @at = min(@at + @sizes.block, @end)
    block += 1
  }

  feeds.sort_by(feed => feed.bus)
  var inputs = List<Input>(), bounds = List<Size>()
  for n, feed in feeds {
    input = Input { filter: feed.bus, block: feed.block }
    if inputs.last() == input { continue }
    inputs.push(input)
    bounds.push(n)
  }

  bounds.push(feeds.size)
  Stretch { start, frames: @at - start, inputs, feeds, bounds }
}

// Adds the feeds of the block that starts at `at`.
fn Schedule.add_feeds(edit self, block: Size, edit feeds: List<Feed>) {
  speeches = @mix.speeches[..]
  at = @at
  while @waiting.last() is some(n) and speeches[n].line.start < at + @sizes.block {
    @speaking.push(n)
    _ = @waiting.pop()
  }

  @speaking.retain(n => speeches[n].line.start + speeches[n].line.frames > at)
  step = fade.step_at(@mix.library.rate)
  for speech in @speaking {
    line = speeches[speech].line
    for n, send in speeches[speech].sends {
      if fade.has_share(send.shares, at - line.start, @sizes.block, line.frames, step) {
        feeds.push(Feed { bus: send.bus, block, speech, send: n })
      }
    }
  }
}
