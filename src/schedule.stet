// Cuts a mix into stretches, and works out which voices and responses each one needs.
import ./convolve { Input, Tap }
import ./fade
import ./fft { BlockSize }
import ./mix { Mix }

// Each stretch reads all of its responses from memory, so a longer one is a little faster, and
// needs more room.
const stretch_frames = 18 << 15

// A response stays in memory if it will be used again within this many blocks. Loading it costs
// about as much as convolving ten.
const blocks_ahead = 256

// How a mix is cut up. A stretch has up to `blocks` blocks.
pub data Sizes { block: BlockSize, blocks: Size } where blocks > 0

pub fn sizes_for(mix: Mix) -> Sizes {
  frames = mix.frames()
  block = convolve.block_size_for(mix.longest_response(), frames)
  Sizes { block, blocks: max(min(stretch_frames, frames).ceil_div(block), 1) }
}

// The frames of a speech's recording that fall in one stretch.
pub data Excerpt { speech: Size, from: Size, frames: Size }

// A response has to be loaded into this filter, in place of whatever is there.
pub data Load { response: Size, filter: Size }

// What one of an excerpt's sends adds to a block.
pub data Feed { bus: Size, block: Size, excerpt: Size, send: Size }

// Frames of the mix, and what's spoken in them. Input n is the sum of the feeds from `bounds[n]` up
// to `bounds[n + 1]`.
pub data Stretch {
  start: Size,
  frames: Size = 0,
  excerpts: List<Excerpt> = [],
  loads: List<Load> = [],
  buses: List<List<Tap>> = [],
  inputs: List<Input> = [],
  feeds: List<Feed> = [],
  bounds: List<Size> = [],
}

pub fn Stretch.feeds_of(self, input: Size) -> [Feed] { @feeds[@bounds[input]..@bounds[input + 1]] }

// The first `begun` speeches have started, and `speaking` has those that aren't over. The first
// `foreseen` are counted in `wanted_until`, which says when each response's last speech ends.
// `filters` gives the filter of each response that has one, and `spare` has the other filters.
pub type Schedule {
  mix: read Mix,
  sizes: Sizes,
  end: Size,
  wanted_until: List<Size>,
  at: Size = 0,
  begun: Size = 0,
  foreseen: Size = 0,
  speaking: List<Size> = [],
  filters: Map<Size, Size> = Map(),
  spare: List<Size> = [],
}

pub fn Schedule.new(mix: Mix, sizes: Sizes) -> Schedule {
  from mix

  Schedule { mix, sizes, end: mix.frames(), wanted_until: List<Size>.filled(mix.responses.size, 0) }
}

pub fn Schedule.next(edit self) -> Stretch? {
  if @at == @end { return none }
  @release_filters()
  var stretch = Stretch { start: @at }, excerpts = Map<Size, Size>()
  for block in 0..@sizes.blocks {
    if @at == @end { break }
    @add_block(edit stretch, block, edit excerpts)
    @at = min(@at + @sizes.block, @end)
  }

  stretch.frames = @at - stretch.start
  for speech, _ in excerpts {
    line = @mix.speeches[speech].line
    from = max(stretch.start - line.start, 0)
    stretch.excerpts.push(Excerpt {
      speech,
      from,
      frames: min(@at - line.start, line.frames) - from,
    })
  }

  // The feeds of one bus in one block make an input.
  stretch.feeds.sort_by_int(feed => feed.bus)
  for n, feed in copy stretch.feeds {
    is_new_bus = n == 0 or feed.bus != stretch.feeds[n - 1].bus
    if is_new_bus {
      taps = @mix.buses[feed.bus].map(part => Tap {
        filter: @filter_for(part.response, edit stretch.loads),
        weight: part.share,
      })

      stretch.buses.push(taps)
    }

    if is_new_bus or feed.block != stretch.feeds[n - 1].block {
      stretch.inputs.push(Input { bus: stretch.buses.size - 1, block: feed.block })
      stretch.bounds.push(n)
    }
  }

  stretch.bounds.push(stretch.feeds.size)
  stretch
}

// Takes their filters from the responses that won't be used for a while.
fn Schedule.release_filters(edit self) {
  horizon = @at + blocks_ahead * @sizes.block
  while @mix.speeches.get(@foreseen) is some(speech) and speech.line.start < horizon {
    for send in speech.sends {
      for part in @mix.buses[send.bus] {
        @wanted_until[part.response] = max(@wanted_until[part.response], speech.line.end())
      }
    }

    @foreseen += 1
  }

  for response in @filters.keys() {
    if @wanted_until[response] <= @at and @filters.swap_remove(response) is some(filter) {
      @spare.push(filter)
    }
  }
}

// Adds the block that starts at `at`. `excerpts` numbers the stretch's speeches.
fn Schedule.add_block(
  edit self,
  edit stretch: Stretch,
  block: Size,
  edit excerpts: Map<Size, Size>,
) {
  mix = @mix
  at = @at
  while mix.speeches.get(@begun) is some(speech) and speech.line.start < at + @sizes.block {
    @speaking.push(@begun)
    @begun += 1
  }

  @speaking.retain(n => mix.speeches[n].line.end() > at)
  step = fade.step_at(mix.library.rate)
  for n in copy @speaking {
    speech = mix.speeches[n]
    excerpt = excerpts.get_or_insert(n, excerpts.size)
    for k, send in speech.sends {
      if fade.has_share(
        send.shares,
        at - speech.line.start,
        @sizes.block,
        speech.line.frames,
        step,
      ) {
        stretch.feeds.push(Feed { bus: send.bus, block, excerpt, send: k })
      }
    }
  }
}

fn Schedule.filter_for(edit self, response: Size, edit loads: List<Load>) -> Size {
  if @filters.get(response) is some(filter) { return filter }
  filter = @spare.pop() else @filters.size
  @filters[response] = filter
  loads.push(Load { response, filter })
  filter
}
