// Cuts a mix into stretches, and works out which voices and responses each one needs.
import ./convolve { Input }
import ./fade
import ./fft { BlockSize }
import ./mix { Mix }

// Each stretch reads all of its responses from memory, so a longer one is a little faster, and
// needs more room.
const stretch_frames = 18 << 15

// A response stays in memory if it will be used again within this many blocks. Loading it costs
// about as much as convolving ten.
const blocks_ahead = 256

// How a mix is cut up. A stretch has up to `blocks` blocks.
pub data Sizes { block: BlockSize, blocks: Size } where blocks > 0

pub fn sizes_for(mix: Mix) -> Sizes {
  frames = mix.frames()
  block = convolve.block_size_for(mix.longest_response(), frames)
  Sizes { block, blocks: max(min(stretch_frames, frames).ceil_div(block), 1) }
}

// The frames of a speech's recording that fall in one stretch.
pub data Excerpt { speech: Size, from: Size, frames: Size }

// A bus's response has to be loaded into this filter, in place of whatever is there.
pub data Load { bus: Size, filter: Size }

// What one of an excerpt's sends adds to a block.
pub data Feed { filter: Size, block: Size, excerpt: Size, send: Size }

// Frames of the mix, and what's spoken in them. Input n is the sum of the feeds from `bounds[n]` up
// to `bounds[n + 1]`.
pub data Stretch {
  start: Size,
  frames: Size = 0,
  excerpts: List<Excerpt> = [],
  loads: List<Load> = [],
  inputs: List<Input> = [],
  feeds: List<Feed> = [],
  bounds: List<Size> = [],
}

pub fn Stretch.feeds_of(self, input: Size) -> [Feed] { @feeds[@bounds[input]..@bounds[input + 1]] }

// `order` has the speeches by when they start. The first `begun` have, and the first `foreseen`
// have been counted in `wanted_until`, which says when each bus's last speech ends. `speaking` has
// those that aren't over. `filters` gives the filter of each bus that has one, and `spare` has the
// others.
pub type Schedule {
  mix: read Mix,
  sizes: Sizes,
  end: Size,
  order: List<Size>,
  wanted_until: List<Size>,
  at: Size = 0,
  begun: Size = 0,
  foreseen: Size = 0,
  speaking: List<Size> = [],
  filters: Map<Size, Size> = Map(),
  spare: List<Size> = [],
}

pub fn Schedule.new(mix: Mix, sizes: Sizes) -> Schedule {
  from mix

  var order = List<Size>.filled_by(mix.speeches.size, n => n)
  order.sort_by_int(n => mix.speeches[n].line.start)
  Schedule {
    mix,
    sizes,
    end: mix.frames(),
    order,
    wanted_until: List<Size>.filled(mix.buses.size, 0),
  }
}

pub fn Schedule.next(edit self) -> Stretch? {
  if @at == @end { return none }
  @release_filters()
  var stretch = Stretch { start: @at }, excerpts = Map<Size, Size>()
  for block in 0..@sizes.blocks {
    if @at == @end { break }
    @add_block(edit stretch, block, edit excerpts)
    @at = min(@at + @sizes.block, @end)
  }

  stretch.frames = @at - stretch.start
  for speech, _ in excerpts {
    line = @mix.speeches[speech].line
    from = max(stretch.start - line.start, 0)
    stretch.excerpts.push(Excerpt {
      speech,
      from,
      frames: min(@at - line.start, line.frames) - from,
    })
  }

  stretch.feeds.sort_by_int(feed => feed.filter)
  for n, feed in stretch.feeds {
    input = Input { filter: feed.filter, block: feed.block }
    if stretch.inputs.last() == input { continue }
    stretch.inputs.push(input)
    stretch.bounds.push(n)
  }

  stretch.bounds.push(stretch.feeds.size)
  stretch
}

// Takes their filters from the buses that won't be used for a while.
fn Schedule.release_filters(edit self) {
  horizon = @at + blocks_ahead * @sizes.block
  while @order.get(@foreseen) is some(n) and @mix.speeches[n].line.start < horizon {
    speech = @mix.speeches[n]
    for send in speech.sends {
      @wanted_until[send.bus] = max(@wanted_until[send.bus], speech.line.end())
    }

    @foreseen += 1
  }

  for bus in @filters.keys() {
    if @wanted_until[bus] <= @at and @filters.swap_remove(bus) is some(filter) {
      @spare.push(filter)
    }
  }
}

// Adds the block that starts at `at`. `excerpts` numbers the stretch's speeches.
fn Schedule.add_block(
  edit self,
  edit stretch: Stretch,
  block: Size,
  edit excerpts: Map<Size, Size>,
) {
  mix = @mix
  at = @at
  while @order.get(@begun) is some(n) and mix.speeches[n].line.start < at + @sizes.block {
    @speaking.push(n)
    @begun += 1
  }

  @speaking.retain(n => mix.speeches[n].line.end() > at)
  step = fade.step_at(mix.library.rate)
  for n in copy @speaking {
    speech = mix.speeches[n]
    excerpt = excerpts.get_or_insert(n, excerpts.size)
    for k, send in speech.sends {
      if fade.has_share(
        send.shares,
        at - speech.line.start,
        @sizes.block,
        speech.line.frames,
        step,
      ) {
        filter = @filter_for(send.bus, edit stretch.loads)
        stretch.feeds.push(Feed { filter, block, excerpt, send: k })
      }
    }
  }
}

fn Schedule.filter_for(edit self, bus: Size, edit loads: List<Load>) -> Size {
  if @filters.get(bus) is some(filter) { return filter }
  filter = @spare.pop() else @filters.size
  @filters[bus] = filter
  loads.push(Load { bus, filter })
  filter
}
