// Cuts a mix into stretches, and works out which voices and responses each one needs.
import ./bank { Bank, Load }
import ./convolve { Input, Tap }
import ./fade
import ./fft { BlockSize }
import ./mix { Mix }

// Each stretch reads all of its responses from memory, so a longer one is a little faster, and
// needs more room. A quiet one has this many frames.
const stretch_frames = 16 << 15

// A busy one ends once its inputs have this many frames, as long as each bus has had a few of them.
const input_frames = 56 << 15
const inputs_per_bus = 4

// A stretch ends sooner than load more responses than this, since their files are held meanwhile.
const max_loads = 4

// A response stays in memory if it will be used again within this many blocks. Loading it costs
// about as much as convolving ten.
const blocks_ahead = 256

// How a mix is cut up. A stretch has up to `blocks` blocks.
pub data Sizes { block: BlockSize, blocks: Size } where blocks > 0

pub fn sizes_for(mix: Mix) -> Sizes {
  frames = mix.frames()
  block = convolve.block_size_for(mix.longest_response(), frames)
  Sizes { block, blocks: max(min(stretch_frames, frames).ceil_div(block), 1) }
}

// The frames of a speech's recording that fall in one stretch.
pub data Excerpt { speech: Size, from: Size, frames: Size }

// What one of an excerpt's sends adds to a block.
pub data Feed { bus: Size, block: Size, excerpt: Size, send: Size }

// Frames of the mix, and what's spoken in them. Input n is the sum of the feeds from `bounds[n]` up
// to `bounds[n + 1]`.
pub data Stretch {
  start: Size,
  frames: Size = 0,
  excerpts: List<Excerpt> = [],
  loads: List<Load> = [],
  buses: List<List<Tap>> = [],
  inputs: List<Input> = [],
  feeds: List<Feed> = [],
  bounds: List<Size> = [],
}

pub fn Stretch.feeds_of(self, input: Size) -> [Feed] { @feeds[@bounds[input]..@bounds[input + 1]] }

// The first `begun` speeches have started, and `speaking` has those that aren't over. The first
// `foreseen` are counted in `wanted_until`, which says when each response's last speech ends.
pub type Schedule {
  pub readonly mix: read Mix,
  pub readonly sizes: Sizes,
  pub readonly end: Size,
  wanted_until: List<Size>,
  pub readonly at: Size = 0,
  begun: Size = 0,
  foreseen: Size = 0,
  speaking: List<Size> = [],
  pub readonly bank: Bank,
}
  claim @at <= @end

pub fn Schedule.new(mix: Mix, sizes: Sizes) -> Schedule {
  from mix
  claim result.at == 0 and result.end == mix.frames()

  Schedule {
    mix,
    sizes,
    end: mix.frames(),
    wanted_until: List<Size>.filled(mix.responses.size, 0),
    bank: Bank.new(),
  }
}

pub fn Schedule.next(edit self) -> Stretch? {
  // Each stretch starts where the last one ended, and they go on to the end of the mix.
  claim @end == old @end and (result is none) == (old @at == @end)
  claim match result {
    some(stretch) =>
      stretch.start == old @at and stretch.frames > 0 and @at == old @at + stretch.frames
    none => @at == old @at
  }

  if @at == @end { return none }
  @release_filters()
  var stretch = Stretch { start: @at }
  var excerpts = Map<Size, Size>()
  var buses = Set<Size>()
  var inputs = 0
  for block in 0..@sizes.blocks {
    if @at == @end or inputs >= max(input_frames / @sizes.block, inputs_per_bus * buses.size) {
      break
    }

    sends = @sends_in_block()
    sounding = Set.of(sends.map(((n, k)) => @mix.speeches[n].sends[k].bus))
    missing = @responses_to_load(sounding)
    if block > 0 and @should_load_later(missing.size, stretch.loads.size) { break }

    @bank.assign_all(missing, edit stretch.loads)
    for (n, send) in sends {
      excerpt = excerpts.get_or_insert(n, excerpts.size)
      stretch.feeds.push(Feed { bus: @mix.speeches[n].sends[send].bus, block, excerpt, send })
    }

    buses.add_all(sounding)
    inputs += sounding.size
    @at = min(@at + @sizes.block, @end)
  }

  stretch.frames = @at - stretch.start
  for speech, _ in excerpts {
    line = @mix.speeches[speech].line
    from = max(stretch.start - line.start, 0)
    stretch.excerpts.push(Excerpt {
      speech,
      from,
      frames: min(@at - line.start, line.frames) - from,
    })
  }

  @group_feeds(edit stretch)
  stretch
}

// The feeds of one bus in one block make an input.
fn Schedule.group_feeds(self, edit stretch: Stretch) {
  stretch.feeds.sort_by_int(feed => feed.bus)
  for n, feed in stretch.feeds {
    is_new_bus = n == 0 or feed.bus != stretch.feeds[n - 1].bus
    if is_new_bus {
      stretch.buses.push(@mix.buses[feed.bus].map(part => Tap {
        filter: @bank.filters[part.response],
        weight: part.share,
      }))
    }

    if is_new_bus or feed.block != stretch.feeds[n - 1].block {
      stretch.inputs.push(Input { bus: stretch.buses.size - 1, block: feed.block })
      stretch.bounds.push(n)
    }
  }

  stretch.bounds.push(stretch.feeds.size)
}

// Takes their filters from the responses that won't be used for a while.
fn Schedule.release_filters(edit self) {
  horizon = @at + blocks_ahead * @sizes.block
  while @mix.speeches.get(@foreseen) is some(speech) and speech.line.start < horizon {
    for send in speech.sends {
      for part in @mix.buses[send.bus] {
        @wanted_until[part.response] = max(@wanted_until[part.response], speech.line.end())
      }
    }

    @foreseen += 1
  }

  for response in @bank.filters.keys() {
    if @wanted_until[response] <= @at { @bank.release(response) }
  }
}

// Returns the speech and the send of each share of the block that starts at `at`.
fn Schedule.sends_in_block(edit self) -> List<(Size, Size)> {
  mix = @mix
  at = @at
  while mix.speeches.get(@begun) is some(speech) and speech.line.start < at + @sizes.block {
    @speaking.push(@begun)
    @begun += 1
  }

  @speaking.retain(n => mix.speeches[n].line.end() > at)
  step = fade.step_at(mix.library.rate)
  var sends = List<(Size, Size)>()
  for n in @speaking {
    line = mix.speeches[n].line
    for k, send in mix.speeches[n].sends {
      if fade.has_share(
        send.shares,
        max(at - line.start, 0),
        min(at + @sizes.block - line.start, line.frames),
        step,
      ) {
        sends.push((n, k))
      }
    }
  }

  sends
}

fn Schedule.responses_to_load(self, buses: Set<Size>) -> Set<Size> {
  var missing = Set<Size>()
  for bus in buses {
    for part in @mix.buses[bus] {
      if not @bank.filters.has(part.response) { _ = missing.add(part.response) }
    }
  }

  missing
}

// Whether to leave some responses for the next stretch, which can put them where those that this
// one has finished with are now.
fn Schedule.should_load_later(self, missing: Size, loaded: Size) -> Bool {
  if missing == 0 { return false }
  if loaded > 0 and loaded + missing > max_loads { return true }
  missing > @bank.spare.size and @bank.filters.any((response, _) => @wanted_until[response] <= @at)
}
