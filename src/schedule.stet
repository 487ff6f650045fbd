// Cuts a mix into stretches, and works out which voices and responses each one needs.
import ./bank { Bank, Load }
import ./convolve { Input, Tap }
import ./fade
import ./fft { BlockSize }
import ./mix { Mix, max_end }
import ./stage { Line }
import ./wav

// Each stretch reads all of its responses from memory, so a longer one is a little faster, and
// needs more room. A quiet one has this many frames.
const stretch_frames = 16 << 15

// A busy one ends once its inputs have this many frames, as long as each bus has had a few of them.
const input_frames = 56 << 15
const inputs_per_bus = 4

// A stretch ends sooner than load more responses than this, since their files are held meanwhile.
const max_loads = 4

// A response stays in memory if it will be used again within this many blocks. Loading it costs
// about as much as convolving ten.
const blocks_ahead = 256

// How a mix is cut up. A stretch has up to `blocks` blocks.
pub data Sizes { block: BlockSize, blocks: Size } where blocks > 0

pub fn sizes_for(mix: Mix) -> Sizes {
  frames = mix.frames()
  block = convolve.block_size_for(mix.longest_response(), frames)
  Sizes { block, blocks: max(min(stretch_frames, frames).ceil_div(block), 1) }
}

// The frames of a speech's recording that fall in one stretch.
pub data Excerpt { from: Size, frames: Size }

// What one of a speech's sends adds to a block.
pub data Feed { bus: Size, block: Size, speech: Size, send: Size }

// Frames of the mix, and what's spoken in them. Input n is the sum of the feeds from `bounds[n]` up
// to `bounds[n + 1]`.
pub data Stretch {
  start: Size,
  frames: Size = 0,
  speeches: Set<Size> = Set(),
  loads: List<Load> = [],
  buses: List<List<Tap>> = [],
  inputs: List<Input> = [],
  feeds: List<Feed> = [],
  bounds: List<Size> = [],
}

pub fn Stretch.feeds_of(self, input: Size) -> [Feed] { @feeds[@bounds[input]..@bounds[input + 1]] }

pub fn Stretch.excerpt_of(self, line: Line) -> Excerpt {
  from = max(@start - line.start, 0)
  Excerpt { from, frames: min(@start + @frames - line.start, line.frames) - from }
}

// Speech n has a send k, and some of its line is in the frames from `at` up to `end`.
pub spec fn is_under_way(mix: Mix, n: Size, k: Size, at: Int, end: Int) -> Bool {
  n < mix.speeches.size
    and k < mix.speeches[n].sends.size
    and mix.speeches[n].line.start < end
    and at < mix.speeches[n].line.start + mix.speeches[n].line.frames
}

// That send also has a share of one of those frames.
pub spec fn is_due(mix: Mix, n: Size, k: Size, at: Int, end: Int) -> Bool {
  opaque

  speech = mix.speeches.get(n) else return false
  send = speech.sends.get(k) else return false
  any frame in max(at - speech.line.start, 0)..min(end - speech.line.start, speech.line.frames) {
    fade.is_heard(send.shares, frame, fade.step_at(mix.library.rate))
  }
}

// The first `begun` speeches have started, and `speaking` has those that aren't over. The first
// `foreseen` are counted in `wanted_until`, which says when each response's last speech ends.
pub type Schedule {
  pub readonly mix: read Mix,
  pub readonly sizes: Sizes,
  pub readonly end: Size,
  wanted_until: List<Size>,
  pub readonly at: Size = 0,
  begun: Size = 0,
  foreseen: Size = 0,
  speaking: List<Size> = [],
  pub readonly bank: Bank,
}
  claim @at <= @end <= max_end
  claim every speech in @mix.speeches {
    speech.sends.is_empty() or speech.line.start + speech.line.frames <= @end
  }
  claim @wanted_until.size == @mix.responses.size
  claim every response, _ in @bank.filters { response < @mix.responses.size }
  // No speech is listed twice, or dropped before it's over.
  claim @begun <= @mix.speeches.size
  claim every j, n in @speaking {
    n < @begun and every i in 0..j { @speaking[i] < n }
  }
  claim every n in 0..@begun {
    @speaking.has(n) or @mix.speeches[n].line.start + @mix.speeches[n].line.frames <= @at
  }

pub fn Schedule.new(mix: Mix, sizes: Sizes) -> Schedule {
  from mix
  claim result.at == 0 and result.end == mix.frames()
  claim identical(result.mix, mix) and result.sizes == sizes and result.bank.held.is_empty()

  Schedule {
    mix,
    sizes,
    end: mix.frames(),
    wanted_until: List<Size>.filled(mix.responses.size, 0),
    bank: Bank.new(),
  }
}

pub fn Schedule.next(edit self) -> Stretch? {
  // Each stretch starts where the last one ended, and they go on to the end of the mix.
  claim @end == old @end and (result is none) == (old @at == @end)
  claim match result {
    some(stretch) =>
      stretch.start == old @at and stretch.frames > 0 and @at == old @at + stretch.frames
    none => @at == old @at
  }

  if @at == @end { return none }
  @release_filters()
  var stretch = Stretch { start: @at }
  var buses = Set<Size>()
  var inputs = 0
  for block in 0..@sizes.blocks {
    if @at == @end or inputs >= max(input_frames / @sizes.block, inputs_per_bus * buses.size) {
      break
    }

    @find_speakers()
    sends = @sends_in_block()
    sounding = Set.of(sends.map(((n, k)) => @mix.speeches[n].sends[k].bus))
    missing = @responses_to_load(sounding)
    if block > 0 and @should_load_later(missing.size, stretch.loads.size) { break }

    @bank.assign_all(missing, edit stretch.loads)
    for (n, send) in sends {
      _ = stretch.speeches.add(n)
      stretch.feeds.push(Feed { bus: @mix.speeches[n].sends[send].bus, block, speech: n, send })
    }

    buses.add_all(sounding)
    inputs += sounding.size
    @at = min(@at + @sizes.block, @end)
  }

  stretch.frames = @at - stretch.start
  @group_feeds(edit stretch)
  stretch
}

// The feeds of one bus in one block make an input.
fn Schedule.group_feeds(self, edit stretch: Stretch) {
  stretch.feeds.sort_by_int(feed => feed.bus)
  for n, feed in stretch.feeds {
    is_new_bus = n == 0 or feed.bus != stretch.feeds[n - 1].bus
    if is_new_bus {
      stretch.buses.push(@mix.buses[feed.bus].map(part => Tap {
        filter: @bank.filters[part.response],
        weight: part.share,
      }))
    }

    if is_new_bus or feed.block != stretch.feeds[n - 1].block {
      stretch.inputs.push(Input { bus: stretch.buses.size - 1, block: feed.block })
      stretch.bounds.push(n)
    }
  }

  stretch.bounds.push(stretch.feeds.size)
}

// Takes their filters from the responses that won't be used for a while.
fn Schedule.release_filters(edit self) {
  claim never panics
  claim identical(@mix, old @mix) and @sizes == old @sizes and @at == old @at and @end == old @end
  claim @bank.held == old @bank.held

  horizon = @at + blocks_ahead * @sizes.block
  while @mix.speeches.get(@foreseen) is some(speech) and speech.line.start < horizon {
    for send in speech.sends {
      for part in @mix.buses[send.bus] {
        @wanted_until[part.response] = max(@wanted_until[part.response], speech.line.end())
      }
    }

    @foreseen += 1
  }

  for response in @bank.filters.keys() {
    if @wanted_until[response] <= @at { @bank.release(response) }
  }
}

// Brings `speaking` up to date for the block that starts at `at`.
fn Schedule.find_speakers(edit self) {
  claim never panics
  claim identical(self, Schedule { ..old self, begun: @begun, speaking: @speaking })
  claim @has_begun_block()

  mix = @mix
  at = @at
  while mix.speeches.get(@begun) is some(speech) and speech.line.start < at + @sizes.block {
    @speaking.push(@begun)
    @begun += 1
  }

  @speaking.retain(n => mix.speeches[n].line.end() > at)
}

spec fn Schedule.has_begun_block(self) -> Bool {
  every n in @begun..@mix.speeches.size { @mix.speeches[n].line.start >= @at + @sizes.block }
}

// Returns the speech and the send of each share of the block that starts at `at`.
fn Schedule.sends_in_block(self) -> List<(Size, Size)> {
  proved require @has_begun_block()
  claim never panics
  claim every (n, k) in result { is_under_way(@mix, n, k, @at, @at + @sizes.block) }
  claim every n: Size {
    every k: Size {
      if is_due(@mix, n, k, @at, @at + @sizes.block) { result.has((n, k)) }
    }
  }

  claim has_no_repeats(result)

  end = @at + @sizes.block
  var sends = List<(Size, Size)>()
  for i, n in @speaking {
    invariant has_no_repeats(sends)
    invariant every (m, j) in sends {
      is_under_way(@mix, m, j, @at, end) and i > 0 and m <= @speaking[i - 1]
    }

    invariant every m in @speaking[..i] {
      every j: Size {
        if is_due(@mix, m, j, @at, end) { sends.has((m, j)) }
      }
    }

    for k in 0..@mix.speeches[n].sends.size {
      invariant has_no_repeats(sends)
      invariant every (m, j) in sends {
        is_under_way(@mix, m, j, @at, end) and (m < n or (m == n and j < k))
      }

      invariant every m in @speaking[..i] {
        every j: Size {
          if is_due(@mix, m, j, @at, end) { sends.has((m, j)) }
        }
      }

      invariant every j in 0..k {
        if is_due(@mix, n, j, @at, end) { sends.has((n, j)) }
      }

      if has_share(@mix, n, k, @at, end) { sends.push((n, k)) }
    }
  }

  sends
}

pub spec fn has_no_repeats<T: Exact>(items: [T]) -> Bool {
  every j in 0..items.size {
    every i in 0..j { items[i] != items[j] }
  }
}

fn has_share(mix: Mix, n: Size, k: Size, at: Size, end: Size) -> Bool {
  proved require n < mix.speeches.size, k < mix.speeches[n].sends.size
  claim never panics
  claim if result { is_under_way(mix, n, k, at, end) } else { not is_due(mix, n, k, at, end) }

  speech = mix.speeches[n]
  line = speech.line
  fade.has_share(
    speech.sends[k].shares,
    max(at - line.start, 0),
    (end - line.start).clamp(0, line.frames),
    fade.step_at(mix.library.rate),
  )
}

fn Schedule.responses_to_load(self, buses: Set<Size>) -> Set<Size> {
  proved require every bus in buses { bus < @mix.buses.size }
  claim never panics
  claim every response in result {
    response < @mix.responses.size and not @bank.filters.has(response)
  }

  claim every bus in buses {
    every part in @mix.buses[bus] {
      @bank.filters.has(part.response) or result.has(part.response)
    }
  }

  var missing = Set<Size>()
  for bus in buses {
    for part in @mix.buses[bus] {
      if not @bank.filters.has(part.response) { _ = missing.add(part.response) }
    }
  }

  missing
}

// Whether to leave some responses for the next stretch, which can put them where those that this
// one has finished with are now.
fn Schedule.should_load_later(self, missing: Size, loaded: Size) -> Bool {
  if missing == 0 { return false }
  if loaded > 0 and loaded + missing > max_loads { return true }
  missing > @bank.spare.size and @bank.filters.any((response, _) => @wanted_until[response] <= @at)
}
