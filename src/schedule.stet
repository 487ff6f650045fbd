// Cuts a mix into stretches, and works out which voices and responses each one needs.
part stretch

import ./bank { Bank, Load }
import ./convolve { Input, Tap }
import ./fft { BlockSize }
import ./mix { Mix, max_end }
import ./movement
import ./smoothing
import ./stage { Line }

// Each stretch reads all of its responses from memory, so a longer one is a little faster, and
// needs more room. A quiet one has this many frames.
const stretch_frames = 16 << 15

// A busy one ends once its inputs have this many frames, as long as each bus has had a few of them.
const input_frames = 56 << 15
const inputs_per_bus = 4

// A stretch is halved until its plays have no more frames than this between them, since they're all
// held meanwhile.
const play_frames = 8 * stretch_frames

// A stretch ends sooner than load more responses than this, since their files are held meanwhile.
const max_loads = 4

// A response stays in memory if it will be used again within this many blocks. Loading it costs
// about as much as convolving ten.
const blocks_ahead = 256

// How a mix is cut up. A stretch has up to `blocks` blocks.
pub data Sizes { block: BlockSize, blocks: Size } where blocks > 0

pub fn sizes_for(mix: Mix) -> Sizes {
  frames = mix.frames()
  block = convolve.block_size_for(mix.longest_response(), frames)
  Sizes { block, blocks: max(min(stretch_frames, frames).ceil_div(block), 1) }
}

// The first `begun` speeches have started, and `speaking` has those that aren't over. The first
// `foreseen` are counted in `wanted_until`, which says when each response's last speech ends.
pub type Schedule {
  pub readonly mix: read Mix,
  pub readonly sizes: Sizes,
  pub readonly end: Size,
  wanted_until: List<Size>,
  pub readonly at: Size = 0,
  begun: Size = 0,
  foreseen: Size = 0,
  speaking: List<Size> = [],
  pub readonly bank: Bank,
}
  claim @at <= @end <= max_end
  claim every speech in @mix.speeches {
    speech.sends.is_empty() or speech.line.start + speech.line.frames <= @end
  }
  claim @wanted_until.size == @mix.responses.size
  claim every response, _ in @bank.filters { response < @mix.responses.size }
  // No speech is listed twice, or dropped before it's over.
  claim @begun <= @mix.speeches.size
  claim every j, n in @speaking {
    n < @begun and every i in 0..j { @speaking[i] < n }
  }
  claim every n in 0..@begun {
    @speaking.has(n) or @mix.speeches[n].line.start + @mix.speeches[n].line.frames <= @at
  }

pub fn Schedule.new(mix: Mix, sizes: Sizes) -> Schedule {
  from mix
  claim result.at == 0 and result.end == mix.frames()
  claim identical(result.mix, mix) and result.sizes == sizes and result.bank.held.is_empty()

  Schedule {
    mix,
    sizes,
    end: mix.frames(),
    wanted_until: List<Size>.filled(mix.responses.size, 0),
    bank: Bank.new(),
  }
}

pub fn Schedule.next(edit self) -> Stretch? {
  // Each stretch starts where the last one ended, and they go on to the end of the mix.
  claim @end == old @end and (result is none) == (old @at == @end)
  claim match result {
    some(stretch) =>
      stretch.start == old @at and stretch.frames > 0 and @at == old @at + stretch.frames
    none => @at == old @at
  }

  // Only the last stretch ends partway through a block, so no two blocks overlap.
  claim if result is some(stretch) {
    stretch.blocks <= @sizes.blocks
      and @at == min(stretch.start + stretch.blocks * @sizes.block, @end)
  }

  // What's spoken in it is fed once, to filters that hold the right responses once its loads are
  // done.
  claim if result is some(stretch) {
    stretch.feeds_each_once(@mix, @sizes.block) and stretch.feeds_fit(@mix, @sizes.block)
  }

  claim if result is some(stretch) {
    @bank.held == bank.after(old @bank.held, stretch.loads) and stretch.is_wired(@mix, @bank.held)
  }

  claim if result is some(stretch) {
    every load in stretch.loads { load.response < @mix.responses.size }
  }

  claim identical(@mix, old @mix) and @sizes == old @sizes
  claim never panics

  if @at == @end { return none }
  @release_filters()
  var stretch = @plan_blocks()
  @sort_feeds(edit stretch)
  @group_feeds(edit stretch)
  stretch
}

// A stretch has been planned as far as `at`. Its filters held `first` when it began.
spec fn Schedule.has_planned(self, stretch: Stretch, first: [Size]) -> Bool {
  @at == stretch.start + stretch.frames
    and @at == min(block_at(stretch.start, stretch.blocks, @sizes.block), @end)
    and @bank.held == bank.after(first, stretch.loads)
    and every load in stretch.loads { load.response < @mix.responses.size }
    and every feed in stretch.feeds { @has_loaded(feed.bus) }
    and stretch.is_fed(@mix, @sizes.block)
}

spec fn Stretch.is_fed(self, mix: Mix, size: Int) -> Bool {
  opaque

  @feeds_each_once(mix, size) and @feeds_fit(mix, size)
}

fn Schedule.plan_blocks(edit self) -> Stretch {
  proved require @at < @end
  claim never panics
  claim identical(@mix, old @mix) and @sizes == old @sizes and @end == old @end
  claim result.start == old @at < @at and result.blocks <= @sizes.blocks
  claim @has_planned(result, old @bank.held)

  var stretch = Stretch { start: @at }
  var buses = Set<Size>()
  var inputs = 0
  for block in 0..@blocks_for_plays() {
    invariant identical(@mix, old @mix) and @sizes == old @sizes and @end == old @end
    invariant stretch.start == old @at and stretch.blocks == block
    invariant if block == 0 { inputs == 0 and @at == old @at } else { @at > old @at }
    invariant @has_planned(stretch, old @bank.held)

    if @at == @end or inputs >= max(input_frames / @sizes.block, inputs_per_bus * buses.size) {
      break
    }

    @find_speakers()
    sends = @sends_in_block()
    sounding = Set.of(sends.map(((n, k)) => @mix.speeches[n].sends[k].bus))
    prove every (n, k) in sends { sounding.has(@mix.speeches[n].sends[k].bus) }
    missing = @responses_to_load(sounding)
    if block > 0 and @should_load_later(missing.size, stretch.loads.size) { break }

    @load(missing, edit stretch, proof_only(old @bank.held))
    prove every (n, k) in sends { @has_loaded(@mix.speeches[n].sends[k].bus) }
    @add_block(sends, edit stretch, proof_only(old @bank.held))
    buses.add_all(sounding)
    inputs += sounding.size
  }

  stretch
}

// The most blocks that the next stretch can have, for the sake of its plays.
fn Schedule.blocks_for_plays(self) -> Size {
  proved require @at < @end
  claim never panics
  claim 0 < result <= @sizes.blocks

  var blocks = min(@sizes.blocks, (@end - @at).ceil_div(@sizes.block))
  while blocks > 1 and @plays_too_much(@at + blocks * @sizes.block) { blocks /= 2 }
  blocks
}

fn Schedule.plays_too_much(self, end: Size) -> Bool {
  claim never panics

  var frames = 0
  for play in @mix.plays {
    frames += play.frames_in(@at, end)
    if frames > play_frames { return true }
  }

  false
}

fn Schedule.load(
  edit self,
  missing: Set<Size>,
  edit stretch: Stretch,
  first: ProofOnly<List<Size>>,
) {
  proved require @has_planned(stretch, first)
  proved require every response in missing {
    response < @mix.responses.size and not @bank.filters.has(response)
  }

  claim never panics
  claim @has_planned(stretch, first)
  claim identical(self, Schedule { ..old self, bank: @bank })
  claim stretch.start == old stretch.start and stretch.blocks == old stretch.blocks
  claim every response: Size {
    @bank.filters.has(response) == (missing.has(response) or (old @bank.filters).has(response))
  }

  @bank.assign_all(missing, edit stretch.loads)
}

spec fn Schedule.has_loaded(self, bus: Size) -> Bool {
  bus < @mix.buses.size and every part in @mix.buses[bus] { @bank.filters.has(part.response) }
}

// Lengthens a stretch by the block that starts at `at`.
fn Schedule.add_block(
  edit self,
  sends: [(Size, Size)],
  edit stretch: Stretch,
  first: ProofOnly<List<Size>>,
) {
  proved require @has_planned(stretch, first), @at < @end, stretch.blocks < @sizes.blocks
  proved require are_sends_at(sends, @mix, @at, @sizes.block)
  proved require every (n, k) in sends { @has_loaded(@mix.speeches[n].sends[k].bus) }
  claim never panics
  claim @has_planned(stretch, first)
  claim @at > old @at and identical(self, Schedule { ..old self, at: @at })
  claim stretch.start == old stretch.start and stretch.blocks == old stretch.blocks + 1

  @add_feeds(sends, edit stretch)
  @at = stretch.start + stretch.frames
}

// These sends are all under way in a block, and have each that's heard in it, once.
spec fn are_sends_at(sends: [(Size, Size)], mix: Mix, at: Int, size: Int) -> Bool {
  has_no_repeats(sends)
    and every (n, k) in sends { is_under_way(mix, n, k, at, at + size) }
    and every n: Size {
      every k: Size {
        if is_due(mix, n, k, at, at + size) { sends.has((n, k)) }
      }
    }
}

fn Schedule.add_feeds(self, sends: [(Size, Size)], edit stretch: Stretch) {
  proved require block_at(stretch.start, stretch.blocks, @sizes.block)
      == stretch.start + stretch.frames
      == @at,
    @at < @end
  proved require stretch.blocks < @sizes.blocks, stretch.is_fed(@mix, @sizes.block)
  proved require are_sends_at(sends, @mix, @at, @sizes.block)
  claim never panics
  claim stretch.start == old stretch.start and stretch.loads == old stretch.loads
  claim stretch.blocks == old stretch.blocks + 1
    and stretch.start + stretch.frames == min(@at + @sizes.block, @end)
  claim stretch.feeds_each_once(@mix, @sizes.block)
  claim stretch.feeds_fit(@mix, @sizes.block)
  claim every feed in stretch.feeds {
    (old stretch.feeds).has(feed)
      or any (n, k) in sends { feed.bus == @mix.speeches[n].sends[k].bus }
  }

  block = stretch.blocks
  feeds = sends.map(((speech, send)) => Feed {
    bus: @mix.speeches[speech].sends[send].bus,
    block,
    speech,
    send,
  })

  for feed in feeds { _ = stretch.speeches.add(feed.speech) }
  stretch.feeds.extend(feeds)
  stretch.blocks += 1
  stretch.frames = min(@at + @sizes.block, @end) - stretch.start
}

fn Schedule.sort_feeds(self, edit stretch: Stretch) {
  proved require stretch.is_fed(@mix, @sizes.block)
  claim stretch.feeds_each_once(@mix, @sizes.block) and stretch.feeds_fit(@mix, @sizes.block)
  claim every feed in stretch.feeds { (old stretch.feeds).has(feed) }
  claim identical(stretch, Stretch { ..old stretch, feeds: stretch.feeds })

  stretch.feeds.sort_by_int(feed => feed.bus)
  prove every feed in stretch.feeds { (old stretch.feeds).has(feed) }
}

// The feeds of one bus in one block make an input.
fn Schedule.group_feeds(self, edit stretch: Stretch) {
  proved require every feed in stretch.feeds { @has_loaded(feed.bus) }
  claim never panics
  claim stretch.is_wired(@mix, @bank.held)
  claim identical(stretch, Stretch {
    ..old stretch,
    buses: stretch.buses,
    inputs: stretch.inputs,
    bounds: stretch.bounds,
  })

  feeds = stretch.feeds[..]
  var buses = List<List<Tap>>(), inputs = List<Input>(), bounds: List<Size> = [0]
  for n, feed in feeds {
    invariant bounds.size == inputs.size + 1 and bounds[0] == 0 and bounds[inputs.size] == n
    invariant n == 0
      or (inputs.size > 0
        and inputs[inputs.size - 1].bus == buses.size - 1
        and takes(inputs[inputs.size - 1], feeds[n - 1], buses, @mix, @bank.held))
    invariant every i, input in inputs {
      bounds[i] < bounds[i + 1] <= n
        and every j in bounds[i]..bounds[i + 1] { takes(input, feeds[j], buses, @mix, @bank.held) }
    }

    is_new_bus = n == 0 or feed.bus != feeds[n - 1].bus
    if is_new_bus { buses.push(@taps_of(feed.bus)) }
    if is_new_bus or feed.block != feeds[n - 1].block {
      inputs.push(Input { bus: buses.size - 1, block: feed.block })
      bounds.push(n)
    }

    bounds[inputs.size] = n + 1
  }

  (stretch.buses, stretch.inputs, stretch.bounds) = (buses, inputs, bounds)
}

fn Schedule.taps_of(self, bus: Size) -> List<Tap> {
  proved require @has_loaded(bus)
  claim never panics
  claim are_taps_of(result, @mix, bus, @bank.held)

  @mix.buses[bus].map(part => Tap { filter: @bank.filters[part.response], weight: part.share })
}

// Takes their filters from the responses that won't be used for a while.
fn Schedule.release_filters(edit self) {
  claim never panics
  claim identical(@mix, old @mix) and @sizes == old @sizes and @at == old @at and @end == old @end
  claim @bank.held == old @bank.held

  horizon = @at + blocks_ahead * @sizes.block
  while @mix.speeches.get(@foreseen) is some(speech) and speech.line.start < horizon {
    for send in speech.sends {
      for part in @mix.buses[send.bus] {
        @wanted_until[part.response] = max(@wanted_until[part.response], speech.line.end())
      }
    }

    @foreseen += 1
  }

  for response in @bank.filters.keys() {
    if @wanted_until[response] <= @at { @bank.release(response) }
  }
}

// Brings `speaking` up to date for the block that starts at `at`.
fn Schedule.find_speakers(edit self) {
  claim never panics
  claim identical(self, Schedule { ..old self, begun: @begun, speaking: @speaking })
  claim @has_begun_block()

  mix = @mix
  at = @at
  while mix.speeches.get(@begun) is some(speech) and speech.line.start < at + @sizes.block {
    @speaking.push(@begun)
    @begun += 1
  }

  @speaking.retain(n => mix.speeches[n].line.end() > at)
}

spec fn Schedule.has_begun_block(self) -> Bool {
  every n in @begun..@mix.speeches.size { @mix.speeches[n].line.start >= @at + @sizes.block }
}

// Returns the speech and the send of each share of the block that starts at `at`.
fn Schedule.sends_in_block(self) -> List<(Size, Size)> {
  proved require @has_begun_block()
  claim never panics
  claim are_sends_at(result, @mix, @at, @sizes.block)

  end = @at + @sizes.block
  var sends = List<(Size, Size)>()
  for i, n in @speaking {
    invariant every m in @speaking[..i] {
      every j: Size {
        if is_due(@mix, m, j, @at, end) { sends.has((m, j)) }
      }
    }

    for k in 0..@mix.speeches[n].sends.size {
      invariant has_no_repeats(sends)
      invariant every (m, j) in sends {
        is_under_way(@mix, m, j, @at, end) and (m < n or (m == n and j < k))
      }

      invariant every m in @speaking[..i] {
        every j: Size {
          if is_due(@mix, m, j, @at, end) { sends.has((m, j)) }
        }
      }

      invariant every j in 0..k {
        if is_due(@mix, n, j, @at, end) { sends.has((n, j)) }
      }

      if has_share(@mix, n, k, @at, end) { sends.push((n, k)) }
    }
  }

  sends
}

spec fn has_no_repeats<T: Exact>(items: [T]) -> Bool {
  every j in 0..items.size {
    every i in 0..j { items[i] != items[j] }
  }
}

fn has_share(mix: Mix, n: Size, k: Size, at: Size, end: Size) -> Bool {
  proved require n < mix.speeches.size, k < mix.speeches[n].sends.size
  claim never panics
  claim if result { is_under_way(mix, n, k, at, end) } else { not is_due(mix, n, k, at, end) }

  speech = mix.speeches[n]
  line = speech.line
  movement.has_share(
    speech.sends[k].shares,
    max(at - line.start, 0),
    (end - line.start).clamp(0, line.frames),
    smoothing.step_at(mix.library.rate),
  )
}

fn Schedule.responses_to_load(self, buses: Set<Size>) -> Set<Size> {
  proved require every bus in buses { bus < @mix.buses.size }
  claim never panics
  claim every response in result {
    response < @mix.responses.size and not @bank.filters.has(response)
  }

  claim every bus in buses {
    every part in @mix.buses[bus] {
      @bank.filters.has(part.response) or result.has(part.response)
    }
  }

  var missing = Set<Size>()
  for bus in buses {
    for part in @mix.buses[bus] {
      if not @bank.filters.has(part.response) { _ = missing.add(part.response) }
    }
  }

  missing
}

// Whether to leave some responses for the next stretch, which can put them where those that this
// one has finished with are now.
fn Schedule.should_load_later(self, missing: Size, loaded: Size) -> Bool {
  if missing == 0 { return false }
  if loaded > 0 and loaded + missing > max_loads { return true }
  missing > @bank.spare.size and @bank.filters.any((response, _) => @wanted_until[response] <= @at)
}
