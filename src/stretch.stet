// One stretch of a mix, and the rules that the schedule proves of each.
part of schedule

// The frames of a speech's recording that fall in one stretch.
pub data Excerpt { from: Size, frames: Size }

// What one of a speech's sends adds to a block.
pub data Feed { bus: Size, block: Size, speech: Size, send: Size }

// Frames of the mix, and what's spoken in them. Input n is the sum of the feeds from `bounds[n]` up
// to `bounds[n + 1]`.
pub data Stretch {
  start: Size,
  frames: Size = 0,
  blocks: Size = 0,
  speeches: Set<Size> = Set(),
  loads: List<Load> = [],
  buses: List<List<Tap>> = [],
  inputs: List<Input> = [],
  feeds: List<Feed> = [],
  bounds: List<Size> = [],
}

pub fn Stretch.feeds_of(self, input: Size) -> [Feed] { @feeds[@bounds[input]..@bounds[input + 1]] }

pub fn Stretch.excerpt_of(self, line: Line) -> Excerpt {
  from = max(@start - line.start, 0)
  Excerpt { from, frames: min(@start + @frames - line.start, line.frames) - from }
}

// Speech n has a send k, and some of its line is in the frames from `at` up to `end`.
pub spec fn is_under_way(mix: Mix, n: Size, k: Size, at: Int, end: Int) -> Bool {
  n < mix.speeches.size
    and k < mix.speeches[n].sends.size
    and mix.speeches[n].line.start < end
    and at < mix.speeches[n].line.start + mix.speeches[n].line.frames
}

// That send also has a share of one of those frames.
pub spec fn is_due(mix: Mix, n: Size, k: Size, at: Int, end: Int) -> Bool {
  opaque

  speech = mix.speeches.get(n) else return false
  send = speech.sends.get(k) else return false
  any frame in max(at - speech.line.start, 0)..min(end - speech.line.start, speech.line.frames) {
    movement.is_heard(send.shares, frame, smoothing.step_at(mix.library.rate))
  }
}

// In each of its blocks, each send that's heard has a feed, and no send has two.
pub spec fn Stretch.feeds_each_once(self, mix: Mix, size: Int) -> Bool {
  are_distinct(@feeds)
    and every b in 0..@blocks { feeds_block(@feeds, mix, b, block_at(@start, b, size), size) }
}

pub spec fn block_at(start: Int, block: Int, size: Int) -> Int {
  opaque

  start + block * size
}

spec fn feeds_block(feeds: [Feed], mix: Mix, block: Int, at: Int, size: Int) -> Bool {
  every n: Size {
    every k: Size {
      if is_due(mix, n, k, at, at + size) {
        any feed in feeds { feed.speech == n and feed.send == k and feed.block == block }
      }
    }
  }
}

spec fn are_distinct(feeds: [Feed]) -> Bool {
  every i, a in feeds {
    every j, b in feeds {
      i == j or a.speech != b.speech or a.send != b.send or a.block != b.block
    }
  }
}

// Each feed goes to its send's bus, in a block that has some of its line, and that line is read.
pub spec fn Stretch.feeds_fit(self, mix: Mix, size: Int) -> Bool {
  every feed in @feeds {
    feed.block < @blocks and @speeches.has(feed.speech) and feed.fits(mix, @start, size)
  }
    and every n in @speeches {
      n < mix.speeches.size
        and mix.speeches[n].line.start < @start + @frames
        and @start < mix.speeches[n].line.start + mix.speeches[n].line.frames
    }
}

pub spec fn Feed.fits(self, mix: Mix, start: Int, size: Int) -> Bool {
  at = block_at(start, @block, size)
  is_under_way(mix, @speech, @send, at, at + size)
    and @bus == mix.speeches[@speech].sends[@send].bus
}

// Each feed is in one input, which has its block, and whose filters hold its bus's responses.
pub spec fn Stretch.is_wired(self, mix: Mix, held: [Size]) -> Bool {
  opaque

  @bounds.size == @inputs.size + 1
    and @bounds[0] == 0
    and @bounds[@inputs.size] == @feeds.size
    and every i, input in @inputs {
      @bounds[i] < @bounds[i + 1] <= @feeds.size
        and every j in @bounds[i]..@bounds[i + 1] { takes(input, @feeds[j], @buses, mix, held) }
    }
}

spec fn takes(input: Input, feed: Feed, buses: [List<Tap>], mix: Mix, held: [Size]) -> Bool {
  input.block == feed.block
    and input.bus < buses.size
    and are_taps_of(buses[input.bus], mix, feed.bus, held)
}

spec fn are_taps_of(taps: [Tap], mix: Mix, bus: Size, held: [Size]) -> Bool {
  opaque

  parts = mix.buses.get(bus) else return false
  taps.size == parts.size and every n, part in parts {
    held.get(taps[n].filter) == part.response and identical(taps[n].weight, part.share)
  }
}
