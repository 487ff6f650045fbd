// Reads the sounds that a stretch needs, and feeds its voices to the convolver.
part plays

import ./bank
import ./convolve { Convolver, Filter }
import ./fft { Row, lanes }
import ./library { Library }
import ./mistakes { Mistakes }
import ./mix { Mix }
import ./movement
import ./schedule { Feed, Schedule, Stretch }
import ./smoothing
import ./wav
import ./words { Word }

// A stretch, with the samples of its excerpts and loads, as their files store them. `voices` and
// `responses` say where each speech's and each load's start in `bytes`.
pub type Job {
  pub readonly stretch: Stretch,
  pub bytes: List<u8>,
  voices: Map<Size, Size>,
  responses: List<Size>,
  clips: List<Clip>,
}

// It's a job for this mix, in blocks of this size, and has all the bytes that it needs.
pub spec fn Job.is_ready(self, mix: Mix, block: Int) -> Bool {
  opaque

  is_planned(@stretch, mix, block)
    and @responses.size == @stretch.loads.size
    and every n in @stretch.speeches {
      @voices.get(n) is some(at) and at + voice_size(@stretch, mix, n) <= @bytes.size
    }
    and every n, load in @stretch.loads {
      @responses[n] + response_size(mix, load.response) <= @bytes.size
    }
}

spec fn is_planned(stretch: Stretch, mix: Mix, block: Int) -> Bool {
  stretch.feeds_fit(mix, block)
    and (stretch.frames == stretch.blocks * block or every speech in mix.speeches {
      speech.sends.is_empty()
        or speech.line.start + speech.line.frames <= stretch.start + stretch.frames
    })
    and every load in stretch.loads { load.response < mix.responses.size }
}

spec fn size_of(library: Library, file: Word, frames: Int) -> Int {
  header = library.headers.get(file.text) else return 0
  frames * header.layout.frame_size()
}

spec fn voice_size(stretch: Stretch, mix: Mix, n: Size) -> Int {
  opaque

  line = mix.speeches.get(n)?.line else return 0
  size_of(
    mix.library,
    line.file,
    min(stretch.start + stretch.frames - line.start, line.frames)
      - max(stretch.start - line.start, 0),
  )
}

spec fn response_size(mix: Mix, n: Size) -> Int {
  opaque

  response = mix.responses.get(n) else return 0
  size_of(mix.library, response.file, response.frames)
}

// Reads a stretch's sounds into a buffer that an earlier job has finished with.
pub fn Job.read(
  take stretch: Stretch,
  schedule: Schedule,
  take buffer: List<u8>,
  read: nonblocking fn(Word, Size, edit [u8]) fails Mistakes,
) -> Job {
  proved require is_planned(stretch, schedule.mix, schedule.sizes.block)
  claim if succeeds {
    identical(result.stretch, old stretch) and result.is_ready(schedule.mix, schedule.sizes.block)
  }

  claim if fails Mistakes(found) { schedule.mix.library.is_blamed_by(found) }

  mix = schedule.mix
  var bytes = buffer, used: Size = 0, voices = Map<Size, Size>(), responses = List<Size>()
  for speech in stretch.speeches {
    invariant every n, at in voices { at + voice_size(stretch, mix, n) <= used }

    voices[speech] = used
    line = mix.speeches[speech].line
    excerpt = stretch.excerpt_of(line)
    prove size_of(mix.library, line.file, excerpt.frames) == voice_size(stretch, mix, speech)
    used = read_frames(mix.library, line.file, excerpt.from, excerpt.frames, edit bytes, used, read)
  }

  for done, load in stretch.loads {
    invariant used <= bytes.size and responses.size == done

    responses.push(used)
    response = mix.responses[load.response]
    prove size_of(mix.library, response.file, response.frames) == response_size(mix, load.response)
    used = read_frames(mix.library, response.file, 0, response.frames, edit bytes, used, read)
  }

  clips = read_clips(mix, stretch, edit bytes, used, read)
  Job { stretch, bytes, voices, responses, clips }
}

// Reads frames of a file into `bytes`, starting at `at`, and returns where they end.
fn read_frames(
  library: Library,
  file: Word,
  from: Size,
  frames: Size,
  edit bytes: List<u8>,
  at: Size,
  read: nonblocking fn(Word, Size, edit [u8]) fails Mistakes,
) -> Size {
  // Whatever is read lies inside the sound's samples.
  proved require library.has(file), from + frames <= library.headers[file.text].frames
  claim if succeeds {
    at <= result <= bytes.size and result == at + size_of(library, file, frames)
  }

  claim if fails Mistakes(found) { library.is_blamed_by(found) }

  header = library.header(file)
  size = header.layout.frame_size()
  end = at + frames * size
  bytes.grow_to(end, 0)
  read(file, header.start + from * size, edit bytes[at..end])
  end
}

// The filters, and for proofs, the response that was last loaded into each.
pub type Filters {
  all: List<Filter> = [],
  pub readonly held: ProofOnly<List<Size>> = proof_only([]),
}

pub fn Filters.new() -> Filters { Filters {} }

pub fn Job.convolve(self, mix: Mix, edit convolver: Convolver, edit filters: Filters) {
  proved require @is_ready(mix, convolver.block())
  proved require @stretch.is_wired(mix, bank.after(filters.held, @stretch.loads))
  claim filters.held == bank.after(old filters.held, @stretch.loads)
  claim convolver.block() == (old convolver).block()

  for n in 0..@stretch.loads.size {
    invariant filters.held == bank.after(old filters.held, @stretch.loads[..n])

    @load(mix, n, convolver, edit filters)
  }

  @add_inputs(mix, edit convolver, filters)
}

fn Job.load(self, mix: Mix, n: Size, convolver: Convolver, edit filters: Filters) {
  proved require @is_ready(mix, convolver.block()), n < @stretch.loads.size
  claim filters.held == bank.after(old filters.held, [@stretch.loads[n]])

  load = @stretch.loads[n]
  filters.all.grow_to(load.filter + 1, Filter.empty())
  convolver.prepare(
    edit filters.all[load.filter],
    mix.responses[load.response].frames,
    (ear, from, edit samples) => { @decode_response(mix, n, ear, from, edit samples) },
  )
  filters.held = proof_only(bank.after(filters.held, [load]))
}

fn Job.decode_response(self, mix: Mix, n: Size, ear: Size, from: Size, edit samples: [F32]) {
  proved require n < @stretch.loads.size == @responses.size,
    @stretch.loads[n].response < mix.responses.size
  proved require @responses[n] + response_size(mix, @stretch.loads[n].response) <= @bytes.size
  proved require from + samples.size <= mix.responses[@stretch.loads[n].response].frames,
    samples.size <= fft.max_block
  claim never panics

  layout = mix.library.header(mix.responses[@stretch.loads[n].response].file).layout
  size = layout.frame_size()
  bytes = @bytes[@responses[n] + from * size..][..samples.size * size]
  wav.add_samples(bytes, layout, if ear == 0 { :left } else { :right }, 1.0, _ => 1.0, edit samples)
}

fn Job.add_inputs(self, mix: Mix, edit convolver: Convolver, filters: Filters) {
  proved require @is_ready(mix, convolver.block())

  // The filters hold what this stretch expects, although the schedule has gone on to the next.
  proved require @stretch.is_wired(mix, filters.held)
  claim convolver.block() == (old convolver).block()

  prove every feed in @stretch.feeds { @can_feed(mix, feed, convolver.block()) }
  convolver.add(@stretch.inputs, @stretch.buses, filters.all, (n, edit samples) => {
    for feed in @stretch.feeds_of(n) { @feed(mix, feed, edit samples) }
  })
}

spec fn Job.can_feed(self, mix: Mix, feed: Feed, block: Int) -> Bool {
  0 < block <= fft.max_block
    and feed.fits(mix, @stretch.start, block)
    and min(
      schedule.block_at(@stretch.start, feed.block, block) + block,
      mix.speeches[feed.speech].line.start + mix.speeches[feed.speech].line.frames,
    ) <= @stretch.start + @stretch.frames
    and @voices.get(feed.speech) is some(at)
    and at + voice_size(@stretch, mix, feed.speech) <= @bytes.size
}

// Adds a feed to its block. An actor is in one place, so a stereo voice is averaged.
fn Job.feed(self, mix: Mix, feed: Feed, edit samples: [F32]) {
  proved require @can_feed(mix, feed, samples.size)
  claim never panics

  step = smoothing.step_at(mix.library.rate)
  speech = mix.speeches[feed.speech]
  excerpt = @stretch.excerpt_of(speech.line)
  layout = mix.library.header(speech.line.file).layout
  size = layout.frame_size()
  voice = @bytes[@voices[feed.speech]..][..excerpt.frames * size]
  gain = F32(speech.line.level)
  offset = @stretch.start + feed.block * samples.size - speech.line.start
  end = min(offset + samples.size, speech.line.frames)
  for piece in movement.pieces(speech.sends[feed.send].shares, max(offset, 0), end, step) {
    prove excerpt.from <= piece.from and piece.from + piece.count <= excerpt.from + excerpt.frames
    bytes = voice[(piece.from - excerpt.from) * size..][..piece.count * size]
    wav.add_samples(
      bytes,
      layout,
      :average,
      gain,
      i => piece.share_at(i),
      edit samples[piece.from - offset..][..piece.count],
    )
  }
}
