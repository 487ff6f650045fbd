// Renders a mix a stretch at a time, so that it's never all in memory. While the other cores work
// on one stretch, one core writes the one before it, and reads the next one's sounds.
import parallel
import ./convolve { Convolver, Filter }
import ./fade
import ./level { is_peak, protected }
import ./mix { Mix }
import ./output { Measured }
import ./schedule { Schedule, Sizes, Stretch }
import ./wav { Format, encoded }
import ./words { Word }

// The mix's real peak, which is infinite if it has overflowed. For proofs, this also has its
// samples before they were protected, and all the bytes that were passed on.
pub type Written {
  pub readonly peak: F32,
  pub readonly samples: ProofOnly<List<F32>>,
  pub readonly bytes: ProofOnly<List<u8>>,
}

// The bytes are a header for the mix's length, and then just these samples.
pub spec fn is_file_of(bytes: [u8], samples: [F32], mix: Mix, format: Format) -> Bool {
  bytes == wav.stereo_header(mix.frames(), mix.library.rate, format) + encoded(samples, format)
}

// Passes the mix to `add` as a WAV file, turned down as if its peak were `loudest`. If its real
// peak is above that, the file is unfinished, and has to be written again.
// `read(file, at, edit bytes)` supplies bytes of a sound's file.
pub fn write<E>(
  mix: Mix,
  sizes: Sizes,
  format: Format,
  loudest: F32,
  read: nonblocking fn(Word, Size, edit [u8]) fails E,
  add: nonblocking fn([u8]) fails E,
) -> Written {
  require loudest.is_finite()

  // Every frame is rendered and measured, and unless the mix is too loud, it's all passed on.
  claim if succeeds {
    result.samples.size == 2 * mix.frames() and is_peak(result.peak, result.samples, 0.0)
  }

  claim if succeeds and result.peak <= loudest {
    is_file_of(result.bytes, protected(result.samples, loudest), mix, format)
  }

  var convolver = Convolver.new(sizes.block, sizes.blocks, mix.longest_response())
  var filters = List<Filter>(), measured = Measured { peak: 0.0, samples: proof_only([]) }
  var ready = wav.stereo_header(mix.frames(), mix.library.rate, format), coming = List<u8>()
  var sent: ProofOnly<List<u8>> = proof_only([])
  spec header = ready
  var schedule = Schedule.new(mix, sizes)
  var next = next_job(mix, edit schedule, [], read), spare = List<u8>()
  loop {
    invariant schedule.end == mix.frames() and is_peak(measured.peak, measured.samples, 0.0)
    invariant measured.samples.size
      == 2 * if next is some(job) { schedule.at - job.stretch.frames } else { schedule.end }
    invariant if measured.peak <= loudest {
      sent + ready == header + encoded(protected(measured.samples, loudest), format)
    }

    job = next.take() else break
    peak = measured.peak
    coming.truncate(job.stretch.frames * format.frame_size())
    coming.grow_to(job.stretch.frames * format.frame_size(), 0)
    (later, stretch) = parallel.both_complete(
      () => {
        if peak <= loudest { send(ready, edit sent, add) }
        next_job(mix, edit schedule, replace(edit spare, []), read)
      },
      () => {
        job.convolve(mix, edit convolver, edit filters)
        part =
          output.write_stretch(convolver, job.stretch.frames, format, loudest, peak, edit coming)
        convolver.finish(job.stretch.frames)
        part
      },
    )

    next = later
    measured = measured.followed_by(stretch)
    swap(edit ready, edit coming)
    spare = take job.bytes
  }

  if measured.peak <= loudest { send(ready, edit sent, add) }
  Written { peak: measured.peak, samples: measured.samples, bytes: sent }
}

// A claim can't name a callback's calls, so all output has to go through here to be counted.
fn send<E>(bytes: [u8], edit sent: ProofOnly<List<u8>>, add: nonblocking fn([u8]) fails E) {
  add(bytes)
  sent = proof_only(sent + bytes)
}

// A stretch, with the samples of its excerpts and loads, as their files store them. `voices` and
// `responses` say where each of those starts in `bytes`.
type Job { stretch: Stretch, bytes: List<u8>, voices: Map<Size, Size>, responses: List<Size> }

// Reads the next stretch's sounds into a buffer that an earlier job has finished with.
fn next_job<E>(
  mix: Mix,
  edit schedule: Schedule,
  take buffer: List<u8>,
  read: nonblocking fn(Word, Size, edit [u8]) fails E,
) -> Job? {
  claim schedule.end == old schedule.end
  claim if succeeds {
    match result {
      some(job) => schedule.at == old schedule.at + job.stretch.frames
      none => old schedule.at == schedule.end
    }
  }

  stretch = try schedule.next()
  var bytes = buffer, used: Size = 0, voices = Map<Size, Size>(), responses = List<Size>()
  for speech in stretch.speeches {
    voices[speech] = used
    line = mix.speeches[speech].line
    excerpt = stretch.excerpt_of(line)
    used = read_frames(mix, line.file, excerpt.from, excerpt.frames, edit bytes, used, read)
  }

  for load in stretch.loads {
    responses.push(used)
    response = mix.responses[load.response]
    used = read_frames(mix, response.file, 0, response.frames, edit bytes, used, read)
  }

  Job { stretch, bytes, voices, responses }
}

// Reads frames of a file into `bytes`, starting at `at`, and returns where they end.
fn read_frames<E>(
  mix: Mix,
  file: Word,
  from: Size,
  frames: Size,
  edit bytes: List<u8>,
  at: Size,
  read: nonblocking fn(Word, Size, edit [u8]) fails E,
) -> Size {
  header = mix.library.header(file)
  size = header.layout.frame_size()
  end = at + frames * size
  bytes.grow_to(end, 0)
  read(file, header.start + from * size, edit bytes[at..end])
  end
}

fn Job.convolve(self, mix: Mix, edit convolver: Convolver, edit filters: List<Filter>) {
  @prepare_filters(mix, convolver, edit filters)
  convolver.add(
    @stretch.inputs,
    @stretch.buses,
    filters,
    (n, edit samples) => @feed(mix, n, edit samples),
  )
}

fn Job.prepare_filters(self, mix: Mix, convolver: Convolver, edit filters: List<Filter>) {
  for n, load in @stretch.loads {
    header = mix.library.header(mix.responses[load.response].file)
    size = header.layout.frame_size()
    filters.grow_to(load.filter + 1, Filter.empty())
    convolver.prepare(edit filters[load.filter], header.frames, (ear, from, edit samples) => {
      bytes = @bytes[@responses[n] + from * size..][..samples.size * size]
      wav.add_samples(
        bytes,
        header.layout,
        if ear == 0 { :left } else { :right },
        1.0,
        _ => 1.0,
        edit samples,
      )
    })
  }
}

// Adds up one of the stretch's inputs. An actor is in one place, so a stereo voice is averaged.
fn Job.feed(self, mix: Mix, n: Size, edit samples: [F32]) {
  step = fade.step_at(mix.library.rate)
  for feed in @stretch.feeds_of(n) {
    speech = mix.speeches[feed.speech]
    excerpt = @stretch.excerpt_of(speech.line)
    layout = mix.library.header(speech.line.file).layout
    size = layout.frame_size()
    gain = F32(level.ratio_of(speech.line.decibels))
    offset = @stretch.start + feed.block * samples.size - speech.line.start
    end = min(offset + samples.size, speech.line.frames)
    for piece in fade.pieces(speech.sends[feed.send].shares, max(offset, 0), end, step) {
      bytes =
        @bytes[@voices[feed.speech] + (piece.from - excerpt.from) * size..][..piece.count * size]
      wav.add_samples(
        bytes,
        layout,
        :average,
        gain,
        i => piece.share_at(i),
        edit samples[piece.from - offset..][..piece.count],
      )
    }
  }
}
