// Renders a mix a stretch at a time, so that it's never all in memory. While the other cores work
// on one stretch, one core writes the one before it, and reads the next one's sounds.
import parallel
import ./convolve { Convolver, Filter }
import ./fade
import ./level
import ./mix { Mix }
import ./output
import ./schedule { Schedule, Sizes, Stretch }
import ./wav { Format }
import ./words { Word }

// Passes the mix to `add` as a WAV file, turned down as if its peak were `loudest`. Returns its
// real peak, which is infinite if the mix has overflowed. If that's above `loudest`, the file is
// unfinished, and has to be written again. `read(file, at, edit bytes)` supplies bytes of a sound's
// file.
pub fn write<E>(
  mix: Mix,
  sizes: Sizes,
  format: Format,
  loudest: F32,
  read: nonblocking fn(Word, Size, edit [u8]) fails E,
  add: nonblocking fn([u8]) fails E,
) -> F32 {
  var convolver = Convolver.new(sizes.block, sizes.blocks, mix.longest_response())
  var filters = List<Filter>(), peak: F32 = 0.0
  var ready = wav.stereo_header(mix.frames(), mix.library.rate, format), coming = List<u8>()
  var schedule = Schedule.new(mix, sizes)
  var next = next_job(mix, edit schedule, [], read), spare = List<u8>()
  loop {
    job = next.take() else break
    coming.truncate(job.stretch.frames * format.frame_size())
    coming.grow_to(job.stretch.frames * format.frame_size(), 0)
    (next, peak) = parallel.both_complete(
      () => {
        if peak <= loudest { add(ready) }
        next_job(mix, edit schedule, replace(edit spare, []), read)
      },
      () => {
        job.prepare_filters(mix, convolver, edit filters)
        convolver.add(
          job.stretch.inputs,
          job.stretch.buses,
          filters,
          (n, edit samples) => job.feed(mix, n, edit samples),
        )
        with_stretch = output.write_stretch(
          convolver,
          job.stretch.frames,
          format,
          loudest,
          peak,
          edit coming,
        ).peak
        convolver.finish(job.stretch.frames)
        with_stretch
      },
    )

    swap(edit ready, edit coming)
    spare = take job.bytes
  }

  if peak <= loudest { add(ready) }
  peak
}

// A stretch, with the samples of its excerpts and loads, as their files store them. `voices` and
// `responses` say where each of those starts in `bytes`.
type Job { stretch: Stretch, bytes: List<u8>, voices: List<Size>, responses: List<Size> }

// Reads the next stretch's sounds into a buffer that an earlier job has finished with.
fn next_job<E>(
  mix: Mix,
  edit schedule: Schedule,
  take buffer: List<u8>,
  read: nonblocking fn(Word, Size, edit [u8]) fails E,
) -> Job? {
  stretch = try schedule.next()
  var bytes = buffer, used: Size = 0, voices = List<Size>(), responses = List<Size>()
  for excerpt in stretch.excerpts {
    voices.push(used)
    used = read_frames(
      mix,
      mix.speeches[excerpt.speech].line.file,
      excerpt.from,
      excerpt.frames,
      edit bytes,
      used,
      read,
    )
  }

  for load in stretch.loads {
    responses.push(used)
    response = mix.responses[load.response]
    used = read_frames(mix, response.file, 0, response.frames, edit bytes, used, read)
  }

  Job { stretch, bytes, voices, responses }
}

// Reads frames of a file into `bytes`, starting at `at`, and returns where they end.
fn read_frames<E>(
  mix: Mix,
  file: Word,
  from: Size,
  frames: Size,
  edit bytes: List<u8>,
  at: Size,
  read: nonblocking fn(Word, Size, edit [u8]) fails E,
) -> Size {
  header = mix.library.header(file)
  size = header.layout.frame_size()
  end = at + frames * size
  bytes.grow_to(end, 0)
  read(file, header.start + from * size, edit bytes[at..end])
  end
}

fn Job.prepare_filters(self, mix: Mix, convolver: Convolver, edit filters: List<Filter>) {
  for n, load in @stretch.loads {
    header = mix.library.header(mix.responses[load.response].file)
    size = header.layout.frame_size()
    filters.grow_to(load.filter + 1, Filter.empty())
    convolver.prepare(edit filters[load.filter], header.frames, (ear, from, edit samples) => {
      bytes = @bytes[@responses[n] + from * size..][..samples.size * size]
      wav.add_samples(
        bytes,
        header.layout,
        if ear == 0 { :left } else { :right },
        1.0,
        _ => 1.0,
        edit samples,
      )
    })
  }
}

// Adds up one of the stretch's inputs. An actor is in one place, so a stereo voice is averaged.
fn Job.feed(self, mix: Mix, n: Size, edit samples: [F32]) {
  step = fade.step_at(mix.library.rate)
  for feed in @stretch.feeds_of(n) {
    excerpt = @stretch.excerpts[feed.excerpt]
    speech = mix.speeches[excerpt.speech]
    layout = mix.library.header(speech.line.file).layout
    size = layout.frame_size()
    gain = F32(level.ratio_of(speech.line.decibels))
    offset = @stretch.start + feed.block * samples.size - speech.line.start
    fade.each_ramp(
      speech.sends[feed.send].shares,
      offset,
      samples.size,
      speech.line.frames,
      step,
      (from, count, ramp) => {
        bytes = @bytes[@voices[feed.excerpt] + (from - excerpt.from) * size..][..count * size]
        first = F32(from % step)
        wav.add_samples(
          bytes,
          layout,
          :average,
          gain,
          i => ramp.share_at(first + i),
          edit samples[from - offset..][..count],
        )
      },
    )
  }
}
