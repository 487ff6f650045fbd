// Renders a mix a stretch at a time, so that it's never all in memory. While the other cores work
// on one stretch, one core writes the one before it, and reads the next one's sounds.
import parallel
import ./bank
import ./convolve { Convolver }
import ./job { Filters, Job }
import ./level { is_peak, protected }
import ./mistakes { Mistakes }
import ./mix { Mix }
import ./output { Measured }
import ./schedule { Schedule, Sizes, Stretch }
import ./wav { Format, encoded }
import ./words { Word }

// The mix's real peak, which is infinite if it has overflowed. For proofs, this also has its
// samples before they were protected, and all the bytes that were passed on.
pub type Written {
  pub readonly peak: F32,
  pub readonly samples: ProofOnly<List<F32>>,
  pub readonly bytes: ProofOnly<List<u8>>,
}

// The bytes are a header for the mix's length, and then just these samples.
pub spec fn is_file_of(bytes: [u8], samples: [F32], mix: Mix, format: Format) -> Bool {
  bytes == wav.stereo_header(mix.frames(), mix.library.rate, format) + encoded(samples, format)
}

// Passes the mix to `add` as a WAV file, turned down as if its peak were `loudest`. If its real
// peak is above that, the file is unfinished, and has to be written again.
// `read(file, at, edit bytes)` supplies bytes of a sound's file. `may_stop` is called before each
// stretch, and stops the render by failing.
pub fn write<E>(
  mix: Mix,
  sizes: Sizes,
  format: Format,
  loudest: F32,
  read: nonblocking fn(Word, Size, edit [u8]) fails Mistakes,
  add: nonblocking fn([u8]) fails E,
  may_stop: fn() fails E,
) -> Written {
  require loudest.is_finite()

  // Every frame is rendered and measured, and unless the mix is too loud, it's all passed on.
  claim if succeeds {
    result.samples.size == 2 * mix.frames() and is_peak(result.peak, result.samples, 0.0)
  }

  claim if succeeds and result.peak <= loudest {
    is_file_of(result.bytes, protected(result.samples, loudest), mix, format)
  }

  claim if fails Mistakes(found) { mix.library.is_blamed_by(found) }

  var convolver = Convolver.new(sizes.block, sizes.blocks, mix.longest_response())
  var filters = Filters.new(), measured = Measured { peak: 0.0, samples: proof_only([]) }
  var ready = wav.stereo_header(mix.frames(), mix.library.rate, format), coming = List<u8>()
  var sent: ProofOnly<List<u8>> = proof_only([])
  spec header = ready
  var schedule = Schedule.new(mix, sizes)
  var next = next_job(edit schedule, [], read), spare = List<u8>()
  loop {
    invariant identical(schedule.mix, mix) and convolver.block() == schedule.sizes.block
    invariant if next is some(job) { is_next(job, schedule, filters.held) }

    // Every stretch before the next job has been measured, and its bytes are sent or ready.
    invariant schedule.end == mix.frames() and is_peak(measured.peak, measured.samples, 0.0)
    invariant measured.samples.size
      == 2 * if next is some(job) { schedule.at - job.stretch.frames } else { schedule.end }
    invariant if measured.peak <= loudest {
      sent + ready == header + encoded(protected(measured.samples, loudest), format)
    }

    job = next.take() else break
    may_stop()
    peak = measured.peak
    coming.truncate(job.stretch.frames * format.frame_size())
    coming.grow_to(job.stretch.frames * format.frame_size(), 0)
    (later, rendered) = parallel.both_complete(
      () => {
        if peak <= loudest { send(ready, edit sent, add) }
        next_job(edit schedule, replace(edit spare, []), read)
      },
      () => {
        job.convolve(mix, edit convolver, edit filters)
        part = output.write_stretch(
          (b, ear) => job.samples_of(mix, convolver, b, ear),
          convolver.block(),
          job.stretch.frames,
          format,
          loudest,
          peak,
          edit coming,
        )
        convolver.finish(job.stretch.frames)
        part
      },
    )

    next = later
    measured = measured.followed_by(rendered)
    swap(edit ready, edit coming)
    spare = take job.bytes
  }

  if measured.peak <= loudest { send(ready, edit sent, add) }
  Written { peak: measured.peak, samples: measured.samples, bytes: sent }
}

// A claim can't name a callback's calls, so all output has to go through here to be counted.
fn send<E>(bytes: [u8], edit sent: ProofOnly<List<u8>>, add: nonblocking fn([u8]) fails E) {
  add(bytes)
  sent = proof_only(sent + bytes)
}

// A job is the latest that the schedule has planned, and is right for filters that hold these
// responses.
spec fn is_next(job: Job, schedule: Schedule, held: [Size]) -> Bool {
  job.is_ready(schedule.mix, schedule.sizes.block)
    and schedule.bank.held == bank.after(held, job.stretch.loads)
    and job.stretch.is_wired(schedule.mix, schedule.bank.held)
}

fn next_job(
  edit schedule: Schedule,
  take buffer: List<u8>,
  read: nonblocking fn(Word, Size, edit [u8]) fails Mistakes,
) -> Job? {
  claim schedule.end == old schedule.end
    and schedule.sizes == old schedule.sizes
    and identical(schedule.mix, old schedule.mix)
  claim if succeeds {
    match result {
      some(job) => schedule.at == old schedule.at + job.stretch.frames
        and is_next(job, schedule, old schedule.bank.held)
      none => old schedule.at == schedule.end
    }
  }

  claim if fails Mistakes(found) { schedule.mix.library.is_blamed_by(found) }

  stretch = try schedule.next()
  Job.read(stretch, schedule, buffer, read)
}
