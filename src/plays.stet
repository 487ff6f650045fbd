// Reads a stretch's plays, and adds them to its voices once those have been convolved.
part of job

// The part of a play that's in a stretch, from `start` up to `end` of the mix. Its samples begin at
// `at` in the job's bytes.
type Clip { play: Size, start: Size, end: Size, at: Size }

// Reads the clips into `bytes`, after the first `used`.
fn read_clips(
  mix: Mix,
  stretch: Stretch,
  edit bytes: List<u8>,
  used: Size,
  read: nonblocking fn(Word, Size, edit [u8]) fails Mistakes,
) -> List<Clip> {
  claim bytes.size >= (old bytes).size
  claim if fails Mistakes(found) { mix.library.is_blamed_by(found) }

  var clips = List<Clip>(), at = used
  for n in mix.plays_in(stretch.start, stretch.start + stretch.frames) {
    play = mix.plays[n]
    (start, end) = (max(play.start, stretch.start), min(play.end, stretch.start + stretch.frames))
    clips.push(Clip { play: n, start, end, at })
    at = read_around(mix.library, play.file, start - play.start, end - start, edit bytes, at, read)
  }

  clips
}

// Reads frames of a file whose first frame follows its last, and returns where they end in `bytes`.
// However short the file is, that takes no more than two reads.
fn read_around(
  library: Library,
  file: Word,
  from: Size,
  frames: Size,
  edit bytes: List<u8>,
  at: Size,
  read: nonblocking fn(Word, Size, edit [u8]) fails Mistakes,
) -> Size {
  proved require library.has(file)
  claim bytes.size >= (old bytes).size
  claim if succeeds {
    at <= result <= bytes.size and result == at + size_of(library, file, frames)
  }

  claim if fails Mistakes(found) { library.is_blamed_by(found) }

  header = library.header(file)
  first = from % header.frames
  to_end = min(frames, header.frames - first)
  from_start = min(frames - to_end, first)
  var filled = read_frames(library, file, first, to_end, edit bytes, at, read)
  if from_start > 0 {
    filled = read_frames(library, file, 0, from_start, edit bytes, filled, read)
  }

  // If any frames are left, the whole file is here now, and they repeat it.
  end = at + frames * header.layout.frame_size()
  bytes.grow_to(end, 0)
  while filled < end {
    count = min(filled - at, end - filled)
    bytes.copy_items(at, filled, count)
    filled += count
  }

  end
}

// One ear of a block of the mix, with its voices and its plays. Its samples are the rows' real
// parts.
pub fn Job.samples_of(self, mix: Mix, convolver: Convolver, b: Size, ear: Size) -> List<Row> {
  var rows = convolver.samples_of(b, ear)
  first = @stretch.start + b * convolver.block()
  clips = @clips.filter(clip => clip.start < first + convolver.block() and first < clip.end)
  if clips.is_empty() { return rows }

  var samples = List<F32>.filled(convolver.block(), 0.0)
  for clip in clips {
    @add_clip(mix, clip, if ear == 0 { :left } else { :right }, first, edit samples)
  }

  add_to_rows(samples, edit rows)
  rows
}

// Adds a clip to a block that begins at frame `first` of the mix, in pieces whose fade and duck are
// both straight.
fn Job.add_clip(
  self,
  mix: Mix,
  clip: Clip,
  channel: wav.Channel,
  first: Size,
  edit samples: [F32],
) {
  play = mix.plays[clip.play]
  layout = mix.library.header(play.file).layout
  size = layout.frame_size()
  end = min(clip.end, first + samples.size)
  var at = max(clip.start, first)
  while at < end {
    fading = play.level.slope(at, end)
    dip = mix.dips.slope(at, fading.end)
    drop = 1.0 - play.ducked
    (gain, gain_step) = (F32(fading.level), F32(fading.step))
    (kept, kept_step) = (F32(1.0 - drop * dip.level), F32(-drop * dip.step))
    wav.add_samples(
      @bytes[clip.at + (at - clip.start) * size..][..(dip.end - at) * size],
      layout,
      channel,
      1.0,
      i => (gain + gain_step * i) * (kept + kept_step * i),
      edit samples[at - first..dip.end - first],
    )
    at = dip.end
  }
}

simd fn add_to_rows(samples: [F32], edit rows: [Row]) {
  require samples.size == lanes * rows.size

  for i in 0..rows.size {
    for k in 0..lanes { rows[i].re[k] += samples[lanes * i + k] }
  }
}
