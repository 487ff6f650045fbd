// Follows the cues of music, ambience and effects.
part of stage

// A file that goes into the mix dry, from `start` up to `end`. If that's longer than the file, it's
// looped. Its level is multiplied by `ducked` during speech.
pub data Play { track: Text, file: Word, start: Frame, end: Frame, level: Envelope, ducked: Gain }

// How many of the frames from `start` up to `end` it's heard in.
pub fn Play.frames_in(self, start: Size, end: Size) -> Frame {
  max(min(@end, end) - max(@start, start), 0)
}

// `play` is the position of its latest play among the scene's. If that's `stopped`, the last cue is
// its `stops`.
type Track { play: Size, last_cue: Ending, state: PlayState }

// Until its `stops`, a play goes through its file once, or loops for as long as a scene can be.
type PlayState = once | looping | stopped

fn Stage.follow_track(edit self, cue: Cue, action: TrackAction, library: Library) {
  name = cue.name.text
  time = @time_of(cue, @tracks.get(name)?.last_cue else Ending {})
  last_cue = Ending { frame: time, line: cue.time.span.line }
  @tracks[name] = match action {
    :plays(playing) => {
      @scene.plays.push(@play_for(cue, playing, time, library))
      Track {
        play: @scene.plays.size - 1,
        last_cue,
        state: if playing.is_looped { :looping } else { :once },
      }
    }
    :fades(to, seconds) => {
      track = @track_to_fade(cue)
      end = later(time, seconds * F64(@rate), cue.time.span)
      _ = @scene.plays[track.play].level.fade(to, time, end)
      Track { ..track, last_cue }
    }
    :stops(seconds) => {
      track = @track_to_fade(cue)
      end = later(time, seconds * F64(@rate), cue.time.span)
      edit play = @scene.plays[track.play]
      play.end = min(play.level.fade(0.0, time, end), play.end)
      Track { ..track, last_cue, state: :stopped }
    }
  }
}

fn Stage.play_for(self, cue: Cue, playing: Playing, time: Frame, library: Library) -> Play {
  span = cue.time.span
  var start = time
  if @tracks.get(cue.name.text) is some(track) {
    last = @scene.plays[track.play]
    line = last.file.span.line
    if track.state is :looping {
      fail span.mistake(
        "{cue.name.text} is still playing, from line {line}, and has to be stopped first"
      )
    }

    start = @once_over(Ending { frame: last.end, line }, "playing", cue, time)
  }

  var level = Envelope.new(if playing.rise is none { playing.level } else { 0.0 }, start, @rate)
  if playing.rise is some(seconds) {
    _ = level.fade(playing.level, time, later(time, seconds * F64(@rate), span))
  }

  frames = library.header(playing.file).frames
  end = if playing.is_looped { wav.max_frames } else { later(start, F64(frames), span) }
  Play { track: cue.name.text, file: playing.file, start, end, level, ducked: playing.ducked }
}

// A track can be faded from its `plays` until its `stops`, even once its file has run out.
fn Stage.track_to_fade(self, cue: Cue) -> Track {
  name = cue.name
  track =
    @tracks.get(name.text) else fail name.span.mistake("{name.text} hasn't played anything yet")
  if track.state is :stopped {
    fail name.span.mistake("{name.text} was stopped on line {track.last_cue.line}")
  }

  track
}

// Whether this cue began a loop that's still going.
fn Stage.is_looping_from(self, cue: Cue) -> Bool {
  @tracks.get(cue.name.text) is some(track)
    and track.state is :looping
    and @scene.plays[track.play].file == cue.file()
}
