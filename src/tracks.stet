// Follows the cues of music, ambience and effects.
part of stage

// A file that goes into the mix dry, from `start` up to `end`.
pub data Play { track: Text, file: Word, start: Frame, end: Frame, level: Envelope }

// Whether it's heard in any of the frames from `start` up to `end`.
pub fn Play.is_in(self, start: Size, end: Size) -> Bool { max(@start, start) < min(@end, end) }

// `play` is the position of its latest play among the scene's. Once that has had its `stops`, the
// last cue is that one.
type Track { play: Size, last_cue: Ending, is_stopped: Bool = false }

fn Stage.follow_track(edit self, cue: Cue, action: TrackAction, library: Library) {
  name = cue.name.text
  time = @time_of(cue, @tracks.get(name)?.last_cue else Ending {})
  last_cue = Ending { frame: time, line: cue.time.span.line }
  @tracks[name] = match action {
    :plays(playing) => {
      @scene.plays.push(@play_for(cue, playing, time, library))
      Track { play: @scene.plays.size - 1, last_cue }
    }
    :fades(to, seconds) => {
      track = @track_to_fade(cue)
      end = later(time, seconds * F64(@rate), cue.time.span)
      _ = @scene.plays[track.play].level.fade(to, time, end)
      Track { ..track, last_cue }
    }
    :stops(seconds) => {
      track = @track_to_fade(cue)
      end = later(time, seconds * F64(@rate), cue.time.span)
      edit play = @scene.plays[track.play]
      play.end = min(play.level.fade(0.0, time, end), play.end)
      Track { ..track, last_cue, is_stopped: true }
    }
  }
}

fn Stage.play_for(self, cue: Cue, playing: Playing, time: Frame, library: Library) -> Play {
  span = cue.time.span
  var start = time
  if @tracks.get(cue.name.text) is some(track) {
    last = @scene.plays[track.play]
    start = @once_over(Ending { frame: last.end, line: last.file.span.line }, "playing", cue, time)
  }

  var level = Envelope.new(if playing.rise is none { playing.level } else { 0.0 }, start, @rate)
  if playing.rise is some(seconds) {
    _ = level.fade(playing.level, time, later(time, seconds * F64(@rate), span))
  }

  end = later(start, F64(library.header(playing.file).frames), span)
  Play { track: cue.name.text, file: playing.file, start, end, level }
}

// A track can be faded from its `plays` until its `stops`, even once its file has run out.
fn Stage.track_to_fade(self, cue: Cue) -> Track {
  name = cue.name
  track =
    @tracks.get(name.text) else fail name.span.mistake("{name.text} hasn't played anything yet")
  if track.is_stopped {
    fail name.span.mistake("{name.text} was stopped on line {track.last_cue.line}")
  }

  track
}
