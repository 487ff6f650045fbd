// Follows the cues of music, ambience and effects.
part of stage

// A file that goes into the mix dry, from `start` up to `end`.
pub data Play { track: Text, file: Word, start: Frame, end: Frame, decibels: F64 }

// Whether it's heard in any of the frames from `start` up to `end`.
pub fn Play.is_in(self, start: Size, end: Size) -> Bool { max(@start, start) < min(@end, end) }

// `play` is the position of its latest play among the scene's.
type Track { play: Size, last_cue: Ending }

fn Stage.follow_track(edit self, cue: Cue, action: TrackAction, library: Library) {
  name = cue.name.text
  time = @time_of(cue, @tracks.get(name)?.last_cue else Ending {})
  last_cue = Ending { frame: time, line: cue.time.span.line }
  match action {
    :plays(playing) => {
      @scene.plays.push(@play_for(cue, playing, time, library))
      @tracks[name] = Track { play: @scene.plays.size - 1, last_cue }
    }
  }
}

fn Stage.play_for(self, cue: Cue, playing: Playing, time: Frame, library: Library) -> Play {
  var start = time
  if @tracks.get(cue.name.text) is some(track) {
    last = @scene.plays[track.play]
    start = @once_over(Ending { frame: last.end, line: last.file.span.line }, "playing", cue, time)
  }

  end = later(start, F64(library.header(playing.file).frames), cue.time.span)
  Play { track: cue.name.text, file: playing.file, start, end, decibels: playing.decibels }
}
