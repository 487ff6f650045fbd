// Follows a script's cues, to find when each line is spoken and where its actor is, and when each
// track plays.
part tracks

import ./envelope { Envelope, Gain }
import ./floor { Point }
import ./library { Library }
import ./mistakes { Mistake, Mistakes, Span }
import ./script { ActorAction, Cue, Playing, Script, Space, Target, TrackAction }
import ./wav { Rate }
import ./words { Word }

// A time, counted in samples from the start of the scene. No WAV file is longer than this.
pub type Frame = Int where 0 <= it <= wav.max_frames

// `space` is a position in the script's list of spaces.
pub data Place { space: Size, point: Point }

// A walk at a steady pace. An entrance is a walk that takes no time.
pub data Walk { start: Frame, end: Frame, from: Place, to: Place }

// `entrance` is the script's line on which its actor last entered.
pub data Line { actor: Text, entrance: Size, file: Word, level: Gain, start: Frame, frames: Size }

pub fn Line.end(self) -> Size { @start + @frames }

// The lines and plays are in the script's order, and each actor's walks are in order of time.
pub data Scene {
  lines: List<Line> = [],
  walks: Map<Text, List<Walk>> = Map(),
  plays: List<Play> = [],
}

// Each line's actor has entered by the time that it starts, and keeps to so many spaces.
pub spec fn Scene.is_placed(self, spaces: Int) -> Bool {
  every line in @lines {
    @walks.get(line.actor) is some(walks) and has_entered(walks, line.start)
  } and every _, walks in @walks { keep_to(walks, spaces) }
}

pub spec fn has_entered(walks: [Walk], frame: Int) -> Bool {
  walks.size > 0 and walks[0].start <= frame
}

pub spec fn keep_to(walks: [Walk], spaces: Int) -> Bool {
  every walk in walks { walk.from.space < spaces and walk.to.space < spaces }
}

// When something that an actor or a track does is over, and the script's line that began it.
type Ending { frame: Frame = 0, line: Size = 0 }

type Actor {
  place: Place? = none,
  entrance: Size = 0,
  last_cue: Ending = Ending {},
  speech: Ending = Ending {},
  walk: Ending = Ending {},
}

type Stage {
  spaces: [Space],
  rate: Rate,
  scene: Scene = Scene {},
  actors: Map<Text, Actor> = Map(),
  tracks: Map<Text, Track> = Map(),
  last_line_end: Frame = 0,
}
  claim @scene.is_placed(@spaces.size)
  claim every _, track in @tracks { track.play < @scene.plays.size }
  claim every name, _ in @scene.walks { @actors.has(name) }
  claim every name, actor in @actors {
    @scene.walks.get(name) is some(walks)
      and has_entered(walks, actor.last_cue.frame)
      and if actor.place is some(place) { place.space < @spaces.size }
  }

// Only each actor's or track's first mistake is reported, since the rest often follow from it. It
// also leaves their times in doubt, and those of anyone who's timed from their lines, so these
// aren't blamed.
pub fn follow(script: Script, library: Library) -> Scene {
  proved require library.has_all(script)
  claim never panics

  // No mistake is passed over in silence.
  claim if succeeds { Stage.follow never failed }
  claim if fails Mistakes(wrong) { wrong.all.size > 0 }

  // Whatever it points to is in the script.
  claim every sizes: List<Int> {
    if script.is_in(sizes) and fails Mistakes(wrong) { wrong.are_in(sizes) }
  }

  // Each line is the whole of one of the script's sounds, and is spoken from somewhere.
  claim if succeeds { result.is_placed(script.spaces.size) }
  claim if succeeds {
    every line in result.lines { library.has_length(line.file, line.frames) }
  }

  // Each play is of one of them too.
  claim if succeeds {
    every play in result.plays { library.has(play.file) }
  }

  var stage = Stage { spaces: script.spaces, rate: library.rate }
  var found = List<Mistake>(), mistaken = Set<Text>()
  var in_doubt = Set<Text>(), is_last_line_in_doubt = false
  for cue in script.cues {
    invariant if found.is_empty() {
      Stage.follow never failed
        and mistaken.is_empty()
        and in_doubt.is_empty()
        and not is_last_line_in_doubt
    }

    name = cue.name.text
    if cue.time.is_relative and is_last_line_in_doubt { _ = in_doubt.add(name) }
    stage.follow(cue, library) catch mistake {
      is_first = mistaken.add(name)
      is_excused = mistake.span == cue.time.span and in_doubt.has(name)
      if is_first and not is_excused { found.push(mistake) }
      _ = in_doubt.add(name)
    }

    if cue.action is :actor(:says(_, _)) { is_last_line_in_doubt = in_doubt.has(name) }
  }

  for cue in script.cues {
    if stage.is_looping_from(cue) and not mistaken.has(cue.name.text) {
      found.push(cue.name.span.mistake("{cue.name.text} is never stopped"))
    }
  }

  if not found.is_empty() { fail Mistakes { all: found } }
  stage.scene
}

fn Stage.follow(edit self, cue: Cue, library: Library) {
  proved require if cue.file() is some(file) { library.has(file) }
  claim never panics

  // A mistake points to part of its own cue.
  claim if fails Mistake { span, .. } { cue.spans().has(span) }
  claim @spaces.size == old @spaces.size
  claim every n, line in @scene.lines {
    if n < (old @scene.lines).size {
      identical(line, (old @scene.lines)[n])
    } else {
      cue.action is :actor(:says(file, _))
        and line.file == file
        and library.has_length(file, line.frames)
    }
  }

  claim every play in @scene.plays {
    play.file == cue.file() or any earlier in old @scene.plays { earlier.file == play.file }
  }

  name = cue.name.text
  match cue.action {
    :actor(action) => {
      if @tracks.get(name) is some(track) {
        fail cue.name.span.mistake(
          "{name} is a track on line {track.last_cue.line}, and can't be an actor too"
        )
      }

      @follow_actor(cue, action, library)
    }
    :track(action) => {
      if @actors.get(name) is some(actor) {
        fail cue.name.span.mistake(
          "{name} is an actor on line {actor.last_cue.line}, and can't be a track too"
        )
      }

      @follow_track(cue, action, library)
    }
  }
}

// Returns a cue's time, which can't be before that of the last cue that had its name.
fn Stage.time_of(self, cue: Cue, last_cue: Ending) -> Frame {
  base = if cue.time.is_relative { @last_line_end } else { 0 }
  time = later(base, cue.time.seconds * F64(@rate), cue.time.span)
  if time < last_cue.frame {
    earlier = "{cue.name.text}'s cue on line {last_cue.line} at {timecode(last_cue.frame, @rate)}"
    fail cue.time.span.mistake("this is at {timecode(time, @rate)}, before {earlier}")
  }

  time
}

fn Stage.follow_actor(edit self, cue: Cue, action: ActorAction, library: Library) {
  name = cue.name.text
  span = cue.time.span
  var actor = @actors.get(name) else Actor {}
  time = @time_of(cue, actor.last_cue)
  match action {
    :enters(target, space) => {
      if actor.place is not none {
        fail cue.name.span.mistake("{name} has already entered, and has to exit first")
      }

      place = @find_place(target, @find_space(space))
      start = max(time, max(actor.speech.frame, actor.walk.frame))
      @scene.walks.get_or_insert(name, []).push(Walk { start, end: start, from: place, to: place })
      actor.place = place
      actor.entrance = span.line
      actor.speech.frame = start
      actor.walk.frame = start
    }
    :says(file, level) => {
      _ = actor.place_for(cue)
      start = @once_over(actor.speech, "speaking", cue, time)
      frames = library.header(file).frames
      @last_line_end = later(start, F64(frames), span)
      @scene.lines.push(Line { actor: name, entrance: actor.entrance, file, level, start, frames })

      actor.speech = Ending { frame: @last_line_end, line: span.line }
    }
    :walks(target, space, seconds) => {
      from = actor.place_for(cue)
      to = @find_place(target, if space is some(word) { @find_space(word) } else { from.space })
      start = @once_over(actor.walk, "walking", cue, time)
      end = max(start, later(time, seconds * F64(@rate), span))
      @scene.walks.get_or_insert(name, []).push(Walk { start, end, from, to })
      actor.place = to
      actor.walk = Ending { frame: end, line: span.line }
    }
    :exits => {
      _ = actor.place_for(cue)
      _ = @once_over(actor.speech, "speaking", cue, time)
      _ = @once_over(actor.walk, "walking", cue, time)
      actor.place = none
    }
  }

  actor.last_cue = Ending { frame: time, line: span.line }
  @actors[name] = actor
}

fn Actor.place_for(self, cue: Cue) -> Place {
  if @place is some(place) { return place }
  fail cue.name.span.mistake(
    if @last_cue.line == 0 {
      "{cue.name.text} hasn't entered yet"
    } else {
      "{cue.name.text} has left, on line {@last_cue.line}"
    }
  )
}

// Returns the frame at which a cue starts, if what its actor or track was doing is over. Times are
// rounded to frames, so a cue that's written to follow at once may be a frame early, and waits for
// it.
fn Stage.once_over(self, ending: Ending, activity: Str, cue: Cue, time: Frame) -> Frame {
  if time < ending.frame - 1 {
    until = timecode(ending.frame, @rate)
    fail cue.time.span.mistake(
      "{cue.name.text} is still {activity} until {until}, from line {ending.line}"
    )
  }

  max(time, ending.frame)
}

fn later(start: Frame, frames: F64, span: Span) -> Frame {
  (F64(start) + frames).round().to_int(0, wav.max_frames)
    else fail span.mistake("this goes on for longer than a WAV file can hold")
}

fn Stage.find_space(self, name: Word) -> Size {
  index = @spaces.find_where(space => space.name.text == name.text) else {
    known = listed(@spaces.map(space => space.name.text))
    fail name.span.mistake("there's no space named '{name.text}' (the script has {known})")
  }

  if @spaces[index].spots.is_empty() { fail name.span.mistake("'{name.text}' has no spots") }
  index
}

fn Stage.find_place(self, target: Target, space: Size) -> Place {
  match target {
    :point(point) => Place { space, point }
    :spot(name) => {
      within = @spaces[space]
      spot = within.spots.first_where(spot => spot.name.text == name.text) else {
        known = listed(within.spots.map(spot => spot.name.text))
        fail name.span.mistake(
          "'{within.name.text}' has no spot named '{name.text}' (it has {known})"
        )
      }

      Place { space, point: spot.point }
    }
  }
}

fn listed(names: [Text]) -> Text {
  if names.is_empty() { "none" } else { names.join(", ") }
}

// Shows a time as minutes:seconds. It's rounded up, so that a cue at the time shown isn't too
// early.
pub fn timecode(frame: Size, rate: Rate) -> Text {
  ms = (frame * 1000).ceil_div(rate)
  "{ms / 60_000}:{(ms / 1000 % 60).zero_pad(2)}.{(ms % 1000).zero_pad(3)}"
}
