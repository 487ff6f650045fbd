// The script language, which README.md describes. This module checks what each line says, and
// stage.stet checks that the cues make sense together.
import ./envelope { Gain }
import ./floor { Point }
import ./level
import ./mistakes { Mistake, Mistakes, Span }
import ./words { Word, Words }

pub data Script { spaces: List<Space> = [], cues: List<Cue> = [] }

pub data Space { name: Word, spots: List<Spot> = [] }

pub data Spot { name: Word, point: Point, file: Word }

// `name` is an actor's or a track's.
pub data Cue { time: Time, name: Word, action: Action }

// A time in seconds. A relative one counts from the end of the last line that's spoken above it.
pub data Time { seconds: F64, is_relative: Bool, span: Span }

pub type Action = actor(ActorAction) | track(TrackAction)

pub type ActorAction =
  | enters(target: Target, space: Word)
  | says(file: Word, level: Gain)
  | walks(target: Target, space: Word?, seconds: F64)
  | exits

pub type Target = spot(Word) | point(Point)

pub type TrackAction = plays(Playing) | fades(to: Gain, seconds: F64) | stops(seconds: F64)

// How a file is played. Its level is multiplied by `ducked` during speech. If it rises from
// silence, that takes `rise` seconds.
pub data Playing { file: Word, level: Gain, is_looped: Bool, ducked: Gain, rise: F64? }

// The file that it says or plays.
pub fn Cue.file(self) -> Word? {
  match @action {
    :actor(:says(file, _)) => file
    :track(:plays(playing)) => playing.file
    else => none
  }
}

// One of its spots uses this file, or one of its cues says or plays it.
pub spec fn Script.names(self, file: Word) -> Bool {
  any space in @spaces {
    any spot in space.spots { spot.file == file }
  } or any cue in @cues { cue.file() == file }
}

// Each mention of a file, with the responses first.
pub fn Script.files(self) -> List<Word> {
  claim every file in result { @names(file) }
  claim every space in @spaces {
    every spot in space.spots { result.has(spot.file) }
  }

  claim every cue in @cues {
    if cue.file() is some(file) { result.has(file) }
  }

  @spaces.flat_map(space => space.spots.map(spot => spot.file))
    + @cues.filter_map(cue => cue.file())
}

// Its files, and all the parts of its cues, are part of a script whose lines have these sizes.
pub spec fn Script.is_in(self, sizes: [Int]) -> Bool {
  every space in @spaces {
    every spot in space.spots { spot.file.span.is_in(sizes) }
  } and every cue in @cues { cue.is_in(sizes) }
}

pub spec fn Cue.is_in(self, sizes: [Int]) -> Bool {
  every span in @spans() { span.is_in(sizes) }
}

pub spec fn Cue.spans(self) -> [Span] { [@time.span, @name.span] + @action.spans() }

spec fn Action.spans(self) -> [Span] {
  match self {
    :actor(:enters(target, space)) => target.spans() + [space.span]
    :actor(:says(file, _)) => [file.span]
    :actor(:walks(target, some(space), _)) => target.spans() + [space.span]
    :actor(:walks(target, none, _)) => target.spans()
    :track(:plays(playing)) => [playing.file.span]
    :actor(:exits) | :track(:fades(_, _) | :stops(_)) => []
  }
}

spec fn Target.spans(self) -> [Span] {
  if self is :spot(name) { [name.span] } else { [] }
}

const max_decibels = 120.0

// Fails with one mistake for each line that has any.
pub fn parse(text: [u8]) -> Script {
  claim never panics

  // Whatever it points to is in the text.
  spec sizes = mistakes.line_sizes(text)
  claim if succeeds { result.is_in(sizes) }
  claim if fails Mistakes(wrong) { wrong.are_in(sizes) }

  var script = Script {}, found = List<Mistake>()
  for i, line in mistakes.lines_of(text) {
    invariant script.is_in(sizes) and every mistake in found { mistake.span.is_in(sizes) }

    script.add_line(i + 1, line) catch mistake { found.push(mistake) }
  }

  if not found.is_empty() { fail Mistakes { all: found } }
  script
}

fn Script.add_line(edit self, number: Size, text: [u8]) {
  claim if fails Mistake { span, .. } {
    span.line == number and span.start <= span.end <= text.size
  }

  claim every sizes: List<Int> {
    if sizes.get(number - 1) == text.size and (old self).is_in(sizes) { @is_in(sizes) }
  }

  // A comment's mistake comes before any in the words. They're still read, so that a space is added
  // for the spots below it.
  var line = Words.new(number, text)
  @add_words(edit line) catch mistake {
    line.check_comment()
    fail mistake
  }

  line.check_comment()
}

fn Script.add_words(edit self, edit line: Words) {
  first = copy line.peek() else return
  if line.accept("space") {
    @add_space(first.span, edit line)
  } else if line.accept("spot") {
    spot = read_spot(edit line)
    edit space = @spaces.last()
      else fail first.span.mistake("a spot needs a line such as 'space hall' above it")
    space.add_spot(spot)
  } else {
    @cues.push(read_cue(edit line))
  }

  line.finish()
}

fn Script.add_space(edit self, span: Span, edit line: Words) {
  // The space is added even if its name is wrong, so that the spots below aren't blamed too.
  @spaces.push(Space { name: Word { text: "", span } })
  name = line.read("a name for the space", as_name)
  if @spaces.first_where(space => space.name.text == name.text) is some(earlier) {
    fail name.span.mistake("line {earlier.name.span.line} already has a space named '{name.text}'")
  }

  @spaces[@spaces.size - 1].name = name
}

fn Space.add_spot(edit self, take spot: Spot) {
  name = spot.name
  for earlier in @spots {
    line = earlier.name.span.line
    if earlier.name.text == name.text {
      fail name.span.mistake("line {line} already has a spot named '{name.text}' in this space")
    }

    if earlier.point.is_too_near(spot.point) {
      fail name.span.mistake(
        "this spot is in the same place as '{earlier.name.text}' on line {line}"
      )
    }
  }

  @spots.push(spot)
}

fn read_spot(edit line: Words) -> Spot {
  claim line.whole == old line.whole
  claim if succeeds {
    line.whole.has(result.name.span) and line.whole.has(result.file.span)
  }

  claim if fails Mistake { span, .. } { line.whole.has(span) }

  name = line.read("a name for the spot", as_name)
  line.keyword("at", "the spot's position")
  point = read_point(edit line)
  line.keyword("uses", "the spot's impulse response")
  Spot { name, point, file: line.read("the name of a WAV file", word => word) }
}

fn read_cue(edit line: Words) -> Cue {
  claim line.whole == old line.whole
  claim if succeeds {
    every span in result.spans() { line.whole.has(span) }
  }

  claim if fails Mistake { span, .. } { line.whole.has(span) }

  time = line.read("'space', 'spot' or a time such as 1:02.5 or +0.5", as_time)
  name = line.read("an actor's or a track's name", as_name)
  verb = line.read(
    "'enters', 'says', 'walks', 'exits', 'plays', 'fades' or 'stops'",
    word => Verb.from_name(word.text),
  )
  Cue { time, name, action: read_action(verb, edit line) }
}

type Verb = enters | says | walks | exits | plays | fades | stops

const a_level = "a level from -120dB to 120dB, such as -6dB"
const a_duck = "how much lower it goes, from 0dB to 120dB, such as 9dB"
const a_duration = "a duration such as 4s"

fn read_action(verb: Verb, edit line: Words) -> Action {
  claim line.whole == old line.whole
  claim if succeeds {
    every span in result.spans() { line.whole.has(span) }
  }

  claim if fails Mistake { span, .. } { line.whole.has(span) }

  match verb {
    :enters => {
      line.keyword("at", "a spot or a position")
      target = read_target(edit line)
      line.keyword("in", "the name of a space")
      :actor(:enters(target, line.read("the name of a space", as_name)))
    }
    :says => {
      file = line.read("the name of a WAV file", word => word)
      :actor(:says(file, read_level(edit line)))
    }
    :walks => {
      line.keyword("to", "a spot or a position")
      target = read_target(edit line)
      space = if line.accept("in") { line.read("the name of a space", as_name) } else { none }
      line.keyword("over", "how long the walk takes")
      :actor(:walks(target, space, line.read(a_duration, as_duration)))
    }
    :exits => :actor(:exits)
    :plays => {
      file = line.read("the name of a WAV file", word => word)
      gain = read_level(edit line)
      is_looped = line.accept("looped")
      ducked = if line.accept("ducked") { line.read(a_duck, as_duck) } else { 1.0 }
      rise = if line.accept("over") { line.read(a_duration, as_duration) } else { none }
      :track(:plays(Playing { file, level: gain, is_looped, ducked, rise }))
    }
    :fades => {
      line.keyword("to", "a level")
      gain = line.read(a_level, as_gain)
      line.keyword("over", "how long the fade takes")
      :track(:fades(gain, line.read(a_duration, as_duration)))
    }
    :stops =>
      :track(:stops(if line.accept("over") { line.read(a_duration, as_duration) } else { 0.0 }))
  }
}

// A line or a play is at 0dB unless it has an `at`.
fn read_level(edit line: Words) -> Gain {
  if line.accept("at") { line.read(a_level, as_gain) } else { 1.0 }
}

fn read_target(edit line: Words) -> Target {
  claim line.whole == old line.whole
  claim if succeeds {
    every span in result.spans() { line.whole.has(span) }
  }

  claim if fails Mistake { span, .. } { line.whole.has(span) }

  if line.peek() is some(word) and starts_like_a_number(word.text) {
    return :point(read_point(edit line))
  }

  :spot(line.read("a spot or a position", as_name))
}

fn read_point(edit line: Words) -> Point {
  x = line.read("a position's x, in meters from -100000 to 100000", as_coordinate)
  y = line.read("a position's y, in meters from -100000 to 100000", as_coordinate)
  Point { x, y }
}

fn starts_like_a_number(text: Str) -> Bool { text.get(0) is some('0'..='9' | '-' | '+' | '.') }

fn as_name(word: Word) -> Word? {
  if word.text.is_empty() or starts_like_a_number(word.text) { none } else { word }
}

fn as_time(word: Word) -> Time? {
  seconds = try words.clock_time(word.text.trim_prefix("+"))
  Time { seconds, is_relative: word.text.starts_with("+"), span: word.span }
}

fn as_duration(word: Word) -> F64? { words.unsigned(try word.text.strip_suffix("s")) }

fn as_decibels(word: Word) -> F64? { words.signed(try word.text.strip_suffix("dB"), max_decibels) }

fn as_gain(word: Word) -> Gain? { Gain.of(level.ratio_of(try as_decibels(word))) }

fn as_duck(word: Word) -> Gain? {
  decibels = try as_decibels(word)
  if decibels >= 0.0 { Gain.of(level.ratio_of(-decibels)) } else { none }
}

fn as_coordinate(word: Word) -> F64? { words.signed(word.text, floor.max_coordinate) }
