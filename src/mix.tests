import ./level
import ./render
import ./schedule { Sizes }
import ./signals { Response, add_direct, noise, tolerance, worst_error }
import ./wav { Format, Rate }

const set = """
  space hall
  spot door at 0 0 uses door
  spot fire at 4 0 uses fire
  spot stairs at 4 3 uses stairs
  space cave
  spot deep at 0 0 uses deep
  """

// How a sound's file stores it. By default it has floats, and only a response is stereo.
type Storage { format: Format, is_stereo: Bool }

type Sounds {
  rate: Rate,
  voices: Map<Text, List<F32>>,
  responses: Map<Text, Response>,
  stored: Map<Text, Storage> = Map(),
}

fn Sounds.files(self) -> Map<Text, List<u8>> {
  var files = Map<Text, List<u8>>()
  for name, voice in @voices {
    storage = @stored.get(name) else Storage { format: :float32, is_stereo: false }
    samples = if storage.is_stereo { voice.flat_map(x => [x + 0.25, x - 0.25]) } else { voice }
    files[name] = storage.file(samples, @rate)
  }

  for name, response in @responses {
    pairs = List.filled_by(2 * response.left.size, i => if i % 2 == 0 {
      response.left[i / 2]
    } else {
      response.right[i / 2]
    })

    storage = @stored.get(name) else Storage { format: :float32, is_stereo: true }
    files[name] = storage.file(if storage.is_stereo { pairs } else { response.left }, @rate)
  }

  files
}

fn Storage.file(self, samples: [F32], rate: Rate) -> List<u8> {
  var file = List<u8>()
  wav.write(samples, @is_stereo, rate, @format, piece => file.extend(piece))
  file
}

fn Sounds.library(self) -> Library {
  Library {
    rate: @rate,
    headers: Map.of_pairs(@files().map((name, file) => (copy name, signals.header_of(file)))),
  }
}

fn mix_of(cues: [Str], library: Library) -> Mix {
  from library

  parsed = script.parse("{set}\n{cues.join("\n")}")
  scene = stage.follow(parsed, library)
  Mix.new(parsed.spaces, scene, library)
}

// Returns pairs of left and right samples, as they were before any protection from clipping.
fn rendered(cues: [Str], sounds: Sounds, sizes: Sizes? = none) -> List<F32> {
  library = sounds.library()
  mix = mix_of(cues, library)
  chosen = sizes else schedule.sizes_for(mix)
  files = sounds.files()
  var file = List<u8>(), peak: F32 = 0.0
  for _ in 0..2 {
    file.clear()
    peak = render.write(
      mix,
      chosen,
      :float32,
      peak,
      (name, at, edit into) => into.copy_from(files[name.text][at..][..into.size]),
      bytes => file.extend(bytes),
      () => {},
    ).peak
  }

  if mix.frames() == 0 { return [] }
  sound = signals.sound_of(file)
  right = sound.right else panic("a mix is stereo")
  gain = max(peak / level.ceiling, 1.0)
  List.filled_by(
    2 * right.size,
    i => gain * if i % 2 == 0 { sound.left[i / 2] } else { right[i / 2] },
  )
}

// Every spot's response is noise that's loud up to its last sample, and has its own length.
fn sounds_of(rate: Rate, voice: [F32]) -> Sounds {
  sizes = [("door", 300), ("fire", 1), ("stairs", 257), ("deep", 700)]
  responses: Map<Text, Response> = Map.of(
    sizes,
    ((name, size)) => (name, Response { left: noise(size, size), right: noise(-size, size) }),
  )
  Sounds { rate, voices: Map.of_pairs([("line", copy voice)]), responses }
}

fn add_spot(edit mix: List<F64>, sounds: Sounds, spot: Str, start: Int, signal: [F32]) {
  response = sounds.responses[spot]
  add_direct(edit mix, start, signal, response.left, response.right)
}

fn expect_mix(cues: [Str], sounds: Sounds, expected: [F64]) {
  actual = rendered(cues, sounds, each(none, Sizes { block: 1024, blocks: 1 }))
  expect actual.size == expected.size
  expect worst_error(actual, expected) <= tolerance(expected)
}

test "a motionless actor matches direct convolution, to the end of the echo" {
  (spot, space) = each(("door", "hall"), ("fire", "hall"), ("stairs", "hall"), ("deep", "cave"))
  voice = noise(1, each(1, 20, 555))
  sounds = sounds_of(1000, voice)
  var expected = List<F64>()
  add_spot(edit expected, sounds, spot, 6007, voice)
  expect_mix(
    ["0 ann enters at {spot} in {space}", "6.007 ann says line", "+0 ann exits"],
    sounds,
    expected,
  )
}

test "voices add up, each at its own level, and the longest echo sets the end" {
  voice = noise(2, 200)
  sounds = sounds_of(1000, voice)
  var expected = List<F64>()
  add_spot(edit expected, sounds, "deep", 0, voice)
  add_spot(edit expected, sounds, "door", 100, voice.map(x => 0.1 * x))
  add_spot(edit expected, sounds, "door", 250, voice.map(x => 0.75 * x))
  add_spot(edit expected, sounds, "fire", 250, voice.map(x => 0.25 * x))
  cues = [
    "0 ann enters at deep in cave",
    "0 bo enters at door in hall",
    "0 cy enters at 1 0 in hall",
    "0 ann says line",
    "0.1 bo says line at -20dB",
    "0.25 cy says line",
  ]

  expect_mix(cues, sounds, expected)
}

test "a few actors who stand between spots get blends, and the rest of a crowd sounds the same" {
  voice = noise(6, 200)
  sounds = sounds_of(1000, voice)
  var expected = List<F64>(), cues: List<Text> = []
  for n in 0..5 {
    share = F32(n + 1) / 8.0
    add_spot(edit expected, sounds, "door", 10 * n, voice.map(x => (1.0 - share) * x))
    add_spot(edit expected, sounds, "fire", 10 * n, voice.map(x => share * x))
    cues.extend(["0 a{n} enters at {4.0 * share} 0 in hall", "0.0{n} a{n} says line"])
  }

  library = sounds.library()
  expect mix_of(cues.map(cue => cue[..]), library).buses.size == 2 + max_blends
  expect_mix(cues.map(cue => cue[..]), sounds, expected)
}

test "a run of short lines doesn't fill a block with blends" {
  library = sounds_of(1000, noise(7, 5)).library()
  cues = ["0 ann enters at 1 0 in hall"] + List<Str>.filled(20, "+0.001 ann says line")
  expect mix_of(cues, library).buses.size == 2 + max_blends
}

test "each sample of a walking voice echoes from where it was spoken" {
  voice = noise(3, 500)
  sounds = sounds_of(1000, voice)
  (target, spot) = each(("fire", "fire"), ("deep in cave", "deep"))
  done = List.filled_by(voice.size, t => (F32(t - 100) / 200.0).clamp(0.0, 1.0))
  var expected = List<F64>()
  add_spot(edit expected, sounds, "door", 0, List.filled_by(500, t => voice[t] * (1.0 - done[t])))
  add_spot(edit expected, sounds, spot, 0, List.filled_by(500, t => voice[t] * done[t]))
  cues = ["0 ann enters at door in hall", "0 ann says line", "0.1 ann walks to {target} over 0.2s"]
  expect_mix(cues, sounds, expected)
}

test "a response that was dropped from memory is loaded again" {
  voice = noise(5, 200)
  sounds = sounds_of(1000, voice)
  var expected = List<F64>(), cues: List<Text> = []
  for n, (spot, space) in [("deep", "cave"), ("door", "hall"), ("deep", "cave")] {
    add_spot(edit expected, sounds, spot, 300_000 * n, voice)
    cues.extend([
      "{300 * n} ann enters at {spot} in {space}",
      "{300 * n} ann says line",
      "+0 ann exits",
    ])
  }

  expect_mix(cues.map(cue => cue[..]), sounds, expected)
}

table Goal | text: Str {
  door     | "door in hall"
  fire     | "fire in hall"
  stairs   | "stairs in hall"
  between  | "2.5 1 in hall"
  outside  | "-90000 70 in hall"
  deep     | "deep in cave"
}

type Move { pause_ms: u8, goal: Goal, walk_ms: u8 }
type Moves = List<Move> where it.size <= 8
type TakeFrames = Int where 1 <= it <= 400

// The voice is a constant, and each response is one sample, so any change in the mix comes from a
// move. A switch between two spots would jump by as much as 2. The speech is either one recording,
// or a run of short ones with no gaps.
test "no move, however sudden, makes the mix jump or drop out" (moves: Moves, short: TakeFrames) {
  frames: Size = each(8000, short)
  lines = 8000 / frames
  gains: [(Str, F32); 4] = [("door", 1.0), ("fire", -1.0), ("stairs", 0.5), ("deep", -1.0)]
  responses: Map<Text, Response> =
    Map.of(gains, ((name, gain)) => (name, Response { left: [gain], right: [1.0] }))
  voices: Map<Text, List<F32>> = Map.of_pairs([("line", List<F32>.filled(frames, 1.0))])
  var deeds: List<(Int, Text)> = [(0, "enters at door in hall")], ms = 0
  for move in moves {
    ms += move.pause_ms
    deeds.push((4 * ms, "walks to {move.goal.text} over {F64(move.walk_ms) / 1000.0}s"))
    ms += move.walk_ms
  }

  for n in 0..lines { deeds.push((n * frames, "says line")) }
  cues = deeds.sorted_by(deed => deed.0).map(((frame, deed)) => "{F64(frame) / 4000.0} ann {deed}")
  sounds = Sounds { rate: 4000, voices, responses }
  mix = rendered(cues.map(cue => cue[..]), sounds)
  expect mix.size == 2 * lines * frames
  expect every t in 1..lines * frames { (mix[2 * t] - mix[2 * t - 2]).abs() <= 2.0 / 80.0 + 1e-5 }
  expect every t in 0..lines * frames { mix[2 * t + 1].is_near(1.0, 1e-5) }
}

test "a move adds no click where one recording runs straight into the next" {
  walk = each("0.11 ann walks to fire over 0s", "0.08 ann walks to fire over 0.04s")
  var sounds = sounds_of(1000, List<F32>.filled(110, 1.0))
  sounds.responses["door"] = Response { left: [1.0], right: [0.0] }
  sounds.responses["fire"] = Response { left: [0.0], right: [1.0] }
  mix = rendered(
    ["0 ann enters at door in hall", "0 ann says line", walk, "+0 ann says line"],
    sounds,
  )
  expect every i in 2..440 { (mix[i] - mix[i - 2]).abs() <= 1.0 / 20.0 + 1e-5 }
}

test "a fade isn't carried over a pause, through an exit, or to another actor" {
  voice = noise(9, 110)
  sounds = sounds_of(1000, voice)
  (start, cues): (Int, List<Str>) = each(
    (111, ["+0 ann walks to fire over 0s", "+0.001 ann says line"]),
    (110, ["+0 ann exits", "+0 ann enters at fire in hall", "+0 ann says line"]),
    (110, ["0 bo enters at fire in hall", "+0 bo says line"]),
  )
  var expected = List<F64>()
  add_spot(edit expected, sounds, "door", 0, voice)
  add_spot(edit expected, sounds, "fire", start, voice)
  expect_mix(["0 ann enters at door in hall", "0 ann says line"] + cues, sounds, expected)
}

test "a motionless actor's recordings match direct convolution where they join" {
  voice = noise(10, each(1, 20, 110))
  sounds = sounds_of(1000, voice)
  var expected = List<F64>()
  add_spot(edit expected, sounds, "door", 0, (voice + voice).map(x => 0.75 * x))
  add_spot(edit expected, sounds, "fire", 0, (voice + voice).map(x => 0.25 * x))
  expect_mix(
    ["0 ann enters at 1 0 in hall", "0 ann says line", "+0 ann says line"],
    sounds,
    expected,
  )
}

// The gain of a `says`, from its own words, so that the model doesn't rely on the parser's.
fn gain_in(cue: Str) -> F64 {
  (_, some(written)) = cue.cut_text(" at ") else return 1.0
  F64(10.0).pow((written.trim_suffix("dB").to_float() else panic("it's a level")) / 20.0)
}

// The mix by its definition: each line is shared between spots, and each share is convolved.
fn plain_mix(cues: [Str], sounds: Sounds) -> List<F64> {
  text = "{set}\n{cues.join("\n")}"
  parsed = script.parse(text)
  scene = stage.follow(parsed, sounds.library())
  plans = parsed.spaces.map(space => space.spots.map(spot => spot.point))
  step = smoothing.step_at(sounds.rate)
  var mix = List<F64>()
  for line in scene.lines {
    voice = sounds.voices[line.file.text]
    gain = gain_in(text.lines()[line.file.span.line - 1])
    for id, shares in movement.shares_of(line, scene.walks[line.actor], plans, step) {
      faded = List.filled_by(voice.size, t => {
        (before, after) = (F64(shares[t / step]), F64(shares[t / step + 1]))
        F32(gain * voice[t] * (before + (after - before) * F64(t % step) / F64(step)))
      })

      add_spot(
        edit mix,
        sounds,
        parsed.spaces[id.space].spots[id.spot].file.text,
        line.start,
        faded,
      )
    }
  }

  mix
}

type Blocks = Int where 1 <= it <= 5
type Entrance { time: u8, from: Goal, to: Goal?, is_long: Bool, is_quiet: Bool }
type Entrances = List<Entrance> where 1 <= it.size <= 6

test "any scene matches the plain mix, however it's cut up" (entrances: Entrances, blocks: Blocks) {
  // The long voice is mostly silent, and once for whole blocks, which keeps the plain mix quick.
  long = List.filled_by(6000, t => if t % 97 == 0 and not 2000 < t < 4500 { F32(0.5) } else { 0.0 })
  sounds = Sounds {
    rate: 1000,
    voices: Map.of_pairs([("long", long), ("short", noise(8, 30))]),
    responses: Map.of(
      [("door", 2500), ("fire", 1), ("stairs", 1024), ("deep", 6200)],
      ((name, size)) => (name, Response { left: noise(size, size), right: noise(-size, size) }),
    ),
  }

  var lines = List<Text>()
  for n, entrance in entrances {
    cue = "{F64(entrance.time) / 8.0} a{n}"
    lines.push("{cue} enters at {entrance.from.text}")
    if entrance.to is some(goal) { lines.push("{cue} walks to {goal.text} over 5s") }
    lines.push(
      "{cue} says {if entrance.is_long { "long" } else { "short" }} at {if entrance.is_quiet { -9 } else { 0 }}dB"
    )
  }

  cues = lines.map(line => line[..])
  expected = plain_mix(cues, sounds)
  actual = rendered(cues, sounds, Sizes { block: 1024, blocks })
  expect actual.size == expected.size
  expect worst_error(actual, expected) <= tolerance(expected)
}

// Noise that every format stores exactly.
fn coarse_noise(seed: Int, size: Size) -> List<F32> {
  noise(seed, size).map(x => (x * 16_384.0).round() / 32_768.0)
}

test "dense voices match the plain mix across stretches, however each file is stored" (
  storage: [Storage; 6],
  blocks: Blocks,
) {
  var sounds = Sounds { rate: 1000, voices: Map(), responses: Map() }
  for n, (name, size) in [
    ("door", 1030),
    ("fire", 1),
    ("stairs", 57),
    ("deep", 200),
    ("long", 2300),
    ("short", 301),
  ] {
    sounds.stored[name] = storage[n]
    left = coarse_noise(n, size)
    if name is "long" | "short" {
      sounds.voices[name] = left
    } else {
      sounds.responses[name] = Response {
        left,
        right: if storage[n].is_stereo { coarse_noise(n + 10, size) } else { left },
      }
    }
  }

  cues = [
    "0 ann enters at fire in hall",
    "0 bo enters at 2.5 1 in hall",
    "0.013 ann says long",
    "0.5 ann walks to deep in cave over 1.7s",
    "0.9 bo says short at -3dB",
    "1.9 bo says short",
  ]

  expected = plain_mix(cues, sounds)
  actual = rendered(cues, sounds, Sizes { block: 1024, blocks })
  expect actual.size == expected.size
  expect worst_error(actual, expected) <= tolerance(expected)
}

test "the line that's too long for a file is the first whose echo passes the limit" {
  library = sounds_of(1000, noise(4, 10)).library()
  mix = mix_of(["0 ann enters at door in hall", "1 ann says line", "2 ann says line"], library)
  expect mix.frames() == 2309 and mix.line_beyond(2309) is none
  expect mix.line_beyond(2308)?.start == 2000 and mix.line_beyond(1308)?.start == 1000
}

type Deed = enters | says | walks | exits
type Tick = Int where 0 <= it <= 6
type AnyCue { is_ann: Bool, is_relative: Bool, ticks: Tick, deed: Deed, goal: Goal, walk: Tick }
type AnyCues = List<AnyCue> where it.size <= 24

// A tick is half a frame, so times often tie, or differ only by how they're rounded. A cue that's
// reported as a mistake is left out, and the script grows by the others.
test "any cues that are accepted give each line exactly once, at its full level" (cues: AnyCues) {
  unit = Response { left: [1.0], right: [1.0] }
  responses: Map<Text, Response> = Map.of(["door", "fire", "stairs", "deep"], name => (name, unit))
  sounds = Sounds { rate: 1000, voices: Map.of_pairs([("line", [1.0, 1.0])]), responses }
  var accepted: List<Text> = ["0 ann enters at door in hall"], now = 0, lines = 0
  for cue in cues {
    now += cue.ticks
    time = if cue.is_relative { "+{F64(cue.ticks) / 2000.0}" } else { "{F64(now) / 2000.0}" }
    action = match cue.deed {
      :enters => "enters at {cue.goal.text}"
      :says => "says line"
      :walks => "walks to {cue.goal.text} over {F64(cue.walk) / 2000.0}s"
      :exits => "exits"
    }

    text = "{time} {if cue.is_ann { "ann" } else { "bo" }} {action}"
    samples = rendered(accepted.map(it => it[..]) + [text[..]], sounds) catch _ { continue }
    accepted.push(text)
    if cue.deed is :says { lines += 1 }
    expect samples.sum(sample => F64(sample)).is_near(4.0 * F64(lines), 1e-3)
  }
}

// Adds a sound, over and over, to a mix of left and right pairs, dry, and times `gain(t)` at frame
// t of the mix. The mix grows to fit.
fn add_dry(edit mix: List<F64>, sound: Response, start: Int, end: Int, gain: fn(Int) -> F64) {
  mix.grow_to(max(mix.size, 2 * end), 0.0)
  for t in start..end {
    mix[2 * t] += gain(t) * sound.left[(t - start) % sound.left.size]
    mix[2 * t + 1] += gain(t) * sound.right[(t - start) % sound.left.size]
  }
}

// Adds a file for a track to play, and returns what each ear should hear of it.
fn Sounds.add_track(edit self, name: Str, frames: Size, storage: Storage) -> Response {
  left = coarse_noise(frames, frames)
  sound = Response {
    left,
    right: if storage.is_stereo { coarse_noise(-frames, frames) } else { left },
  }

  @responses[name] = sound
  @stored[name] = storage
  sound
}

test "plays are added to the voices dry, and a script needs no voices" (storage: Storage) {
  voice = noise(11, 900)
  var sounds = sounds_of(1000, voice), expected = List<F64>()
  theme = sounds.add_track("theme", 2500, storage)
  var cues: List<Str> = ["0.013 a plays theme", "1 b plays theme at -20dB", "2.513 a plays theme"]
  add_dry(edit expected, theme, 13, 2513, _ => 1.0)
  add_dry(edit expected, theme, 1000, 3500, _ => 0.1)
  add_dry(edit expected, theme, 2513, 5013, _ => 1.0)

  // The mix ends with a play, or else with the later line's echo.
  if each(none, 1, 4) is some(second) {
    add_spot(edit expected, sounds, "deep", 1000 * second, voice)
    cues.extend([
      "0 ann enters at deep in cave",
      if second == 1 { "1 ann says line" } else { "4 ann says line" },
    ])
  }

  expect_mix(cues, sounds, expected)
}

test "fades move every sample in a straight line, and each play starts afresh" (storage: Storage) {
  var sounds = sounds_of(1000, [1.0]), expected = List<F64>()
  theme = sounds.add_track("theme", 2500, storage)
  cues = [
    "0.1 a plays theme over 2s",
    "0.6 a fades to -20dB over 1s",
    "2 a stops over 0.5s",
    "3 a plays theme",
    "3.5 a stops",
  ]

  add_dry(edit expected, theme, 100, 2500, t => match t {
    0..=600 => F64(t - 100) / 2000.0
    601..=1600 => 0.25 - 0.15 * F64(t - 600) / 1000.0
    else => 0.1 * min(F64(2500 - t) / 500.0, 1.0)
  })

  add_dry(edit expected, theme, 3000, 3520, t => min(F64(3520 - t) / 20.0, 1.0))
  expect_mix(cues, sounds, expected)
}

test "a loop's first sample follows its last, whatever its length" (storage: Storage) {
  var sounds = sounds_of(1000, [1.0]), expected = List<F64>()
  rain = sounds.add_track("rain", each(1, 3, 700, 1023, 1024, 1025, 2500, 9000), storage)
  add_dry(edit expected, rain, 7, 5020, t => min(F64(5020 - t) / 20.0, 1.0))
  expect_mix(["0.007 rain plays rain looped", "5 rain stops"], sounds, expected)
}

test "a duck leads speech by 0.2 s, holds through a pause under 2 s, and takes 1 s to lift" {
  voice = List<F32>.filled(100, 0.0)
  var sounds = sounds_of(1000, voice), expected = List<F64>()
  rain = sounds.add_track("rain", 7000, Storage { format: :pcm16, is_stereo: true })
  cues = [
    "0 rain plays rain ducked 20dB",
    "0 wind plays rain",
    "0 ann enters at deep in cave",
    "0.1 ann says line",
    "+1.999 ann says line",
    "+2 ann says line",
  ]

  add_dry(
    edit expected,
    rain,
    0,
    7000,
    t => 1.0 + match t {
      0..=100 => 0.55 - 0.9 * F64(t) / 200.0
      2299..=3299 => 0.1 + 0.9 * F64(t - 2299) / 1000.0
      3300..=4099 => 1.0
      4100..=4299 => 1.0 - 0.9 * F64(t - 4099) / 200.0
      4399..=5399 => 0.1 + 0.9 * F64(t - 4399) / 1000.0
      5400..=7000 => 1.0
      else => 0.1
    },
  )

  expect_mix(cues, sounds, expected)
}

// At 1,000 Hz a millisecond is a frame. Short times make fades tie and overlap.
type Ms = Int where 0 <= it <= 1500
type Decibels = Int where -120 <= it <= 120
type Dip = Int where 0 <= it <= 120
type AnyFade { wait: Ms, over: Ms, to: Decibels }
type AnyFades = List<AnyFade> where it.size <= 4

// Each wait counts from the cue before, except that the first counts from the track's last play.
type AnyPlay {
  wait: Ms,
  level: Decibels,
  is_looped: Bool,
  ducked: Dip,
  rise: Ms?,
  fades: AnyFades,
  stop: AnyFade?,
}

type AnyPlays = List<AnyPlay> where 1 <= it.size <= 3
type AnyLine { tenths: u8, is_long: Bool }
type AnyLines = List<AnyLine> where it.size <= 6

fn seconds(ms: Int) -> F64 { F64(ms) / 1000.0 }

fn amplitude(decibels: Int) -> F64 { F64(10.0).pow(F64(decibels) / 20.0) }

// Adds a play's cues to a script, and returns its level at each of its frames, before any ducking.
// This follows the cues a frame at a time, and shares nothing with the program.
fn AnyPlay.follow(self, track: Str, start: Int, frames: Int, edit cues: List<Text>) -> List<F64> {
  looped = if @is_looped { " looped" } else { "" }
  rise = if @rise is some(ms) { " over {seconds(ms)}s" } else { "" }
  cues.push("{seconds(start)} {track} plays {track} at {@level}dB{looped} ducked {@ducked}dB{rise}")

  var moves = List<(Int, Int, F64)>(), now = 0, length = frames
  if @rise is some(ms) { moves.push((0, ms, amplitude(@level))) }
  for move in @fades {
    now += move.wait
    cues.push("{seconds(start + now)} {track} fades to {move.to}dB over {seconds(move.over)}s")
    moves.push((now, move.over, amplitude(move.to)))
  }

  if @is_looped or @stop is not none {
    (wait, over) = (@stop?.wait else 0, @stop?.over else 0)
    now += wait
    cues.push(
      "{seconds(start + now)} {track} stops{if over > 0 { " over {seconds(over)}s" } else { "" }}"
    )
    moves.push((now, over, 0.0))
    length = if @is_looped { now + max(over, 20) } else { min(now + max(over, 20), frames) }
  }

  var levels = List<F64>(), gain = if @rise is none { amplitude(@level) } else { 0.0 }
  var goal = gain, left = 0
  for t in 0..length {
    for (at, over, to) in moves {
      if at == t { (goal, left) = (to, max(over, 20)) }
    }

    levels.push(gain)
    if left > 0 {
      gain += (goal - gain) / F64(left)
      left -= 1
    }
  }

  levels
}

// When the track is free for another play, if this one had so many frames.
fn AnyPlay.free_after(self, frames: Int) -> Int {
  max(frames, @fades.sum(move => Int(move.wait)) + (@stop?.wait else 0))
}

// How far down a ducked play is at a frame, given each line's start and end.
fn plain_depth(lines: [(Int, Int)], t: Int) -> F64 {
  if lines.any(((start, end)) => start <= t < end) { return 1.0 }
  last = lines.map(line => line.1).filter(end => end <= t).max() else -1_000_000
  next = lines.map(line => line.0).filter(start => start > t).min() else 1_000_000
  if next - last < 2000 { return 1.0 }
  max(max(1.0 - F64(t - last) / 1000.0, 1.0 - F64(next - t) / 200.0), 0.0)
}

// Gives each line an actor of its own, so that they can overlap and be in any order.
fn cues_for(lines: [AnyLine]) -> List<Text> {
  var cues = List<Text>()
  for n, line in lines {
    cues.push("0 a{n} enters at deep in cave")
    cues.push("{seconds(line.start())} a{n} says {if line.is_long { "long" } else { "line" }}")
  }

  cues
}

fn AnyLine.start(self) -> Int { 100 * (Int(@tenths) % 100) }

test "any mix is its voices alone, plus each play as the plain model has it" (
  tracks: [AnyPlays; 2],
  lines: AnyLines,
  storage: [Storage; 2],
  blocks: Blocks,
) {
  var sounds = sounds_of(1000, noise(12, 100))
  sounds.voices["long"] = noise(13, 2601)
  spoken = lines.map(line => (line.start(), line.start() + if line.is_long { 2601 } else { 100 }))
  var cues = cues_for(lines)
  var expected = rendered(cues.map(cue => cue[..]), sounds).map(sample => F64(sample))
  for n, (track, frames) in [("theme", 3000), ("rain", 333)] {
    sound = sounds.add_track(track, frames, storage[n])
    var start = 0
    for play in tracks[n] {
      start += play.wait
      levels = play.follow(track, start, frames, edit cues)
      add_dry(edit expected, sound, start, start + levels.size, t => {
        depth = plain_depth(spoken, t)
        levels[t - start] * (1.0 - depth + depth * amplitude(-play.ducked))
      })

      start += play.free_after(levels.size)
    }
  }

  actual = rendered(cues.map(cue => cue[..]), sounds, Sizes { block: 1024, blocks })
  expect actual.size == expected.size
  expect worst_error(actual, expected) <= tolerance(expected)
}

// The file is a constant and the voices are silent, so the mix is the play's level. A fade takes
// at least 20 frames, and a duck at least 200.
test "no fade, stop or duck makes the mix jump, however they overlap" (
  play: AnyPlay,
  lines: AnyLines,
) {
  var sounds = sounds_of(1000, [0.0]), cues = cues_for(lines)
  sounds.voices["long"] = List<F32>.filled(2601, 0.0)
  sounds.voices["hum"] = List<F32>.filled(7, 1.0)
  _ = AnyPlay { ..play, is_looped: true }.follow("hum", play.wait, 7, edit cues)
  silence: List<F32> = [0.0, 0.0]
  mix = silence + rendered(cues.map(cue => cue[..]), sounds) + silence
  loudest = amplitude(max(play.level, play.fades.map(move => move.to).max() else -120))

  // Only a play that doesn't rise from silence has an attack.
  for t in 0..mix.size / 2 - 1 {
    if t == play.wait and play.rise is none { continue }
    expect F64(mix[2 * t + 2] - mix[2 * t]).abs() <= loudest * (1.0 / 20.0 + 1.0 / 200.0 + 1e-5)
  }
}
