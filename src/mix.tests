import ./convolve { Response }
import ./level
import ./render { Sizes }
import ./signals { add_direct, noise, tolerance, worst_error }
import ./wav { Rate }

const set = """
  space hall
  spot door at 0 0 uses door
  spot fire at 4 0 uses fire
  spot stairs at 4 3 uses stairs
  space cave
  spot deep at 0 0 uses deep
  """

fn mix_of(cues: [Str], library: Library) -> Mix {
  from library

  parsed = script.parse("{set}\n{cues.join("\n")}")
  scene = stage.follow(parsed, library.rate, file => library.voice(file).size)
  Mix.new(parsed.spaces, scene, library)
}

// Returns pairs of left and right samples, as they were before any protection from clipping.
fn Mix.render(self, sizes: Sizes? = none) -> List<F32> {
  chosen = sizes else render.sizes_for(self)
  peak = render.write(self, chosen, :float32, 0.0, _ => {})
  var file = List<u8>()
  expect render.write(self, chosen, :float32, peak, bytes => file.extend(bytes)) == peak
  if @frames() == 0 { return [] }

  sound = wav.decode(file)
  right = sound.right else panic("a mix is stereo")
  gain = max(peak / level.ceiling, 1.0)
  List.filled_by(
    2 * right.size,
    i => gain * if i % 2 == 0 { sound.left[i / 2] } else { right[i / 2] },
  )
}

// Every spot's response is noise that's loud up to its last sample, and has its own length.
fn library_of(rate: Rate, voice: [F32]) -> Library {
  sizes = [("door", 300), ("fire", 1), ("stairs", 257), ("deep", 700)]
  responses: Map<Text, Response> = Map.of(
    sizes,
    ((name, size)) => (name, Response { left: noise(size, size), right: noise(-size, size) }),
  )
  Library { rate, voices: Map.of_pairs([("line", copy voice)]), responses }
}

fn add_spot(edit mix: List<F64>, library: Library, spot: Str, start: Int, signal: [F32]) {
  response = library.responses[spot]
  add_direct(edit mix, start, signal, response.left, response.right)
}

fn expect_mix(cues: [Str], library: Library, expected: [F64]) {
  actual = mix_of(cues, library).render(each(none, Sizes { block: 128, blocks: 1 }))
  expect actual.size == expected.size
  expect worst_error(actual, expected) <= tolerance(expected)
}

test "a motionless actor matches direct convolution, to the end of the echo" {
  (spot, space) = each(("door", "hall"), ("fire", "hall"), ("stairs", "hall"), ("deep", "cave"))
  voice = noise(1, each(1, 20, 555))
  library = library_of(1000, voice)
  var expected = List<F64>()
  add_spot(edit expected, library, spot, 6007, voice)
  expect_mix(
    ["0 ann enters at {spot} in {space}", "6.007 ann says line", "+0 ann exits"],
    library,
    expected,
  )
}

test "voices add up, each at its own level, and the longest echo sets the end" {
  voice = noise(2, 200)
  library = library_of(1000, voice)
  var expected = List<F64>()
  add_spot(edit expected, library, "deep", 0, voice)
  add_spot(edit expected, library, "door", 100, voice.map(x => 0.1 * x))
  add_spot(edit expected, library, "door", 250, voice.map(x => 0.75 * x))
  add_spot(edit expected, library, "fire", 250, voice.map(x => 0.25 * x))
  cues = [
    "0 ann enters at deep in cave",
    "0 bo enters at door in hall",
    "0 cy enters at 1 0 in hall",
    "0 ann says line",
    "0.1 bo says line at -20dB",
    "0.25 cy says line",
  ]

  expect_mix(cues, library, expected)
}

test "each sample of a walking voice echoes from where it was spoken" {
  voice = noise(3, 500)
  library = library_of(1000, voice)
  (target, spot) = each(("fire", "fire"), ("deep in cave", "deep"))
  done = List.filled_by(voice.size, t => (F32(t - 100) / 200.0).clamp(0.0, 1.0))
  var expected = List<F64>()
  add_spot(edit expected, library, "door", 0, List.filled_by(500, t => voice[t] * (1.0 - done[t])))
  add_spot(edit expected, library, spot, 0, List.filled_by(500, t => voice[t] * done[t]))
  cues = ["0 ann enters at door in hall", "0 ann says line", "0.1 ann walks to {target} over 0.2s"]
  expect_mix(cues, library, expected)
}

table Goal | text: Str {
  door     | "door in hall"
  fire     | "fire in hall"
  stairs   | "stairs in hall"
  between  | "2.5 1 in hall"
  outside  | "-90000 70 in hall"
  deep     | "deep in cave"
}

type Move { pause_ms: u8, goal: Goal, walk_ms: u8 }
type Moves = List<Move> where it.size <= 8

// The voice is a constant, and each response is one sample, so any change in the mix comes from a
// move. A switch between two spots would jump by as much as 2.
test "no move, however sudden, makes the mix jump or drop out" (moves: Moves) {
  gains: [(Str, F32); 4] = [("door", 1.0), ("fire", -1.0), ("stairs", 0.5), ("deep", -1.0)]
  responses: Map<Text, Response> =
    Map.of(gains, ((name, gain)) => (name, Response { left: [gain], right: [1.0] }))
  voices: Map<Text, List<F32>> = Map.of_pairs([("line", List<F32>.filled(8000, 1.0))])
  var cues: List<Text> = ["0 ann enters at door in hall", "0 ann says line"], ms = 0
  for move in moves {
    ms += move.pause_ms
    cues.push("{F64(ms) / 1000.0} ann walks to {move.goal.text} over {F64(move.walk_ms) / 1000.0}s")
    ms += move.walk_ms
  }

  library = Library { rate: 4000, voices, responses }
  mix = mix_of(cues.map(cue => cue[..]), library).render()
  expect mix.size == 2 * 8000
  expect every t in 1..8000 { (mix[2 * t] - mix[2 * t - 2]).abs() <= 2.0 / 80.0 + 1e-5 }
  expect every t in 0..8000 { mix[2 * t + 1].is_near(1.0, 1e-5) }
}

test "the line that's too long for a file is the first whose echo passes the limit" {
  library = library_of(1000, noise(4, 10))
  mix = mix_of(["0 ann enters at door in hall", "1 ann says line", "2 ann says line"], library)
  expect mix.frames() == 2309 and mix.line_beyond(2309) is none
  expect mix.line_beyond(2308)?.start == 2000 and mix.line_beyond(1308)?.start == 1000
}

type Deed = enters | says | walks | exits
type Tick = Int where 0 <= it <= 6
type AnyCue { is_ann: Bool, is_relative: Bool, ticks: Tick, deed: Deed, goal: Goal, walk: Tick }
type AnyCues = List<AnyCue> where it.size <= 24

// A tick is half a frame, so times often tie, or differ only by how they're rounded. A cue that's
// reported as a mistake is left out, and the script grows by the others.
test "any cues that are accepted give each line exactly once, at its full level" (cues: AnyCues) {
  unit = Response { left: [1.0], right: [1.0] }
  responses: Map<Text, Response> = Map.of(["door", "fire", "stairs", "deep"], name => (name, unit))
  library = Library { rate: 1000, voices: Map.of_pairs([("line", [1.0, 1.0])]), responses }
  var accepted: List<Text> = ["0 ann enters at door in hall"], now = 0, lines = 0
  for cue in cues {
    now += cue.ticks
    time = if cue.is_relative { "+{F64(cue.ticks) / 2000.0}" } else { "{F64(now) / 2000.0}" }
    action = match cue.deed {
      :enters => "enters at {cue.goal.text}"
      :says => "says line"
      :walks => "walks to {cue.goal.text} over {F64(cue.walk) / 2000.0}s"
      :exits => "exits"
    }

    text = "{time} {if cue.is_ann { "ann" } else { "bo" }} {action}"
    samples = mix_of(accepted.map(it => it[..]) + [text[..]], library).render() catch _ { continue }
    accepted.push(text)
    if cue.deed is :says { lines += 1 }
    expect samples.sum(sample => F64(sample)).is_near(4.0 * F64(lines), 1e-3)
  }
}
