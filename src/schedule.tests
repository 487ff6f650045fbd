import ./library { Library }
import ./wav { Header, Layout }
import ./script
import ./stage

// Spot n is at x = n, and every sound has so many frames.
fn stretches_for(
  cues: [Text],
  frames: Size = 1000,
  sizes: Sizes = Sizes { block: 1024, blocks: 16 },
) -> List<Stretch> {
  spots = List.filled_by(8, n => "spot s{n} at {n} 0 uses sound")
  parsed = script.parse("space hall\n{spots.join("\n")}\n{cues.join("\n")}")
  layout = Layout { encoding: :pcm8, is_stereo: false, rate: 1000 }
  library = Library {
    rate: 1000,
    headers: Map.of_pairs([("sound", Header { layout, start: 0, frames })]),
  }

  mix = Mix.new(parsed.spaces, stage.follow(parsed, library), library)
  var schedule = Schedule.new(mix, sizes), stretches = List<Stretch>()
  while schedule.next() is some(stretch) { stretches.push(stretch) }
  expect stretches.sum(stretch => stretch.frames) == mix.frames()
  stretches
}

// Returns the filter that each response is loaded into, if each spot has a line at the given
// second.
fn filters_for(lines: [(Int, Int)]) -> List<Size> {
  cues = lines.map(
    ((
      second,
      spot,
    )) => "{second} a{second} enters at s{spot} in hall\n{second} a{second} says sound"
  )
  stretches_for(cues).flat_map(stretch => stretch.loads.map(load => load.filter))
}

test "a response takes the place of one that's finished with, even in the middle of a stretch" {
  expect filters_for([(0, 0), (3, 1), (6, 2)]) == [0, 0, 0]
}

test "a response is kept if it will soon be used again, and otherwise loaded again" {
  expect filters_for([(0, 0), (30, 1), (60, 0)]) == [0, 1]
  expect filters_for([(0, 0), (30, 1), (600, 0)]) == [0, 0, 0]
}

test "only a few responses are loaded at once" {
  cues = List.filled_by(16, n => "{2 * n} a{n} enters at s{n % 8} in hall\n{2 * n} a{n} says sound")
  expect stretches_for(cues).map(stretch => stretch.loads.size).max() == max_loads
}

test "a busy stretch ends early, and the next takes up each of its lines" {
  cues = List.filled_by(8, n => "0 a{n} enters at s{n} in hall\n0 a{n} says sound")
  stretches = stretches_for(cues, 400_000, Sizes { block: 65_536, blocks: 8 })
  expect stretches.map(stretch => (stretch.blocks, stretch.speeches.size, stretch.feeds.size))
    == [(4, 8, 32), (8, 8, 24), (1, 0, 0)]
}

test "a stretch is shorter while a crowd of tracks is playing" {
  cues = List.filled_by(20, n => "0 t{n} plays sound")
  stretches =
    stretches_for(cues + ["600 t0 plays sound"], 500_000, Sizes { block: 65_536, blocks: 8 })
  expect stretches.map(stretch => stretch.blocks) == [2, 2, 2, 8, 3]
}
