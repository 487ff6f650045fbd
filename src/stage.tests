import ./wav { Header, Layout }

const set = """
  space hall
  spot door at 0 0 uses a
  spot fire at 4 0 uses b
  space cave
  spot mouth at 1 1 uses c
  space void
  """

// The cues start on line 7, and a voice file's name is its length in frames.
fn staged(cues: [Str], rate: Rate = 1000) -> Scene {
  parsed = script.parse("{set}\n{cues.join("\n")}")
  layout = Layout { encoding: :pcm8, is_stereo: false, rate }
  headers = Map.of(
    parsed.files(),
    file => (file.text, Header { layout, start: 0, frames: file.text.to_int() else 1 }),
  )
  follow(parsed, Library { rate, headers })
}

fn mistakes_in(cues: [Str]) -> List<Text> {
  _ = staged(cues) catch found {
    return found.all.map(mistake => "{mistake.span.line}: {mistake.message}")
  }

  []
}

const enter = "0 ann enters at door in hall"

test "a relative time counts from the end of the last line above it" {
  scene = staged([
    enter,
    "+0.25 bo enters at fire in hall",
    "+1 ann says 500",
    "+0.5 bo walks to door over 1s",
    "+0.5 bo says 100",
    "0:01.6 ann says 10",
    "+0 ann says 10",
  ])

  expect scene.lines.map(line => line.start) == [1000, 2000, 1600, 1610]
  expect scene.walks["bo"].map(walk => (walk.start, walk.end)) == [(250, 250), (2000, 3000)]
}

test "each walk starts where the last one ended, and stays in its space unless it names another" {
  scene = staged([enter, "1 ann walks to mouth in cave over 1s", "2 ann walks to 5 6 over 0s"])
  door = Place { space: 0, point: Point { x: 0.0, y: 0.0 } }
  mouth = Place { space: 1, point: Point { x: 1.0, y: 1.0 } }
  deep = Place { space: 1, point: Point { x: 5.0, y: 6.0 } }
  expect scene.walks["ann"].map(walk => (walk.from, walk.to))
    == [(door, door), (door, mouth), (mouth, deep)]
}

test "rounding doesn't make a cue overlap the one that it follows" {
  // The walk starts at 220.5 frames and takes 220.5, and both round up.
  scene =
    staged([enter, "0.005 ann walks to fire over 0.005s", "0.01 ann walks to door over 1s"], 44_100)
  expect scene.walks["ann"].map(walk => (walk.start, walk.end))
    == [(0, 0), (221, 442), (442, 44_541)]
}

test "an actor has to be on stage" {
  expect mistakes_in(["0 ann says 5"]) == ["7: ann hasn't entered yet"]
  expect mistakes_in([enter, "1 ann exits", "2 ann walks to fire over 1s"])
    == ["9: ann has left, on line 8"]
  expect mistakes_in([enter, enter]) == ["8: ann has already entered, and has to exit first"]
  expect mistakes_in([enter, "0 ann exits", enter]).is_empty()
}

test "an actor says one line and takes one walk at a time, and finishes both before leaving" {
  expect mistakes_in([enter, "1 ann says 1500", each("2 ann says 5", "2.498 ann exits")])
    == ["9: ann is still speaking until 0:02.500, from line 8"]
  expect mistakes_in([
    enter,
    "1 ann walks to fire over 60s",
    each("2 ann walks to door over 1s", "2 ann exits"),
  ]) == ["9: ann is still walking until 1:01.000, from line 8"]
  expect mistakes_in(["5 ann enters at door in hall", "4 ann says 5"])
    == ["8: this is at 0:04.000, before ann's cue on line 7 at 0:05.000"]
}

test "an unknown name is shown beside the known ones" {
  expect mistakes_in(["0 ann enters at dor in hall"])
    == ["7: 'hall' has no spot named 'dor' (it has door, fire)"]
  expect mistakes_in(["0 ann enters at door in hal"])
    == ["7: there's no space named 'hal' (the script has hall, cave, void)"]
  expect mistakes_in(["0 ann enters at 0 0 in void"]) == ["7: 'void' has no spots"]
}

test "a time far in the future is a mistake" {
  cue = each("{"9".repeat(307)} ann exits", "1 ann walks to fire over 9999999999s")
  expect mistakes_in([enter, cue]) == ["8: this goes on for longer than a WAV file can hold"]
}

test "each actor's first mistake is reported" {
  expect mistakes_in(["0 ann says 5", "1 ann says 5", "2 bo exits"])
    == ["7: ann hasn't entered yet", "9: bo hasn't entered yet"]
}

test "a cue isn't blamed for a time that counts from a line with a mistake" {
  cues = [enter, "0 ann walks to fire over 1s", "0 bo says 2000", "+0 ann exits"]
  expect mistakes_in(cues) == ["9: bo hasn't entered yet"]
}

test "a mistake that can't have followed from another is still reported" {
  slip = [enter, "0 bo says 5"]
  expect mistakes_in(slip + ["+0 ann walks to dor over 1s"]).size == 2
  expect mistakes_in(slip + ["1 ann says 5", "+0 ann walks to fire over 1s", "+0 ann exits"]).size
    == 2
}

type Player = ann | bo | cy
type Turn { speaker: Player, walker: Player, frames: u8, is_relative: Bool }
type Turns = List<Turn> where it.size <= 8

// In each turn, someone walks for as long as someone speaks.
test "one slip in a good script gets one message, at its own line" (turns: Turns) {
  var cues = Player.all.map(player => "0 {player.name} enters at door in hall"), now = 0
  for turn in turns {
    frames = Int(turn.frames) + 1
    time = if turn.is_relative { "+0" } else { "{F64(now) / 1000.0}" }
    cues.push("{time} {turn.walker.name} walks to door over {F64(frames) / 1000.0}s")
    cues.push("{time} {turn.speaker.name} says {frames}")
    now += frames
  }

  expect mistakes_in(cues.map(cue => cue[..])).is_empty()
  for n, good in cues {
    var spoiled = copy cues
    spoiled[n] = good.replace("door", "dor").replace(" says", "x says")
    found = mistakes_in(spoiled.map(cue => cue[..]))
    expect found.size == 1 and found[0].starts_with("{n + 7}: ")
  }
}

fn plays_in(cues: [Str], rate: Rate = 1000) -> List<(Int, Int)> {
  staged(cues, rate).plays.map(play => (Int(play.start), Int(play.end)))
}

test "a track needs no entrance, and a relative time counts from a line but never from a play" {
  cues = ["+1 bell plays 500", enter, "2 ann says 100", "+0 door plays 7000", "+1 bell plays 5"]
  expect plays_in(cues) == [(1000, 1500), (2100, 9100), (3100, 3105)]
}

test "a track has one play at a time, and one that's a sample early waits" {
  expect plays_in(["1 bell plays 500", each("1.5 bell plays 5", "1.499 bell plays 5")])
    == [(1000, 1500), (1500, 1505)]
  expect mistakes_in(["1 bell plays 500", "1.498 bell plays 5"])
    == ["8: bell is still playing until 0:01.500, from line 7"]
  expect mistakes_in(["5 bell plays 5", "4 bell plays 5"])
    == ["8: this is at 0:04.000, before bell's cue on line 7 at 0:05.000"]
}

test "a name is blamed where it's first used as the other of an actor and a track" {
  expect mistakes_in([
    enter,
    "5 ann exits",
    each("0 ann plays 5", "6 ann plays 5"),
    "7 ann plays 5",
  ]) == ["9: ann is an actor on line 8, and can't be a track too"]
  expect mistakes_in(["1 ann plays 5", each(enter, "2 ann says 5", "2 ann exits"), "3 ann says 5"])
    == ["8: ann is a track on line 7, and can't be an actor too"]
}

test "a play isn't blamed for a time that counts from a line with a mistake" {
  cues = ["0 bell plays 1000", "0 bo says 2000", "+0 bell plays 5"]
  expect mistakes_in(cues) == ["8: bo hasn't entered yet"]
}

test "a play ends with its stop's fade, unless its file ends sooner" {
  (stop, end) = each(
    ("1.2 bell stops", 1220),
    ("1.2 bell stops over 0.005s", 1220),
    ("1.2 bell stops over 0.1s", 1300),
    ("1.2 bell stops over 9s", 1500),
    ("1.49 bell stops", 1500),
  )
  expect plays_in(["1 bell plays 500 over 9s", stop]) == [(1000, end)]
  next = "{F64(end - 2) / 1000.0} bell plays 5"
  expect mistakes_in(["1 bell plays 500", stop, next])
    == ["9: bell is still playing until {timecode(end, 1000)}, from line 7"]
}

test "once a file has run out, fades and stops do nothing" {
  cues = [
    "1 bell plays 500",
    "2 bell fades to 6dB over 9s",
    "3 bell stops over 9s",
    "3 bell plays 5",
  ]
  expect plays_in(cues) == [(1000, 1500), (3000, 3005)]
}

test "a stop waits for a play that waited, and still takes 20 ms" {
  (stop, end) = each(("1.499 bell stops", 1520), ("1.499 bell stops over 0.1s", 1599))
  expect plays_in(["1 bell plays 500", "1.499 bell plays 500", stop])[1] == (1500, end)
}

test "fades and stops come between a plays and its stops" {
  cue = each("3 bell fades to -6dB over 1s", "3 bell stops")
  expect mistakes_in([cue]) == ["7: bell hasn't played anything yet"]
  expect mistakes_in([each("1 bell plays 5", "1 bell plays 9000"), "2 bell stops over 5s", cue])
    == ["9: bell was stopped on line 8"]
  expect mistakes_in(["1 bell plays 5", "2 bell stops", "3 bell plays 5", cue]).is_empty()
  expect mistakes_in(["1 bell plays 5", "4 bell fades to 0dB over 0s", cue])
    == ["9: this is at 0:03.000, before bell's cue on line 8 at 0:04.000"]
}

test "a loop goes on until its stop has faded" {
  cues = [
    "1 rain plays 5 looped",
    "9 rain stops over 2s",
    "11 rain plays 5 looped",
    "12 rain stops",
  ]
  expect plays_in(cues) == [(1000, 11_000), (11_000, 12_020)]
}

test "a loop has to be stopped, and is blamed at its own plays" {
  cues = [
    "0 rain plays 5 looped",
    "0 wind plays 5 looped",
    "1 rain stops",
    "2 rain plays 5 looped",
    "3 rain fades to -120dB over 1s",
    "3 bo exits",
  ]

  expect mistakes_in(cues).sorted()
    == ["10: rain is never stopped", "12: bo hasn't entered yet", "8: wind is never stopped"]
}

test "a loop isn't blamed if its track has another mistake" {
  (cue, message) = each(
    ("2 rain plays 5", "rain is still playing, from line 7, and has to be stopped first"),
    ("0 rain stops", "this is at 0:00.000, before rain's cue on line 7 at 0:01.000"),
    ("2 rain exits", "rain is a track on line 7, and can't be an actor too"),
    ("2 rain stops over 9999999999s", "this goes on for longer than a WAV file can hold"),
  )
  expect mistakes_in(["1 rain plays 5 looped", cue]) == ["8: {message}"]
}
