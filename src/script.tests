const every_kind_of_line = """
  # A comment.
  space hall
    spot door at -6 10.5 uses "rooms/the door.wav"

  0:01  ann enters at door in hall
  +0.5  ann says hello.wav at -6dB  # Hello!
  2     ann walks to 1 -2 over 4.5s
  1:00  ann walks to mouth in cave over 0s
  +0    ann says bye.wav
  +0    ann exits
  """

test "every kind of line is read" {
  script = parse(every_kind_of_line)
  [hall] = script.spaces else panic("expected one space")
  [door] = hall.spots else panic("expected one spot")
  expect hall.name.text == "hall" and door.name.text == "door"
  expect door.point == Point { x: -6.0, y: 10.5 } and door.file.text == "rooms/the door.wav"

  cues = script.cues
  expect cues.all(cue => cue.name.text == "ann")
  expect cues.map(cue => cue.time.seconds) == [1.0, 0.5, 2.0, 60.0, 0.0, 0.0]
  expect cues.map(cue => cue.time.is_relative) == [false, true, false, false, true, true]
  expect cues[0].action
    is :actor(:enters(:spot(Word { text: "door", .. }), Word { text: "hall", .. }))
  expect cues[1].action is :actor(:says(Word { text: "hello.wav", .. }, quiet))
    and quiet == F64(10.0).pow(-6.0 / 20.0)
  expect cues[2].action == :actor(:walks(:point(Point { x: 1.0, y: -2.0 }), none, 4.5))
  expect cues[3].action is :actor(:walks(:spot(_), some(Word { text: "cave", .. }), _))
  expect cues[4].action is :actor(:says(_, plain)) and plain == 1.0
  expect cues[5].action == :actor(:exits)
}

const every_kind_of_track_cue = """
  0   bell plays bell.wav
  +1  rain plays "the rain.wav" at -20dB looped ducked 40dB over 2s
  2   rain fades to 120dB over 0.5s
  3   rain stops over 4s
  3   bell stops
  """

test "every kind of cue for a track is read" {
  actions = parse(every_kind_of_track_cue).cues.map(cue => cue.action)
  [:track(:plays(bell)), :track(:plays(rain)), ..] = actions else panic("expected two plays")
  expect bell.file.text == "bell.wav" and rain.file.text == "the rain.wav"
  expect bell == Playing { file: bell.file, level: 1.0, is_looped: false, ducked: 1.0, rise: none }
  expect rain == Playing { file: rain.file, level: 0.1, is_looped: true, ducked: 0.01, rise: 2.0 }
  expect actions[2..] == [:track(:fades(1e6, 0.5)), :track(:stops(4.0)), :track(:stops(0.0))]
}

// Lists each mistake's line, the text that it points to, and its message.
fn mistakes_in(text: Str) -> List<Text> {
  _ = parse(text) catch found {
    return found.all.map(mistake => {
      span = mistake.span
      "{span.line} [{text.lines()[span.line - 1][span.start..span.end]}] {mistake.message}"
    })
  }

  []
}

table Slip  | line: Str                      | report: Str {
  time      | "soon ann exits"               | "[soon] expected 'space', 'spot' or a time such as 1:02.5 or +0.5, but found 'soon'"
  actor     | "1 2 exits"                    | "[2] expected an actor's or a track's name, but found '2'"
  verb      | "1 ann sings a.wav"            | "[sings] expected 'enters', 'says', 'walks', 'exits', 'plays', 'fades' or 'stops', but found 'sings'"
  no_space  | "1 ann enters at door"         | "[] expected 'in' and the name of a space at the end of this line"
  level     | "1 ann says a.wav at 121dB"    | "[121dB] expected a level from -120dB to 120dB, such as -6dB, but found '121dB'"
  duration  | "1 ann walks to door over -1s" | "[-1s] expected a duration such as 4s, but found '-1s'"
  point     | "1 ann walks to 3 over 1s"     | "[over] expected a position's y, in meters from -100000 to 100000, but found 'over'"
  extra     | "1 ann says my line.wav"       | "[line.wav] expected the end of the line, but found 'line.wav'"
  order     | "1 a plays a over 1s at 0dB"   | "[at] expected the end of the line, but found 'at'"
  no_fade   | "1 a fades to -6dB"            | "[] expected 'over' and how long the fade takes at the end of this line"
  fade_to   | "1 a fades to -121dB over 1s"  | "[-121dB] expected a level from -120dB to 120dB, such as -6dB, but found '-121dB'"
  duck_up   | "1 a plays a ducked -9dB"      | "[-9dB] expected how much lower it goes, from 0dB to 120dB, such as 9dB, but found '-9dB'"
  duck_far  | "1 a plays a ducked 121dB"     | "[121dB] expected how much lower it goes, from 0dB to 120dB, such as 9dB, but found '121dB'"
  lone_spot | "spot a at 0 0 uses a.wav"     | "[spot] a spot needs a line such as 'space hall' above it"
}

test "a mistake points to its word, and says what was expected" {
  slip = each(Slip.all)
  expect mistakes_in(slip.line) == ["1 {slip.report}"]
}

test "names and positions can't be used twice, and every bad line is reported" {
  script = """
    space hall
    spot a at 0 0 uses a.wav
    spot a at 1 0 uses a.wav
    spot b at 0 0.0001 uses a.wav
    space hall
    spot a at 0 0 uses a.wav
    """
  expect mistakes_in(script) == [
    "3 [a] line 2 already has a spot named 'a' in this space",
    "4 [b] this spot is in the same place as 'a' on line 2",
    "5 [hall] line 1 already has a space named 'hall'",
  ]
}

// What a comment can be made of. Some characters share bytes with a break, or look blank.
table Piece           | text: Str            | kind: PieceKind {
  carriage_return     | "\r"                 | :line_break
  vertical_tab        | "\u{b}"              | :line_break
  form_feed           | "\u{c}"              | :line_break
  next_line           | "\u{85}"             | :line_break
  line_separator      | "\u{2028}"           | :line_break
  paragraph_separator | "\u{2029}"           | :line_break
  space               | " "                  | :blank
  tab                 | "\t"                 | :blank
  cue                 | "1 b plays bell.wav" | :other
  hash                | "#"                  | :other
  quote               | "\""                 | :other
  like_a_break        | "Å\u{2027}"          | :other
  no_break_space      | "\u{a0}"             | :other
}

type PieceKind = line_break | blank | other

test "a comment never hides what looks like another line, and is otherwise ignored" (
  pieces: List<Piece>,
) {
  // The spot needs the space above it, and the last line has a mistake of its own.
  (line, rest) = each(
    ("", ""),
    ("0 \"#a\u{b}b\" plays a#b.wav ", "1 c stops"),
    ("space hall\t", "spot a at 0 0 uses a.wav"),
    ("0 a plays ", ""),
  )
  ending = each("\n", "\r\n")
  script = "{ending}{line}#{pieces.map(piece => piece.text).join("")}{ending}{rest}"
  if pieces.find_where(piece => piece.kind is :line_break) is some(first)
      and pieces[first..].any(piece => piece.kind is :other) {
    start = line.size + 1 + pieces[..first].sum(piece => piece.text.size)
    expect parse(script) fails Mistakes { all: [mistake] }
      and mistake.span == Span { line: 2, start, end: start + pieces[first].text.size }
      and mistake.message.contains("line break")
  } else {
    bare = "{ending}{line}{ending}{rest}"
    expect mistakes_in(script) == mistakes_in(bare)
    if mistakes_in(bare).is_empty() { expect parse(script) == parse(bare) }
  }
}

fn mistakes_in_spots_at(x: Str, other_x: Str) -> List<Text> {
  mistakes_in("space hall\nspot a at {x} 0 uses a.wav\nspot b at {other_x} 0 uses b.wav")
}

test "spots can be a millimeter apart" { expect mistakes_in_spots_at("1", "1.001").is_empty() }

type Millimeters = Int where -100_000_000 <= it < 100_000_000

test "the least spacing is the same all over the floor" (mm: Millimeters) {
  x = F64(mm) / 1000.0
  expect mistakes_in_spots_at(x.to_fixed(6), (x + 0.001).to_fixed(6)).is_empty()
  expect mistakes_in_spots_at(x.to_fixed(6), (x + 0.000_999).to_fixed(6)).size == 1
}

test "any damage to a script gives a script or a report" (position: u16, byte: u8?) {
  var text = copy each(every_kind_of_line, every_kind_of_track_cue).bytes
  at = Int(position) % text.size
  if byte is some(other) { text[at] = other } else { text.truncate(at) }
  _ = parse(text) catch found {
    expect found.report("s", text).starts_with("s:")
    return
  }
}
