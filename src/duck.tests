import ./mistakes { Span }
import ./words { Word }

// The depth at each of these frames, for lines that each have a start and an end.
fn depths(lines: [(Frame, Size)], frames: [Frame], rate: Rate = 1000) -> List<F64> {
  file = Word { text: "line", span: Span { line: 1, start: 0, end: 4 } }
  spoken = lines.map(((start, end)) => Line {
    actor: "ann",
    entrance: 1,
    file,
    level: 1.0,
    start,
    frames: end - start,
  })

  dips = depth(spoken, rate)
  frames.map(frame => F64(dips.slope(frame, frame + 1).level))
}

test "a short line doesn't end the duck of a long one that it interrupts" {
  expect depths([(1000, 9000), (2000, 2100)], [2600, 8999, 9500, 10_000]) == [1.0, 1.0, 0.5, 0.0]
}

test "the lines can be in any order" {
  expect depths([(9000, 9100), (1000, 1100)], [800, 900, 1600, 5000, 8900, 9000])
    == [0.0, 0.5, 0.5, 0.0, 0.5, 1.0]
}

test "a duck may be under way when the mix starts, and there's none without speech" {
  expect depths([(0, 1)], [0]) == [1.0] and depths([(100, 101)], [0]) == [0.5]
  expect depths([], [0, 5000]) == [0.0, 0.0]
}

test "at any rate, a duck takes 0.2 s to the nearest frame, and lifts in 1 s" (rate: Rate) {
  lead = (0.2 * F64(rate)).round().to_int() else panic("it's small")
  frames: List<Frame> = [
    rate - lead,
    rate - lead + 1,
    rate - 1,
    rate,
    2 * rate,
    2 * rate + 1,
    3 * rate - 1,
    3 * rate,
  ]
  found = depths([(rate, 2 * rate)], frames, rate)
  expect [found[0], found[3], found[4], found[7]] == [0.0, 1.0, 1.0, 0.0]
  expect [found[1], found[2], found[5], found[6]].all(it => 0.0 < it < 1.0)
}
