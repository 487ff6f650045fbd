import ./mistakes { Span }
import ./words { Word }

const plans: List<List<Point>> = [
  [Point { x: 0.0, y: 0.0 }, Point { x: 4.0, y: 0.0 }, Point { x: 8.0, y: 0.0 }],
  [Point { x: 0.0, y: 0.0 }],
]

fn place(space: Size, x: F64) -> Place { Place { space, point: Point { x, y: 0.0 } } }

// The shares of a line that's spoken from frame 100 to 180, by an actor who enters on the first
// spot and takes one walk.
fn shares_for(start: stage.Frame, end: stage.Frame, to: Place) -> List<(Size, Size, List<Share>)> {
  file = Word { text: "", span: Span { line: 1, start: 0, end: 0 } }
  line = Line { actor: "ann", entrance: 1, file, level: 1.0, start: 100, frames: 80 }
  from = place(0, 0.0)
  walks = [Walk { start: 0, end: 0, from, to: from }, Walk { start, end, from, to }]
  shares_of(line, walks, plans, 20).map((id, shares) => (id.space, id.spot, shares))
}

test "a walk passes the voice from each spot to the next" {
  expect shares_for(80, 160, place(0, 8.0)) == [
    (0, 0, [0.5, 0.0, 0.0, 0.0, 0.0]),
    (0, 1, [0.5, 1.0, 0.5, 0.0, 0.0]),
    (0, 2, [0.0, 0.0, 0.5, 1.0, 1.0]),
  ]
}

test "a walk to another space fades from one end to the other" {
  expect shares_for(120, 160, place(1, 3.0))
    == [(0, 0, [1.0, 1.0, 0.5, 0.0, 0.0]), (1, 0, [0.0, 0.0, 0.5, 1.0, 1.0])]
}

test "a move just before or after a line isn't heard in it" {
  expect shares_for(100, 100, place(1, 0.0)) == [(1, 0, [1.0, 1.0, 1.0, 1.0, 1.0])]
  expect shares_for(180, 180, place(1, 0.0)) == [(0, 0, [1.0, 1.0, 1.0, 1.0, 1.0])]
}

// Each step's shares, worked out afresh.
fn plain_shares_of(line: Line, walks: [Walk], step: Step) -> Map<SpotId, List<Share>> {
  count = line.frames.ceil_div(step) + 1
  var by_spot = Map<SpotId, List<Share>>()
  for k in 0..count {
    for (at, weight) in places_at(walks, line.start + min(k * step, line.frames - 1)) {
      for spot, share in floor.shares(plans[at.space], at.point) {
        if share * weight == 0.0 { continue }
        id = SpotId { space: at.space, spot }
        by_spot.get_or_insert(id, List<Share>.filled(count, 0.0))[k] = F32(share * weight)
      }
    }
  }

  by_spot
}

type Move { pause: u8, frames: u8, is_elsewhere: Bool, x: u8 }

test "each step's shares add up to 1, and are the same as if they were worked out afresh" (
  moves: List<Move>,
  frames: u8,
) {
  file = Word { text: "", span: Span { line: 1, start: 0, end: 0 } }
  line = Line {
    actor: "ann",
    entrance: 1,
    file,
    level: 1.0,
    start: 30,
    frames: 4 * Int(frames) + 1,
  }

  var walks: List<Walk> = [Walk { start: 0, end: 0, from: place(0, 1.0), to: place(0, 1.0) }]
  for move in moves {
    last = walks[walks.size - 1]
    start = last.end + move.pause
    to = place(Int(move.is_elsewhere), F64(move.x) / 32.0)
    walks.push(Walk { start, end: start + move.frames, from: last.to, to })
  }

  by_spot = shares_of(line, walks, plans, 20)
  expect by_spot == plain_shares_of(line, walks, 20)
  for k in 0..=line.frames.ceil_div(20) {
    expect by_spot.values().sum(shares => F64(shares[k])).is_near(1.0, 2e-7)
  }
}

test "a fade is the same however it's cut into pieces" (piece: u8) {
  size = Int(piece) + 1
  var out = List<F32>.filled(90, 0.0)
  for at in 0..out.size by size {
    for part in pieces(
      [0.0, 0.0, 1.0, 1.0, 0.0],
      max(at - 10, 0),
      (at + size - 10).clamp(0, 70),
      20,
    ) {
      for i in 0..part.count { out[part.from + i + 10] += part.share_at(F32(i)) }
    }
  }

  for i, sample in out {
    t = F32(i - 10)
    expected = if 20.0 <= t < 70.0 {
      min(min((t - 20.0) / 20.0, 1.0), (80.0 - t) / 20.0)
    } else {
      0.0
    }

    expect sample.is_near(expected, 1e-6)
  }
}

test "a piece that starts partway through the longest step carries on exactly along its ramp" {
  ramp = ShareRamp { from: 0.25, to: 1.0, step: smoothing.step_at(768_000) }
  first = each(0, 1, 7777, ramp.step - 1)
  piece = Piece { from: 1000 * ramp.step + first, count: ramp.step - first, ramp }
  expect every i in 0..piece.count { piece.share_at(F32(i)) == ramp.share_at(F32(first + i)) }
}
