// Fades a voice from spot to spot as its actor moves.
//
// The actor's position is looked up once in each step of 20 ms, and each spot's share of the voice
// moves in a straight line from one step to the next. So even a leap takes a whole step.
import ./floor { Point }
import ./smoothing
import ./stage { Line, Place, Walk }
import ./wav

pub type Share = F32 where 0.0 <= it <= 1.0

// The number of frames in a step.
pub type Step = smoothing.Frames

// Positions in the script's list of spaces, and in that space's list of spots.
pub data SpotId { space: Size, spot: Size }

pub spec fn SpotId.is_in(self, plans: [List<Point>]) -> Bool {
  @space < plans.size and @spot < plans[@space].size
}

// Returns each spot's share of a line at the start of each step, and at the end of the last one.
// Spots that never have a share are left out. `plans` has the points of each space's spots.
pub fn shares_of(
  line: Line,
  walks: [Walk],
  plans: [List<Point>],
  step: Step,
) -> Map<SpotId, List<Share>> {
  proved require stage.has_entered(walks, line.start), stage.keep_to(walks, plans.size)
  proved require 0 < line.frames <= wav.max_frames
  claim never panics except [floor.has_no_spot]
  claim are_for(result, line, plans, step)

  count = line.frames.ceil_div(step) + 1
  var by_spot = Map<SpotId, List<Share>>(), before = List<(Place, F64)>()
  for k in 0..count {
    invariant k > 0 or before.is_empty()
    invariant every id, shares in by_spot { id.is_in(plans) and shares.size == count }

    // What the actor does after the line's last sample mustn't affect it.
    places = places_at(walks, line.start + min(k * step, line.frames - 1))
    if places == before {
      for _, edit of_spot in by_spot { of_spot[k] = of_spot[k - 1] }
      continue
    }

    for (place, weight) in places {
      for spot, share in floor.shares(plans[place.space], place.point) {
        if share * weight == 0.0 { continue }
        id = SpotId { space: place.space, spot }
        by_spot.get_or_insert_by(id, () => List<Share>.filled(count, 0.0))[k] = F32(share * weight)
      }
    }

    before = places
  }

  by_spot
}

// Returns where an actor is, with weights that add up to 1. Spaces have no floor plan in common, so
// an actor who's walking from one to another is partly at each end of the walk.
fn places_at(walks: [Walk], frame: Int) -> List<(Place, F64)> {
  proved require stage.has_entered(walks, frame)
  claim never panics
  claim result.size > 0 and every (place, weight) in result {
    0.0 <= weight <= 1.0 and any walk in walks {
      place.space == walk.from.space or place.space == walk.to.space
    }
  }

  walk = walks[walks.partition_point(walk => walk.start <= frame) - 1]
  if frame >= walk.end { return [(walk.to, 1.0)] }

  done = F64(frame - walk.start) / F64(walk.end - walk.start)
  if walk.from.space != walk.to.space { return [(walk.from, 1.0 - done), (walk.to, done)] }
  [(Place { ..walk.from, point: walk.from.point.toward(walk.to.point, done) }, 1.0)]
}

// Where an actor goes straight on from one recording to the next, makes the fade go on too, since a
// switch between them would click. `shared` has each line's shares.
pub fn join_lines(
  lines: [Line],
  edit shared: [Map<SpotId, List<Share>>],
  plans: ProofOnly<List<List<Point>>>,
  step: Step,
) {
  proved require shared.size == lines.size,
    every line in lines { 0 < line.frames <= wav.max_frames }
  proved require every n, by_spot in shared { are_for(by_spot, lines[n], plans, step) }
  claim never panics
  claim every n, by_spot in shared { are_for(by_spot, lines[n], plans, step) }

  var by_end = Map<(Size, Size), Size>()
  for n, line in lines {
    invariant every _, earlier in by_end { earlier < n }
    invariant every m, by_spot in shared { are_for(by_spot, lines[m], plans, step) }

    if by_end.get((line.entrance, line.start)) is some(earlier) {
      reached = shares_at(shared[earlier], lines[earlier].frames - 1, step)
      start_from(reached, edit shared[n], line.frames.ceil_div(step) + 1)
    }

    by_end[(line.entrance, line.end())] = n
  }
}

// Each of these spots exists, and has a share at each end of each of a line's steps.
pub spec fn are_for(
  by_spot: Map<SpotId, List<Share>>,
  line: Line,
  plans: [List<Point>],
  step: Step,
) -> Bool {
  every id, shares in by_spot {
    id.is_in(plans) and shares.size == line.frames.ceil_div(step) + 1
  }
}

// Returns the shares of one frame of a line, for the spots that have one.
fn shares_at(by_spot: Map<SpotId, List<Share>>, frame: Size, step: Step) -> Map<SpotId, Share> {
  proved require every _, shares in by_spot { frame / step + 1 < shares.size }
  claim never panics
  claim every id, _ in result { by_spot.has(id) }

  var found = Map<SpotId, Share>()
  for id, shares in by_spot {
    ramp = ShareRamp { from: shares[frame / step], to: shares[frame / step + 1], step }
    share = ramp.share_at(F32(frame % step))
    if share > 0.0 { found[id] = min(share, 1.0) }  // Only rounding could take it past 0 or 1.
  }

  found
}

// Replaces the shares at the start of a line, which has `count` for each spot.
fn start_from(first: Map<SpotId, Share>, edit by_spot: Map<SpotId, List<Share>>, count: Size) {
  proved require count > 0, every _, shares in by_spot { shares.size == count }
  claim never panics
  claim every id, shares in by_spot {
    shares.size == count and (first.has(id) or (old by_spot).has(id))
  }

  for _, edit shares in by_spot { shares[0] = 0.0 }
  for id, share in first {
    by_spot.get_or_insert_by(id, () => List<Share>.filled(count, 0.0))[0] = share
  }
}

// A spot has some share of the step that this frame of a voice is in.
pub spec fn is_heard(shares: [Share], frame: Int, step: Step) -> Bool {
  (shares.get(frame / step) else 0.0) > 0.0 or (shares.get(frame / step + 1) else 0.0) > 0.0
}

// Whether a spot has a share of any of a voice's frames from `first` up to `end`.
pub fn has_share(shares: [Share], first: Size, end: Size, step: Step) -> Bool {
  require end.ceil_div(step) < shares.size
  claim never panics
  claim if result {
    first < end
  } else {
    every frame in first..end { not is_heard(shares, frame, step) }
  }

  first < end and shares[first / step..end.ceil_div(step) + 1].any(share => share > 0.0)
}

// Frames of a voice that are all in one step, with that step's ramp.
pub data Piece { from: Size, count: Size, ramp: ShareRamp }

// The share of its frame i.
pub inline fn Piece.share_at(self, i: F32) -> F32 { @ramp.share_at(F32(@from % @ramp.step) + i) }

pub spec fn Piece.follows(self, shares: [Share], step: Step) -> Bool {
  k = @from / step
  0 < @count <= step - @from % step
    and k + 1 < shares.size
    and identical(@ramp, ShareRamp { from: shares[k], to: shares[k + 1], step })
}

// Divides a voice's frames from `first` up to `end` into the steps in which a spot has a share.
pub fn pieces(shares: [Share], first: Size, end: Size, step: Step) -> List<Piece> {
  require end.ceil_div(step) < shares.size
  claim never panics
  claim every piece in result {
    first <= piece.from and piece.from + piece.count <= end and piece.follows(shares, step)
  }

  // Each frame that's heard is in exactly one piece.
  claim every frame in first..end {
    times_in(result, frame) == if is_heard(shares, frame, step) { 1 } else { 0 }
  }

  var found = List<Piece>(), at = first
  while at < end {
    invariant first <= at and (at <= end or at == first)

    invariant every frame in first..end {
      times_in(found, frame) == if frame < at and is_heard(shares, frame, step) { 1 } else { 0 }
    }

    k = at / step
    count = min(step - at % step, end - at)
    if shares[k] > 0.0 or shares[k + 1] > 0.0 {
      found.push(Piece {
        from: at,
        count,
        ramp: ShareRamp { from: shares[k], to: shares[k + 1], step },
      })
    }

    at += count
  }

  found
}

spec fn times_in(all: [Piece], frame: Int) -> Int {
  all.count(piece => piece.from <= frame < piece.from + piece.count)
}

// A share's path through one step.
pub data ShareRamp { from: Share, to: Share, step: Step }

pub inline fn ShareRamp.share_at(self, frame: F32) -> F32 {
  @from + (@to - @from) / F32(@step) * frame
}

// A share never changes by more than one step's worth between two samples, and each ramp ends where
// the next one begins. Both hold to within rounding.
pub proof fn ramps_never_jump(ramp: ShareRamp, frame: Int) {
  require 0 <= frame < ramp.step
  claim (F64(ramp.share_at(F32(frame + 1))) - ramp.share_at(F32(frame))).abs()
    <= 1.0 / F64(ramp.step) + 2e-6
  claim (ramp.share_at(0.0) - ramp.from).abs() <= 1e-6
  claim (ramp.share_at(F32(ramp.step)) - ramp.to).abs() <= 1e-6
}

// A spot's share of one frame of a line.
pub spec fn share_of(shares: [Share], frame: Int, step: Step) -> F32 {
  require 0 <= frame, frame / step + 1 < shares.size

  ShareRamp { from: shares[frame / step], to: shares[frame / step + 1], step }.share_at(
    F32(frame % step)
  )
}

// A share doesn't jump anywhere along a line, even where two ramps join, whatever the shares are.
pub proof fn lines_never_jump(shares: [Share], frame: Int, step: Step) {
  require 0 <= frame, frame / step + 1 < shares.size, (frame + 1) / step + 1 < shares.size
  claim (F64(share_of(shares, frame + 1, step)) - share_of(shares, frame, step)).abs()
    <= 1.0 / F64(step) + 5e-6

  k = frame / step
  ramp = ShareRamp { from: shares[k], to: shares[k + 1], step }
  if frame % step == step - 1 {
    prove (frame + 1) / step == k + 1 and (frame + 1) % step == 0
    joins_never_jump(ramp, ShareRamp { from: shares[k + 1], to: shares[k + 2], step })
  } else {
    prove (frame + 1) / step == k and (frame + 1) % step == frame % step + 1
    ramps_never_jump(ramp, frame % step)
    prove 1.0 / F64(step) + 2e-6 <= 1.0 / F64(step) + 5e-6
  }
}

proof fn joins_never_jump(ramp: ShareRamp, next: ShareRamp) {
  require identical(next.from, ramp.to)
  claim (F64(next.share_at(0.0)) - ramp.share_at(F32(ramp.step - 1))).abs()
    <= 1.0 / F64(ramp.step) + 5e-6

  ramps_never_jump(ramp, ramp.step - 1)
  ramps_never_jump(next, 0)
}

// A frame has the same share however its line is cut into pieces. That `Piece.share_at` adds its
// two whole F32s exactly is only tested.
pub proof fn cuts_change_nothing(shares: [Share], piece: Piece, i: Int, step: Step) {
  require piece.follows(shares, step), 0 <= i < piece.count
  claim (piece.from + i) / step + 1 < shares.size
    and identical(
      piece.ramp.share_at(F32(piece.from % step + i)),
      share_of(shares, piece.from + i, step),
    )
}
