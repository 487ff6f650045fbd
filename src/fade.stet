// Fades a voice from spot to spot as its actor moves.
//
// The actor's position is looked up once in each step of 20 ms, and each spot's share of the voice
// moves in a straight line from one step to the next. So even a leap takes a whole step.
import ./floor { Point }
import ./stage { Line, Place, Walk }
import ./wav { Rate }

pub type Share = F32 where 0.0 <= it <= 1.0

// The number of frames in a step.
pub type Step = Int where 20 <= it <= 15_360

pub fn step_at(rate: Rate) -> Step { rate / 50 }

// Positions in the script's list of spaces, and in that space's list of spots.
pub data SpotId { space: Size, spot: Size }

// Returns each spot's share of a line at the start of each step, and at the end of the last one.
// Spots that never have a share are left out. `plans` has the points of each space's spots.
pub fn shares_of(
  line: Line,
  walks: [Walk],
  plans: [List<Point>],
  step: Step,
) -> Map<SpotId, List<Share>> {
  count = line.frames.ceil_div(step) + 1
  var by_spot = Map<SpotId, List<Share>>(), before = List<(Place, F64)>()
  for k in 0..count {
    // What the actor does after the line's last sample mustn't affect it.
    places = places_at(walks, line.start + min(k * step, line.frames - 1))
    if places == before {
      for _, edit of_spot in by_spot { of_spot[k] = of_spot[k - 1] }
      continue
    }

    for (place, weight) in places {
      for spot, share in floor.shares(plans[place.space], place.point) {
        if share * weight == 0.0 { continue }
        id = SpotId { space: place.space, spot }
        by_spot.get_or_insert_by(id, () => List<Share>.filled(count, 0.0))[k] = F32(share * weight)
      }
    }

    before = places
  }

  by_spot
}

// Returns where an actor is, with weights that add up to 1. Spaces have no floor plan in common, so
// an actor who's walking from one to another is partly at each end of the walk.
fn places_at(walks: [Walk], frame: Int) -> List<(Place, F64)> {
  walk = walks[walks.partition_point(walk => walk.start <= frame) - 1]
  if frame >= walk.end { return [(walk.to, 1.0)] }

  done = F64(frame - walk.start) / F64(walk.end - walk.start)
  if walk.from.space != walk.to.space { return [(walk.from, 1.0 - done), (walk.to, done)] }
  [(Place { ..walk.from, point: walk.from.point.toward(walk.to.point, done) }, 1.0)]
}

// Whether a spot has a share of any of the `size` frames from `offset`, in a voice of `frames`.
pub fn has_share(shares: [Share], offset: Int, size: Size, frames: Size, step: Step) -> Bool {
  (first, end) = (max(offset, 0), min(offset + size, frames))
  first < end and shares[first / step..end.ceil_div(step) + 1].any(share => share > 0.0)
}

// Divides the `size` frames from `offset`, in a voice of `frames`, into the steps in which a spot
// has a share. `add(from, count, ramp)` is called for each, with frames that count from the voice's
// start.
pub fn each_ramp(
  shares: [Share],
  offset: Int,
  size: Size,
  frames: Size,
  step: Step,
  add: fn(Size, Size, Ramp),
) {
  var at = max(offset, 0)
  end = min(offset + size, frames)
  while at < end {
    k = at / step
    count = min(step - at % step, end - at)
    if shares[k] > 0.0 or shares[k + 1] > 0.0 {
      add(at, count, Ramp { from: shares[k], to: shares[k + 1], step })
    }

    at += count
  }
}

// A share's path through one step.
pub data Ramp { from: Share, to: Share, step: Step }

pub inline fn Ramp.share_at(self, frame: F32) -> F32 { @from + (@to - @from) / F32(@step) * frame }

// A share never changes by more than one step's worth between two samples, and each ramp ends where
// the next one begins. Both hold to within rounding.
pub proof fn ramps_never_jump(ramp: Ramp, frame: Int) {
  require 0 <= frame < ramp.step
  claim (F64(ramp.share_at(F32(frame + 1))) - ramp.share_at(F32(frame))).abs()
    <= 1.0 / F64(ramp.step) + 2e-6
  claim (ramp.share_at(0.0) - ramp.from).abs() <= 1e-6
  claim (ramp.share_at(F32(ramp.step)) - ramp.to).abs() <= 1e-6
}
