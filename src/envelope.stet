// A level that moves in straight lines, and never jumps.
part proofs/envelope

import ./smoothing
import ./wav { Rate }

// A level in amplitude, from silence up to 120 dB.
pub type Gain = F64 where 0.0 <= it <= 1e6

// A frame of the mix. A fade can begin a little before the mix does, or after any file's end.
pub type At = Int where -(1 << 20) <= it <= 1 << 34

// A straight line that takes so many frames. The level then stays where it has got to.
type GainRamp { start: At, frames: Int, from: Gain, to: Gain } where 1 <= frames <= 1 << 35

fn GainRamp.end(self) -> Int { @start + @frames }

// How much the level rises from one frame to the next.
fn GainRamp.step(self) -> F64 { (@to - @from) / F64(@frames) }

fn GainRamp.level_at(self, frame: At) -> Gain {
  claim never panics
  claim @from <= result <= @to or @to <= result <= @from

  if frame <= @start { return @from }
  if frame >= @end() { return @to }

  // Only rounding could take it past either end.
  level = @from + @step() * F64(frame - @start)
  if @from <= @to { level.clamp(@from, @to) } else { level.clamp(@to, @from) }
}

// Each ramp takes over at its start, even if the one before it isn't over.
pub type Envelope { pub readonly shortest: smoothing.Frames, ramps: List<GainRamp> }
  claim @ramps.size > 0 and @ramps[0].from == @ramps[0].to
  claim every ramp in @ramps { ramp.frames >= @shortest }
  claim every j in 0..@ramps.size {
    every i in 0..j { @ramps[i].start <= @ramps[j].start }
  }
  // Each starts from the level that the one before it had reached.
  claim every n in 1..@ramps.size {
    identical(@ramps[n].from, @ramps[n - 1].level_at(@ramps[n].start))
  }

// A steady level, which can fade from `start` on.
pub fn Envelope.new(level: Gain, start: At, rate: Rate) -> Envelope {
  // No fade takes less than 20 ms.
  claim 50 * result.shortest >= rate

  shortest = smoothing.shortest_fade_at(rate)
  Envelope { shortest, ramps: [GainRamp { start, frames: shortest, from: level, to: level }] }
}

// Fades to a level, from wherever the last fade has got to, and returns the frame where it arrives.
// It waits for that fade to start, and goes on past `end` if it would take less than 20 ms.
pub fn Envelope.fade(edit self, to: Gain, start: At, end: At) -> Int {
  claim never panics
  claim @shortest == old @shortest and result >= max(start + @shortest, end)
  claim every frame: At {
    if frame >= result { @level_at(frame) == to }
  }

  last = @ramps[@ramps.size - 1]
  first = max(start, last.start)
  ramp = GainRamp {
    start: first,
    frames: max(end - first, @shortest),
    from: last.level_at(first),
    to,
  }

  @ramps.push(ramp)
  ramp.end()
}

// Part of an envelope that's straight up to `end`, with its first frame's level.
pub data Slope { level: Gain, step: F64, end: At }

// Returns as much of the frames from `start` up to `end` as is straight.
pub fn Envelope.slope(self, start: At, end: At) -> Slope {
  proved require start < end
  claim never panics
  claim start < result.end <= end

  // However an envelope is cut into slopes, they follow it, to within rounding.
  claim every frame in start..result.end {
    (result.level + result.step * F64(frame - start) - @level_at(frame)).abs() <= 1e-7
  }

  n = @ramp_at(start)
  ramp = @ramps[n]
  until = min(@ramps.get(n + 1)?.start else end, end)
  prove every frame in start..until { @ramp_at(frame) == n }
  if start >= ramp.end() { return Slope { level: ramp.to, step: 0.0, end: until } }
  prove every frame in start..min(ramp.end(), until) {
    (ramp.level_at(start) + ramp.step() * F64(frame - start) - ramp.level_at(frame)).abs() <= 1e-7
  } by {
    if start >= ramp.start { is_straight(ramp, start, frame) }
  }

  Slope { level: ramp.level_at(start), step: ramp.step(), end: min(ramp.end(), until) }
}

// The first ramp is steady, and also covers any frames before it.
fn Envelope.ramp_at(self, frame: At) -> Size {
  claim result < @ramps.size and (result == 0 or @ramps[result].start <= frame)
  claim every n in result + 1..@ramps.size { frame < @ramps[n].start }

  max(@ramps.partition_point(ramp => ramp.start <= frame) - 1, 0)
}

pub spec fn Envelope.level_at(self, frame: At) -> Gain { @ramps[@ramp_at(frame)].level_at(frame) }

// However its fades overlap, an envelope moves no faster than a 20 ms fade from silence to the
// loudest level that it's given, to within rounding.
pub proof fn never_jumps(envelope: Envelope, frame: At, next: At, loudest: Gain) {
  require next == frame + 1, every ramp in envelope.ramps { ramp.to <= loudest }
  claim (envelope.level_at(next) - envelope.level_at(frame)).abs()
    <= loudest / F64(envelope.shortest) + 1e-7

  // Both frames are on one ramp, which is nowhere above `loudest`.
  n = envelope.ramp_at(frame)
  starts_below(envelope, n, loudest)
  takes_over(envelope, n, envelope.ramp_at(next), next)
  ramps_never_jump(envelope.ramps[n], frame, next, loudest, envelope.shortest)
}
