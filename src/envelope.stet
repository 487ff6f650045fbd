// A level that moves in straight lines, and never jumps.
import ./wav { Rate }

// A level in amplitude, from silence up to 120 dB.
pub type Gain = F64 where 0.0 <= it <= 1e6

// A frame of the mix. A fade can begin a little before the mix does, or after any file's end.
pub type At = Int where -(1 << 20) <= it <= 1 << 34

// A straight line that takes so many frames. The level then stays where it has got to.
type Ramp { start: At, frames: Int, from: Gain, to: Gain } where 1 <= frames <= 1 << 35

fn Ramp.end(self) -> Int { @start + @frames }

// How much the level rises from one frame to the next.
fn Ramp.step(self) -> F64 { (@to - @from) / F64(@frames) }

fn Ramp.level_at(self, frame: At) -> Gain {
  if frame <= @start { return @from }
  if frame >= @end() { return @to }

  // Only rounding could take it past either end.
  (@from + @step() * F64(frame - @start)).clamp(min(@from, @to), max(@from, @to))
}

// Each ramp takes over at its start, even if the one before it isn't over. None takes fewer frames
// than `shortest`.
pub type Envelope { shortest: Int, ramps: List<Ramp> } where 20 <= shortest <= 15_360

// A steady level, which can fade from `start` on.
pub fn Envelope.new(level: Gain, start: At, rate: Rate) -> Envelope {
  shortest = rate.ceil_div(50)
  Envelope { shortest, ramps: [Ramp { start, frames: shortest, from: level, to: level }] }
}

// Fades to a level, from wherever the last fade has got to, and returns the frame where it arrives.
// It waits for that fade to start, and goes on past `end` if it would take less than 20 ms.
pub fn Envelope.fade(edit self, to: Gain, start: At, end: At) -> Int {
  last = @ramps[@ramps.size - 1]
  first = max(start, last.start)
  ramp = Ramp { start: first, frames: max(end - first, @shortest), from: last.level_at(first), to }
  @ramps.push(ramp)
  ramp.end()
}

// Part of an envelope that's straight up to `end`, with its first frame's level.
pub data Slope { level: Gain, step: F64, end: At }

// Returns as much of the frames from `start` up to `end` as is straight.
pub fn Envelope.slope(self, start: At, end: At) -> Slope {
  n = @ramp_at(start)
  ramp = @ramps[n]
  until = min(@ramps.get(n + 1)?.start else end, end)
  if start >= ramp.end() { return Slope { level: ramp.to, step: 0.0, end: until } }
  Slope { level: ramp.level_at(start), step: ramp.step(), end: min(ramp.end(), until) }
}

// The first ramp is steady, and also covers any frames before it.
fn Envelope.ramp_at(self, frame: At) -> Size {
  max(@ramps.partition_point(ramp => ramp.start <= frame) - 1, 0)
}
