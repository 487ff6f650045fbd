// Why an envelope never jumps, and its slopes follow it, despite rounding.
part of envelope

// A ramp starts on an earlier one, so it can't start above every level that was given.
proof fn starts_below(envelope: Envelope, n: Size, loudest: Gain) {
  require n < envelope.ramps.size, every ramp in envelope.ramps { ramp.to <= loudest }
  claim envelope.ramps[n].from <= loudest

  if n > 0 { starts_below(envelope, n - 1, loudest) }
}

// Ramps that start at a frame don't change its level.
proof fn takes_over(envelope: Envelope, n: Size, m: Size, frame: At) {
  require n <= m < envelope.ramps.size, every k in n + 1..m + 1 { envelope.ramps[k].start == frame }
  claim identical(envelope.ramps[m].level_at(frame), envelope.ramps[n].level_at(frame))

  if m > n { takes_over(envelope, n, m - 1, frame) }
}

proof fn ramps_never_jump(ramp: GainRamp, frame: At, next: At, loudest: Gain, shortest: Int) {
  require next == frame + 1, ramp.from <= loudest, ramp.to <= loudest, 20 <= shortest <= ramp.frames
  claim (ramp.level_at(next) - ramp.level_at(frame)).abs() <= loudest / F64(shortest) + 1e-7

  if ramp.start <= frame < ramp.end() {
    is_straight(ramp, frame, next)
    prove ramp.step().abs() <= loudest / F64(shortest) + 1e-8
    one_step(
      ramp.level_at(frame),
      ramp.level_at(next),
      ramp.step(),
      next - frame,
      loudest / F64(shortest),
    )
  } else {
    prove ramp.level_at(next) == ramp.level_at(frame)
  }
}

// From any of its frames, a ramp goes on by its step.
proof fn is_straight(ramp: GainRamp, start: At, frame: At) {
  require ramp.start <= start <= frame <= ramp.end()
  claim (ramp.level_at(start) + ramp.step() * F64(frame - start) - ramp.level_at(frame)).abs()
    <= 2e-8

  is_on_line(ramp, start)
  is_on_line(ramp, frame)
  lines_add_up(ramp.from, ramp.step(), start - ramp.start, frame - start)
  errors_add_up(
    ramp.level_at(start),
    ramp.level_at(frame),
    ramp.from + ramp.step() * F64(start - ramp.start),
    ramp.from + ramp.step() * F64(frame - ramp.start),
    ramp.step() * F64(frame - start),
  )
}

proof fn is_on_line(ramp: GainRamp, frame: At) {
  require ramp.start <= frame <= ramp.end()
  claim (ramp.from + ramp.step() * F64(frame - ramp.start) - ramp.level_at(frame)).abs() <= 5e-9
  claim (ramp.step() * F64(frame - ramp.start)).abs() <= 1.1e6
}

proof fn lines_add_up(from: Gain, step: F64, a: Int, b: Int) {
  require 0 <= a <= 1 << 35,
    0 <= b <= 1 << 35,
    step.abs() <= 1e6,
    (step * F64(a + b)).abs() <= 1.1e6
  claim (from + step * F64(a) + step * F64(b) - (from + step * F64(a + b))).abs() <= 5e-9
  claim (step * F64(b)).abs() <= 2e6
}

proof fn errors_add_up(first: Gain, last: Gain, near_first: F64, near_last: F64, rise: F64) {
  require near_first.abs() <= 3e6, near_last.abs() <= 3e6, rise.abs() <= 2e6
  require (near_first - first).abs() <= 5e-9, (near_last - last).abs() <= 5e-9
  require (near_first + rise - near_last).abs() <= 5e-9
  claim (first + rise - last).abs() <= 2e-8
}

proof fn one_step(first: Gain, last: Gain, step: F64, frames: Int, limit: F64) {
  require frames == 1, 0.0 <= limit <= 1e6, step.abs() <= 2e6, step.abs() <= limit + 1e-8
  require (first + step * F64(frames) - last).abs() <= 2e-8
  claim (last - first).abs() <= limit + 1e-7
}
