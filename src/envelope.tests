// Follows the slopes from frame 0, as the mix does.
fn levels_of(envelope: Envelope, frames: At) -> List<F64> {
  var levels = List<F64>()
  while levels.size < frames {
    slope = envelope.slope(levels.size, frames)
    expect levels.size < slope.end <= frames
    for i in 0..slope.end - levels.size { levels.push(slope.level + slope.step * F64(i)) }
  }

  levels
}

test "a fade starts at its cue, is straight, and then holds its level" {
  var envelope = Envelope.new(1.0, 5, 1000)
  expect envelope.fade(3.0, 10, 42) == 42
  expect levels_of(envelope, 60)
    == List.filled_by(60, t => 1.0 + (F64(t - 10) / 16.0).clamp(0.0, 2.0))
}

test "a fade takes over from the level that the last one has reached" {
  var envelope = Envelope.new(0.0, 0, 1000)
  _ = envelope.fade(1.0, 0, 128)
  _ = envelope.fade(0.0, 32, 64)
  expect levels_of(envelope, 200) == List.filled_by(200, t => F64(max(min(t, 64 - t), 0)) / 128.0)
}

test "a fade takes at least 20 ms, at any rate" (rate: Rate) {
  var envelope = Envelope.new(1.0, 0, rate)
  frames = envelope.fade(0.0, 7, each(0, 7, 26)) - 7
  expect 50 * frames >= rate and 50 * (frames - 1) < rate
}
