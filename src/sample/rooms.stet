// Synthesizes impulse responses for the sample scene. The listener is at 0, 0 and faces along y.
import math { pi, tau }
import random
import /src/floor { Point }

pub const rate = 48_000
const frames = 3 * rate
const speed_of_sound = 343.0

// `decay` is the seconds that a band takes to fall by 60 dB, and `reverb` is the tail's energy.
pub table Room | low_decay: F64 | high_decay: F64 | crossover_hz: F64 | reverb: F64 {
  hall         | 2.2            | 1.3             | 2000.0            | 0.012
  cave         | 3.4            | 1.5             | 800.0             | 0.016
}

// Returns three seconds of left and right pairs.
//
// The direct sound comes at once from every spot. If it were delayed by the distance, a voice
// between two spots would be heard twice, a few milliseconds apart, and sound hollow.
pub fn response(room: Room, source: Point, seed: Int) -> List<F32> {
  var rng = random.new(seed), out = List<F64>.filled(2 * frames, 0.0)
  add_arrival(edit out, 0.0, source, 1.0 / (1.0 + 0.25 * length(source)), 0.0)
  match room {
    :hall => add_walls(edit out, source)
    :cave => add_chambers(edit out, source)
  }

  for ear in 0..2 { add_tail(edit out, ear, room, edit rng) }

  // The last quarter second fades out, so that the response doesn't end with a step.
  List.filled_by(
    out.size,
    i => F32(0.8 * out[i] * min(F64(frames - 1 - i / 2) / F64(rate / 4), 1.0)),
  )
}

fn length(point: Point) -> F64 { point.distance_to(Point { x: 0.0, y: 0.0 }) }

// Adds one sound from a direction. `dullness`, from 0 to below 1, smears it to lose its treble.
fn add_arrival(edit out: [F64], seconds: F64, from: Point, gain: F64, dullness: F64) {
  angle = pi / 4.0 * (1.0 + 0.85 * from.x / max(length(from), 1.0))
  start = (seconds * F64(rate)).round().to_int(0, frames) else return
  var sample = gain * (1.0 - dullness)
  for t in start..min(start + 200, frames) {
    out[2 * t] += sample * angle.cos()
    out[2 * t + 1] += sample * angle.sin()
    sample *= dullness
  }
}

// The hall is 20 by 32 meters. Each reflection comes from a mirror image of the source.
fn add_walls(edit out: [F64], source: Point) {
  for across in -3..=3 {
    for along in -3..=3 {
      bounces = across.abs() + along.abs()
      if bounces == 0 { continue }
      image = Point {
        x: mirror(source.x, across, 0.0, 20.0),
        y: mirror(source.y, along, 10.0, 32.0),
      }

      seconds = (length(image) - length(source)) / speed_of_sound
      gain = F64(0.8).powi(bounces) / (1.0 + 0.25 * length(image))
      add_arrival(edit out, seconds, image, gain, 0.4)
    }
  }
}

fn mirror(position: F64, bounces: Int, middle: F64, size: F64) -> F64 {
  middle
    + F64(bounces) * size
    + if bounces % 2 == 0 { position - middle } else { middle - position }
}

// The cave's far chambers answer with separate echoes, from one side and then the other.
fn add_chambers(edit out: [F64], source: Point) {
  for n in 1..=7 {
    side = Point { x: if n % 2 == 0 { 9.0 } else { -9.0 }, y: F64(n) }
    seconds = 0.31 * F64(n) + 0.02 * F64(n % 3) - length(source) / speed_of_sound
    add_arrival(edit out, seconds, side, 0.3 * F64(0.6).powi(n - 1), 0.7 + 0.03 * F64(n))
  }
}

// Adds diffuse reverberation: noise that swells for some 40 ms, and loses its treble as it dies.
fn add_tail(edit out: [F64], ear: Int, room: Room, edit rng: random.Rng) {
  smoothing = 1.0 - (-tau * room.crossover_hz / F64(rate)).exp()
  var low = 0.0
  tail = List.filled_by(frames, t => {
    seconds = F64(t) / F64(rate)
    noise = rng.normal()
    low += smoothing * (noise - low)
    bands = low * remaining(seconds, room.low_decay)
      + 0.4 * (noise - low) * remaining(seconds, room.high_decay)
    bands * (1.0 - (-(seconds / 0.04).powi(2)).exp())
  })

  gain = (room.reverb / tail.sum(sample => sample * sample)).sqrt()
  for t, sample in tail { out[2 * t + ear] += gain * sample }
}

fn remaining(seconds: F64, decay: F64) -> F64 { F64(0.001).pow(seconds / decay) }
