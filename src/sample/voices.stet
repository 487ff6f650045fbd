// Synthesizes voices for the sample scene. A buzz and a hiss pass through resonators that follow
// the letters of a line, which gives the rhythm and the vowels of speech, though not clear words.
import math { pi, tau }
import random
import ./rooms { rate }

// `pitch` is in hertz, `tract` scales the resonances, and `pace` scales the speed.
pub table Actor | pitch: F64 | tract: F64 | pace: F64 {
  mara          | 205.0      | 1.15       | 1.0
  tobias        | 118.0      | 1.0        | 1.0
  pip           | 290.0      | 1.3        | 1.15
  warden        | 82.0       | 0.88       | 0.8
}

// A sound of speech: its letters, its length, how much it buzzes and hisses, and three resonances.
table Phone | letters: Str | ms: F64 | buzz: F64 | hiss: F64 | f1: F64 | f2: F64 | f3: F64 {
  a         | "a"          | 125.0   | 1.0       | 0.0       | 730.0   | 1200.0  | 2450.0
  e         | "e"          | 95.0    | 1.0       | 0.0       | 530.0   | 1840.0  | 2480.0
  i         | "iy"         | 100.0   | 1.0       | 0.0       | 340.0   | 2100.0  | 2800.0
  o         | "o"          | 120.0   | 1.0       | 0.0       | 520.0   | 860.0   | 2410.0
  u         | "uw"         | 85.0    | 0.9       | 0.0       | 340.0   | 870.0   | 2240.0
  liquid    | "lr"         | 60.0    | 0.6       | 0.0       | 380.0   | 1150.0  | 1900.0
  nasal     | "mn"         | 70.0    | 0.45      | 0.0       | 260.0   | 1300.0  | 2400.0
  sibilant  | "szxj"       | 90.0    | 0.0       | 1.0       | 400.0   | 1700.0  | 2600.0
  breath    | "fhv"        | 45.0    | 0.1       | 0.3       | 450.0   | 1400.0  | 2400.0
  voiced    | "bdg"        | 55.0    | 0.12      | 0.1       | 220.0   | 1400.0  | 2400.0
  stop      | "ptkcq"      | 60.0    | 0.0       | 0.6       | 400.0   | 1600.0  | 2600.0
  gap       | " "          | 25.0    | 0.2       | 0.0       | 450.0   | 1400.0  | 2400.0
  pause     | ",.?!"       | 240.0   | 0.0       | 0.0       | 500.0   | 1500.0  | 2500.0
}

// Returns a dry mono recording of the text, which has to have a letter and end with punctuation, so
// that it fades out. Its peak is half of full scale.
pub fn speak(actor: Actor, text: Str, seed: Int) -> List<F32> {
  var throat = Throat { rng: random.new(seed), pitch: actor.pitch }, out = List<F64>()
  for phrase in phrases(text) {
    var accent = 1.0
    for i, letter in phrase {
      phone = Phone.all.first_where(it => it.letters.bytes.has(letter.lower_ascii())) else continue
      if phone is :gap { accent = 0.92 + 0.22 * throat.rng.float() }

      // The pitch sinks through a phrase, and rises at the end of a question.
      done = F64(i) / F64(phrase.size)
      rise = if phrase.ends_with("?") { 0.6 * done.powi(3) } else { 0.0 }
      throat.say(actor, phone, actor.pitch * accent * (1.12 - 0.27 * done + rise), edit out)
    }
  }

  peak = out.map(sample => sample.abs()).max() else panic("a line has a letter")
  out.map(sample => F32(0.5 * sample / peak))
}

// Splits the text after each mark of punctuation.
fn phrases(text: [u8]) -> List<[u8]> {
  var found = List<[u8]>(), start = 0
  for i, letter in text {
    if Phone.pause.letters.bytes.has(letter) {
      found.push(text[start..i + 1])
      start = i + 1
    }
  }

  found
}

// Each setting glides toward the current phone's, as a mouth does.
type Throat {
  rng: random.Rng,
  pitch: F64,
  phase: F64 = 0.0,
  buzz: F64 = 0.0,
  hiss: F64 = 0.0,
  formants: [F64; 3] = [500.0, 1500.0, 2500.0],
  resonators: [Resonator; 5] = [Resonator {}; 5],
}

// The settings change once in this many frames.
const tick = rate / 1000

fn Throat.say(edit self, actor: Actor, phone: Phone, pitch: F64, edit out: List<F64>) {
  ticks = (phone.ms / actor.pace).to_int(1, 1000) else panic("a phone lasts under a second")
  for t in 0..ticks {
    // A stop is silent until its burst.
    hiss = if phone is :stop and t < ticks * 2 / 3 { 0.0 } else { phone.hiss }
    @pitch += 0.02 * (pitch * (1.0 + 0.05 * @rng.normal()) - @pitch)
    for n, target in [phone.f1, phone.f2, phone.f3] {
      @formants[n] += 0.05 * (target * actor.tract - @formants[n])
      @resonators[n].tune(@formants[n], 80.0 + 30.0 * F64(n))
    }

    @resonators[3].tune(3400.0 * actor.tract, 250.0)
    @resonators[4].tune(5200.0 * actor.tract, 2200.0)
    for _ in 0..tick { out.push(@next_sample(phone.buzz, hiss)) }
  }
}

fn Throat.next_sample(edit self, buzz: F64, hiss: F64) -> F64 {
  @buzz += 0.002 * (buzz - @buzz)
  @hiss += 0.004 * (hiss - @hiss)
  @phase = (@phase + @pitch / F64(rate)).floor_mod(1.0)

  // The vocal folds are open for 60% of each cycle, and this is how fast the air flow changes.
  open = @phase / 0.6
  pulse = if open < 1.0 { 2.0 * open - 3.0 * open * open } else { 0.0 }
  noise = @rng.float() - 0.5
  var sound = @buzz * (pulse + 0.06 * noise)
  for n in 0..4 { sound = @resonators[n].filter(sound) }
  sound + 0.25 * @resonators[4].filter(@hiss * noise)
}

// A filter with two poles, which passes the lowest frequencies unchanged.
type Resonator { b: F64 = 0.0, c: F64 = 0.0, last: F64 = 0.0, before_last: F64 = 0.0 }

fn Resonator.tune(edit self, hertz: F64, bandwidth: F64) {
  radius = (-pi * bandwidth / F64(rate)).exp()
  @b = 2.0 * radius * (tau * hertz / F64(rate)).cos()
  @c = -radius * radius
}

fn Resonator.filter(edit self, input: F64) -> F64 {
  output = (1.0 - @b - @c) * input + @b * @last + @c * @before_last
  @before_last = @last
  @last = output
  output
}
