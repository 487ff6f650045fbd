// Loads the sound files that a script names.
import ./convolve { Response }
import ./mistakes { Mistake, Mistakes }
import ./script { Script }
import ./wav { Rate, Sound }
import ./words { Word }

// The sounds, by the names that the script gives them. They all have the same rate.
pub data Library { rate: Rate, voices: Map<Text, List<F32>>, responses: Map<Text, Response> }

// Why a file couldn't be read.
pub data Unreadable { reason: Text }

// The script has no lines, so there's nothing to mix.
pub data NobodySpeaks {}

// Reads each file once for each way that it's used, and reports each bad one where it's first
// named.
pub fn load(script: Script, read: fn(Str) -> List<u8> fails Unreadable) -> Library {
  var loader = Loader {}, voices = Map<Text, List<F32>>(), responses = Map<Text, Response>()
  for space in script.spaces {
    for spot in space.spots {
      if responses.has(spot.file.text) { continue }
      if loader.load(spot.file, read) is some(sound) {
        responses[spot.file.text] = as_response(sound)
      }
    }
  }

  for cue in script.cues {
    :says(file, _) = cue.action else continue
    if voices.has(file.text) { continue }
    if loader.load(file, read) is some(sound) { voices[file.text] = as_voice(sound) }
  }

  if not loader.found.is_empty() { fail Mistakes { all: loader.found.values() } }
  if voices.is_empty() { fail NobodySpeaks {} }
  (_, rate) = loader.first else panic("a voice was loaded")
  Library { rate, voices, responses }
}

pub fn Library.voice(self, file: Word) -> [F32] {
  @voices.get(file.text) else panic("every voice in the script is loaded")
}

pub fn Library.response(self, file: Word) -> read Response {
  @responses.get(file.text) else panic("every response in the script is loaded")
}

// `first` is the name and the rate of the first good file, and `found` has each bad file's mistake.
type Loader { first: (Text, Rate)? = none, found: Map<Text, Mistake> = Map() }

fn Loader.load(edit self, file: Word, read: fn(Str) -> List<u8> fails Unreadable) -> Sound? {
  if @found.has(file.text) { return none }
  var sound = wav.decode(read(file.text)) catch failure {
    @reject(file, match failure {
      Unreadable(unreadable) => unreadable.reason
      wav.Problem(problem) => problem.message
    })

    return none
  }

  (first, rate) = copy @first else (file.text, sound.rate)
  @first = (first, rate)
  if sound.rate != rate {
    @reject(file, "its sample rate is {sound.rate} Hz, but that of '{first}' is {rate} Hz")
    return none
  }

  drop_dust(edit sound.left)
  if edit sound.right is some(right) { drop_dust(edit right) }
  sound
}

// A float file's echo can decay into subnormal numbers, which make a render ten times slower. So
// anything that's 300 dB below full scale counts as silence.
simd fn drop_dust(edit samples: [F32]) {
  for edit sample in samples {
    sample = if sample.abs() < 1e-15 { 0.0 } else { sample }
  }
}

fn Loader.reject(edit self, file: Word, reason: Str) {
  @found[file.text] = file.span.mistake("can't use '{file.text}': {reason}")
}

// A mono response is heard the same in both ears.
fn as_response(take sound: Sound) -> Response {
  Sound { left, right, .. } = take sound
  Response { right: right else copy left, left }
}

// An actor is in one place, so a stereo recording is averaged.
fn as_voice(take sound: Sound) -> List<F32> {
  Sound { left, right, .. } = take sound
  other = right else return left
  List.filled_by(left.size, i => 0.5 * left[i] + 0.5 * other[i])
}
