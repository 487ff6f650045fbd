// Checks the sound files that a script names.
import ./mistakes { Mistake, Mistakes }
import ./script { Script }
import ./wav { Header, Rate }
import ./words { Word }

// The sounds, by the names that the script gives them. They all have the same rate.
pub data Library { rate: Rate, headers: Map<Text, Header> }

// Why a file couldn't be read.
pub data Unreadable { reason: Text }

// The script has no lines, so there's nothing to mix.
pub data NobodySpeaks {}

// Returns each file where it's first named, with the responses before the voices.
pub fn files_in(script: Script) -> List<Word> {
  claim every sizes: List<Int> {
    if script.is_in(sizes) {
      every file in result { file.span.is_in(sizes) }
    }
  }

  var files = Map<Text, Word>()
  for space in script.spaces {
    for spot in space.spots { _ = files.get_or_insert(spot.file.text, spot.file) }
  }

  for cue in script.cues {
    if cue.action is :says(file, _) { _ = files.get_or_insert(file.text, file) }
  }

  files.values()
}

// Reports each bad file where it's first named.
pub fn load(script: Script, header_of: fn(Str) -> Header fails Unreadable) -> Library {
  claim every sizes: List<Int> {
    if script.is_in(sizes) and fails Mistakes(wrong) { wrong.are_in(sizes) }
  }

  var headers = Map<Text, Header>(), found = List<Mistake>(), first: (Text, Rate)? = none
  for file in files_in(script) {
    header = header_of(file.text) catch unreadable {
      found.push(unusable(file, unreadable.reason))
      continue
    }

    (name, rate) = copy first else (file.text, header.layout.rate)
    first = (name, rate)
    if header.layout.rate != rate {
      reason = "its sample rate is {header.layout.rate} Hz, but that of '{name}' is {rate} Hz"
      found.push(unusable(file, reason))
    }

    headers[file.text] = header
  }

  if not found.is_empty() { fail Mistakes { all: found } }
  if not script.cues.any(cue => cue.action is :says(_, _)) { fail NobodySpeaks {} }
  (_, rate) = first else panic("a voice was loaded")
  Library { rate, headers }
}

pub fn unusable(file: Word, reason: Str) -> Mistake {
  file.span.mistake("can't use '{file.text}': {reason}")
}

pub fn Library.header(self, file: Word) -> Header {
  @headers.get(file.text) else panic("every sound in the script is loaded")
}
