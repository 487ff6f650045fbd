// Checks the sound files that a script names.
import ./mistakes { Mistake, Mistakes }
import ./script { Script }
import ./wav { Header, Rate }
import ./words { Word }

// The sounds, by the names that `script` gives them. They all have the same rate.
pub data Library {
  rate: Rate,
  headers: Map<Text, Header>,
  script: ProofOnly<Script> = proof_only(Script {}),
}

// This word of the script names one of the sounds.
pub spec fn Library.has(self, file: Word) -> Bool {
  @script.names(file) and @headers.has(file.text)
}

pub spec fn Library.has_all(self, script: Script) -> Bool {
  every file: Word {
    if script.names(file) { @has(file) }
  }
}

pub spec fn Library.has_length(self, file: Word, frames: Int) -> Bool {
  @has(file) and @headers[file.text].frames == frames
}

// Each mistake points to the name of one of the sounds.
pub spec fn Library.is_blamed_by(self, found: Mistakes) -> Bool {
  every mistake in found.all {
    any file: Word { @has(file) and file.span == mistake.span }
  }
}

// Why a file couldn't be read.
pub data Unreadable { reason: Text }

// The script has no lines and no plays, so there's nothing to mix.
pub data NothingToMix {}

// Returns each file where it's first named, with the responses first.
pub fn files_in(script: Script) -> List<Word> {
  claim every file in result { script.names(file) }
  claim every word: Word {
    if script.names(word) {
      any file in result { file.text == word.text }
    }
  }

  named = script.files()
  var files = List<Word>(), seen = Set<Text>()
  for file in named {
    invariant every name in seen {
      any kept in files { kept.text == name }
    }

    if seen.add(file.text) { files.push(file) }
  }

  files
}

// Reports each bad file where it's first named.
pub fn load(script: Script, header_of: fn(Str) -> Header fails Unreadable) -> Library {
  claim if succeeds {
    every name, header in result.headers { header_of(name) returns found and found == header }
  }

  claim if succeeds { identical(result.script, script) and result.has_all(script) }
  claim every sizes: List<Int> {
    if script.is_in(sizes) and fails Mistakes(wrong) { wrong.are_in(sizes) }
  }

  var headers = Map<Text, Header>(), found = List<Mistake>(), first: (Text, Rate)? = none
  files = files_in(script)
  for n, file in files {
    invariant if found.is_empty() {
      (n == 0 or first is not none) and every done in files[..n] { headers.has(done.text) }
    }

    header = header_of(file.text) catch unreadable {
      found.push(unusable(file, unreadable.reason))
      continue
    }

    (name, rate) = copy first else (file.text, header.layout.rate)
    first = (name, rate)
    if header.layout.rate != rate {
      reason = "its sample rate is {header.layout.rate} Hz, but that of '{name}' is {rate} Hz"
      found.push(unusable(file, reason))
    }

    headers[file.text] = header
  }

  if not found.is_empty() { fail Mistakes { all: found } }
  if not script.cues.any(cue => cue.file() is not none) { fail NothingToMix {} }
  (_, rate) = first else panic("a cue's file was loaded")
  Library { rate, headers, script: proof_only(script) }
}

pub fn unusable(file: Word, reason: Str) -> Mistake {
  file.span.mistake("can't use '{file.text}': {reason}")
}

pub fn Library.header(self, file: Word) -> Header {
  @headers.get(file.text) else panic("every sound in the script is loaded")
}
