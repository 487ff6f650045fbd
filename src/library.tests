fn read_fake(name: Str) -> List<u8> {
  if name == "text" { return copy "hello".bytes }
  if name is not "mono" | "stereo" | "fast" | "faint" { fail Unreadable { reason: "it's missing" } }
  var file = List<u8>()
  rate: Rate = if name == "fast" { 9000 } else { 8000 }
  samples: [F32; 2] = if name == "faint" { [-1e-14, 1e-40] } else { [0.5, 0.25] }
  wav.write(samples, name == "stereo", rate, :float32, piece => file.extend(piece))
  file
}

fn loaded(lines: [Str]) -> Library { load(script.parse(lines.join("\n")), read_fake) }

test "a voice is mono and a response is stereo, whatever their files are" {
  library = loaded([
    "space hall",
    "spot a at 0 0 uses mono",
    "spot b at 0 1 uses stereo",
    "0 ann says mono",
    "1 ann says stereo",
  ])

  expect library.rate == 8000
  expect library.responses["mono"] == Response { left: [0.5, 0.25], right: [0.5, 0.25] }
  expect library.responses["stereo"] == Response { left: [0.5], right: [0.25] }
  expect library.voices["mono"] == [0.5, 0.25] and library.voices["stereo"] == [0.375]
}

test "each bad file is reported once, where it's first named" {
  names = ["gone", "mono", "text", "fast", "gone", "fast"]
  expect load(
    script.parse(names.map(name => "0 ann says {name}").join("\n")),
    read_fake,
  ) fails Mistakes { all }
    and all.map(mistake => "{mistake.span.line}: {mistake.message}") == [
      "1: can't use 'gone': it's missing",
      "3: can't use 'text': it isn't a WAV file",
      "4: can't use 'fast': its sample rate is 9000 Hz, but that of 'mono' is 8000 Hz",
    ]
}

test "a script needs a line" {
  expect loaded(["space hall", each("", "spot a at 0 0 uses mono")]) fails NobodySpeaks {}
}

test "a subnormal sample is silence, but a very quiet one is kept" {
  expect loaded(["0 ann says faint"]).voices["faint"] == [-1e-14, 0.0]
}
