import ./signals

fn header_of(name: Str) -> Header {
  if name is not "mono" | "stereo" | "fast" { fail Unreadable { reason: "it's missing" } }
  file = signals.float_file([0.5, 0.25], name == "stereo", if name == "fast" { 9000 } else { 8000 })
  signals.header_of(file) catch _ { panic("it's a good file") }
}

fn loaded(lines: [Str]) -> Library { load(script.parse(lines.join("\n")), header_of) }

test "a library has each file once, however it's used" {
  library =
    loaded(["space hall", "spot a at 0 0 uses stereo", "0 ann says mono", "1 ann says stereo"])
  expect library.rate == 8000
  expect library.headers.map((name, header) => "{name} {header.frames}") == ["stereo 1", "mono 2"]
}

test "each bad file is reported once, where it's first named" {
  names = ["gone", "mono", "stereo", "fast", "gone", "fast"]
  expect load(
    script.parse(names.map(name => "0 ann says {name}").join("\n")),
    header_of,
  ) fails Mistakes { all }
    and all.map(mistake => "{mistake.span.line}: {mistake.message}") == [
      "1: can't use 'gone': it's missing",
      "4: can't use 'fast': its sample rate is 9000 Hz, but that of 'mono' is 8000 Hz",
    ]
}

test "a script needs a line" {
  expect loaded(["space hall", each("", "spot a at 0 0 uses mono")]) fails NothingToMix {}
}
