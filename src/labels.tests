import ./stage { Frame }

// At 1,024 Hz, the eighth frame is at 7,812.5 microseconds.
expect seconds(8, 1024) == "0.007813"
expect seconds(1, 1024) == "0.000977"
expect seconds(2, 1024) == "0.001953"
expect seconds(0, 48_000) == "0.000000"
expect seconds(767_999, 768_000) == "0.999999"
expect seconds(1 << 33, 1000) == "8589934.592000"

test "a time that an editor reads and rounds gives its frame" (frame: Frame, rate: Rate) {
  time = seconds(frame, rate).to_float() else panic("it isn't a number")
  expect (time * F64(rate)).round() == F64(frame)
}

test "just the control characters become spaces, one for each" {
  for code in 0..0x3000 {
    c = Char.of(u32(code)) else panic("it's below the surrogates")
    expect without_controls("{c}{c}é") == if "{c}".has_controls() { "  é" } else { "{c}{c}é" }
  }
}

test "the labels are named after the mix" {
  (mix, expected): (Setting, Str) = each(
    ("mix.wav", "mix.txt"),
    ("voices/Take.2.WAV", "voices/Take.2.txt"),
    ("/out/mix.Wav", "/out/mix.txt"),
    ("../mix.wav.wav", "../mix.wav.txt"),
    ("out/.wav", "out/.txt"),
    ("final.v2", "final.v2.txt"),
    ("mix.txt", "mix.txt.txt"),
    ("mix.", "mix..txt"),
    ("wav", "wav.txt"),
    ("old.wav/mix", "old.wav/mix.txt"),
  )
  expect path_for(mix).display() == expected
}

fn passes(file: [u8]) -> Bool { could_be_labels(file.size, count => copy file[..count]) }

const label = "0.500000\t3.590000\tmara: voices/mara-01.wav\n"

test "a file isn't taken for labels if any line differs from a label in form" {
  other = each(
    "notes\n",
    "\n",
    "0.500000\t3.590000\tretake this\n",
    "0.500000\t0.500000\tmara: retake this\n",
    "3.590000\t0.500000\tmara: a.wav\n",
    "0.5\t3.590000\tmara: a.wav\n",
    "0.500000\t3.5900000\tmara: a.wav\n",
    "-0.500000\t3.590000\tmara: a.wav\n",
    "0.500000 3.590000 mara: a.wav\n",
    "0.500000\t3.590000\tmara: a.wav\tgood\n",
    "0.500000\t3.590000\tmara: a.wav\r\n",
  )
  expect passes(label) and passes(label.repeat(1000))
  expect not passes(other) and not passes(other + label) and not passes(label.repeat(1000) + other)
}

expect not passes(label.trim_end())
expect not passes(concat([label.trim_end(), [0xff], "\n"]))

test "only the start of a recording is read" {
  expect not could_be_labels(1 << 32, count => {
    expect count <= 1024
    List<u8>.filled(count, 0)
  })
}
