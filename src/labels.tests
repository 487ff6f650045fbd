import ./stage { Frame }

// At 1,024 Hz, the eighth frame is at 7,812.5 microseconds.
expect seconds(8, 1024) == "0.007813"
expect seconds(1, 1024) == "0.000977"
expect seconds(2, 1024) == "0.001953"
expect seconds(0, 48_000) == "0.000000"
expect seconds(767_999, 768_000) == "0.999999"
expect seconds(1 << 33, 1000) == "8589934.592000"

test "a time that an editor reads and rounds gives its frame" (frame: Frame, rate: Rate) {
  time = seconds(frame, rate).to_float() else panic("it isn't a number")
  expect (time * F64(rate)).round() == F64(frame)
}

test "just the control characters become spaces, one for each" {
  for code in 0..0x3000 {
    c = Char.of(u32(code)) else panic("it's below the surrogates")
    expect without_controls("{c}{c}é") == if "{c}".has_controls() { "  é" } else { "{c}{c}é" }
  }
}
