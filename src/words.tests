fn split(line: [u8]) -> List<Text> { Words.new(1, line).rest.map(word => word.text) }

test "blanks separate words, quotes join them, and a comment ends them" {
  expect split(" a\t\"b # c\"  take#2.wav # \"d") == ["a", "b # c", "take#2.wav"]
  expect split("").is_empty() and split("  # a").is_empty()
}

test "a line that can't be split is a mistake" {
  expect split("a \"b c") fails Mistake {
    span: Span { start: 2, end: 6, .. },
    message: "this quote isn't closed",
  }

  expect split(['a', 0xe9]) fails Mistake {
    span: Span { start: 1, end: 2, .. },
    message: "this isn't UTF-8 text",
  }
}

test "a time is in seconds, with minutes and hours before them" {
  expect clock_time("2") == 2.0 and clock_time("90.5") == 90.5 and clock_time(".5") == 0.5
  expect clock_time("1:02.25") == 62.25 and clock_time("75:00") == 4500.0
  expect clock_time("1:00:01") == 3601.0
  expect clock_time(each("1:60", "1.5:00", "1:", "1:0:0:0", "-1", "1e3", "1.2.3", "")) is none
}

test "a number is a plain decimal, within its limit" {
  expect signed("-2.5", 10.0) == -2.5 and signed("+10", 10.0) == 10.0
  expect signed(each("-11", "--1", "++1", "nan", "."), 10.0) is none
  expect unsigned("9".repeat(400)) is none
}
