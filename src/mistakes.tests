fn mistake_at(line: Size, start: Size, end: Size) -> Mistake {
  Span { line, start, end }.mistake("no")
}

test "mistakes are underlined, in the script's order" {
  expect Mistakes { all: [mistake_at(2, 5, 5), mistake_at(1, 4, 7)] }.report(
    "s",
    "one two\r\nthree",
  ) == "s:1:5: no\n    one two\n        ^^^\ns:2:6: no\n    three\n         ^"
}

test "an underline counts characters and tabs, and not a byte-order mark" {
  expect Mistakes { all: [mistake_at(1, 6, 10)] }.report("s", "\u{feff}\tZoë été")
    == "s:1:6: no\n     Zoë été\n         ^^^"
}

test "an underline lines up after wide letters and combining accents" {
  (name, columns) = each(("山田", 4), ("Zoe\u{308}", 3))
  second = mistake_at(1, name.size + 1, 2 * name.size + 1)
  expect Mistakes { all: [second] }.report("s", "{name} {name}").lines()[2]
    == "    {" ".repeat(columns)} {"^".repeat(columns)}"
}
