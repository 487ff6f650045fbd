// Splits a line of a script into words, and reads them in order.
import ./mistakes { Mistake, Span }

pub data Word { text: Text, span: Span }

// The words that are left of a line, which is `whole`. `end` is where a missing word would go.
// `hiding_break` is a line break in its comment, if that hides something.
pub type Words { rest: Deque<Word>, end: Span, hiding_break: Span?, pub readonly whole: Span }
  claim @whole.has(@end) and every word in @rest { @whole.has(word.span) }
  claim if @hiding_break is some(span) { @whole.has(span) }
  claim every method { @whole == old @whole }

const blank = ascii_set(" \t")

// Words are separated by blanks, and may be put in double quotes. A word that starts with # begins
// a comment.
pub fn Words.new(line: Size, bytes: [u8]) -> Words {
  claim if succeeds { result.whole == Span { line, start: 0, end: bytes.size } }
  claim if fails Mistake { span, .. } { Span { line, start: 0, end: bytes.size }.has(span) }

  if bytes.find_invalid_utf8() is some(at) {
    fail Span { line, start: at, end: at + 1 }.mistake("this isn't UTF-8 text")
  }

  var rest = Deque<Word>(), end = 0
  loop {
    start = bytes.skip(end, blank)
    if start == bytes.size or bytes[start] == '#' { break }
    text = if bytes[start] == '"' {
      size = bytes[start + 1..].find('"')
        else fail Span { line, start, end: bytes.size }.mistake("this quote isn't closed")
      end = start + size + 2
      bytes[start + 1..end - 1]
    } else {
      end = start + bytes[start..].find_in_or_end(blank)
      bytes[start..end]
    }

    rest.push_back(Word { text: text.utf8_lossy(), span: Span { line, start, end } })
  }

  Words {
    rest,
    end: Span { line, start: end, end },
    hiding_break: find_hiding_break(line, bytes, end),
    whole: Span { line, start: 0, end: bytes.size },
  }
}

// Only a newline ends a line, but an editor may also start a new one at any of these.
fn is_break(c: Char) -> Bool { Int(c) is 0x0b..=0x0d | 0x85 | 0x2028 | 0x2029 }

// Returns the first break after `from`, if it's followed by anything but breaks and blanks.
fn find_hiding_break(line: Size, bytes: [u8], from: Size) -> Span? {
  claim if result is some(span) { Span { line, start: 0, end: bytes.size }.has(span) }

  var first: Span? = none, at = from
  while bytes.decode_char(at) is some((c, size)) {
    if is_break(c) {
      if first is none { first = Span { line, start: at, end: at + size } }
    } else if first is not none and not blank.has(bytes[at]) {
      return first
    }

    at += size
  }

  none
}

// Fails if part of the line's comment looks like a line of its own.
pub fn Words.check_comment(self) {
  if @hiding_break is some(span) {
    fail span.mistake(
      "a line break in this comment hides what follows it, so start a new line there"
    )
  }
}

pub fn Words.peek(self) -> read Word? { @rest.first() }

// Takes the next word, and converts it. `what` describes it, in case it's missing or wrong.
pub fn Words.read<T: Owned>(edit self, what: Str, convert: fn(Word) -> T?) -> T {
  word = @rest.pop_front() else fail @end.mistake("expected {what} at the end of this line")
  convert(word) else fail word.span.mistake("expected {what}, but found '{word.text}'")
}

// Takes the next word only if it's this one.
pub fn Words.accept(edit self, keyword: Str) -> Bool {
  is_next = @rest.first() is some(word) and word.text == keyword
  if is_next { _ = @rest.pop_front() }
  is_next
}

// Takes the next word, which has to be this one. `then` describes what follows it.
pub fn Words.keyword(edit self, keyword: Str, then: Str) {
  _ = @read("'{keyword}' and {then}", word => if word.text == keyword { true } else { none })
}

pub fn Words.finish(self) {
  if @rest.first() is some(word) {
    fail word.span.mistake("expected the end of the line, but found '{word.text}'")
  }
}

// Reads a number such as 2, 0.5 or .5, with no sign or exponent.
pub fn unsigned(text: Str) -> F64? {
  if not text.bytes.all(byte => byte.is_digit() or byte == '.') { return none }
  number = try text.to_float()
  if number.is_finite() { number } else { none }
}

// Reads a number from -limit to limit.
pub fn signed(text: Str, limit: F64) -> F64? {
  number = if text.strip_prefix("-") is some(digits) {
    -(try unsigned(digits))
  } else {
    try unsigned(text.trim_prefix("+"))
  }

  if number.abs() <= limit { number } else { none }
}

// Reads seconds, minutes:seconds or hours:minutes:seconds, and returns the seconds.
pub fn clock_time(text: Str) -> F64? {
  parts = text.split(':').list()
  if parts.size > 3 { return none }
  var seconds = 0.0
  for i, part in parts {
    number = try unsigned(part)
    if (i > 0 and number >= 60.0) or (i < parts.size - 1 and part.has('.')) { return none }
    seconds = 60.0 * seconds + number
  }

  if seconds.is_finite() { seconds } else { none }
}
