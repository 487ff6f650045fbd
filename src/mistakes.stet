// Mistakes in a script, and how they're shown.
import printf
import unicode

// A part of one line. Lines count from 1, and `start` and `end` are byte offsets in the line.
pub data Span { line: Size, start: Size, end: Size }

pub spec fn Span.has(self, part: Span) -> Bool {
  part.line == @line and @start <= part.start <= part.end <= @end
}

// A span is part of a script whose lines have these sizes.
pub spec fn Span.is_in(self, sizes: [Int]) -> Bool {
  1 <= @line <= sizes.size and @start <= @end <= sizes[@line - 1]
}

pub data Mistake { span: Span, message: Text }

// All that one pass over a script found wrong.
pub data Mistakes { all: List<Mistake> }

pub spec fn Mistakes.are_in(self, sizes: [Int]) -> Bool {
  every mistake in @all { mistake.span.is_in(sizes) }
}

pub fn Span.mistake(self, message: Str) -> Mistake { Mistake { span: self, message } }

// Splits a script into lines. Some editors begin a file with a byte-order mark, which is dropped.
pub fn lines_of(script: [u8]) -> List<[u8]> {
  claim result.size == line_sizes(script).size
  claim every i, line in result { line.size == line_sizes(script)[i] }

  (script.strip_prefix([0xef, 0xbb, 0xbf]) else script).lines()
}

pub spec fn line_sizes(script: [u8]) -> [Int] {
  body = if script.starts_with([0xef, 0xbb, 0xbf]) { script[3..] } else { script }
  body.line_list().map(line => line.size)
}

// Shows each mistake as a compiler would, with its line underlined, in the script's order.
pub fn Mistakes.report(self, file_name: Str, script: [u8]) -> Text {
  proved require @are_in(line_sizes(script))
  claim never panics

  lines = lines_of(script)
  @all
    .sorted_by(mistake => (mistake.span.line, mistake.span.start))
    .map(mistake => mistake.report(file_name, lines[mistake.span.line - 1]))
    .join("\n")
}

fn Mistake.report(self, file_name: Str, line: [u8]) -> Text {
  require @span.start <= @span.end <= line.size
  claim never panics

  column = line[..@span.start].utf8_lossy().char_count() + 1
  indent = " ".repeat(unicode.display_width(shown(line[..@span.start])))
  underline = "^".repeat(max(unicode.display_width(shown(line[@span.start..@span.end])), 1))
  heading = "{file_name}:{@span.line}:{column}: {shown(@message)}"
  "{heading}\n    {shown(line)}\n    {indent}{underline}"
}

// Tabs become spaces so that an underline lines up.
fn shown(text: [u8]) -> Text {
  printf.replace_control_chars(text.utf8_lossy().replace("\t", " "))
}
