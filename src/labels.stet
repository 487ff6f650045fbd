// Labels, which mark each line and play in an audio editor.
import system { Setting }
import ./cue_sheet
import ./stage { Scene }
import ./wav { Rate }

const million = 1_000_000

pub fn of(scene: Scene, rate: Rate) -> Text {
  proved require every line in scene.lines { line.frames <= wav.max_frames }
  claim never panics

  var text = ""
  for entry in cue_sheet.entries(scene) {
    title = without_controls("{entry.name}: {entry.file.text}")
    text.add("{seconds(entry.start, rate)}\t{seconds(entry.end, rate)}\t{title}\n")
  }

  text
}

fn seconds(frame: Size, rate: Rate) -> Text {
  time = microseconds(frame, rate)
  "{time / million}.{(time % million).zero_pad(6)}"
}

fn microseconds(frame: Size, rate: Rate) -> Int {
  // It's the nearest, and a half goes up.
  claim -rate < 2 * (result * rate - frame * 1_000_000) <= rate

  // It's less than half a sample out, so rounding it to samples gives the frame.
  claim -500_000 < result * rate - frame * 1_000_000 < 500_000

  (2 * million * frame + rate) / (2 * rate)
}

fn without_controls(text: Str) -> Text {
  var plain = ""
  for c in text.chars {
    plain.push_char(if Int(c) is 0..=0x1f | 0x7f..=0x9f { ' ' } else { c })
  }

  plain
}

// The mix's path, with .txt in place of a final .wav, or else added.
pub fn path_for(mix: Setting) -> Path {
  // Setting.with_extension would take a file that's named just ".wav" to have none.
  var parts = mix.split_settings(".")
  if mix.lower_ascii().ends_with(".wav") { _ = parts.pop() }
  var name: Setting = ""
  for part in parts { name = "{name}{part}." }
  "{name}txt"
}

// A label's two times are within this many bytes of its start.
const times_size = 64

// Whether each of a file's lines is a label that `of` could have made. `read_first(n)` gives its
// first n bytes. It's only read whole if it starts like one, since a recording can be huge.
pub fn could_be_labels<E>(size: Size, read_first: fn(Size) -> List<u8> fails E) -> Bool {
  claim never panics

  if after_times(read_first(min(size, times_size))) is none { return false }
  read_first(size).strip_suffix("\n") is some(lines) and lines.split('\n').all(is_label)
}

fn is_label(line: [u8]) -> Bool {
  after_times(line)?.utf8() is some(title) and title.contains(": ") and not title.has_controls()
}

// Returns what follows a start and a later end, each with its tab.
fn after_times(label: [u8]) -> [u8]? {
  (start, some(rest)) = label.cut('\t') else return none
  (end, some(title)) = rest.cut('\t') else return none
  if (try read_time(start)) < (try read_time(end)) { title } else { none }
}

// Returns the seconds and the microseconds.
fn read_time(time: [u8]) -> (u64, u64)? {
  (whole, some(decimals)) = time.cut('.') else return none
  if decimals.size == 6 { (try whole.to_u64(), try decimals.to_u64()) } else { none }
}
