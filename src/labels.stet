// A label track, which marks each line and play in an audio editor.
import ./cue_sheet
import ./stage { Scene }
import ./wav { Rate }

const million = 1_000_000

pub fn of(scene: Scene, rate: Rate) -> Text {
  var track = ""
  for entry in cue_sheet.entries(scene) {
    title = without_controls("{entry.name}: {entry.file.text}")
    track.add("{seconds(entry.start, rate)}\t{seconds(entry.end, rate)}\t{title}\n")
  }

  track
}

fn seconds(frame: Size, rate: Rate) -> Text {
  time = microseconds(frame, rate)
  "{time / million}.{(time % million).zero_pad(6)}"
}

fn microseconds(frame: Size, rate: Rate) -> Int { (2 * million * frame + rate) / (2 * rate) }

fn without_controls(text: Str) -> Text {
  var plain = ""
  for c in text.chars {
    plain.push_char(if Int(c) is 0..=0x1f | 0x7f..=0x9f { ' ' } else { c })
  }

  plain
}
