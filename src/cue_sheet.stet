// A table of when each line is spoken, for a writer who has to time other cues around them.
import unicode
import ./mix { max_end }
import ./stage { Scene, timecode }
import ./wav { Rate }

// `frames` is the length of the whole mix.
pub fn of(scene: Scene, frames: Size, rate: Rate) -> Text {
  proved require frames <= max_end, every line in scene.lines { line.frames <= wav.max_frames }
  claim never panics

  var rows: List<List<Text>> = [["start", "end", "actor", "voice"]]
  for line in scene.lines.sorted_by(line => line.start) {
    rows.push([
      timecode(line.start, rate),
      timecode(line.start + line.frames, rate),
      line.actor,
      line.file.text,
    ])
  }

  "{unicode.format_table(rows, [])}The last echo ends at {timecode(frames, rate)}.\n"
}
