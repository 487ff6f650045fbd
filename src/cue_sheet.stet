// A table of when each line is spoken and each track plays, for a writer who has to time other cues
// around them.
import unicode
import ./mix { max_end }
import ./stage { Scene, timecode }
import ./wav { Rate }
import ./words { Word }

// A line or a play, from its first frame up to `end`.
pub data Entry { start: Size, end: Size, name: Text, file: Word }

// The lines and plays in order of time, with ties in the script's order.
pub fn entries(scene: Scene) -> List<Entry> {
  lines = scene.lines.map(line => Entry {
    start: line.start,
    end: line.end(),
    name: line.actor,
    file: line.file,
  })

  plays = scene.plays.map(play => Entry {
    start: play.start,
    end: play.end,
    name: play.track,
    file: play.file,
  })

  (lines + plays).sorted_by(entry => (entry.start, entry.file.span.line))
}

// `frames` is the length of the whole mix.
pub fn of(scene: Scene, frames: Size, rate: Rate) -> Text {
  proved require frames <= max_end, every line in scene.lines { line.frames <= wav.max_frames }
  claim never panics

  var rows: List<List<Text>> = [["start", "end", "actor", "voice"]]
  for entry in entries(scene) {
    rows.push([timecode(entry.start, rate), timecode(entry.end, rate), entry.name, entry.file.text])
  }

  last = if scene.plays.is_empty() { "The last echo" } else { "The mix" }
  "{unicode.format_table(rows, [])}{last} ends at {timecode(frames, rate)}.\n"
}
