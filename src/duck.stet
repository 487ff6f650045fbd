// Works out when ducked plays dip under the voices.
import ./envelope { Envelope }
import ./stage { Frame, Line }
import ./wav { Rate }

// Speech with no pause of 2 s or more, from `start` up to `end`.
type Passage { start: Frame, end: Size } where end <= 2 * wav.max_frames

// How far down a ducked play is, from 0 for not at all to 1 for all the way.
pub fn depth(lines: [Line], rate: Rate) -> Envelope {
  proved require every line in lines { line.frames <= wav.max_frames }
  claim never panics

  lead = (rate + 2) / 5  // This is 0.2 s, to the nearest frame.
  var dips = Envelope.new(0.0, -lead, rate)
  for passage in passages(lines, rate) {
    _ = dips.fade(1.0, passage.start - lead, passage.start)
    _ = dips.fade(0.0, passage.end, passage.end + rate)
  }

  dips
}

fn passages(lines: [Line], rate: Rate) -> List<Passage> {
  proved require every line in lines { line.frames <= wav.max_frames }
  claim never panics

  var found = List<Passage>()
  for line in lines.sorted_by(line => line.start) {
    if edit found.last() is some(last) and line.start < last.end + 2 * rate {
      last.end = max(last.end, line.end())
    } else {
      found.push(Passage { start: line.start, end: line.end() })
    }
  }

  found
}
