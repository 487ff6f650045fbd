// The files of the sample scene. Its script says which sounds to make: a response for each spot's
// position, and a voice for the comment beside each line.
import parallel
import /src/script { Cue, Space, Spot }
import /src/wav
import ./rooms { Room }
import ./voices { Actor }

pub const script_name = "scene.txt"
pub const folders = ["rooms", "voices"]

const script_text: [u8] = embed "scene.txt"

pub data File { name: Text, contents: List<u8> }

pub fn all() -> List<File> {
  parsed = script.parse(script_text) catch _ { panic("the sample script has no mistakes") }
  var files: List<File> = [File { name: script_name, contents: copy script_text }]
  for space in parsed.spaces {
    files.append(parallel.map(space.spots, spot => response_file(space, spot)))
  }

  files + parallel.map(parsed.cues, cue => voice_file(cue)).filter_map(file => file)
}

fn response_file(space: Space, spot: Spot) -> File {
  room = Room.from_name(space.name.text) else panic("each of the sample's spaces is a Room")
  wav_file(spot.file.text, rooms.response(room, spot.point, spot.file.span.line), true, :pcm24)
}

fn voice_file(cue: Cue) -> File? {
  :actor(:says(file, _)) = cue.action else return none
  actor = Actor.from_name(cue.name.text) else panic("each of the sample's actors is an Actor")
  (_, some(comment)) = script_text.lines()[file.span.line - 1].cut('#')
    else panic("each of the sample's lines has its words beside it")
  wav_file(
    file.text,
    voices.speak(actor, comment.trim().utf8_lossy(), file.span.line),
    false,
    :pcm16,
  )
}

fn wav_file(name: Str, samples: [F32], is_stereo: Bool, format: wav.Format) -> File {
  var contents = List<u8>()
  wav.write(samples, is_stereo, rooms.rate, format, piece => contents.extend(piece))
  File { name, contents }
}
