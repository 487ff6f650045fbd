// Plans a scene's mix. Each line is divided between spots first, and each spot's input is convolved
// afterward. So an echo rings on from where its word was spoken, a move never changes a sound
// that's already in the air, and actors who share a spot share its convolution.
import parallel
import ./fade { Share, SpotId }
import ./fft
import ./library { Library }
import ./script { Space }
import ./stage { Line, Scene }
import ./words { Word }

// At most this many lines in any block get a bus of their own. A crowd does better to share its
// spots'.
const max_blends = 3

// The response of a spot that has a part of some line.
pub data Response { file: Word, frames: Size }

// A bus is convolved with a blend of responses, and this is one of them.
pub data Part { response: Size, share: Share }

// The part of a line that goes to one bus.
pub data Send { bus: Size, shares: List<Share> }

pub data Speech { line: Line, sends: List<Send> }

// Bus n is just response n, and any later ones are blends. The speeches are in order of time.
pub data Mix {
  library: read Library,
  responses: List<Response>,
  buses: List<List<Part>>,
  speeches: List<Speech>,
}

pub fn Mix.new(spaces: [Space], scene: Scene, library: Library) -> Mix {
  from library

  plans = spaces.map(space => space.spots.map(spot => spot.point))
  step = fade.step_at(library.rate)
  var numbers = Map<SpotId, Size>(), speeches = List<Speech>()
  shared =
    parallel.map(scene.lines, line => fade.shares_of(line, scene.walks[line.actor], plans, step))
  for n, by_spot in take shared {
    var sends = List<Send>()
    for id, shares in take by_spot {
      sends.push(Send { bus: numbers.get_or_insert(id, numbers.size), shares })
    }

    speeches.push(Speech { line: scene.lines[n], sends })
  }

  responses = numbers.map((id, _) => {
    file = spaces[id.space].spots[id.spot].file
    Response { file, frames: library.header(file).frames }
  })

  var buses =
    List<List<Part>>.filled_by(responses.size, response => [Part { response, share: 1.0 }])
  speeches.sort_by_int(speech => speech.line.start)
  blend_still_speeches(edit speeches, edit buses)
  Mix { library, responses, buses, speeches }
}

// An actor who stands between spots needs only one convolution, with a blend of their responses.
fn blend_still_speeches(edit speeches: [Speech], edit buses: List<List<Part>>) {
  var ends = List<Size>()
  for edit speech in speeches {
    ends.retain(end => end > speech.line.start)
    is_still = speech.sends.all(send => send.shares.all(share => share == send.shares[0]))
    if speech.sends.size < 2 or not is_still or ends.size == max_blends { continue }

    buses.push(speech.sends.map(send => Part { response: send.bus, share: send.shares[0] }))
    speech.sends = [
      Send { bus: buses.size - 1, shares: List<Share>.filled(speech.sends[0].shares.size, 1.0) },
    ]
    ends.push(speech.line.end() + fft.max_block)
  }
}

// The length of the mix, which ends with the last sample of the last echo.
pub fn Mix.frames(self) -> Size {
  claim every speech in @speeches { @has_room_for(speech, result) }

  var frames = 0
  for speech in @speeches { frames = max(frames, @end_of(speech)) }
  frames
}

// There's room for the last sample of a line to sound through the whole of each of its responses.
spec fn Mix.has_room_for(self, speech: Speech, frames: Int) -> Bool {
  every send in speech.sends {
    send.bus < @buses.size and every part in @buses[send.bus] {
      part.response < @responses.size
        and speech.line.start + (speech.line.frames - 1) + (@responses[part.response].frames - 1)
          < frames
    }
  }
}

fn Mix.end_of(self, speech: Speech) -> Size {
  claim @has_room_for(speech, result)

  var end = 0
  for send in speech.sends {
    for part in @buses[send.bus] { end = max(end, @echo_end(speech.line, part)) }
  }

  end
}

pub fn Mix.longest_response(self) -> Size {
  @responses.map(response => response.frames).max() else 0
}

// Returns the first line whose echo goes on past so many frames.
pub fn Mix.line_beyond(self, frames: Size) -> Line? {
  var late = List<(Size, Line)>()
  for speech in @speeches {
    for send in speech.sends {
      for part in @buses[send.bus] {
        if @echo_end(speech.line, part) > frames { late.push((part.response, speech.line)) }
      }
    }
  }

  late.min_by(((response, line)) => (line.start, response))?.1
}

fn Mix.echo_end(self, line: Line, part: Part) -> Size {
  line.end() + @responses[part.response].frames - 1
}
