// Plans a scene's mix. Each line is divided between spots first, and each spot's input is convolved
// afterward. So an echo rings on from where its word was spoken, a move never changes a sound
// that's already in the air, and actors who share a spot share its convolution.
import parallel
import ./duck
import ./envelope { Envelope }
import ./fft
import ./library { Library }
import ./movement { Share, SpotId }
import ./script { Space }
import ./smoothing
import ./stage { Line, Play, Scene }
import ./wav
import ./words { Word }

// At most this many lines in any block get a bus of their own. A crowd does better to share its
// spots'.
const max_blends = 3

// A line's start, its length and its echo are each no longer than a WAV file.
pub const max_end = 3 * wav.max_frames

// The response of a spot that has a part of some line.
pub data Response { file: Word, frames: Size } where 0 < frames <= wav.max_frames

// A bus is convolved with a blend of responses, and this is one of them.
pub data Part { response: Size, share: Share }

// The part of a line that goes to one bus.
pub data Send { bus: Size, shares: List<Share> }

pub data Speech { line: Line, sends: List<Send> }

// Bus n is just response n, and any later ones are blends. The speeches are in order of time.
// `dips` says how far down a ducked play is.
pub type Mix {
  pub readonly library: read Library,
  pub readonly responses: List<Response>,
  pub readonly buses: List<List<Part>>,
  pub readonly speeches: List<Speech>,
  pub readonly plays: List<Play>,
  pub readonly dips: Envelope,
}
  claim every response in @responses { @library.has_length(response.file, response.frames) }
  claim every parts in @buses {
    parts.size > 0 and every part in parts { part.response < @responses.size }
  }
  claim every speech in @speeches { speech.fits(@library, @buses.size) }
  claim are_in_order(@speeches)
  claim every play in @plays { @library.has(play.file) }

// Its line is the whole of a recording, and each send has a bus, and a share for each step.
pub spec fn Speech.fits(self, library: Library, buses: Int) -> Bool {
  library.has_length(@line.file, @line.frames)
    and 0 < @line.frames <= wav.max_frames
    and every send in @sends {
      send.bus < buses
        and send.shares.size == @line.frames.ceil_div(smoothing.step_at(library.rate)) + 1
    }
}

pub spec fn are_in_order(speeches: [Speech]) -> Bool {
  every j in 0..speeches.size {
    every i in 0..j { speeches[i].line.start <= speeches[j].line.start }
  }
}

pub fn Mix.new(spaces: [Space], scene: Scene, library: Library) -> Mix {
  from library
  proved require scene.is_placed(spaces.size)
  proved require every line in scene.lines { library.has_length(line.file, line.frames) }
  proved require every play in scene.plays { library.has(play.file) }
  proved require every space in spaces {
    every spot in space.spots { library.has(spot.file) }
  }

  claim identical(result.library, library) and result.speeches.size == scene.lines.size
  claim identical(result.plays, scene.plays)

  plans = spaces.map(space => space.spots.map(spot => spot.point))
  step = smoothing.step_at(library.rate)
  var shared = parallel.map(
    scene.lines,
    line => movement.shares_of(line, scene.walks[line.actor], plans, step),
  )
  movement.join_lines(scene.lines, edit shared, proof_only(plans), step)
  assemble(spaces, scene, shared, library)
}

spec fn is_spot(id: SpotId, spaces: [Space]) -> Bool {
  id.space < spaces.size and id.spot < spaces[id.space].spots.size
}

// Builds the whole mix, given each line's shares by spot.
fn assemble(
  spaces: [Space],
  scene: Scene,
  take shared: List<Map<SpotId, List<Share>>>,
  library: Library,
) -> Mix {
  from library
  proved require every line in scene.lines { library.has_length(line.file, line.frames) }
  proved require every play in scene.plays { library.has(play.file) }
  proved require every space in spaces {
    every spot in space.spots { library.has(spot.file) }
  }

  proved require shared.size == scene.lines.size and every n, by_spot in shared {
    every id, shares in by_spot {
      is_spot(id, spaces)
        and shares.size == scene.lines[n].frames.ceil_div(smoothing.step_at(library.rate)) + 1
    }
  }

  claim never panics
  claim identical(result.library, library) and result.speeches.size == scene.lines.size
  claim identical(result.plays, scene.plays)

  var numbers = Map<SpotId, Size>(), speeches = List<Speech>()
  for n, by_spot in take shared {
    invariant every id, number in numbers { is_spot(id, spaces) and number < numbers.size }
    invariant speeches.size == n and every speech in speeches { speech.fits(library, numbers.size) }

    speeches.push(Speech { line: scene.lines[n], sends: sends_for(by_spot, edit numbers) })
  }

  prove every id, _ in numbers { library.has(spaces[id.space].spots[id.spot].file) }
  responses = numbers.map((id, _) => {
    file = spaces[id.space].spots[id.spot].file
    Response { file, frames: library.header(file).frames }
  })

  var buses =
    List<List<Part>>.filled_by(responses.size, response => [Part { response, share: 1.0 }])
  speeches.sort_by_int(speech => speech.line.start)
  blend_still_speeches(edit speeches, edit buses, proof_only(library))
  dips = duck.depth(scene.lines, library.rate)
  Mix { library, responses, buses, speeches, plays: scene.plays, dips }
}

// Gives each spot that's new the next bus.
fn sends_for(
  take by_spot: Map<SpotId, List<Share>>,
  edit numbers: Map<SpotId, Size>,
) -> List<Send> {
  proved require every _, number in numbers { number < numbers.size }
  claim numbers.size >= (old numbers).size
  claim every id, number in numbers {
    number < numbers.size and ((old numbers).has(id) or (old by_spot).has(id))
  }

  claim every send in result {
    send.bus < numbers.size and any _, shares in old by_spot { shares.size == send.shares.size }
  }

  var sends = List<Send>()
  for id, shares in take by_spot {
    sends.push(Send { bus: numbers.get_or_insert(id, numbers.size), shares })
  }

  sends
}

// An actor who stands between spots needs only one convolution, with a blend of their responses.
fn blend_still_speeches(
  edit speeches: [Speech],
  edit buses: List<List<Part>>,
  library: ProofOnly<Library>,
) {
  spec spots = (old buses).size
  proved require every speech in speeches { speech.fits(library, buses.size) }
  proved require every parts in buses {
    parts.size > 0 and every part in parts { part.response < buses.size }
  }

  claim never panics
  claim every n, speech in speeches {
    speech.fits(library, buses.size) and speech.line.start == (old speeches)[n].line.start
  }

  claim every parts in buses {
    parts.size > 0 and every part in parts { part.response < spots }
  }

  var ends = List<Size>()
  for edit speech in speeches {
    ends.retain(end => end > speech.line.start)
    is_still = speech.sends.all(send => send.shares.all(share => share == send.shares[0]))
    if speech.sends.size < 2 or not is_still or ends.size == max_blends { continue }

    buses.push(speech.sends.map(send => Part { response: send.bus, share: send.shares[0] }))
    speech.sends = [
      Send { bus: buses.size - 1, shares: List<Share>.filled(speech.sends[0].shares.size, 1.0) },
    ]
    ends.push(speech.line.end() + fft.max_block)
  }
}

// The length of the mix, which ends with the last sample of the last echo or the last play.
pub fn Mix.frames(self) -> Size {
  claim never panics
  claim every speech in @speeches { @has_room_for(speech, result) }
  claim every play in @plays { play.end <= result }
  claim result <= max_end

  // No shorter mix would have room.
  claim every limit: Size {
    if every speech in @speeches { @has_room_for(speech, limit) }
        and every play in @plays { play.end <= limit } {
      result <= limit
    }
  }

  var frames = 0
  for speech in @speeches { frames = max(frames, @end_of(speech)) }
  for play in @plays { frames = max(frames, play.end) }

  frames
}

// There's room for the last sample of a line to sound through the whole of each of its responses.
spec fn Mix.has_room_for(self, speech: Speech, frames: Int) -> Bool {
  every send in speech.sends {
    send.bus < @buses.size and every part in @buses[send.bus] {
      part.response < @responses.size
        and speech.line.start + (speech.line.frames - 1) + (@responses[part.response].frames - 1)
          < frames
    }
  }
}

fn Mix.end_of(self, speech: Speech) -> Size {
  proved require speech.fits(@library, @buses.size)
  claim never panics
  claim @has_room_for(speech, result) and result <= max_end
  claim every limit: Size {
    if @has_room_for(speech, limit) { result <= limit }
  }

  var end = 0
  for send in speech.sends {
    for part in @buses[send.bus] { end = max(end, @echo_end(speech.line, part)) }
  }

  end
}

pub fn Mix.longest_response(self) -> Size {
  @responses.map(response => response.frames).max() else 0
}

// Returns the first line whose echo goes on past so many frames.
pub fn Mix.line_beyond(self, frames: Size) -> Line? {
  claim never panics
  claim if result is some(line) { @library.has(line.file) }
  claim (result is none) == every speech in @speeches { @has_room_for(speech, frames) }

  var late = List<(Size, Line)>()
  for speech in @speeches {
    for send in speech.sends {
      for part in @buses[send.bus] {
        if @echo_end(speech.line, part) > frames { late.push((part.response, speech.line)) }
      }
    }
  }

  late.min_by(((response, line)) => (line.start, response))?.1
}

// Returns the position of each play that's heard in the frames from `start` up to `end`.
pub fn Mix.plays_in(self, start: Size, end: Size) -> List<Size> {
  claim never panics
  claim every n in result { n < @plays.size and @plays[n].frames_in(start, end) > 0 }

  var found = List<Size>()
  for n, play in @plays {
    if play.frames_in(start, end) > 0 { found.push(n) }
  }

  found
}

// Returns the first play that goes on past so many frames.
pub fn Mix.play_beyond(self, frames: Size) -> Play? {
  claim never panics
  claim if result is some(play) { @library.has(play.file) }
  claim (result is none) == every play in @plays { play.end <= frames }

  @plays.filter(play => play.end > frames).min_by(play => play.start)
}

fn Mix.echo_end(self, line: Line, part: Part) -> Size {
  line.end() + @responses[part.response].frames - 1
}
