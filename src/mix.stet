// Plans a scene's mix. Each line is divided between spots first, and each spot's input is convolved
// afterward. So an echo rings on from where its word was spoken, a move never changes a sound
// that's already in the air, and actors who share a spot share its convolution.
import ./fade { Share, SpotId }
import ./library { Library }
import ./script { Space }
import ./stage { Line, Scene }
import ./words { Word }

// The part of a line that goes to one spot. `bus` is a position in the mix's list of buses.
pub data Send { bus: Size, shares: List<Share> }

pub data Speech { line: Line, sends: List<Send> }

// A spot that has a part of some line, with its response's file and length.
pub data Bus { file: Word, frames: Size }

// The speeches are in the script's order.
pub data Mix { library: read Library, buses: List<Bus>, speeches: List<Speech> }

pub fn Mix.new(spaces: [Space], scene: Scene, library: Library) -> Mix {
  from library

  plans = spaces.map(space => space.spots.map(spot => spot.point))
  step = fade.step_at(library.rate)
  var numbers = Map<SpotId, Size>(), speeches = List<Speech>()
  for line in scene.lines {
    sends = fade.shares_of(line, scene.walks[line.actor], plans, step)
      .map((id, shares) => Send { bus: numbers.get_or_insert(id, numbers.size), shares })
    speeches.push(Speech { line, sends })
  }

  buses = numbers.map((id, _) => {
    file = spaces[id.space].spots[id.spot].file
    Bus { file, frames: library.header(file).frames }
  })

  Mix { library, buses, speeches }
}

// The length of the mix, which ends with the last sample of the last echo.
pub fn Mix.frames(self) -> Size {
  // There's room for the last sample of every line to sound through the whole of each response.
  tested claim every speech in @speeches {
    every send in speech.sends {
      speech.line.start + (speech.line.frames - 1) + (@buses[send.bus].frames - 1) < result
    }
  }

  var frames = 0
  for speech in @speeches {
    for send in speech.sends { frames = max(frames, @echo_end(speech.line, send)) }
  }

  frames
}

pub fn Mix.longest_response(self) -> Size { @buses.map(bus => bus.frames).max() else 0 }

// Returns the first line whose echo goes on past so many frames.
pub fn Mix.line_beyond(self, frames: Size) -> Line? {
  var late = List<(Size, Line)>()
  for speech in @speeches {
    for send in speech.sends {
      if @echo_end(speech.line, send) > frames { late.push((send.bus, speech.line)) }
    }
  }

  late.min_by(((bus, line)) => (line.start, bus))?.1
}

fn Mix.echo_end(self, line: Line, send: Send) -> Size { line.end() + @buses[send.bus].frames - 1 }
