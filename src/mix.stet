// Mixes a scene. Each line is divided between spots first, and each spot's input is convolved
// afterward. So an echo rings on from where its word was spoken, a move never changes a sound
// that's already in the air, and actors who share a spot share its convolution.
import ./convolve { Response }
import ./fade { Share, SpotId }
import ./level
import ./library { Library }
import ./script { Space }
import ./stage { Line, Scene }

// The part of a line that goes to one spot.
data Send { line: Line, shares: List<Share> }

// A spot that has a part of some line.
data Bus { response: Response, sends: List<Send> = [] }

pub type Mix { library: read Library, buses: List<Bus> }

pub fn Mix.new(spaces: [Space], scene: Scene, library: Library) -> Mix {
  from library

  plans = spaces.map(space => space.spots.map(spot => spot.point))
  step = fade.step_at(library.rate)
  var buses = Map<SpotId, Bus>()
  for line in scene.lines {
    for id, shares in fade.shares_of(line, scene.walks[line.actor], plans, step) {
      file = spaces[id.space].spots[id.spot].file
      edit bus = buses.get_or_insert_by(id, () => Bus { response: library.response(file) })
      bus.sends.push(Send { line, shares })
    }
  }

  Mix { library, buses: buses.values() }
}

// The length of the mix, which ends with the last sample of the last echo.
pub fn Mix.frames(self) -> Size {
  var frames = 0
  for bus in @buses {
    for send in bus.sends { frames = max(frames, echo_end(send.line, bus.response)) }
  }

  frames
}

// Returns the first line whose echo goes on past so many frames.
pub fn Mix.line_beyond(self, frames: Size) -> Line? {
  @buses
    .flat_map(
      bus => bus.sends.map(send => send.line).filter(line => echo_end(line, bus.response) > frames)
    )
    .min_by(line => line.start)
}

fn echo_end(line: Line, response: Response) -> Size {
  line.start + line.frames + response.left.size - 1
}

// Returns pairs of left and right samples, which may be above full scale.
pub fn Mix.render(self) -> List<F32> {
  // There's room for the last sample of every line to sound through the whole of each response.
  claim every bus in @buses {
    every send in bus.sends {
      2 * (send.line.start + (send.line.frames - 1) + (bus.response.left.size - 1)) + 1
        < result.size
    }
  }

  responses = @buses.map(bus => bus.response)
  longest = responses.map(response => response.left.size).max() else 0
  step = fade.step_at(@library.rate)
  convolve.convolve(
    responses,
    @frames(),
    convolve.block_size_for(longest),
    (n, from, edit input) => {
      for send in @buses[n].sends {
        line = send.line
        gain = F32(level.ratio_of(line.decibels))
        fade.add_faded(
          edit input,
          from - line.start,
          @library.voice(line.file),
          gain,
          send.shares,
          step,
        )
      }
    },
  )
}
