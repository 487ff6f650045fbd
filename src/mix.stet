// Mixes a scene. Each line is divided between spots first, and each spot's input is convolved
// afterward. So an echo rings on from where its word was spoken, a move never changes a sound
// that's already in the air, and actors who share a spot share its convolution.
import ./convolve { Convolver, Filter, Input, Response }
import ./fade { Share, SpotId }
import ./level
import ./library { Library }
import ./script { Space }
import ./stage { Line, Scene }

// The mix is made this many frames at a time. Each stretch reads all of its responses from memory,
// so a longer one is a little faster, and needs more room.
const stretch_frames = 18 << 15

// The part of a line that goes to one spot.
data Send { line: Line, shares: List<Share> }

// A spot that has a part of some line.
data Bus { response: Response, sends: List<Send> = [] }

pub type Mix { library: read Library, buses: List<Bus> }

pub fn Mix.new(spaces: [Space], scene: Scene, library: Library) -> Mix {
  from library

  plans = spaces.map(space => space.spots.map(spot => spot.point))
  step = fade.step_at(library.rate)
  var buses = Map<SpotId, Bus>()
  for line in scene.lines {
    for id, shares in fade.shares_of(line, scene.walks[line.actor], plans, step) {
      file = spaces[id.space].spots[id.spot].file
      edit bus = buses.get_or_insert_by(id, () => Bus { response: library.response(file) })
      bus.sends.push(Send { line, shares })
    }
  }

  Mix { library, buses: buses.values() }
}

// The length of the mix, which ends with the last sample of the last echo.
pub fn Mix.frames(self) -> Size {
  var frames = 0
  for bus in @buses {
    for send in bus.sends { frames = max(frames, echo_end(send.line, bus.response)) }
  }

  frames
}

// Returns the first line whose echo goes on past so many frames.
pub fn Mix.line_beyond(self, frames: Size) -> Line? {
  @buses
    .flat_map(
      bus => bus.sends.map(send => send.line).filter(line => echo_end(line, bus.response) > frames)
    )
    .min_by(line => line.start)
}

fn echo_end(line: Line, response: Response) -> Size {
  line.start + line.frames + response.left.size - 1
}

// Returns pairs of left and right samples, which may be above full scale.
pub fn Mix.render(self) -> List<F32> {
  // There's room for the last sample of every line to sound through the whole of each response.
  tested claim every bus in @buses {
    every send in bus.sends {
      2 * (send.line.start + (send.line.frames - 1) + (bus.response.left.size - 1)) + 1
        < result.size
    }
  }

  frames = @frames()
  longest = @buses.map(bus => bus.response.left.size).max() else 0
  block = convolve.block_size_for(longest, frames)
  stretch = max(min(stretch_frames, frames).ceil_div(block), 1)
  var convolver = Convolver.new(block, stretch, longest)
  filters = @buses.map(bus => {
    var filter = Filter.empty()
    convolver.prepare(edit filter, bus.response.left.size, (ear, from, edit samples) => {
      channel = if ear == 0 { bus.response.left[..] } else { bus.response.right[..] }
      samples.copy_from(channel[from..][..samples.size])
    })

    filter
  })

  step = fade.step_at(@library.rate)
  var mix = List<F32>.filled(2 * frames, 0.0)
  for start in 0..frames by stretch * block {
    var inputs = List<Input>()
    for filter, bus in @buses {
      sends = bus.sends.filter(
        send => send.line.start < start + stretch * block
          and send.line.start + send.line.frames > start
      )
      for b in 0..stretch {
        if sends.any(
          send => fade.has_share(
            send.shares,
            start + b * block - send.line.start,
            block,
            send.line.frames,
            step,
          )
        ) {
          inputs.push(Input { filter, block: b })
        }
      }
    }

    convolver.add(inputs, filters, (n, edit samples) => {
      for send in @buses[inputs[n].filter].sends {
        line = send.line
        offset = start + inputs[n].block * block - line.start
        if offset >= line.frames or offset + block <= 0 { continue }
        gain = F32(level.ratio_of(line.decibels))
        fade.add_faded(edit samples, offset, @library.voice(line.file), gain, send.shares, step)
      }
    })

    _ = convolver.finish(
      edit mix[2 * start..2 * min(start + stretch * block, frames)],
      2,
      (left, right, edit out) => interleave(left, right, edit out),
    )
  }

  mix
}

simd fn interleave(left: [F32], right: [F32], edit out: [F32]) {
  require right.size == left.size, out.size == 2 * left.size

  for i in 0..left.size { (out[2 * i], out[2 * i + 1]) = (left[i], right[i]) }
}
