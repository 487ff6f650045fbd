// A scene's mix, ready to be rendered in a format that can hold it.
import io
import ./interrupts { Watch }
import ./level { is_peak, protected }
import ./mistakes { Mistakes }
import ./mix { Mix }
import ./render { Written }
import ./schedule
import ./source { Production }
import ./stage
import ./wav { Format }

pub type Mixdown {
  pub readonly production: read Production,
  pub readonly mix: Mix,
  pub readonly format: Format,
}
  claim identical(@mix.library, @production.library)
  claim @mix.frames() <= @format.max_frames()

pub fn Mixdown.new(production: Production, format: Format) -> Mixdown {
  claim if succeeds {
    identical(result.production, production) and result.format == format
  }

  mix = Mix.new(production.script.spaces, production.scene, production.library)
  refuse_if_too_long(production, mix, format)
  Mixdown { production, mix, format }
}

fn refuse_if_too_long(production: Production, mix: Mix, format: Format) {
  proved require identical(mix.library, production.library)
  claim succeeds == (mix.frames() <= format.max_frames())

  (file, what) = if mix.line_beyond(format.max_frames()) is some(line) {
    (line.file, "this line rings on")
  } else if mix.play_beyond(format.max_frames()) is some(play) {
    (play.file, "this plays on")
  } else {
    return
  }

  limit = stage.timecode(format.max_frames(), mix.library.rate)
  message = "{what} past {limit}, which is all that a {format.name} WAV file can hold"
  fail production.source.failure(Mistakes { all: [file.span.mistake(message)] })
}

// Passes the mix to `add` as `render.write` does, reading the scene's sounds as it goes.
pub fn Mixdown.write(
  self,
  loudest: F32,
  watch: Watch,
  add: nonblocking fn([u8]) fails io.Error,
) -> Written {
  claim if succeeds {
    result.samples.size == 2 * @mix.frames() and is_peak(result.peak, result.samples, 0.0)
  }

  claim if succeeds and result.peak <= loudest {
    render.is_file_of(result.bytes, protected(result.samples, loudest), @mix, @format)
  }

  render.write(
    @mix,
    schedule.sizes_for(@mix),
    @format,
    loudest,
    (name, at, edit bytes) => @production.sounds.read(name, at, edit bytes),
    add,
    () => watch.check(),
  ) catch Mistakes(found) {
    fail @production.source.failure(found)
  }
}
