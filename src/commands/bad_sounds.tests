// A sound that can't be used is named at its line.
import server/scenarios { CommandResult, run_command, write_file }
import /src/signals { chunk, format_fields, riff }
import ./machine {
  hall, hall_and_cave, mistake_from, not_a_number, old_mix, own_file, render_scene, report_after,
  run_harmless, run_script, saved_mix, scene, too_loud, wav_of, with_scene, write_script,
  write_sound,
}

test "a track's file is under the same rules as any other sound" with scenarios {
  with_scene(() => {
    write_file("secret.wav", wav_of([0.5], false))
    write_file("play/huge.wav", wav_of([0.5, 3e38], true))
    write_file("play/fast.wav", signals.float_file([0.5], false, 2000))
    expect report_after("1 hum plays x.wav")
      == "play/scene.txt:5:13: can't use 'x.wav': no such file or folder"
    expect report_after("1 hum plays ../secret.wav")
      == "play/scene.txt:5:13: can't use '../secret.wav': it isn't inside the script's folder"
    expect report_after("1 hum plays huge.wav at -120dB")
      == "play/scene.txt:5:13: can't use 'huge.wav': {too_loud}"
    expect report_after("1 hum plays fast.wav")
      == "play/scene.txt:5:13: can't use 'fast.wav': its sample rate is 2000 Hz, but that of 'rooms/door.wav' is 1000 Hz"
    expect report_after("200:00:00 hum plays rooms/door.wav")
      == "play/scene.txt:5:21: this plays on past 11930:27.872, which is all that a pcm24 WAV file can hold"

    // This could pass for an earlier mix.
    write_file("play/theme.wav", old_mix())
    write_file("play/scene.txt", "0 theme plays theme.wav")
    expect run_command("render play/scene.txt play/theme.wav") == own_file("play/theme.wav")
  })
}

test "a voice at another sample rate than the responses' is a mistake" with scenarios {
  script = "{hall_and_cave}\n1 ann says line.wav"
  with_scene(() => {
    write_script(script)
    write_sound("door.wav", [0.125])
    write_sound("pool.wav", [0.75])
    write_sound("line.wav", [0.5; 8], 1024)
    expect mistake_from("render scene.txt mix.wav")
      == "scene.txt:6:12: can't use 'line.wav': its sample rate is 1024 Hz, but that of 'door.wav' is 8000 Hz"
  })
}

test "a damaged sample is named at its line, but exactly 1,000,000 can be turned down"
    with scenarios {
  with_scene(() => {
    write_file("play/take.wav", wav_of([0.5, 0.0, 1e30], false))
    expect report_after("1 ann says take.wav")
      == "play/scene.txt:5:12: can't use 'take.wav': {too_loud}"
    expect run_command("check play/scene.txt") == run_command(render_scene)

    write_file("play/take.wav", wav_of([1e6, 0.0, -1e6], false))
    write_file("play/scene.txt", "{scene}\n1 ann says take.wav at -120dB")
    write_file("play/rooms/door.wav", wav_of([0.5], false))
    expect run_command(render_scene).stderr.ends_with("peak -6.0 dBFS\n")

    write_file("play/rooms/door.wav", wav_of([1_000_000.0625], false))
    expect report_after("") == "play/scene.txt:2:23: can't use 'rooms/door.wav': {too_loud}"
  })
}

type Position = Int where 0 <= it <= 70_000

// A float file that's silent but for one sample, which may be in either channel.
fn file_with(sample: F64, at: Size, bits: u16, channels: u16) -> List<u8> {
  size = Int(bits) / 8
  var bytes = List<u8>.filled(at * size, 0)
  if bits == 32 { bytes.put_le32(F32(sample).bits()) } else { bytes.put_le64(sample.bits()) }
  bytes.grow_to((bytes.size + 1).round_up(size * Int(channels)), 0)
  riff(chunk("fmt ", format_fields(3, channels, bits, 1000)) + chunk("data", bytes))
}

type Level = Int where -120 <= it <= 120
type Exponent = Int where 0 <= it <= 38

test "any sound is refused at its line just if it has a sample that's beyond 1,000,000" (
  at: Position,
  exponent: Exponent,
  level: Level,
  is_negative: Bool,
  is_stereo: Bool,
  is_wide: Bool,
) with scenarios {
  (name, place) = each(("rooms/door.wav", "2:23"), ("a.wav", "5:12"), ("unheard.wav", "6:22"))

  // The next F32 after 1,000,000 is a sixteenth more, so a thirty-second more is rounded down.
  sizes = [(F64(10.0).powi(exponent), exponent <= 6), (1e6 + 0.03125, true), (1e6 + 0.032, false)]
  with_scene(() => {
    write_file("play/a.wav", wav_of([0.5], false))
    write_file("play/unheard.wav", wav_of([0.5], false))
    for (size, is_allowed) in sizes {
      sample = if is_negative { -size } else { size }
      file = file_with(sample, at, if is_wide { 64 } else { 32 }, if is_stereo { 2 } else { 1 })
      write_file("play/{name}", file)
      more = "1 ann says a.wav at {level}dB\nspot far at 9 9 uses unheard.wav"
      if is_allowed {
        write_file("play/scene.txt", "{scene}\n{more}")
        expect run_command("check play/scene.txt").exit_code == 0
        expect run_command(render_scene).exit_code == 0
      } else {
        expect report_after(more) == "play/scene.txt:{place}: can't use '{name}': {too_loud}"
        expect run_command("check play/scene.txt") == run_command(render_scene)
      }
    }
  })
}

test "a NaN or an infinity is reported as such, even after a sample that's too loud"
    with scenarios {
  last = each(F32.nan(), -F32.infinity())
  with_scene(() => {
    write_file("play/long.wav", wav_of([1e30] + List<F32>.filled(70_000, 0.0) + [last], false))
    expect report_after("1 ann says long.wav")
      == "play/scene.txt:5:12: can't use 'long.wav': {not_a_number}"
  })
}

test "a long recording is read in pieces, but a bad float at its end is found first"
    with scenarios {
  with_scene(() => {
    var voice = List<F32>.filled(70_000, 0.0)
    voice[69_999] = F32.nan()
    write_file("play/long.wav", wav_of(voice, false))
    expect report_after("1 ann says long.wav")
      == "play/scene.txt:5:12: can't use 'long.wav': {not_a_number}"

    voice[69_999] = 0.25
    write_file("play/long.wav", wav_of(voice, false))
    write_file("play/scene.txt", "{scene}\n9:00 ann says long.wav")
    expect run_command(render_scene).exit_code == 0
    left = signals.sound_of(saved_mix()).left
    expect left.size == 610_002 and left[609_999].is_near(0.25, 1e-6)
  })
}

const too_few = "its header gives too few samples"

// Eight samples at 8,000 Hz, by its header, and then these bytes.
fn take_with(rest: [u8]) -> List<u8> { signals.float_file([0.5; 8], false, 8000) + rest }

test "a take whose header gives too few samples is named at its line" with scenarios {
  script = "{hall}\n0 ann enters at door in hall\n1 ann says take.wav"
  with_scene(() => {
    write_file("take.wav", take_with([0x21; 4097]))
    mistake = run_script("check scene.txt", script)
    expect mistake.exit_code == 1 and mistake.stdout == ""
    expect mistake.stderr.lines()[0] == "scene.txt:4:12: can't use 'take.wav': {too_few}"
    expect run_harmless("render scene.txt mix.wav --labels") == mistake
  })
}

test "a response that goes on in silence past its samples is named, though the file's own size is right"
    with scenarios {
  with_scene(() => {
    start = chunk("fmt ", format_fields(3, 1, 32, 1000)) + chunk("data", [0; 32])
    write_file("play/rooms/door.wav", riff(start + List<u8>.filled(4104, 0)))
    expect report_after("") == "play/scene.txt:2:23: can't use 'rooms/door.wav': {too_few}"
  })
}

test "4,096 stray bytes can follow the samples, and so can long tags" with scenarios {
  with_scene(() => {
    write_file("edge.wav", take_with([0x21; 4096]))
    tags = concat([chunk("iXML", ['x'; 4353]), chunk("id3 ", ['x'; 4352]), "TAG", [' '; 125]])
    write_file("tagged.wav", take_with(tags))
    expect run_script("check scene.txt --labels", "0 a plays edge.wav\n1 b plays tagged.wav")
      == CommandResult {
        stdout: "0.000000\t0.001000\ta: edge.wav\n1.000000\t1.001000\tb: tagged.wav\n",
      }
  })
}
