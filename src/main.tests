// What each command does with a good scene. These tests run the real main on a simulated machine,
// as do those in commands/, which has a file for each rule.
import server/scenarios { CommandResult, read_file_bytes, run_command, write_file }
import ./signals
import ./commands/machine {
  expect_saved_mix, hall, hall_and_cave, own_file, refused, render_scene, run_harmless, run_script,
  saved_mix, scene, wav_of, with_scene, write_script, write_sound,
}

test "a scene is rendered in each format" with scenarios {
  (option, size) = each(("", 80), (" --format pcm16", 68), (" --format float32", 106))
  with_scene(() => {
    expect run_command("{render_scene}{option}")
      == CommandResult { stderr: "wrote mix.wav: 0:00.006 at 1000 Hz, peak -6.0 dBFS\n" }
    expect read_file_bytes("mix.wav")?.size == size
    expect_saved_mix(1.0)
  })
}

test "a voice is shared between three spots by their influences" with scenarios {
  script = """
    {hall}
    spot fire at 4 0 uses fire.wav
    spot stairs at 0 4 uses stairs.wav
    0 ann enters at 1 1 in hall
    0 ann says line.wav
    """
  with_scene(() => {
    write_script(script)
    write_sound("door.wav", [0.5])
    write_sound("fire.wav", [0.125])
    write_sound("stairs.wav", [0.75])
    expect run_command("render scene.txt mix.wav")
      == CommandResult { stderr: "wrote mix.wav: 0:00.001 at 8000 Hz, peak -12.5 dBFS\n" }
  })
}

test "a voice fades into another space along a walk, or from one line into the next after a leap"
    with scenarios {
  (cues, report) = each(
    ("0 ann walks to pool in cave over 4s\n1 ann says line.wav", "0:01.001 at 8000 Hz, peak -17.0"),
    (
      "0 ann says line.wav\n+0 ann walks to pool in cave over 0s\n+0 ann says line.wav",
      "0:00.002 at 8000 Hz, peak -22.4",
    ),
  )
  with_scene(() => {
    write_script("{hall_and_cave}\n{cues}")
    write_sound("door.wav", [0.125])
    write_sound("pool.wav", [0.75])
    expect run_command("render scene.txt mix.wav")
      == CommandResult { stderr: "wrote mix.wav: {report} dBFS\n" }
  })
}

test "a mix's peak has its fades, its ducks and its voices" with scenarios {
  enter = "{hall}\n0 ann enters at door in hall"
  whisper = "ann says line.wav at -60dB"
  theme = "theme plays rain.wav ducked 12dB"
  (script, report): (Text, Str) = each(
    (
      "0 theme plays rain.wav looped over 4s\n1 theme stops over 1s",
      "0:02.000 at 8000 Hz, peak -18.1 dBFS",
    ),
    (
      "{enter}\n0 {whisper}\n+1.5 {theme}\n+1.999 {whisper}",
      "0:02.001 at 8000 Hz, peak -18.0 dBFS",
    ),
    ("{enter}\n0 {whisper}\n+0.5 {theme}\n+2 {whisper}", "0:02.002 at 8000 Hz, peak -10.1 dBFS"),
    (
      "{enter}\n1 ann says line.wav\n1 bell plays bell.wav at 5dB",
      "0:01.002 at 8000 Hz, peak -1.0 dBFS, turned down 2.1 dB to avoid clipping",
    ),
  )
  with_scene(() => {
    expect run_script("render scene.txt mix.wav", script)
      == CommandResult { stderr: "wrote mix.wav: {report}\n" }
  })
}

test "a loud scene is turned down, and says by how much" with scenarios {
  with_scene(() => {
    write_file("play/scene.txt", "{scene} at 20dB")
    expect run_command(render_scene).stderr
      == "wrote mix.wav: 0:00.006 at 1000 Hz, peak -1.0 dBFS, turned down 15.0 dB to avoid clipping\n"
    expect_saved_mix(2.0 * 0.891)
  })
}

test "a scene that only gets loud after a stretch has been written is turned down from its start"
    with scenarios {
  with_scene(() => {
    write_file("play/scene.txt", "{scene}\n20:00 ann says \"line one.wav\" at 20dB")
    expect run_command("{render_scene} --format pcm16").stderr
      .ends_with("turned down 15.0 dB to avoid clipping\n")
    left = signals.sound_of(saved_mix()).left
    expect left.size == 1_200_004
      and left[2].is_near(0.0891, 2e-5)
      and left[1_200_000].is_near(0.891, 2e-5)
  })
}

test "voices and tracks are turned down by one gain, if they're too loud together" with scenarios {
  with_scene(() => {
    write_file("play/bell.wav", wav_of([0.5, 0.0, 0.0, 0.0, 0.25], false))
    write_file("play/scene.txt", "{scene}\n0.002 bell plays bell.wav")
    expect run_command(render_scene).stderr
      == "wrote mix.wav: 0:00.007 at 1000 Hz, peak -1.0 dBFS, turned down 1.0 dB to avoid clipping\n"
    left = [0.0, 0.0, 1.0, -0.25, 0.125, -0.0625, 0.25].map(x => 0.891 * x)
    expect signals.worst_error(signals.sound_of(saved_mix()).left, left) < 2e-5
  })
}

test "the loudest sounds that are allowed don't overflow at the highest level" with scenarios {
  with_scene(() => {
    write_file("play/rooms/door.wav", wav_of(List<F32>.filled(200_000, 1e6), false))
    write_file("play/line one.wav", wav_of(List<F32>.filled(200_000, 1e6), false))
    write_file("play/scene.txt", "{scene} at 120dB")
    expect run_command(render_scene).stderr.ends_with("turned down 467.0 dB to avoid clipping\n")
  })
}

test "check lists the lines in order of time" with scenarios {
  with_scene(() => {
    more = "0 beatrix enters at door in hall\n0 beatrix says rooms/door.wav"
    write_file("play/scene.txt", "{scene}\n{more}")
    expect run_command("check play/scene.txt") == CommandResult {
      stdout: """
        start     end       actor    voice
        0:00.000  0:00.003  beatrix  rooms/door.wav
        0:00.002  0:00.004  ann      ./line one.wav
        The last echo ends at 0:00.006.

        """,
    }
  })
}

test "check ends with the last echo, in minutes, however long the actor walks on" with scenarios {
  script = """
    {hall_and_cave}
    0 ann walks to pool in cave over 4s
    1:00:00 ann says line.wav
    +0 ann walks to door in hall over 9s
    +9 ann exits
    """
  echo = [0.5] + List<F32>.filled(15, 0.0) + [0.125]
  with_scene(() => {
    write_script(script)
    write_sound("door.wav", [0.125])
    write_sound("pool.wav", echo)
    expect run_command("check scene.txt") == CommandResult {
      stdout: """
        start      end        actor  voice
        60:00.000  60:00.001  ann    line.wav
        The last echo ends at 60:00.003.

        """,
    }
  })
}

test "check lists the plays among the lines, with ties in the script's order" with scenarios {
  with_scene(() => {
    write_file(
      "play/scene.txt",
      "0.002 door plays rooms/door.wav\n{scene}\n0.002 bell plays rooms/door.wav\n+1 door plays rooms/door.wav",
    )
    expect run_command("check play/scene.txt") == CommandResult {
      stdout: """
        start     end       actor  voice
        0:00.002  0:00.005  door   rooms/door.wav
        0:00.002  0:00.004  ann    ./line one.wav
        0:00.002  0:00.005  bell   rooms/door.wav
        0:01.004  0:01.007  door   rooms/door.wav
        The mix ends at 0:01.007.

        """,
    }
  })
}

test "check gives the end of each kind of play" with scenarios {
  script = """
    {hall}
    0 rain plays rain.wav at -12dB looped ducked 9dB over 2s
    3 bell plays bell.wav
    3 ann enters at door in hall
    3 ann says line.wav
    +1 rain fades to -6dB over 1s
    +1.5 rain stops over 2s
    +2 bell stops
    +2 wind plays rain.wav looped
    +2.5 wind stops
    """
  with_scene(() => {
    expect run_script("check scene.txt", script) == CommandResult {
      stdout: """
        start     end       actor  voice
        0:00.000  0:06.501  rain   rain.wav
        0:03.000  0:03.002  bell   bell.wav
        0:03.000  0:03.001  ann    line.wav
        0:05.001  0:05.521  wind   rain.wav
        The mix ends at 0:06.501.

        """,
    }

    expect run_command("render scene.txt rain.wav") == own_file("rain.wav")
  })
}

test "the sample isn't written over other files" with scenarios {
  with_scene(() => {
    expect run_command("sample play")
      == refused("play isn't empty, so choose a new folder for the sample")
  })
}

test "the sample isn't put beside a file, even one that it wouldn't replace" with scenarios {
  with_scene(() => {
    write_file("demo/notes.txt", "Keep this.\n")
    expect run_harmless("sample demo")
      == refused("demo isn't empty, so choose a new folder for the sample")
  })
}
