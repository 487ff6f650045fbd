// A mistake in a script is shown at its line, and nothing is written.
import server/scenarios { CommandResult, read_file_bytes, run_command, write_file }
import /src/signals
import ./machine {
  hall_and_cave, mistake_from, refused, report_after, run_script, scene, too_loud, wav_of,
  with_scene, write_script, write_sound,
}

test "a mistake of any kind is reported, and nothing is written" with scenarios {
  with_scene(() => {
    write_file("secret.wav", wav_of([0.5], false))
    write_file("play/huge.wav", wav_of([3e38], false))
    expect report_after("1 ann exits now")
      == "play/scene.txt:5:13: expected the end of the line, but found 'now'"
    expect report_after("1 bo exits") == "play/scene.txt:5:3: bo hasn't entered yet"
    expect report_after("1 ann says x.wav")
      == "play/scene.txt:5:12: can't use 'x.wav': no such file or folder"
    expect report_after("1 ann says scene.txt")
      == "play/scene.txt:5:12: can't use 'scene.txt': it isn't a WAV file"
    expect report_after("1 ann says rooms")
      == "play/scene.txt:5:12: can't use 'rooms': it's a folder"
    expect report_after("1 ann says huge.wav/x")
      == "play/scene.txt:5:12: can't use 'huge.wav/x': it isn't a folder"
    expect report_after("1 ann says ../secret.wav")
      == "play/scene.txt:5:12: can't use '../secret.wav': it isn't inside the script's folder"
    expect report_after("1 ann says huge.wav at 100dB")
      == "play/scene.txt:5:12: can't use 'huge.wav': {too_loud}"
    expect run_command("render play/scene.txt nowhere/mix.wav").exit_code == 1
    expect report_after("200:00:00 ann says rooms/door.wav")
      == "play/scene.txt:5:20: this line rings on past 11930:27.872, which is all that a pcm24 WAV file can hold"
  })
}

test "check shows a mistake under its line" with scenarios {
  with_scene(() => {
    write_file("play/scene.txt", "{scene}\n1 ann walks to dor over 2s")
    expect run_command("check play/scene.txt") == CommandResult {
      exit_code: 1,
      stderr: """
        play/scene.txt:5:16: 'hall' has no spot named 'dor' (it has door)
            1 ann walks to dor over 2s
                           ^^^

        """,
    }
  })
}

test "a walk to another space's spot is a mistake unless it names that space" with scenarios {
  script = "{hall_and_cave}\n1 ann walks to pool over 2s\n1 ann says line.wav"
  with_scene(() => {
    write_script(script)
    write_sound("door.wav", [0.125])
    write_sound("pool.wav", [0.75])
    expect mistake_from("check scene.txt")
      == "scene.txt:6:16: 'hall' has no spot named 'pool' (it has door)"
  })
}

test "a mistake in a track's cues is shown at its line" with scenarios {
  (script, report) = each(
    (
      "0 bell plays bell.wav\n0 rain plays rain.wav looped\n1 rain fades to -120dB over 1s",
      "scene.txt:2:3: rain is never stopped",
    ),
    (
      "0 rain plays rain.wav looped\n1 rain stops over 2s\n2 rain plays bell.wav",
      "scene.txt:3:1: rain is still playing until 0:03.000, from line 1",
    ),
    ("0 rain stops", "scene.txt: nobody says anything, so there's nothing to mix"),
  )
  with_scene(() => {
    result = run_script("check scene.txt", script)
    expect result.exit_code == 1 and result.stdout == "" and result.stderr.lines()[0] == report
  })
}

test "a play that goes on past what the chosen format can hold is a mistake" with scenarios {
  with_scene(() => {
    write_sound("bell.wav", [0.5; 8])
    write_file("scene.txt", "0 bell plays bell.wav\n19:00:00 bell plays bell.wav")
    expect mistake_from("render scene.txt mix.wav --format float32")
      == "scene.txt:2:21: this plays on past 1118:28.863, which is all that a float32 WAV file can hold"
  })
}

const hidden = "a line break in this comment hides what follows it, so start a new line there"

test "a line break that hides a cue in a comment is a mistake" with scenarios {
  (script, place) = each(
    ("# Night\n0 a plays rain.wav # rain\r1 b plays bell.wav\n", "2:26"),
    ("0 a plays rain.wav\n# The bell\u{2028}1 b plays bell.wav\n", "2:11"),
    ("0 a plays rain.wav\r\n\r\n# The bell\u{b}  1 b plays bell.wav\r\n", "3:11"),
  )
  with_scene(() => {
    mistake = run_script("check scene.txt --labels", script)
    expect mistake.exit_code == 1 and mistake.stdout == ""
    expect mistake.stderr.lines()[0] == "scene.txt:{place}: {hidden}"
    expect run_command("render scene.txt mix.wav") == mistake and read_file_bytes("mix.wav") is none
  })
}

test "a line break isn't a mistake if it hides nothing in a comment, or is in a quoted name"
    with scenarios {
  script = "# Night\u{c}\r\n0 a plays line.wav # rain\u{2028} \t\r\n1 \"#b\u{b}c\" plays bell.wav # bell\r\n"
  with_scene(() => {
    expect run_script("check scene.txt --labels", script) == CommandResult {
      stdout: "0.000000\t0.001000\ta: line.wav\n1.000000\t1.002000\t#b c: bell.wav\n",
    }
  })
}

test "an empty script exits with 1, a missing one with 2, and a missing folder for the mix with 3"
    with scenarios {
  with_scene(() => {
    write_file("empty.txt", "")
    expect run_command("render empty.txt mix.wav") == CommandResult {
      exit_code: 1,
      stderr: "empty.txt: nobody says anything, so there's nothing to mix\n",
    }

    expect run_command("render none.txt mix.wav").exit_code == 2
    expect run_command("render play/scene.txt nowhere/mix.wav").exit_code == 3
  })
}

test "a sound that's given as the script gets one message, and the script is kept" with scenarios {
  with_scene(() => {
    write_file("mix.wav", wav_of(signals.noise(1, 500), true))
    expect run_command("render mix.wav play/scene.txt")
      == refused("mix.wav can't be a script, since it isn't UTF-8 text")

    expect read_file_bytes("play/scene.txt") == copy scene.bytes
  })
}

test "no sound, or script in UTF-16, is quoted as if it were text" (samples: List<F32>)
    with scenarios {
  utf16: List<u8> = scene.bytes.flat_map(byte => [byte, 0])
  contents = each(wav_of(samples, false), utf16)
  with_scene(() => {
    write_file("other", contents)
    expect run_command("check other")
      == refused("other can't be a script, since it isn't UTF-8 text")
  })
}
