// What the labels say, and when they're written.
import server/scenarios { CommandResult, read_file, run_command, write_file }
import /src/signals
import /src/wav { Format }
import ./machine {
  file_names, hall, new_labels, old_labels, old_mix, render_labels, render_scene, run_script,
  saved_labels, saved_mix, scene, with_scene, write_sound,
}

const labeled_script = """
  {hall}
  3 bell plays bell.wav
  3 ann enters at door in hall
  3 ann says line.wav
  +0.5 ann says line.wav at -6dB
  0 rain plays bell.wav at -12dB looped ducked 9dB
  +1 rain stops over 2s
  """

const its_labels = """
  0.000000\t6.502000\train: bell.wav
  3.000000\t3.002000\tbell: bell.wav
  3.000000\t3.001000\tann: line.wav
  3.501000\t3.502000\tann: line.wav

  """

test "check prints the labels in its own order, and writes no file" with scenarios {
  with_scene(() => {
    expect run_script("check scene.txt", labeled_script).exit_code == 0
    names = file_names()
    expect run_command("check scene.txt --labels") == CommandResult { stdout: its_labels }
    expect file_names() == names
  })
}

test "a line's label has its file as the script names it, and leaves out its echo" with scenarios {
  with_scene(() => {
    expect run_command("check play/scene.txt --labels")
      == CommandResult { stdout: "0.002000\t0.004000\tann: ./line one.wav\n" }
  })
}

test "a label's times are rounded to the nearest, and halves go up" with scenarios {
  with_scene(() => {
    write_sound("eight.wav", [0.5; 8], 1024)
    write_sound("one.wav", [0.5], 1024)
    write_file("scene.txt", "0 a plays eight.wav\n0.001 b plays one.wav\n1:02:03.5 c plays one.wav")
    expect run_command("check scene.txt --labels") == CommandResult {
      stdout: """
        0.000000\t0.007813\ta: eight.wav
        0.000977\t0.001953\tb: one.wav
        3723.500000\t3723.500977\tc: one.wav

        """,
    }
  })
}

test "a label has no quotes or tabs in its names, and waits with its play" with scenarios {
  script = """
    1 "Zoë's\tradio" plays "old\tsong.wav"
    1.001875 "Zoë's\tradio" plays "old\tsong.wav" looped
    2 "Zoë's\tradio" stops
    """
  with_scene(() => {
    write_sound("old\tsong.wav", [0.5; 16])
    expect run_script("check scene.txt --labels", script) == CommandResult {
      stdout: """
        1.000000\t1.002000\tZoë's radio: old song.wav
        1.002000\t2.020000\tZoë's radio: old song.wav

        """,
    }
  })
}

type Microseconds = Int where 0 <= it <= 100_000
type Length = Int where 1 <= it <= 3000

test "any label marks just the samples of the mix in which its line or play is heard" (
  rate: wav.Rate,
  time: Microseconds,
  frames: Length,
  name: Text,
) with scenarios {
  who = "\"a{name.replace("\"", "").replace("\n", "").replace("\0", "")}\""
  at = "0.{time.zero_pad(6)} {who}"
  cues = each(
    "0 {who} enters at door in hall\n{at} says take.wav",
    "{at} plays take.wav",
    "{at} plays take.wav looped\n0.1 {who} stops",
  )
  with_scene(() => {
    write_sound("door.wav", [1.0], rate)
    write_sound("take.wav", List<F32>.filled(frames, 0.5), rate)
    write_file("scene.txt", "{hall}\n{cues}")

    // The second render has to know the first one's labels.
    for _ in 0..2 {
      expect run_command("render scene.txt mix.wav --labels").exit_code == 0
    }

    text = saved_labels()
    expect run_command("check scene.txt --labels").stdout == text
    [start, end, _] = text.split('\t').list() else panic("it should have one label")
    marked = [start, end].map(it => ((it.to_float() else panic("it's a time")) * F64(rate)).round())
    left = signals.sound_of(saved_mix()).left
    expect left.find_where(it => it > 1e-5).map(it => F64(it)) == marked[0]
    expect left.find_last_where(it => it > 1e-5).map(it => F64(it + 1)) == marked[1]
  })
}

test "render writes the labels beside the mix, and says so" with scenarios {
  (arguments, mix, path) = each(
    ("mix.wav --labels", "mix.wav", "mix.txt"),
    ("play/Take.2.WAV --labels --format pcm16", "play/Take.2.WAV", "play/Take.2.txt"),
    ("final.v2 --labels", "final.v2", "final.v2.txt"),
  )
  with_scene(() => {
    expect run_script("render scene.txt {arguments}", labeled_script) == CommandResult {
      stderr: "wrote {mix}: 0:06.502 at 8000 Hz, peak -2.0 dBFS\nwrote {path}: 4 labels\n",
    }

    expect read_file("./{path}") == its_labels
  })
}

test "rendering again brings the labels up to date, and the mix is the same as without them"
    with scenarios {
  level = each("0dB", "20dB")
  format = each(Format.all)
  earlier = each("", old_labels)
  with_scene(() => {
    write_file("play/scene.txt", "{scene} at {level}")
    write_file("mix.txt", earlier)
    plain = run_command("{render_scene} --format {format.name}")
    mix = saved_mix()
    expect plain.exit_code == 0 and read_file("mix.txt") == earlier

    write_file("mix.wav", old_mix())
    expect run_command("{render_labels} --format {format.name}")
      == CommandResult { stderr: "{plain.stderr}wrote mix.txt: 1 label\n" }
    expect saved_mix() == mix and read_file("mix.txt") == new_labels
  })
}

test "a mistake gets no labels, and nor does /dev/null" with scenarios {
  with_scene(() => {
    mistake = run_script("check scene.txt", "0 rain plays rain.wav looped")
    names = file_names()
    expect mistake.exit_code == 1 and run_command("check scene.txt --labels") == mistake
    expect run_command("render scene.txt mix.wav --labels") == mistake
    expect run_command("render play/scene.txt /dev/null --labels")
      == CommandResult { stderr: "wrote /dev/null: 0:00.006 at 1000 Hz, peak -6.0 dBFS\n" }
    expect file_names() == names
  })
}
