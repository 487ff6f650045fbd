// A render only replaces a file that's empty or could be its own earlier output.
import file_details
import io
import server/scenarios {
  CommandResult, read_file, read_file_bytes, remove_file, run_command, write_file,
}
import /src/signals { chunk, format_fields, riff }
import /src/wav { Format }
import ./machine {
  by_hand, expect_saved_mix, new_labels, not_a_mix, not_labels, old_labels, old_mix, own_file,
  render_labels, render_scene, run_harmless, saved_labels, saved_mix, scene, wav_of, with_scene,
  write_old_render, write_two_stretches,
}
import ./moments { at_each_moment, at_first_moment, is_saving, is_written }

test "the mix never replaces one of the scene's own files" with scenarios {
  out = each("play/scene.txt", "play/rooms/door.wav", "play/rooms/../voice.wav")
  with_scene(() => {
    write_file("play/voice.wav", wav_of([0.5], false))
    write_file("play/scene.txt", "{scene}\n1 ann says voice.wav")
    expect run_command("render play/scene.txt {out}") == own_file(out)
  })
}

test "the labels never replace the script or a sound" with scenarios {
  name = each("play/scene", "play/voice")
  with_scene(() => {
    write_file("play/voice.txt", wav_of([0.5], false))
    write_file("play/scene.txt", "{scene}\n1 ann says voice.txt")
    expect run_harmless("render play/scene.txt {name}.wav --labels") == own_file("{name}.txt")
  })
}

test "an input isn't overwritten even if an editor saves it at any moment of the render"
    with scenarios {
  own = each("play/scene.txt", "play/rooms/door.wav")
  with_scene(() => {
    contents = read_file_bytes(own) else panic("it's in the scene")
    outcomes = at_each_moment(
      "render play/scene.txt {own}",
      () => write_file(own, contents),
      _ => {
        remove_file(own)
        write_file(own, contents)
      },
      (result, _) => {
        if result.exit_code != 0 and read_file_bytes(own) == contents { "kept" } else { "lost" }
      },
    )

    expect outcomes == ["kept"]
  })
}

test "one of the scene's own sounds is kept, even if it's given the mix's name during the render"
    with scenarios {
  with_scene(() => {
    write_file("play/scene.txt", "0 theme plays theme.wav")
    (result, _) = at_first_moment(
      is_saving,
      render_scene,
      () => write_file("play/theme.wav", old_mix()),
      _ => by_hand(() => io.rename("play/theme.wav", "mix.wav")),
    )

    expect result == own_file("mix.wav")
    expect saved_mix() == old_mix()
  })
}

test "another script and a spare take are kept, but an empty file and a mix are replaced"
    with scenarios {
  with_scene(() => {
    write_file("play/scene2.txt", "{scene}\n1 ann says spare.wav")
    write_file("play/spare.wav", wav_of([0.125, 0.125], false))
    expect run_command("render play/scene.txt play/scene2.txt") == not_a_mix("play/scene2.txt")
    expect run_command("render play/scene.txt play/spare.wav") == not_a_mix("play/spare.wav")
    expect run_command("check play/scene2.txt").stdout
      .contains("0:01.000  0:01.002  ann    spare.wav")

    write_file("mix.wav", "")
    for format in ["float32", "pcm16", "pcm24", "float32"] {
      expect run_command("{render_scene} --format {format}").exit_code == 0
      expect_saved_mix(1.0)
    }
  })
}

// Renders the scene over a file, which has to be either replaced or left just as it was.
fn is_replaced(contents: [u8]) -> Bool {
  write_file("mix.wav", contents)
  result = run_command(render_scene)
  if result.exit_code == 0 {
    expect_saved_mix(1.0)
  } else {
    expect result == not_a_mix("mix.wav") and saved_mix() == contents
  }

  result.exit_code == 0
}

test "a file that isn't a WAV file is only replaced if it's empty" (contents: List<u8>)
    with scenarios {
  with_scene(() => { expect is_replaced(contents) == contents.is_empty() })
}

type AnyRate = Int where 0 <= it <= 4_000_000
type Padding = Int where 0 <= it <= 3000

test "a WAV file is only replaced if it's stereo, in one of a mix's formats" (
  rate: AnyRate,
  padding: Padding,
  is_extensible: Bool,
) with scenarios {
  kinds: List<(u16, u16)> = [(1, 8), (1, 16), (1, 24), (1, 32), (3, 32), (3, 64), (2, 16)]
  with_scene(() => {
    for (tag, bits) in kinds {
      for channels in [u16(1), 2, 6] {
        var fields =
          format_fields(if is_extensible { 0xfffe } else { tag }, channels, bits, u32(rate))
        if is_extensible {
          fields.extend(concat([[22, 0], bits.le_bytes(), [0; 4], tag.le_bytes(), [0; 14]]))
        }

        junk = chunk("JUNK", List<u8>.filled(padding, 0))
        expect is_replaced(riff(junk + chunk("fmt ", fields) + chunk("data", [7; 48])))
          == (channels == 2 and (tag, bits) is (1, 16) | (1, 24) | (3, 32))
      }
    }
  })
}

test "a mix that's cut short is replaced, if enough is left to give its format" with scenarios {
  format = each(Format.all)
  with_scene(() => {
    expect run_command("{render_scene} --format {format.name}").exit_code == 0
    mix = saved_mix()
    for size in 1..=mix.size { expect is_replaced(mix[..size]) == (size >= 36) }
  })
}

test "a mix doesn't replace labels" with scenarios {
  with_scene(() => { expect not is_replaced(old_labels) })
}

test "a file that can't be read is kept" with scenarios {
  contents = each(old_mix(), copy "notes".bytes)
  with_scene(() => {
    write_file("mix.wav", contents)
    by_hand(() => file_details.chmod("mix.wav", 0o200))

    expect run_command(render_scene)
      == CommandResult { exit_code: 3, stderr: "rooms: \"mix.wav\": access is denied\n" }
    expect saved_mix() == contents
  })
}

test "a mistake in the script comes before a file that has to be kept" with scenarios {
  line = each("1 bo exits", "1 ann says x.wav", "200:00:00 ann says rooms/door.wav")
  with_scene(() => {
    write_file("mix.wav", "notes")
    write_file("play/scene.txt", "{scene}\n{line}")
    expect run_command(render_scene).exit_code == 1 and saved_mix() == "notes".bytes
  })
}

test "the labels never replace a file that isn't labels, and then the earlier mix stays too"
    with scenarios {
  contents = each(copy scene.bytes, concat([old_labels, "retake this\n"]), old_mix())
  with_scene(() => {
    write_file("mix.wav", old_mix())
    write_file("mix.txt", contents)
    expect run_command(render_labels) == not_labels()
    expect saved_mix() == old_mix() and read_file_bytes("mix.txt") == contents
  })
}

// Nothing can guard the moment between the last look at an output and the rename that follows it.
// So this puts a file at the name only if it's in time to be seen, and says whether it did.
fn put_notes(name: Str, unless_written: [u8]) -> Bool {
  if is_written(unless_written) { return false }
  write_file("./{name}", "notes")
  true
}

test "a file that's put at the output before the new mix is all written is kept" with scenarios {
  level = each("0dB", "20dB")
  with_scene(() => {
    write_two_stretches(level)
    expect run_command(render_scene).exit_code == 0
    whole = saved_mix()

    outcomes = at_each_moment(
      render_scene,
      () => {
        write_two_stretches(level)
        remove_file("mix.wav")
      },
      _ => put_notes("mix.wav", unless_written: whole),
      (result, is_put) => {
        if not is_put { return "too late" }
        expect result == not_a_mix("mix.wav") and saved_mix() == "notes".bytes
        "in time"
      },
    )

    expect outcomes == ["in time", "too late"]
  })
}

test "a file that's put at either name before the labels are all written is kept" with scenarios {
  name = each("mix.wav", "mix.txt")
  with_scene(() => {
    outcomes = at_each_moment(
      render_labels,
      () => {
        write_old_render()
        remove_file("./{name}")
      },
      _ => put_notes(name, unless_written: new_labels),
      (result, is_put) => {
        if not is_put { return "too late" }
        expect read_file("./{name}") == "notes"
        if name == "mix.wav" {
          expect result == not_a_mix(name) and saved_labels() == old_labels
        } else {
          expect result == not_labels() and saved_mix() == old_mix()
        }

        "in time"
      },
    )

    expect outcomes == ["in time", "too late"]
  })
}
