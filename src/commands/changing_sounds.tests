// A sound that changes during a render never gives a wrong mix.
import file_details
import io
import server/scenarios { CommandResult, main_host, run_command, write_file }
import /src/signals
import ./machine {
  by_hand, long_take, not_a_number, old_mix, render_scene, saved_mix, too_loud, with_scene,
  write_two_stretches,
}
import ./moments { at_each_moment }

fn refusal(result: CommandResult) -> Text {
  expect result.exit_code == 1 and saved_mix() == old_mix()
  result.stderr.lines()[0]
}

// Writes a file in place, as an editor that keeps files' dates does.
fn write_keeping_time(path: Path, contents: [u8]) {
  by_hand(() => {
    file = io.open_to_write(path)
    time = file.stat().modified
    file.write_at(0, contents)
    file.resize(contents.size)
    file_details.set_times(path, time, time)
  })
}

test "a sound that changes at any moment of a render gives a whole mix, or leaves the old one"
    with scenarios {
  // A loud mix takes two passes.
  level = each("0dB", "20dB")
  (name, places): (Str, List<Str>) = each(("voice.wav", ["5:12", "7:12"]), ("far.wav", ["3:22"]))
  changed = long_take(-0.25, each(2100, 2050))
  keeps_time = each(false, true)
  with_scene(() => {
    write_two_stretches(level)
    expect run_command(render_scene).exit_code == 0
    before = saved_mix()
    write_file("play/{name}", changed)
    expect run_command(render_scene).exit_code == 0
    after = saved_mix()

    outcomes = at_each_moment(
      render_scene,
      () => write_two_stretches(level),
      _ => if keeps_time {
        write_keeping_time("play/{name}", changed)
      } else {
        write_file("play/{name}", changed)
      },
      (result, _) => {
        if result.exit_code != 0 { return refusal(result) }
        if saved_mix() == after {
          "new sound"
        } else if saved_mix() == before {
          "old sound"
        } else {
          "wrong mix"
        }
      },
    )

    // The voice is read for each of its two lines, and is reported at the one that's being mixed.
    expect outcomes[0] == "new sound" and outcomes.last() == "old sound"
    expect Set.of(outcomes[1..outcomes.size - 1]) == Set.of(
      places.map(
        place => "play/scene.txt:{place}: can't use '{name}': it has changed since it was read"
      )
    )
  })
}

test "a track's file that changes at any moment of a render gives a whole mix, or leaves the old one"
    with scenarios {
  with_scene(() => {
    write_file("play/scene.txt", "0 rain plays rain.wav looped\n10:00 rain stops")
    outcomes = at_each_moment(
      render_scene,
      () => {
        write_file("mix.wav", old_mix())
        write_file("play/rain.wav", long_take(0.5))
      },
      _ => write_file("play/rain.wav", long_take(0.25)),
      (result, _) => {
        if result.exit_code != 0 { return refusal(result) }
        left = signals.sound_of(saved_mix()).left
        "{left[0]} to {left[285 * 2100]}"
      },
    )

    expect outcomes == [
      "0.25 to 0.25",
      "play/scene.txt:1:14: can't use 'rain.wav': it has changed since it was read",
      "0.5 to 0.5",
    ]
  })
}

test "a loud mix is turned down by its own peak, even if a sound changes and keeps its size and time"
    with scenarios {
  sample: F32 = each(0.25, 0.75)
  with_scene(() => {
    outcomes = at_each_moment(
      render_scene,
      () => write_two_stretches("20dB"),
      _ => main_host().edit_disk(disk => { disk.files["play/voice.wav"] = long_take(sample) }),
      (result, _) => {
        if result.exit_code != 0 { return refusal(result) }
        peak = signals.sound_of(saved_mix()).left.map(it => it.abs()).max() else 0.0
        "peak {F64(peak).to_fixed(3)}"
      },
    )

    expect Set.of(outcomes) == Set.of([
      "peak 0.891",
      "play/scene.txt: one of its sounds changed while it was being mixed",
    ])
  })
}

test "a sound that's damaged during a render never reaches the mix, even if the disk doesn't date that"
    with scenarios {
  (sample, reason): (F32, Str) = each((1e30, too_loud), (F32.nan(), not_a_number))
  level = each("0dB", "20dB")
  with_scene(() => {
    write_two_stretches(level)
    expect run_command(render_scene).exit_code == 0
    before = saved_mix()

    outcomes = at_each_moment(
      render_scene,
      () => write_two_stretches(level),
      _ => main_host().edit_disk(disk => { disk.files["play/far.wav"] = long_take(sample) }),
      (result, _) => {
        if result.exit_code != 0 { return refusal(result) }
        if saved_mix() == before { "old sound" } else { "wrong mix" }
      },
    )

    expect outcomes == ["play/scene.txt:3:22: can't use 'far.wav': {reason}", "old sound"]
  })
}
