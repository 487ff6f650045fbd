// A signal, a kill or a failing disk leaves the earlier files or whole new ones.
import file_details
import file_trees
import unix
import server/scenarios {
  CommandResult, check_all_or_nothing, main_host, read_file, remove_file, run_command, write_file,
}
import ./machine {
  all_files, by_hand, file_names, old_labels, old_mix, render_labels, render_scene, saved_labels,
  saved_mix, scene, with_scene, write_old_render, write_two_stretches,
}
import ./moments { at_each_moment, at_moment, is_between_renames }

fn write_earlier_render(level: Str) {
  write_two_stretches(level)
  write_file("mix.txt", old_labels)
}

// Renders with labels, and returns the two files.
fn whole_render() -> (List<u8>, Text) {
  expect run_command(render_labels).exit_code == 0
  (saved_mix(), saved_labels())
}

// Says whether the mix and its labels are each the old one or the new.
fn ages(whole: (List<u8>, Text)) -> Text {
  (mix, text) = (saved_mix(), read_file("mix.txt"))
  expect (mix == old_mix() or mix == whole.0) and (text == old_labels or text == whole.1)
  mix_age = if mix == whole.0 { "new" } else { "old" }
  labels_age = if text == whole.1 { "new" } else { "old" }
  "{mix_age} mix, {labels_age} labels"
}

// A command that ends by a signal has nothing to say.
fn ended_by(signal: unix.SignalKind) -> CommandResult {
  CommandResult { exit_code: signal.exit_code() }
}

test "a signal at any moment of a render ends it, and leaves just the old mix or the new one"
    with scenarios {
  signal: unix.SignalKind = each(:int, :term, :hup)
  level = each("0dB", "20dB")
  with_scene(() => {
    write_two_stretches(level)
    expect run_command(render_scene).exit_code == 0
    (whole, names) = (saved_mix(), file_names())

    are_new = at_each_moment(
      render_scene,
      () => write_file("mix.wav", old_mix()),
      render => render.signal(signal),
      (result, _) => {
        expect result == ended_by(signal) and file_names() == names
        expect saved_mix() == old_mix() or saved_mix() == whole
        saved_mix() == whole
      },
    )

    expect are_new == [false, true]
  })
}

test "a signal at any moment leaves the mix and its labels both old or both new" with scenarios {
  level = each("0dB", "20dB")
  with_scene(() => {
    write_earlier_render(level)
    (whole, names) = (whole_render(), file_names())
    outcomes = at_each_moment(
      render_labels,
      () => write_earlier_render(level),
      render => render.signal(:int),
      (result, _) => {
        expect result == ended_by(:int) and file_names() == names
        ages(whole)
      },
    )

    expect outcomes == ["old mix, old labels", "new mix, new labels"]
  })
}

test "a signal leaves no unfinished file among the sample's" with scenarios {
  moment = each(1..=30)
  with_scene(() => {
    expect at_moment(moment, "sample demo", sample => sample.signal(:int))?.0 == ended_by(:int)
    expect file_names().all(name => name.ends_with(".wav") or name.ends_with(".txt"))
  })
}

test "whatever fails, the mix is the old one or the new one" with scenarios {
  // A loud scene's first save is abandoned.
  level = each("0dB", "20dB")
  with_scene(() => {
    write_file("play/scene.txt", "{scene} at {level}")
    write_file("mix.wav", old_mix())
    check_all_or_nothing(render_scene)
  })
}

test "a kill or a power cut leaves each file whole, and a finished render's labels last"
    with scenarios {
  with_scene(() => {
    write_old_render()

    // With the same mix before and after, only the labels can differ.
    expect run_command(render_scene).exit_code == 0
    check_all_or_nothing(render_labels)
  })
}

test "if either file can't be written, both stay as they were" with scenarios {
  (name, mode) = each(("mix.txt", 0o400), ("mix.txt", 0o200), ("mix.wav", 0o400))
  with_scene(() => {
    write_old_render()
    by_hand(() => file_details.chmod("./{name}", mode))
    names = file_names()

    expect run_command(render_labels)
      == CommandResult { exit_code: 3, stderr: "rooms: \"{name}\": access is denied\n" }
    expect saved_mix() == old_mix() and read_file("mix.txt") == old_labels and file_names() == names
  })
}

// What the disk counts, to choose one to fail: just its changes, or its reads too.
type Fault = change | call

// Makes some fail, each after so many have passed. Returns any earlier ones that were never
// reached.
fn Fault.plan(self, failures: List<Int>) -> List<Int> {
  main_host().edit_disk(disk => match self {
    :change => replace(edit disk.failing_changes, failures)
    :call => replace(edit disk.failing_calls, failures)
  })
}

test "whichever change or call to the disk fails, the mix and its labels are as they were, or both new"
    with scenarios {
  fault = each(Fault.all)
  (is_first, is_linked) = (each(false, true), each(false, true))
  with_scene(() => {
    write_two_stretches("0dB")
    if is_linked { by_hand(() => file_details.make_symlink("spare", "mix.txt")) }
    labels_name = if is_linked { "spare" } else { "mix.txt" }
    expect run_command(render_labels).exit_code == 0
    whole = all_files()
    var failures = List<Text>(), passed = 0
    loop {
      write_file("mix.wav", old_mix())
      write_file(labels_name, old_labels)
      if is_first {
        for name in ["mix.wav", labels_name] { remove_file(name) }
      }

      before = all_files()
      _ = fault.plan([passed])
      result = run_command(render_labels)
      if not fault.plan([]).is_empty() { break }

      // If std can't look at a file that it has just made, it leaves that for the next save.
      for name, bytes in all_files() {
        if fault is :call and file_trees.is_unfinished(name) and bytes.is_empty() {
          remove_file(name)
        }
      }

      if result.exit_code == 0 {
        expect all_files() == whole
      } else {
        // A failed read may be blamed on the script or a sound.
        expect fault is :call or (result.exit_code == 3 and result.stderr.lines().size == 1)
        expect all_files() == before or all_files() == whole
        failures.push(if all_files() == before { "as they were" } else { "both new" })
      }

      passed += 1
    }

    // Only the last sync of their folder comes too late.
    expect failures.pop() == "both new" and Set.of(failures) == Set.of(["as they were"])
  })
}

fn code_and_labels(result: CommandResult) -> Text {
  "{result.exit_code}, {if saved_labels() == old_labels { "old" } else { "new" }} labels"
}

// Reading fails here, which no change to the disk does.
test "a failed look at the mix, just after its labels are saved, puts them back" with scenarios {
  with_scene(() => {
    outcomes = at_each_moment(
      render_labels,
      () => write_earlier_render("0dB"),
      _ => if is_between_renames() { _ = Fault.call.plan([0]) },
      (result, _) => code_and_labels(result),
    )

    expect Set.of(outcomes) == Set.of(["0, new labels", "3, old labels"])
  })
}

test "a file that's put at the mix's name, just after its labels are saved, puts them back"
    with scenarios {
  with_scene(() => {
    outcomes = at_each_moment(
      render_labels,
      () => write_earlier_render("0dB"),
      _ => if is_between_renames() {
        remove_file("mix.wav")
        write_file("mix.wav", "notes")
      },
      (result, _) => code_and_labels(result),
    )

    expect outcomes.has("2, old labels") and not outcomes.has("2, new labels")
  })
}

test "labels that can't be put back are pointed out" with scenarios {
  with_scene(() => {
    write_earlier_render("0dB")
    whole = whole_render()
    var outcomes = Set<(Text, Bool)>()
    for change in 0..40 {
      write_earlier_render("0dB")
      _ = Fault.change.plan([change] + [0; 20])
      result = run_command(render_labels)
      _ = Fault.change.plan([])
      _ = outcomes.add((ages(whole), result.stderr.contains("the labels may not fit the mix")))
    }

    expect outcomes == Set.of([
      ("old mix, old labels", false),
      ("old mix, new labels", true),
      ("new mix, new labels", false),
    ])
  })
}
