// These tests run the real main on a simulated machine.
import file_details
import file_trees
import unix
import server/scenarios {
  CommandResult, HostProcess, check_all_or_nothing, check_concurrent, main_host, read_file,
  read_file_bytes, remove_file, run_command, start_command, write_file,
}
import ./signals
import ./commands/machine {
  all_files, by_hand, expect_saved_mix, file_names, hall, hall_and_cave, new_labels, not_a_mix,
  not_labels, old_labels, old_mix, own_file, refused, render_labels, render_scene, run_harmless,
  run_script, saved_labels, saved_mix, scene, wav_of, with_scene, write_old_render, write_script,
  write_sound, write_two_stretches,
}
import ./commands/moments {
  at_each_moment, at_first_moment, at_moment, is_between_renames, is_saving, is_written,
}

test "a scene is rendered in each format" with scenarios {
  (option, size) = each(("", 80), (" --format pcm16", 68), (" --format float32", 106))
  with_scene(() => {
    expect run_command("{render_scene}{option}")
      == CommandResult { stderr: "wrote mix.wav: 0:00.006 at 1000 Hz, peak -6.0 dBFS\n" }
    expect read_file_bytes("mix.wav")?.size == size
    expect_saved_mix(1.0)
  })
}

test "a loud scene is turned down, and says by how much" with scenarios {
  with_scene(() => {
    write_file("play/scene.txt", "{scene} at 20dB")
    expect run_command(render_scene).stderr
      == "wrote mix.wav: 0:00.006 at 1000 Hz, peak -1.0 dBFS, turned down 15.0 dB to avoid clipping\n"
    expect_saved_mix(2.0 * 0.891)
  })
}

test "a scene that only gets loud after a stretch has been written is turned down from its start"
    with scenarios {
  with_scene(() => {
    write_file("play/scene.txt", "{scene}\n20:00 ann says \"line one.wav\" at 20dB")
    expect run_command("{render_scene} --format pcm16").stderr
      .ends_with("turned down 15.0 dB to avoid clipping\n")
    left = signals.sound_of(saved_mix()).left
    expect left.size == 1_200_004
      and left[2].is_near(0.0891, 2e-5)
      and left[1_200_000].is_near(0.891, 2e-5)
  })
}

test "voices and tracks are turned down by one gain, if they're too loud together" with scenarios {
  with_scene(() => {
    write_file("play/bell.wav", wav_of([0.5, 0.0, 0.0, 0.0, 0.25], false))
    write_file("play/scene.txt", "{scene}\n0.002 bell plays bell.wav")
    expect run_command(render_scene).stderr
      == "wrote mix.wav: 0:00.007 at 1000 Hz, peak -1.0 dBFS, turned down 1.0 dB to avoid clipping\n"
    left = [0.0, 0.0, 1.0, -0.25, 0.125, -0.0625, 0.25].map(x => 0.891 * x)
    expect signals.worst_error(signals.sound_of(saved_mix()).left, left) < 2e-5
  })
}

test "the loudest sounds that are allowed don't overflow at the highest level" with scenarios {
  with_scene(() => {
    write_file("play/rooms/door.wav", wav_of(List<F32>.filled(200_000, 1e6), false))
    write_file("play/line one.wav", wav_of(List<F32>.filled(200_000, 1e6), false))
    write_file("play/scene.txt", "{scene} at 120dB")
    expect run_command(render_scene).stderr.ends_with("turned down 467.0 dB to avoid clipping\n")
  })
}

test "whatever fails, the mix is the old one or the new one" with scenarios {
  // A loud scene's first save is abandoned.
  level = each("0dB", "20dB")
  with_scene(() => {
    write_file("play/scene.txt", "{scene} at {level}")
    write_file("mix.wav", old_mix())
    check_all_or_nothing(render_scene)
  })
}

test "check lists the lines in order of time" with scenarios {
  with_scene(() => {
    more = "0 beatrix enters at door in hall\n0 beatrix says rooms/door.wav"
    write_file("play/scene.txt", "{scene}\n{more}")
    expect run_command("check play/scene.txt") == CommandResult {
      stdout: """
        start     end       actor    voice
        0:00.000  0:00.003  beatrix  rooms/door.wav
        0:00.002  0:00.004  ann      ./line one.wav
        The last echo ends at 0:00.006.

        """,
    }
  })
}

test "check lists the plays among the lines, with ties in the script's order" with scenarios {
  with_scene(() => {
    write_file(
      "play/scene.txt",
      "0.002 door plays rooms/door.wav\n{scene}\n0.002 bell plays rooms/door.wav\n+1 door plays rooms/door.wav",
    )
    expect run_command("check play/scene.txt") == CommandResult {
      stdout: """
        start     end       actor  voice
        0:00.002  0:00.005  door   rooms/door.wav
        0:00.002  0:00.004  ann    ./line one.wav
        0:00.002  0:00.005  bell   rooms/door.wav
        0:01.004  0:01.007  door   rooms/door.wav
        The mix ends at 0:01.007.

        """,
    }
  })
}

test "the sample isn't written over other files" with scenarios {
  with_scene(() => {
    expect run_command("sample play")
      == refused("play isn't empty, so choose a new folder for the sample")
  })
}

// A command that ends by a signal has nothing to say.
fn ended_by(signal: unix.SignalKind) -> CommandResult {
  CommandResult { exit_code: signal.exit_code() }
}

test "a signal at any moment of a render ends it, and leaves just the old mix or the new one"
    with scenarios {
  signal: unix.SignalKind = each(:int, :term, :hup)
  level = each("0dB", "20dB")
  with_scene(() => {
    write_two_stretches(level)
    expect run_command(render_scene).exit_code == 0
    (whole, names) = (saved_mix(), file_names())

    are_new = at_each_moment(
      render_scene,
      () => write_file("mix.wav", old_mix()),
      render => render.signal(signal),
      (result, _) => {
        expect result == ended_by(signal) and file_names() == names
        expect saved_mix() == old_mix() or saved_mix() == whole
        saved_mix() == whole
      },
    )

    expect are_new == [false, true]
  })
}

test "nor does a signal leave an unfinished file among the sample's" with scenarios {
  moment = each(1..=30)
  with_scene(() => {
    expect at_moment(moment, "sample demo", sample => sample.signal(:int))?.0 == ended_by(:int)
    expect file_names().all(name => name.ends_with(".wav") or name.ends_with(".txt"))
  })
}

test "check gives the end of each kind of play" with scenarios {
  script = """
    {hall}
    0 rain plays rain.wav at -12dB looped ducked 9dB over 2s
    3 bell plays bell.wav
    3 ann enters at door in hall
    3 ann says line.wav
    +1 rain fades to -6dB over 1s
    +1.5 rain stops over 2s
    +2 bell stops
    +2 wind plays rain.wav looped
    +2.5 wind stops
    """
  with_scene(() => {
    expect run_script("check scene.txt", script) == CommandResult {
      stdout: """
        start     end       actor  voice
        0:00.000  0:06.501  rain   rain.wav
        0:03.000  0:03.002  bell   bell.wav
        0:03.000  0:03.001  ann    line.wav
        0:05.001  0:05.521  wind   rain.wav
        The mix ends at 0:06.501.

        """,
    }

    expect run_command("render scene.txt rain.wav") == own_file("rain.wav")
  })
}

test "a mix's peak has its fades, its ducks and its voices" with scenarios {
  enter = "{hall}\n0 ann enters at door in hall"
  whisper = "ann says line.wav at -60dB"
  theme = "theme plays rain.wav ducked 12dB"
  (script, report): (Text, Str) = each(
    (
      "0 theme plays rain.wav looped over 4s\n1 theme stops over 1s",
      "0:02.000 at 8000 Hz, peak -18.1 dBFS",
    ),
    (
      "{enter}\n0 {whisper}\n+1.5 {theme}\n+1.999 {whisper}",
      "0:02.001 at 8000 Hz, peak -18.0 dBFS",
    ),
    ("{enter}\n0 {whisper}\n+0.5 {theme}\n+2 {whisper}", "0:02.002 at 8000 Hz, peak -10.1 dBFS"),
    (
      "{enter}\n1 ann says line.wav\n1 bell plays bell.wav at 5dB",
      "0:01.002 at 8000 Hz, peak -1.0 dBFS, turned down 2.1 dB to avoid clipping",
    ),
  )
  with_scene(() => {
    expect run_script("render scene.txt mix.wav", script)
      == CommandResult { stderr: "wrote mix.wav: {report}\n" }
  })
}

test "if either file can't be written, both stay as they were" with scenarios {
  (name, mode) = each(("mix.txt", 0o400), ("mix.txt", 0o200), ("mix.wav", 0o400))
  with_scene(() => {
    write_old_render()
    by_hand(() => file_details.chmod("./{name}", mode))
    names = file_names()

    expect run_command(render_labels)
      == CommandResult { exit_code: 3, stderr: "rooms: \"{name}\": access is denied\n" }
    expect saved_mix() == old_mix() and read_file("mix.txt") == old_labels and file_names() == names
  })
}

fn write_earlier_render(level: Str) {
  write_two_stretches(level)
  write_file("mix.txt", old_labels)
}

// Renders with labels, and returns the two files.
fn whole_render() -> (List<u8>, Text) {
  expect run_command(render_labels).exit_code == 0
  (saved_mix(), saved_labels())
}

// Says whether the mix and its labels are each the old one or the new.
fn ages(whole: (List<u8>, Text)) -> Text {
  (mix, text) = (saved_mix(), read_file("mix.txt"))
  expect (mix == old_mix() or mix == whole.0) and (text == old_labels or text == whole.1)
  mix_age = if mix == whole.0 { "new" } else { "old" }
  labels_age = if text == whole.1 { "new" } else { "old" }
  "{mix_age} mix, {labels_age} labels"
}

test "a signal at any moment leaves the mix and its labels both old or both new" with scenarios {
  level = each("0dB", "20dB")
  with_scene(() => {
    write_earlier_render(level)
    (whole, names) = (whole_render(), file_names())
    outcomes = at_each_moment(
      render_labels,
      () => write_earlier_render(level),
      render => render.signal(:int),
      (result, _) => {
        expect result == ended_by(:int) and file_names() == names
        ages(whole)
      },
    )

    expect outcomes == ["old mix, old labels", "new mix, new labels"]
  })
}

// What the disk counts, to choose one to fail: just its changes, or its reads too.
type Fault = change | call

// Makes some fail, each after so many have passed. Returns any earlier ones that were never
// reached.
fn Fault.plan(self, failures: List<Int>) -> List<Int> {
  main_host().edit_disk(disk => match self {
    :change => replace(edit disk.failing_changes, failures)
    :call => replace(edit disk.failing_calls, failures)
  })
}

test "whichever change or call to the disk fails, the mix and its labels are as they were, or both new"
    with scenarios {
  fault = each(Fault.all)
  (is_first, is_linked) = (each(false, true), each(false, true))
  with_scene(() => {
    write_two_stretches("0dB")
    if is_linked { by_hand(() => file_details.make_symlink("spare", "mix.txt")) }
    labels_name = if is_linked { "spare" } else { "mix.txt" }
    expect run_command(render_labels).exit_code == 0
    whole = all_files()
    var failures = List<Text>(), passed = 0
    loop {
      write_file("mix.wav", old_mix())
      write_file(labels_name, old_labels)
      if is_first {
        for name in ["mix.wav", labels_name] { remove_file(name) }
      }

      before = all_files()
      _ = fault.plan([passed])
      result = run_command(render_labels)
      if not fault.plan([]).is_empty() { break }

      // If std can't look at a file that it has just made, it leaves that for the next save.
      for name, bytes in all_files() {
        if fault is :call and file_trees.is_unfinished(name) and bytes.is_empty() {
          remove_file(name)
        }
      }

      if result.exit_code == 0 {
        expect all_files() == whole
      } else {
        // A failed read may be blamed on the script or a sound.
        expect fault is :call or (result.exit_code == 3 and result.stderr.lines().size == 1)
        expect all_files() == before or all_files() == whole
        failures.push(if all_files() == before { "as they were" } else { "both new" })
      }

      passed += 1
    }

    // Only the last sync of their folder comes too late.
    expect failures.pop() == "both new" and Set.of(failures) == Set.of(["as they were"])
  })
}

test "labels that can't be put back are pointed out" with scenarios {
  with_scene(() => {
    write_earlier_render("0dB")
    whole = whole_render()
    var outcomes = Set<(Text, Bool)>()
    for change in 0..40 {
      write_earlier_render("0dB")
      _ = Fault.change.plan([change] + [0; 20])
      result = run_command(render_labels)
      _ = Fault.change.plan([])
      _ = outcomes.add((ages(whole), result.stderr.contains("the labels may not fit the mix")))
    }

    expect outcomes == Set.of([
      ("old mix, old labels", false),
      ("old mix, new labels", true),
      ("new mix, new labels", false),
    ])
  })
}

test "a kill or a power cut leaves each file whole, and a finished render's labels last"
    with scenarios {
  with_scene(() => {
    write_old_render()

    // With the same mix before and after, only the labels can differ.
    expect run_command(render_scene).exit_code == 0
    check_all_or_nothing(render_labels)
  })
}

const one_file =
  "the mix and its labels would be one file, since mix.wav and mix.txt lead to the same place"

test "a link between the mix's name and the labels' is refused, and nothing changes"
    with scenarios {
  (link, target): (Path, Path) = each(("mix.txt", "mix.wav"), ("mix.wav", "mix.txt"))
  is_there = each(false, true)
  with_scene(() => {
    if is_there { write_file(target.display(), "") }
    by_hand(() => file_details.make_symlink(target, link))
    expect run_harmless(render_labels) == refused(one_file)
    expect run_command(render_scene).exit_code == 0
  })
}

// The two outputs, and other names that they may lead to. `from_sub` is how a link in sub/ names
// it.
table Name | path: Path    | from_sub: Path {
  mix_wav  | "mix.wav"     | "../mix.wav"
  mix_txt  | "mix.txt"     | "../mix.txt"
  spare    | "spare"       | "../spare"
  namesake | "sub/mix.wav" | "../sub/mix.wav"
}

type Content = nothing | empty | earlier_mix | earlier_labels | mono_take | link(Name)

fn put(name: Name, content: Content) {
  by_hand(() => match content {
    :nothing => {}
    :empty => io.save(name.path, "")
    :earlier_mix => io.save(name.path, old_mix())
    :earlier_labels => io.save(name.path, old_labels)
    :mono_take => io.save(name.path, wav_of([0.5], false))
    :link(to) =>
      file_details.make_symlink(if name is :namesake { to.from_sub } else { to.path }, name.path)
  })
}

// Follows links by the test's own list of them. A loop has no end.
fn end_of(name: Name, contents: [Content]) -> Name? {
  var at = name
  for _ in Name.all {
    :link(next) = contents[Int(at)] else return at
    at = next
  }

  none
}

test "wherever links lead, a render saves two files and changes no other, or else changes nothing" (
  spare: Content,
  namesake: Content,
) with scenarios {
  kinds: List<Content> = [
    :nothing,
    :empty,
    :link(:mix_wav),
    :link(:mix_txt),
    :link(:spare),
    :link(:namesake),
  ]
  contents = [each(kinds), each(kinds), spare, namesake]
  with_scene(() => {
    by_hand(() => io.make_folders("sub"))
    for name in Name.all { put(name, contents[Int(name)]) }
    var expected = all_files()
    result = run_command(render_labels)

    (some(mix), some(labels_end)) = (end_of(:mix_wav, contents), end_of(:mix_txt, contents)) else {
      expect result.exit_code == 3 and all_files() == expected
      return
    }

    if mix == labels_end {
      expect result == refused(one_file)
    } else if contents[Int(mix)] is :earlier_labels | :mono_take {
      expect result == not_a_mix("mix.wav")
    } else if contents[Int(labels_end)] is :earlier_mix | :mono_take {
      expect result == not_labels()
    } else {
      expect result.exit_code == 0 and run_command("render play/scene.txt plain.wav").exit_code == 0
      expected["plain.wav"] = read_file_bytes("plain.wav") else panic("it was rendered")
      expected[mix.path.display()] = expected["plain.wav"]
      expected[labels_end.path.display()] = copy new_labels.bytes
    }

    expect all_files() == expected
  })
}

fn code_and_labels(result: CommandResult) -> Text {
  "{result.exit_code}, {if saved_labels() == old_labels { "old" } else { "new" }} labels"
}

// Reading fails here, which no change to the disk does.
test "a failed look at the mix, just after its labels are saved, puts them back" with scenarios {
  with_scene(() => {
    outcomes = at_each_moment(
      render_labels,
      () => write_earlier_render("0dB"),
      _ => if is_between_renames() { _ = Fault.call.plan([0]) },
      (result, _) => code_and_labels(result),
    )

    expect Set.of(outcomes) == Set.of(["0, new labels", "3, old labels"])
  })
}

test "so does a file that's put at the mix's name just then" with scenarios {
  with_scene(() => {
    outcomes = at_each_moment(
      render_labels,
      () => write_earlier_render("0dB"),
      _ => if is_between_renames() {
        remove_file("mix.wav")
        write_file("mix.wav", "notes")
      },
      (result, _) => code_and_labels(result),
    )

    expect outcomes.has("2, old labels") and not outcomes.has("2, new labels")
  })
}

// Ways for an output's name to come to lead somewhere else.
type Move =
  | folder_replaced
  | folder_put_aside
  | folder_made_again
  | scene_put_aside
  | link_repointed
  | link_broken
  | linked_to_null
  | labels_repointed

const render_out = "render play/scene.txt play/out/mix.wav"

// Lays out an earlier render in play/out, with a link if the move needs one.
fn Move.set_up(self, level: Str) {
  by_hand(() => io.remove_tree("play"))
  by_hand(() => io.remove_tree("old"))
  write_file("play/rooms/door.wav", wav_of([1.0], false))
  write_two_stretches(level)
  write_file("play/take.wav", wav_of([0.25], false))
  write_file("play/out/{if self is :link_repointed { "a" } else { "mix" }}.wav", old_mix())
  write_file("play/out/{if self is :labels_repointed { "a" } else { "mix" }}.txt", old_labels)
  by_hand(() => match self {
    :link_repointed => file_details.make_symlink("a.wav", "play/out/mix.wav")
    :labels_repointed => file_details.make_symlink("a.txt", "play/out/mix.txt")
    else => {}
  })
}

fn relink(link: Path, target: Path) {
  io.remove(link)
  file_details.make_symlink(target, link)
}

// With `adds_take`, a take is then copied to where the name used to lead.
fn Move.make(self, adds_take: Bool) {
  by_hand(() => {
    match self {
      :folder_replaced | :folder_put_aside => io.rename("play/out", "old")
      :folder_made_again => io.remove_tree("play/out")
      :scene_put_aside => io.rename("play", "old")
      :link_repointed => relink("play/out/mix.wav", "../take.wav")
      :link_broken => relink("play/out/mix.wav", "nowhere/mix.wav")
      :linked_to_null => relink("play/out/mix.wav", "/dev/null")
      :labels_repointed => relink("play/out/mix.txt", "b.txt")
    }

    if self is :folder_replaced | :folder_made_again { io.make_folders("play/out") }
  })

  if not adds_take { return }
  match self {
    :folder_replaced => write_file("old/mix.wav", wav_of([0.5], false))
    :link_repointed => write_file("play/out/a.wav", wav_of([0.5], false))
    :labels_repointed => write_file("play/out/a.txt", wav_of([0.5], false))
    else => {}
  }
}

// Whether a render has said that a name moved. A folder takes both names with it, and either will
// do.
fn Move.is_reported(self, result: CommandResult) -> Bool {
  names: List<Str> = match self {
    :link_repointed | :link_broken | :linked_to_null => ["mix.wav"]
    :labels_repointed => ["mix.txt"]
    else => ["mix.wav", "mix.txt"]
  }

  names.any(
    name => result == CommandResult {
      exit_code: 3,
      stderr: "rooms: play/out/{name} moved while the mix was being written\n",
    }
  )
}

test "a take is kept in a folder that's put aside during a render, or where a link used to lead"
    with scenarios {
  move: Move = each(:folder_replaced, :link_repointed)
  option = each("", " --labels")
  with_scene(() => {
    move.set_up("0dB")
    move.make(adds_take: true)
    files = all_files()
    (result, _) = at_first_moment(
      is_saving,
      "{render_out}{option}",
      () => move.set_up("0dB"),
      _ => move.make(adds_take: true),
    )
    expect move.is_reported(result)
    expect all_files() == files
  })
}

// How far a render has got.
type Progress = not_begun | writing | written | saved

// A loud mix has no unfinished file between its two passes, but still counts as being written.
fn Progress.brought_up_to_date(self, whole_mix: [u8]) -> Progress {
  if is_written(whole_mix) {
    if is_saving() { :written } else { :saved }
  } else if is_saving() or self is :writing {
    :writing
  } else {
    :not_begun
  }
}

test "however and whenever a name moves, no file is lost, and a render that succeeds is at its names"
    with scenarios {
  set_time_limit(120s)
  move = each(Move.all)
  level = each("0dB", "20dB")
  is_labeled = move is :labels_repointed or each(false, true)
  command = if is_labeled { "{render_out} --labels" } else { render_out }
  with_scene(() => {
    move.set_up(level)
    expect run_command("render play/scene.txt mix.wav --labels").exit_code == 0
    (whole, text) = (saved_mix(), read_file("mix.txt"))
    remove_file("mix.wav")

    // What the files would be with no render. A take only comes while it's in time to be seen.
    untouched = [false, true].map(adds_take => {
      move.set_up(level)
      move.make(adds_take)
      all_files()
    })

    var latest = Progress.not_begun, moment = 1
    loop {
      move.set_up(level)
      before = latest
      (result, progress) = at_moment(moment, command, _ => {
        now = before.brought_up_to_date(whole)
        move.make(adds_take: now is :writing)
        now
      }) else break

      is_untouched = all_files() == untouched[if progress is :writing { 1 } else { 0 }]
      expect not is_saving()
      is_at_names = result.exit_code == 0
        and by_name("play/out/mix.wav") == whole
        and (not is_labeled or by_name("play/out/mix.txt")?.utf8() == text)
      match progress {
        :not_begun => expect is_at_names
          or (is_untouched and (result.exit_code != 0 or move is :linked_to_null))
        :writing => expect move.is_reported(result) and is_untouched
        :written => if not is_at_names {
          expect result.exit_code == 3 and result.stderr.contains(" moved ")
          expect is_untouched or result.stderr.contains("just as the mix was saved")
        }
        :saved => {}
      }

      latest = progress
      moment += 1
    }

    expect latest is :saved
  })
}

// Reads a file through any links.
fn by_name(path: Path) -> List<u8>? {
  main_host().run_function(() => file_changes.snapshot(path).bytes catch e { panic("{e}") })
}

const render_late = "render play/late.txt mix.wav --labels"

// The scene, a second later.
fn write_late_scene() { write_file("play/late.txt", scene.replace("0.002", "1.002")) }

// Starts the late render just when another's labels have their name and its mix hasn't, and holds
// the other there for 5 s. Then it does something with the two, and lets the first one end.
fn overlap(action: fn(HostProcess, HostProcess)) -> (CommandResult, HostProcess) {
  at_first_moment(is_between_renames, render_labels, write_old_render, first => {
    second = start_command(render_late)
    _ = second.wait_for_exit(5s)
    action(first, second)
    second
  })
}

test "two renders at once leave a mix with its own labels" with scenarios {
  with_scene(() => {
    write_late_scene()
    expect run_command(render_late).exit_code == 0
    late = all_files()

    (first, second) = overlap((_, _) => {})
    expect first.exit_code == 0 and second.wait_for_exit(1m) == 0
    expect all_files() == late
  })
}

test "however two renders overlap, it's as if one came after the other" with scenarios {
  set_time_limit(120s)

  // The second may reach the same files from another folder, or have files of its own.
  second = each("mix.wav", "sub/mix.wav", "other.wav")
  with_scene(() => {
    write_late_scene()
    by_hand(() => {
      io.make_folders("sub")
      file_details.make_symlink("../mix.wav", "sub/mix.wav")
      file_details.make_symlink("../mix.txt", "sub/mix.txt")
    })

    check_concurrent(render_labels, "render play/late.txt {second} --labels")
  })
}

test "a signal stops a render that's waiting its turn, and it changes nothing" with scenarios {
  signal: unix.SignalKind = each(:int, :term, :hup)
  with_scene(() => {
    write_late_scene()
    expect run_command(render_labels).exit_code == 0
    early = all_files()

    (first, _) = overlap((_, second) => {
      expect second.exit_code() is none
      second.signal(signal)
      expect second.wait_for_exit(1s) == Int(signal.exit_code()) and second.stderr() == ""
    })

    expect first.exit_code == 0 and all_files() == early
  })
}

test "a render that has waited long says why" with scenarios {
  with_scene(() => {
    write_late_scene()
    (_, second) = overlap((_, waiting) => { expect waiting.wait_for_exit(30s) is none })
    expect second.wait_for_exit(1m) == 0
    expect second.stderr().lines()[0]
      == "rooms: waiting for another program to unlock the folder of mix.wav"
  })
}

test "where the folder can't be locked, a render whose labels are replaced says so" with scenarios {
  is_readable = each(true, false)
  with_scene(() => {
    write_late_scene()
    if is_readable {
      main_host().edit_disk(disk => { disk.has_flock = false })
    } else {
      by_hand(() => file_details.chmod(".", 0o300))
    }

    (first, second) = overlap((_, _) => {})
    expect second.exit_code() == 0 and first.exit_code == 3
    expect first.stderr
      == "rooms: mix.txt changed just as the mix was saved, so the labels may not fit the mix\n"
  })
}

test "a render that's killed in its turn, or while it waits, holds up no other and leaves no file"
    with scenarios {
  (kills_first, kills_second) = each((true, false), (false, true), (true, true))
  with_scene(() => {
    write_late_scene()
    expect run_command(render_labels).exit_code == 0
    early = all_files()

    (first, second) = overlap((holder, waiter) => {
      if kills_second { waiter.signal(:kill) }
      if kills_first { holder.signal(:kill) }
    })

    expect (first.exit_code == 0) != kills_first
    expect (second.wait_for_exit(1s) == 0) != kills_second
    expect run_command(render_labels).exit_code == 0
    expect file_names() == Set.of(early.keys()) and all_files() == early
  })
}

test "a voice is shared between three spots by their influences" with scenarios {
  script = """
    {hall}
    spot fire at 4 0 uses fire.wav
    spot stairs at 0 4 uses stairs.wav
    0 ann enters at 1 1 in hall
    0 ann says line.wav
    """
  with_scene(() => {
    write_script(script)
    write_sound("door.wav", [0.5])
    write_sound("fire.wav", [0.125])
    write_sound("stairs.wav", [0.75])
    expect run_command("render scene.txt mix.wav")
      == CommandResult { stderr: "wrote mix.wav: 0:00.001 at 8000 Hz, peak -12.5 dBFS\n" }
  })
}

test "a voice fades into another space along a walk, or from one line into the next after a leap"
    with scenarios {
  (cues, report) = each(
    ("0 ann walks to pool in cave over 4s\n1 ann says line.wav", "0:01.001 at 8000 Hz, peak -17.0"),
    (
      "0 ann says line.wav\n+0 ann walks to pool in cave over 0s\n+0 ann says line.wav",
      "0:00.002 at 8000 Hz, peak -22.4",
    ),
  )
  with_scene(() => {
    write_script("{hall_and_cave}\n{cues}")
    write_sound("door.wav", [0.125])
    write_sound("pool.wav", [0.75])
    expect run_command("render scene.txt mix.wav")
      == CommandResult { stderr: "wrote mix.wav: {report} dBFS\n" }
  })
}

test "check ends with the last echo, in minutes, however long the actor walks on" with scenarios {
  script = """
    {hall_and_cave}
    0 ann walks to pool in cave over 4s
    1:00:00 ann says line.wav
    +0 ann walks to door in hall over 9s
    +9 ann exits
    """
  echo = [0.5] + List<F32>.filled(15, 0.0) + [0.125]
  with_scene(() => {
    write_script(script)
    write_sound("door.wav", [0.125])
    write_sound("pool.wav", echo)
    expect run_command("check scene.txt") == CommandResult {
      stdout: """
        start      end        actor  voice
        60:00.000  60:00.001  ann    line.wav
        The last echo ends at 60:00.003.

        """,
    }
  })
}

test "the sample isn't put beside a file, even one that it wouldn't replace" with scenarios {
  with_scene(() => {
    write_file("demo/notes.txt", "Keep this.\n")
    expect run_harmless("sample demo")
      == refused("demo isn't empty, so choose a new folder for the sample")
  })
}
