// Wherever the outputs' names lead, and however that changes, no file is lost.
import file_changes
import file_details
import io
import server/scenarios {
  CommandResult, main_host, read_file, read_file_bytes, remove_file, run_command, write_file,
}
import ./machine {
  all_files, by_hand, new_labels, not_a_mix, not_labels, old_labels, old_mix, refused,
  render_labels, render_scene, run_harmless, saved_mix, wav_of, with_scene, write_two_stretches,
}
import ./moments { at_first_moment, at_moment, is_saving, is_written }

const one_file =
  "the mix and its labels would be one file, since mix.wav and mix.txt lead to the same place"

test "a link between the mix's name and the labels' is refused, and nothing changes"
    with scenarios {
  (link, target): (Path, Path) = each(("mix.txt", "mix.wav"), ("mix.wav", "mix.txt"))
  is_there = each(false, true)
  with_scene(() => {
    if is_there { write_file(target.display(), "") }
    by_hand(() => file_details.make_symlink(target, link))
    expect run_harmless(render_labels) == refused(one_file)
    expect run_command(render_scene).exit_code == 0
  })
}

// The two outputs, and other names that they may lead to. `from_sub` is how a link in sub/ names
// it.
table Name | path: Path    | from_sub: Path {
  mix_wav  | "mix.wav"     | "../mix.wav"
  mix_txt  | "mix.txt"     | "../mix.txt"
  spare    | "spare"       | "../spare"
  namesake | "sub/mix.wav" | "../sub/mix.wav"
}

type Content = nothing | empty | earlier_mix | earlier_labels | mono_take | link(Name)

fn put(name: Name, content: Content) {
  by_hand(() => match content {
    :nothing => {}
    :empty => io.save(name.path, "")
    :earlier_mix => io.save(name.path, old_mix())
    :earlier_labels => io.save(name.path, old_labels)
    :mono_take => io.save(name.path, wav_of([0.5], false))
    :link(to) =>
      file_details.make_symlink(if name is :namesake { to.from_sub } else { to.path }, name.path)
  })
}

// Follows links by the test's own list of them. A loop has no end.
fn end_of(name: Name, contents: [Content]) -> Name? {
  var at = name
  for _ in Name.all {
    :link(next) = contents[Int(at)] else return at
    at = next
  }

  none
}

test "wherever links lead, a render saves two files and changes no other, or else changes nothing" (
  spare: Content,
  namesake: Content,
) with scenarios {
  kinds: List<Content> = [
    :nothing,
    :empty,
    :link(:mix_wav),
    :link(:mix_txt),
    :link(:spare),
    :link(:namesake),
  ]
  contents = [each(kinds), each(kinds), spare, namesake]
  with_scene(() => {
    by_hand(() => io.make_folders("sub"))
    for name in Name.all { put(name, contents[Int(name)]) }
    var expected = all_files()
    result = run_command(render_labels)

    (some(mix), some(labels_end)) = (end_of(:mix_wav, contents), end_of(:mix_txt, contents)) else {
      expect result.exit_code == 3 and all_files() == expected
      return
    }

    if mix == labels_end {
      expect result == refused(one_file)
    } else if contents[Int(mix)] is :earlier_labels | :mono_take {
      expect result == not_a_mix("mix.wav")
    } else if contents[Int(labels_end)] is :earlier_mix | :mono_take {
      expect result == not_labels()
    } else {
      expect result.exit_code == 0 and run_command("render play/scene.txt plain.wav").exit_code == 0
      expected["plain.wav"] = read_file_bytes("plain.wav") else panic("it was rendered")
      expected[mix.path.display()] = expected["plain.wav"]
      expected[labels_end.path.display()] = copy new_labels.bytes
    }

    expect all_files() == expected
  })
}

// Ways for an output's name to come to lead somewhere else.
type Move =
  | folder_replaced
  | folder_put_aside
  | folder_made_again
  | scene_put_aside
  | link_repointed
  | link_broken
  | linked_to_null
  | labels_repointed

const render_out = "render play/scene.txt play/out/mix.wav"

// Lays out an earlier render in play/out, with a link if the move needs one.
fn Move.set_up(self, level: Str) {
  by_hand(() => io.remove_tree("play"))
  by_hand(() => io.remove_tree("old"))
  write_file("play/rooms/door.wav", wav_of([1.0], false))
  write_two_stretches(level)
  write_file("play/take.wav", wav_of([0.25], false))
  write_file("play/out/{if self is :link_repointed { "a" } else { "mix" }}.wav", old_mix())
  write_file("play/out/{if self is :labels_repointed { "a" } else { "mix" }}.txt", old_labels)
  by_hand(() => match self {
    :link_repointed => file_details.make_symlink("a.wav", "play/out/mix.wav")
    :labels_repointed => file_details.make_symlink("a.txt", "play/out/mix.txt")
    else => {}
  })
}

fn relink(link: Path, target: Path) {
  io.remove(link)
  file_details.make_symlink(target, link)
}

// With `adds_take`, a take is then copied to where the name used to lead.
fn Move.make(self, adds_take: Bool) {
  by_hand(() => {
    match self {
      :folder_replaced | :folder_put_aside => io.rename("play/out", "old")
      :folder_made_again => io.remove_tree("play/out")
      :scene_put_aside => io.rename("play", "old")
      :link_repointed => relink("play/out/mix.wav", "../take.wav")
      :link_broken => relink("play/out/mix.wav", "nowhere/mix.wav")
      :linked_to_null => relink("play/out/mix.wav", "/dev/null")
      :labels_repointed => relink("play/out/mix.txt", "b.txt")
    }

    if self is :folder_replaced | :folder_made_again { io.make_folders("play/out") }
  })

  if not adds_take { return }
  match self {
    :folder_replaced => write_file("old/mix.wav", wav_of([0.5], false))
    :link_repointed => write_file("play/out/a.wav", wav_of([0.5], false))
    :labels_repointed => write_file("play/out/a.txt", wav_of([0.5], false))
    else => {}
  }
}

// Whether a render has said that a name moved. A folder takes both names with it, and either will
// do.
fn Move.is_reported(self, result: CommandResult) -> Bool {
  names: List<Str> = match self {
    :link_repointed | :link_broken | :linked_to_null => ["mix.wav"]
    :labels_repointed => ["mix.txt"]
    else => ["mix.wav", "mix.txt"]
  }

  names.any(
    name => result == CommandResult {
      exit_code: 3,
      stderr: "rooms: play/out/{name} moved while the mix was being written\n",
    }
  )
}

test "a take is kept in a folder that's put aside during a render, or where a link used to lead"
    with scenarios {
  move: Move = each(:folder_replaced, :link_repointed)
  option = each("", " --labels")
  with_scene(() => {
    move.set_up("0dB")
    move.make(adds_take: true)
    files = all_files()
    (result, _) = at_first_moment(
      is_saving,
      "{render_out}{option}",
      () => move.set_up("0dB"),
      _ => move.make(adds_take: true),
    )
    expect move.is_reported(result)
    expect all_files() == files
  })
}

// How far a render has got.
type Progress = not_begun | writing | written | saved

// A loud mix has no unfinished file between its two passes, but still counts as being written.
fn Progress.brought_up_to_date(self, whole_mix: [u8]) -> Progress {
  if is_written(whole_mix) {
    if is_saving() { :written } else { :saved }
  } else if is_saving() or self is :writing {
    :writing
  } else {
    :not_begun
  }
}

// Reads a file through any links.
fn by_name(path: Path) -> List<u8>? {
  main_host().run_function(() => file_changes.snapshot(path).bytes catch e { panic("{e}") })
}

test "however and whenever a name moves, no file is lost, and a render that succeeds is at its names"
    with scenarios {
  set_time_limit(120s)
  move = each(Move.all)
  level = each("0dB", "20dB")
  is_labeled = move is :labels_repointed or each(false, true)
  command = if is_labeled { "{render_out} --labels" } else { render_out }
  with_scene(() => {
    move.set_up(level)
    expect run_command("render play/scene.txt mix.wav --labels").exit_code == 0
    (whole, text) = (saved_mix(), read_file("mix.txt"))
    remove_file("mix.wav")

    // What the files would be with no render. A take only comes while it's in time to be seen.
    untouched = [false, true].map(adds_take => {
      move.set_up(level)
      move.make(adds_take)
      all_files()
    })

    var latest = Progress.not_begun, moment = 1
    loop {
      move.set_up(level)
      before = latest
      (result, progress) = at_moment(moment, command, _ => {
        now = before.brought_up_to_date(whole)
        move.make(adds_take: now is :writing)
        now
      }) else break

      is_untouched = all_files() == untouched[if progress is :writing { 1 } else { 0 }]
      expect not is_saving()
      is_at_names = result.exit_code == 0
        and by_name("play/out/mix.wav") == whole
        and (not is_labeled or by_name("play/out/mix.txt")?.utf8() == text)
      match progress {
        :not_begun => expect is_at_names
          or (is_untouched and (result.exit_code != 0 or move is :linked_to_null))
        :writing => expect move.is_reported(result) and is_untouched
        :written => if not is_at_names {
          expect result.exit_code == 3 and result.stderr.contains(" moved ")
          expect is_untouched or result.stderr.contains("just as the mix was saved")
        }
        :saved => {}
      }

      latest = progress
      moment += 1
    }

    expect latest is :saved
  })
}
