// Renders with labels take turns to save.
import file_details
import io
import unix
import server/scenarios {
  CommandResult, HostProcess, check_concurrent, main_host, run_command, start_command, write_file,
}
import ./machine {
  all_files, by_hand, file_names, render_labels, scene, with_scene, write_old_render,
}
import ./moments { at_first_moment, is_between_renames }

const render_late = "render play/late.txt mix.wav --labels"

// The scene, a second later.
fn write_late_scene() { write_file("play/late.txt", scene.replace("0.002", "1.002")) }

// Starts the late render just when another's labels have their name and its mix hasn't, and holds
// the other there for 5 s. Then it does something with the two, and lets the first one end.
fn overlap(action: fn(HostProcess, HostProcess)) -> (CommandResult, HostProcess) {
  at_first_moment(is_between_renames, render_labels, write_old_render, first => {
    second = start_command(render_late)
    _ = second.wait_for_exit(5s)
    action(first, second)
    second
  })
}

test "two renders at once leave a mix with its own labels" with scenarios {
  with_scene(() => {
    write_late_scene()
    expect run_command(render_late).exit_code == 0
    late = all_files()

    (first, second) = overlap((_, _) => {})
    expect first.exit_code == 0 and second.wait_for_exit(1m) == 0
    expect all_files() == late
  })
}

test "however two renders overlap, it's as if one came after the other" with scenarios {
  set_time_limit(120s)

  // The second may reach the same files from another folder, or have files of its own.
  second = each("mix.wav", "sub/mix.wav", "other.wav")
  with_scene(() => {
    write_late_scene()
    by_hand(() => {
      io.make_folders("sub")
      file_details.make_symlink("../mix.wav", "sub/mix.wav")
      file_details.make_symlink("../mix.txt", "sub/mix.txt")
    })

    check_concurrent(render_labels, "render play/late.txt {second} --labels")
  })
}

test "a signal stops a render that's waiting its turn, and it changes nothing" with scenarios {
  signal: unix.SignalKind = each(:int, :term, :hup)
  with_scene(() => {
    write_late_scene()
    expect run_command(render_labels).exit_code == 0
    early = all_files()

    (first, _) = overlap((_, second) => {
      expect second.exit_code() is none
      second.signal(signal)
      expect second.wait_for_exit(1s) == Int(signal.exit_code()) and second.stderr() == ""
    })

    expect first.exit_code == 0 and all_files() == early
  })
}

test "a render that has waited long says why" with scenarios {
  with_scene(() => {
    write_late_scene()
    (_, second) = overlap((_, waiting) => { expect waiting.wait_for_exit(30s) is none })
    expect second.wait_for_exit(1m) == 0
    expect second.stderr().lines()[0]
      == "rooms: waiting for another program to unlock the folder of mix.wav"
  })
}

test "where the folder can't be locked, a render whose labels are replaced says so" with scenarios {
  is_readable = each(true, false)
  with_scene(() => {
    write_late_scene()
    if is_readable {
      main_host().edit_disk(disk => { disk.has_flock = false })
    } else {
      by_hand(() => file_details.chmod(".", 0o300))
    }

    (first, second) = overlap((_, _) => {})
    expect second.exit_code() == 0 and first.exit_code == 3
    expect first.stderr
      == "rooms: mix.txt changed just as the mix was saved, so the labels may not fit the mix\n"
  })
}

test "a render that's killed in its turn, or while it waits, holds up no other and leaves no file"
    with scenarios {
  (kills_first, kills_second) = each((true, false), (false, true), (true, true))
  with_scene(() => {
    write_late_scene()
    expect run_command(render_labels).exit_code == 0
    early = all_files()

    (first, second) = overlap((holder, waiter) => {
      if kills_second { waiter.signal(:kill) }
      if kills_first { holder.signal(:kill) }
    })

    expect (first.exit_code == 0) != kills_first
    expect (second.wait_for_exit(1s) == 0) != kills_second
    expect run_command(render_labels).exit_code == 0
    expect file_names() == Set.of(early.keys()) and all_files() == early
  })
}
