// Helpers that step in partway through a command. A moment is just before one of its file
// operations.
import server/scenarios { CommandResult, HostProcess, start_command }

import file_trees
import sim
import ./machine { all_files, file_names, old_labels, old_mix, saved_labels, saved_mix }

// Runs a command, and holds it at this moment, counted from 1, while `step_in` runs. Returns how it
// ended and what `step_in` gave, or none if it ended before that moment.
pub fn at_moment<T>(
  moment: Int,
  command: Str,
  step_in: fn(HostProcess) -> T,
) -> (CommandResult, T)? {
  process = start_command(command)
  (code, seen) =
    sim.pause_at_file_operation(moment, 1m, () => process.wait_for_exit(2m), _ => step_in(process))

  exit_code = code else panic("it never ended")
  (CommandResult { exit_code, stdout: process.stdout(), stderr: process.stderr() }, try seen)
}

// Runs a command once for each of its moments. Returns the outcomes in order, without repeats.
pub fn at_each_moment<T, R: Equal + Owned>(
  command: Str,
  set_up: fn(),
  step_in: fn(HostProcess) -> T,
  outcome: fn(CommandResult, T) -> R,
) -> List<R> {
  var outcomes = List<R>()
  loop {
    set_up()
    (result, seen) = at_moment(outcomes.size + 1, command, step_in) else break
    outcomes.push(outcome(result, seen))
  }

  outcomes.dedup()
  outcomes
}

// Steps in at the first moment when `is_time` holds.
pub fn at_first_moment<T>(
  is_time: fn() -> Bool,
  command: Str,
  set_up: fn(),
  step_in: fn(HostProcess) -> T,
) -> (CommandResult, T) {
  var moment = 1
  loop {
    set_up()
    (result, seen) = at_moment(moment, command, process => if is_time() {
      some(step_in(process))
    } else {
      none
    }) else panic("that moment never came")

    if take seen is some(value) { return (result, value) }
    moment += 1
  }
}

// Whether a save has an unfinished file.
pub fn is_saving() -> Bool {
  file_names().any(name => file_trees.is_unfinished(name.cut_last('/').1 else name))
}

// Whether these bytes are all on the disk, under any name.
pub fn is_written(contents: [u8]) -> Bool { all_files().any((_, bytes) => bytes == contents) }

// Whether a render over `write_old_render`'s files has saved its labels, but not yet its mix.
pub fn is_between_renames() -> Bool { saved_labels() != old_labels and saved_mix() == old_mix() }
