// Helpers for the tests that run the real main on a simulated machine.
import server/scenarios {
  CommandResult, main_host, read_file, read_file_bytes, run_command, write_file,
}

import io
import /src/main
import /src/signals
import /src/wav

// The scene that each machine starts with, in play/. Its sounds are at 1,000 Hz.
pub const scene = """
  space hall
  spot door at 0 0 uses rooms/door.wav
  0 ann enters at door in hall
  0.002 ann says "./line one.wav"
  """

pub const render_scene = "render play/scene.txt mix.wav"
pub const render_labels = "{render_scene} --labels"

pub fn with_scene(steps: fn()) {
  scenarios.run(main.main, autostart: false, files: [("play/scene.txt", scene)], () => {
    write_file("play/line one.wav", wav_of([0.5, -0.25], false))
    write_file("play/rooms/door.wav", wav_of([1.0, 0.5, 0.0, 0.0, 0.25, -0.5], true))
    steps()
  })
}

pub fn wav_of(samples: [F32], is_stereo: Bool) -> List<u8> {
  signals.float_file(samples, is_stereo, 1000)
}

// The mix is that scene's, at this scale.
pub fn expect_saved_mix(scale: F64) {
  sound = signals.sound_of(saved_mix())
  left = [0.0, 0.0, 0.5, -0.25, 0.125, -0.0625].map(x => x * scale)
  right = [0.0, 0.0, 0.25, -0.125, -0.25, 0.125].map(x => x * scale)
  expect sound.rate == 1000 and signals.worst_error(sound.left, left) < 2e-5
  expect sound.right is some(samples) and signals.worst_error(samples, right) < 2e-5
}

// That scene's labels, and what an earlier render might have left.
pub const new_labels = "0.002000\t0.004000\tann: ./line one.wav\n"
pub const old_labels = "1.000000\t2.000000\tbo: old.wav\n"

pub fn old_mix() -> List<u8> { wav_of([0.125, -0.125], true) }

pub fn write_old_render() {
  write_file("mix.wav", old_mix())
  write_file("mix.txt", old_labels)
}

// A recording that's too long to be held in memory, with one sound in it.
pub fn long_take(sample: F32, frames: Size = 2100) -> List<u8> {
  wav_of([sample] + List<F32>.filled(frames - 1, 0.0), false)
}

// The mix has two stretches, since its second spot takes the place of its first. Each reads a part
// of voice.wav, and the second also reads far.wav.
pub fn write_two_stretches(level: Str) {
  write_file("mix.wav", old_mix())
  write_file("play/voice.wav", long_take(0.5))
  write_file("play/far.wav", long_take(0.75))
  write_file(
    "play/scene.txt",
    """
      space hall
      spot door at 0 0 uses rooms/door.wav
      spot far at 9 0 uses far.wav
      0 ann enters at door in hall
      0 ann says voice.wav at {level}
      3 ann walks to far over 0s
      5 ann says voice.wav at {level}
      """,
  )
}

// These begin the scripts for `write_script`.
pub const hall = "space hall\nspot door at 0 0 uses door.wav"
pub const hall_and_cave = """
  {hall}
  space cave
  spot pool at 5 13 uses pool.wav
  0 ann enters at door in hall
  """

// Writes scene.txt, and some sounds at 8,000 Hz for it to use.
pub fn write_script(script: Str) {
  write_file("scene.txt", script)
  for (name, frames) in [("door.wav", 1), ("line.wav", 8), ("bell.wav", 16)] {
    write_sound(name, List<F32>.filled(frames, 0.5))
  }

  var rain = List<u8>()
  wav.write(
    List<F32>.filled_by(16, i => if i % 2 == 0 { 0.5 } else { 0.125 }),
    true,
    8000,
    :pcm16,
    piece => rain.extend(piece),
  )
  write_file("rain.wav", rain)
}

pub fn write_sound(name: Str, samples: [F32], rate: wav.Rate = 8000) {
  write_file("./{name}", signals.float_file(samples, false, rate))
}

pub fn run_script(command: Str, script: Str) -> CommandResult {
  write_script(script)
  run_command(command)
}

// Changes the machine's files, as its user might.
pub fn by_hand(change: fn() fails io.Error) {
  main_host().run_function(() => change() catch e { panic("{e}") })
}

pub fn saved_mix() -> List<u8> { read_file_bytes("mix.wav") else panic("there's no mix") }

pub fn saved_labels() -> Text { read_file("mix.txt") else panic("there are no labels") }

pub fn all_files() -> Map<Text, List<u8>> { main_host().edit_disk(disk => copy disk.files) }

pub fn file_names() -> Set<Text> { main_host().edit_disk(disk => Set.of(disk.files.keys())) }

// Runs a command that has to change no file.
pub fn run_harmless(command: Str) -> CommandResult {
  files = all_files()
  result = run_command(command)
  expect all_files() == files
  result
}

// Runs a command that has to find a mistake, and returns the first line of its report.
pub fn mistake_from(command: Str) -> Text {
  result = run_harmless(command)
  expect result.exit_code == 1 and result.stdout == ""
  result.stderr.lines()[0]
}

// The same, for a render over an old mix, once this line is added to the scene.
pub fn report_after(line: Str) -> Text {
  write_file("mix.wav", old_mix())
  write_file("play/scene.txt", "{scene}\n{line}")
  mistake_from(render_scene)
}

pub const too_loud = "it has a sample more than 120 dB past full scale"
pub const not_a_number = "one of its samples is infinite or isn't a number"

pub fn refused(message: Str) -> CommandResult {
  CommandResult { exit_code: 2, stderr: "rooms: {message}\n" }
}

pub fn own_file(name: Str) -> CommandResult { refused("{name} is one of the scene's own files") }

pub fn not_a_mix(name: Str) -> CommandResult {
  refused("{name} isn't an earlier mix, so it won't be replaced")
}

pub fn not_labels() -> CommandResult {
  refused("mix.txt isn't an earlier label track, so it won't be replaced")
}
