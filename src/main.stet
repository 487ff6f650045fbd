// The command line, and the claims on which files each command may change.
import cli
import cores
import file_changes
import io
import sockets { Signals }
import system
import ./cue_sheet
import ./destination { Destination }
import ./failure { Failure }
import ./interrupts { Interrupted }
import ./labels
import ./level
import ./mix { Mix }
import ./mixdown { Mixdown }
import ./sample/files as sample_files
import ./saving { Outputs }
import ./source { Source }
import ./stage
import ./wav { Format }

// Renders an audio drama scene, placing its voices in halls and caves.
// With --labels, render and check give a label track for an audio editor.
data Options { command: Command }

type Command =
  | render(script: cli.File, out: cli.File, Render)  // write a script's stereo mix to a WAV file
  | check(script: cli.File, Check)  // look for mistakes in a script, and list its lines and plays
  | sample(folder: cli.File)  // make a sample scene, with its voices and rooms

data Render {
  format: Format = :pcm24,  // how the mix's samples are stored
  labels: Bool,  // also write a label track for an audio editor, such as mix.txt for mix.wav
}

data Check {
  labels: Bool,  // list them as a label track for an audio editor
}

Options is cli.Cli { command as "COMMAND" }
Render is cli.Cli { format as "--format", labels as "--labels" }
Check is cli.Cli { labels as "--labels" }

pub fn main() -> u8 {
  options = cli.read<Options>("rooms") catch e { return cli.report(e) }
  run(options.command) catch failure {
    return match failure {
      Failure(:mistakes(report)) => {
        io.print_error(report)
        1
      }
      Failure(:refused(message)) => io.report(2, "rooms: {system.unquoted_line(message)}")
      Failure(:not_written(message)) => io.report(3, "rooms: {system.unquoted_line(message)}")
      io.Error(e) => io.report(3, "rooms: {system.unquoted_line("{e}")}")
      Interrupted { signal } => {
        Signals.exit_with_signal(signal)
        signal.exit_code()
      }
    }
  }

  0
}

fn run(command: Command) {
  // Only `render` and `sample` change files, and their own claims say how.
  claim never uses files except [files.read, render_to_file, write_sample]
  claim if command is not :render(_, _, _) { render_to_file never called }
  claim if command is not :sample(_) { write_sample never called }

  // The mix goes where the command line says. Labels go beside it, and only if they were asked for.
  claim before render_to_file(_, mix_out, _, labels_out) {
    command is :render(_, out, options)
      and mix_out == out.path()
      and if labels_out is some(path) { options.labels and path == labels.path_for(out.setting()) }
  }

  match command {
    :render(script, out, options) => {
      is_labeled = options.labels and not saving.is_null_device(out.path())
      labels_out = if is_labeled { labels.path_for(out.setting()) } else { none }
      render_to_file(Source.read(script), out.path(), options.format, labels_out)
    }
    :check(script, options) => check(Source.read(script), options)
    :sample(folder) => write_sample(folder.path())
  }
}

fn check(source: Source, options: Check) {
  production = source.prepare()
  rate = production.library.rate
  listing = if options.labels {
    labels.of(production.scene, rate)
  } else {
    mix = Mix.new(production.script.spaces, production.scene, production.library)
    cue_sheet.of(production.scene, mix.frames(), rate)
  }

  io.write_stdout(listing)
}

fn render_to_file(source: Source, out: Path, format: Format, labels_out: Path?) {
  // The only writes are atomic saves, to a path that was found not to be an input.
  claim before file_changes.save_by_writer(path, _, _) {
    any Source.prepare(prepared) returned production {
      identical(prepared, source) and production.is_no_input(path)
    }
  }

  claim never uses files except [
    files.read,
    io.Folder.open_to_edit,
    io.Folder.lock,
    file_changes.remove_temps,
    file_changes.save_by_writer,
    file_changes.Writer.add,
    file_changes.Writer.sync,
    Destination.restore,
  ]

  // Only labels that this render has saved are ever taken back.
  claim before Destination.restore(restored, _) {
    labels_out == restored.path and file_changes.save_by_writer(restored.path, _, _) returned _
  }

  // What's there was also found to be nothing that has to be kept.
  claim before file_changes.save_by_writer(path, _, _) {
    (path == out and destination.must_be_kept(path, :mix) returned false)
      or (labels_out == path and destination.must_be_kept(path, :labels) returned false)
  }

  // It only reports success if the mix and any labels were saved, or it was meant for /dev/null.
  claim if succeeds {
    saving.is_null_device returned true
      or (file_changes.save_by_writer(out, _, _) returned _
        and if labels_out is some(path) { file_changes.save_by_writer(path, _, _) returned _ })
  }

  cores.use_huge_pages()
  production = source.prepare()
  production.refuse_if_input(out)
  if labels_out is some(path) { production.refuse_if_input(path) }

  mixdown = Mixdown.new(production, format)
  outputs = Outputs.new(out, labels_out, production)
  peak = outputs.save(mixdown)

  rate = production.library.rate
  length = stage.timecode(mixdown.mix.frames(), rate)
  Log.line(
    system.unquoted_line("wrote {out.display()}: {length} at {rate} Hz, {describe_level(peak)}")
  )

  if outputs.labels is some(written) {
    count = written.text.count("\n")
    noun = if count == 1 { "label" } else { "labels" }
    Log.line(system.unquoted_line("wrote {written.destination.path.display()}: {count} {noun}"))
  }
}

fn describe_level(peak: F32) -> Text {
  claim never panics

  if peak == 0.0 { return "silent" }
  if peak <= level.ceiling { return "peak {level.decibels(peak).to_fixed(1)} dBFS" }
  reduction = level.decibels(F64(peak) / level.ceiling).to_fixed(1)
  "peak {level.decibels(level.ceiling).to_fixed(1)} dBFS, turned down {reduction} dB to avoid clipping"
}

fn write_sample(folder: Path) {
  // It only adds files, and can't replace one.
  claim never uses files except [files.read, io.make_folders, io.save_new]

  if io.exists(folder) and not io.list_names(folder).is_empty() {
    fail Failure.refused("{folder.display()} isn't empty, so choose a new folder for the sample")
  }

  for name in sample_files.folders { io.make_folders("{folder}/{name}") }
  files = sample_files.all()
  interrupts.watch(watch => {
    for file in files {
      watch.check()
      path = folder.inside(file.name) else panic("the sample's names are relative")
      io.save_new(path, file.contents)
    }
  })

  Log.line(
    system.unquoted_line(
      "wrote {folder.display()}/{sample_files.script_name}, with its voices and rooms"
    )
  )
}
