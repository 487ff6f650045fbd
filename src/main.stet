// The command line, and all saving of files.
import cli
import cores
import file_changes { Snapshot }
import io
import sockets { Signals }
import system
import ./cue_sheet
import ./destination { Destination }
import ./failure { Failure }
import ./interrupts { Interrupted, Watch }
import ./labels
import ./level { protected }
import ./mix { Mix }
import ./mixdown { Mixdown }
import ./render { Written }
import ./sample/files as sample_files
import ./sound_files
import ./source { Source }
import ./stage
import ./wav { Format }

// Renders an audio drama scene, placing its voices in halls and caves.
// With --labels, render and check give a label track for an audio editor.
data Options { command: Command }

type Command =
  | render(script: cli.File, out: cli.File, Render)  // write a script's stereo mix to a WAV file
  | check(script: cli.File, Check)  // look for mistakes in a script, and list its lines and plays
  | sample(folder: cli.File)  // make a sample scene, with its voices and rooms

data Render {
  format: Format = :pcm24,  // how the mix's samples are stored
  labels: Bool,  // also write a label track for an audio editor, such as mix.txt for mix.wav
}

data Check {
  labels: Bool,  // list them as a label track for an audio editor
}

Options is cli.Cli { command as "COMMAND" }
Render is cli.Cli { format as "--format", labels as "--labels" }
Check is cli.Cli { labels as "--labels" }

fn main() -> u8 {
  options = cli.read<Options>("rooms") catch e { return cli.report(e) }
  run(options.command) catch failure {
    return match failure {
      Failure(:mistakes(report)) => {
        io.print_error(report)
        1
      }
      Failure(:refused(message)) => io.report(2, "rooms: {system.unquoted_line(message)}")
      Failure(:not_written(message)) => io.report(3, "rooms: {system.unquoted_line(message)}")
      io.Error(e) => io.report(3, "rooms: {system.unquoted_line("{e}")}")
      Interrupted { signal } => {
        Signals.exit_with_signal(signal)
        signal.exit_code()
      }
    }
  }

  0
}

fn run(command: Command) {
  // Only `render` and `sample` change files, and their own claims say how.
  claim never uses files except [files.read, render_to_file, write_sample]
  claim if command is not :render(_, _, _) { render_to_file never called }
  claim if command is not :sample(_) { write_sample never called }

  // The mix goes where the command line says. Labels go beside it, and only if they were asked for.
  claim before render_to_file(_, mix_out, _, labels_out) {
    command is :render(_, out, options)
      and mix_out == out.path()
      and if labels_out is some(path) { options.labels and path == labels.path_for(out.setting()) }
  }

  match command {
    :render(script, out, options) => {
      is_labeled = options.labels and not is_null_device(out.path())
      labels_out = if is_labeled { labels.path_for(out.setting()) } else { none }
      render_to_file(Source.read(script), out.path(), options.format, labels_out)
    }
    :check(script, options) => check(Source.read(script), options)
    :sample(folder) => write_sample(folder.path())
  }
}

fn check(source: Source, options: Check) {
  production = source.prepare()
  rate = production.library.rate
  listing = if options.labels {
    labels.of(production.scene, rate)
  } else {
    mix = Mix.new(production.script.spaces, production.scene, production.library)
    cue_sheet.of(production.scene, mix.frames(), rate)
  }

  io.write_stdout(listing)
}

// The labels, and where they go.
type LabelFile { destination: Destination, text: Text }

fn render_to_file(source: Source, out: Path, format: Format, labels_out: Path?) {
  // The only writes are atomic saves, to a path that was found not to be an input.
  claim before file_changes.save_by_writer(path, _, _) {
    any Source.prepare(prepared) returned production {
      identical(prepared, source) and production.is_no_input(path)
    }
  }

  claim never uses files except [
    files.read,
    io.Folder.open_to_edit,
    io.Folder.lock,
    file_changes.remove_temps,
    file_changes.save_by_writer,
    file_changes.Writer.add,
    file_changes.Writer.sync,
    put_back,
  ]

  // Only labels that this render has saved are ever taken back.
  claim before put_back(saved, _, _, _) {
    labels_out == saved.destination.path
      and file_changes.save_by_writer(saved.destination.path, _, _) returned _
  }

  // What's there was also found to be nothing that has to be kept.
  claim before file_changes.save_by_writer(path, _, _) {
    (path == out and destination.must_be_kept(path, :mix) returned false)
      or (labels_out == path and destination.must_be_kept(path, :labels) returned false)
  }

  // It only reports success if the mix and any labels were saved, or it was meant for /dev/null.
  claim if succeeds {
    is_null_device returned true
      or (file_changes.save_by_writer(out, _, _) returned _
        and if labels_out is some(path) { file_changes.save_by_writer(path, _, _) returned _ })
  }

  cores.use_huge_pages()
  production = source.prepare()
  rate = production.library.rate
  production.refuse_if_input(out)
  if labels_out is some(path) { production.refuse_if_input(path) }

  mixdown = Mixdown.new(production, format)
  mix_out = Destination.of(out, :mix)
  label_file = if labels_out is some(path) {
    LabelFile {
      destination: Destination.of(path, :labels),
      text: labels.of(production.scene, rate),
    }
  } else {
    none
  }

  if label_file is some(wanted) { refuse_if_one_file(mix_out, wanted.destination) }
  mix_out.refuse_if_kept()
  if label_file is some(wanted) { wanted.destination.refuse_if_kept() }

  peak = interrupts.watch(watch => {
    // Most mixes aren't too loud, and are saved at the first try. The others' peaks are then known.
    found = save_mix(mixdown, mix_out, label_file, level.ceiling, watch)
    if found > level.ceiling and save_mix(mixdown, mix_out, label_file, found, watch) != found {
      fail Failure.mistakes("{source.name}: one of its sounds changed while it was being mixed")
    }

    found
  })

  length = stage.timecode(mixdown.mix.frames(), rate)
  Log.line(
    system.unquoted_line("wrote {out.display()}: {length} at {rate} Hz, {describe_level(peak)}")
  )

  if label_file is some(written) {
    count = written.text.count("\n")
    noun = if count == 1 { "label" } else { "labels" }
    Log.line(system.unquoted_line("wrote {written.destination.path.display()}: {count} {noun}"))
  }
}

// Abandons a save whose mix isn't as loud as was allowed for.
type WrongLevel { peak: F32 }

// Returns the mix's peak. The mix is saved only if `loudest` is that peak, or is the ceiling and
// the mix is no louder.
fn save_mix(
  mixdown: Mixdown,
  out: Destination,
  label_file: LabelFile?,
  loudest: F32,
  watch: Watch,
) -> F32 {
  claim if succeeds { result >= 0.0 }
  claim if succeeds and max(result, level.ceiling) == loudest {
    is_null_device returned true or were_saved(out, label_file)
  }

  var peak: F32 = 0.0, unwritten: io.Error? = none
  {
    peak = save_files(mixdown, out, label_file, loudest, watch) catch io.Error(e) {
      // A mistake in the scene comes before a failure to write it, and /dev/null only wants its
      // peak.
      found = mixdown.write(loudest, watch, _ => {}).peak
      if not is_null_device(out.path) { unwritten = e }
      refuse_if_moved(out, label_file?.destination)
      found
    }
  } catch failure {
    match failure {
      WrongLevel(wrong) => peak = wrong.peak
      Failure(refusal) => fail refusal
      io.Error(e) => unwritten = e
      Interrupted(interrupted) => fail interrupted
    }
  }

  if unwritten is some(e) { fail e }
  peak
}

spec fn were_saved(out: Destination, label_file: LabelFile?) -> Bool {
  file_changes.save_by_writer(out.path, _, _) returned _
    and if label_file is some(saved) {
      file_changes.save_by_writer(saved.destination.path, _, _) returned _
    }
}

// Saves the mix and any labels together, and returns the mix's peak.
fn save_files(
  mixdown: Mixdown,
  out: Destination,
  label_file: LabelFile?,
  loudest: F32,
  watch: Watch,
) -> F32 {
  claim if fails WrongLevel { peak } { peak >= 0.0 and max(peak, level.ceiling) != loudest }
  claim if succeeds { result >= 0.0 and were_saved(out, label_file) }

  // A save only succeeds if `write_mix` did, and nothing else writes to its file. `save_labels`
  // isn't given that file, and has one of its own.
  claim not (file_changes.save_by_writer returned _) or write_mix returned _
  claim write_mix.calls.size <= 1
  claim never uses file_changes.Writer.add except [write_mix, save_labels]

  // Nor does it succeed without another look at what it replaces, once the mix is on the disk. The
  // labels' save has its own claim.
  claim not (Destination.save(out) returned _)
    or (last destination.must_be_kept(out.path, :mix) returned false
      and mixdown.production.is_no_input(out.path))
  claim before destination.must_be_kept(_, _) { file_changes.Writer.sync returned _ }

  // Each look goes by a name, so it only counts if the names are then found not to have moved.
  claim not (Destination.save(out) returned _) or after destination.must_be_kept returned _ {
    refuse_if_moved(out, label_file?.destination) returned _
  }

  // Labels are only saved once the mix is written, and it's this render's turn at its folder.
  claim before save_labels(_, _) {
    write_mix returned _ and Destination.take_turn(out) returned _
  }

  // However it ends, labels that it has saved are joined by their mix, or go to `put_back`.
  claim not (save_labels returned _) or Destination.save(out) returned _ or put_back called

  var peak: F32 = 0.0, earlier: Earlier? = none, turn: io.Lock? = none
  out.save((edit file) => {
    // A save follows the name just once, as it begins, and the name could move away and back.
    refuse_if_moved(out, label_file?.destination)
    peak = write_mix(edit file, mixdown, loudest, watch).peak

    // A file may have been put there meanwhile, and the sync can be much of that time.
    file.sync()
    if label_file is some(wanted) {
      turn = out.take_turn(watch)
      earlier = save_labels(wanted, out)
    }

    {
      mixdown.production.refuse_if_input(out.path)
      out.refuse_if_kept()
    } catch io.Error(e) {
      fail Failure.of(e)
    }

    refuse_if_moved(out, label_file?.destination)
  }) catch failure {
    if label_file is some(saved) and earlier is some(found) {
      put_back(saved, out, found, may_be_saved: failure is io.Error(_))
    }

    // A move can make other things go wrong first, and is then what's reported.
    if failure is not Interrupted(_) { refuse_if_moved(out, label_file?.destination) }
    fail failure
  }

  out.confirm_name()
  if label_file is some(saved) {
    saved.destination.confirm_name()
    confirm_labels(saved)
  }

  // No other render with labels has come between the two renames, or before any `put_back`.
  _ = take turn
  out.tidy()
  if label_file is some(saved) { saved.destination.tidy() }
  peak
}

fn refuse_if_moved(out: Destination, labels_out: read Destination?) {
  claim if succeeds {
    Destination.has_moved(out) returned false
      and if labels_out is some(destination) { Destination.has_moved(destination) returned false }
  }

  out.refuse_if_moved()
  if labels_out is some(destination) { destination.refuse_if_moved() }
}

// Another render can have replaced the labels where there's no lock, and any other program can.
fn confirm_labels(saved: LabelFile) {
  if not (saved.destination.holds(saved.text) catch e { e.reason is not :missing }) {
    name = saved.destination.path.display()
    fail Failure.not_written(
      "{name} changed just as the mix was saved, so the labels may not fit the mix"
    )
  }
}

// What was at the two outputs when the labels were saved.
type Earlier { mix: io.Stat?, labels: Snapshot }

// This comes just before the rename of the mix at `out`, so that labels that can't be saved leave
// the earlier mix. The mix's sync of their folder makes both names last.
fn save_labels(wanted: LabelFile, out: Destination) -> Earlier {
  // It too looks again at what it replaces, once the labels are on the disk.
  claim not (file_changes.save_by_writer returned _)
    or destination.must_be_kept(wanted.destination.path, :labels) returned false
  claim before destination.must_be_kept(_, _) { file_changes.Writer.sync returned _ }
  claim not (file_changes.save_by_writer returned _) or after destination.must_be_kept returned _ {
    refuse_if_moved(out, wanted.destination) returned _
  }

  var earlier: Earlier? = none
  wanted.destination.save((edit file) => {
    refuse_if_moved(out, wanted.destination)
    file.add(wanted.text)
    file.sync()
    wanted.destination.refuse_if_kept()
    earlier = Earlier { mix: out.stat(), labels: file_changes.snapshot(wanted.destination.path) }

    // A mix that's going to be refused mustn't change the labels.
    out.refuse_if_kept()
    refuse_if_moved(out, wanted.destination)
  }) catch io.Error(e) {
    fail Failure.of(e)
  }

  earlier else panic("the save has run")
}

// Undoes `save_labels` when the mix's save has failed. If that failed at its very end, the mix
// `may_be_saved` all the same, and then the labels fit it.
fn put_back(saved: LabelFile, out: Destination, earlier: Earlier, may_be_saved: Bool) {
  // It only changes the labels, and only if they're still as they were saved.
  claim never uses files except [files.read, Destination.restore]
  claim before Destination.restore(destination, _) {
    identical(destination, saved.destination)
      and last Destination.holds(saved.destination, saved.text.bytes) returned true
  }

  {
    if may_be_saved and out.stat()?.inode != earlier.mix?.inode { return }
    if not saved.destination.holds(saved.text) { fail io.error(saved.destination.path, :changed) }
    saved.destination.restore(earlier.labels)
  } catch e {
    Log.line(system.unquoted_line("rooms: the labels may not fit the mix any more: {e}"))
  }
}

fn is_null_device(path: Path) -> Bool {
  io.is_same_file(path, "/dev/null") catch _ { false }
}

// Fails, and so abandons the save, unless `loudest` turns out to be right.
fn write_mix(
  edit file: file_changes.Writer,
  mixdown: Mixdown,
  loudest: F32,
  watch: Watch,
) -> Written {
  spec mix = mixdown.mix
  spec format = mixdown.format

  // The file has every frame of the mix, and as many as its header says.
  claim if succeeds {
    result.samples.size == 2 * mix.frames()
      and render.is_file_of(result.bytes, protected(result.samples, result.peak), mix, format)
  }

  // It's protected by its own peak, and none of its samples is above the ceiling.
  claim if succeeds {
    level.is_peak(result.peak, result.samples, 0.0)
      and every sample in protected(result.samples, result.peak) { sample.abs() <= level.ceiling }
  }

  // A mix that's quiet enough is left as it is.
  claim if succeeds and every sample in result.samples { sample.abs() <= level.ceiling } {
    render.is_file_of(result.bytes, result.samples, mix, format)
  }

  written = mixdown.write(loudest, watch, bytes => file.add(bytes))
  if max(written.peak, level.ceiling) != loudest { fail WrongLevel { peak: written.peak } }
  proof level.own_peak_protects(written.samples, written.peak, loudest)
  written
}

fn refuse_if_one_file(mix: Destination, labels_out: Destination) {
  if mix.is_same(labels_out) {
    names = "{mix.path.display()} and {labels_out.path.display()}"
    fail Failure.refused(
      "the mix and its labels would be one file, since {names} lead to the same place"
    )
  }
}

fn describe_level(peak: F32) -> Text {
  claim never panics

  if peak == 0.0 { return "silent" }
  if peak <= level.ceiling { return "peak {level.decibels(peak).to_fixed(1)} dBFS" }
  reduction = level.decibels(F64(peak) / level.ceiling).to_fixed(1)
  "peak {level.decibels(level.ceiling).to_fixed(1)} dBFS, turned down {reduction} dB to avoid clipping"
}

fn write_sample(folder: Path) {
  // It only adds files, and can't replace one.
  claim never uses files except [files.read, io.make_folders, io.save_new]

  if io.exists(folder) and not io.list_names(folder).is_empty() {
    fail Failure.refused("{folder.display()} isn't empty, so choose a new folder for the sample")
  }

  for name in sample_files.folders { io.make_folders("{folder}/{name}") }
  files = sample_files.all()
  interrupts.watch(watch => {
    for file in files {
      watch.check()
      path = folder.inside(file.name) else panic("the sample's names are relative")
      io.save_new(path, file.contents)
    }
  })

  Log.line(
    system.unquoted_line(
      "wrote {folder.display()}/{sample_files.script_name}, with its voices and rooms"
    )
  )
}
