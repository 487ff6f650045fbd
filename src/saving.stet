// Saves a mix and any labels, so that both are new or both stay as they were. `Outputs.save_files`
// has the steps, in order.
import file_changes { Snapshot }
import io
import system
import ./destination { Destination }
import ./failure { Failure }
import ./interrupts { Interrupted, Watch }
import ./labels
import ./level { protected }
import ./mixdown { Mixdown }
import ./render { Written }
import ./source { Production }

// The files that a render saves.
pub type Outputs { pub readonly mix: Destination, pub readonly labels: LabelFile? }
  claim @mix.kind is :mix

pub type LabelFile { pub readonly destination: Destination, pub readonly text: Text }
  claim @destination.kind is :labels

// Finds where the names lead, and refuses them unless both files may be saved there.
pub fn Outputs.new(mix_path: Path, labels_path: Path?, production: Production) -> Outputs {
  claim if succeeds {
    result.mix.path == mix_path and result.labels?.destination.path == labels_path
  }

  mix = Destination.of(mix_path, :mix)
  label_file = if labels_path is some(path) {
    labels_out = Destination.of(path, :labels)
    refuse_if_one_file(mix, labels_out)
    LabelFile {
      destination: labels_out,
      text: labels.of(production.scene, production.library.rate),
    }
  } else {
    none
  }

  outputs = Outputs { mix, labels: label_file }
  outputs.for_each(output => output.refuse_if_kept())
  outputs
}

fn refuse_if_one_file(mix: Destination, labels_out: Destination) {
  if mix.is_same(labels_out) {
    names = "{mix.path.display()} and {labels_out.path.display()}"
    fail Failure.refused(
      "the mix and its labels would be one file, since {names} lead to the same place"
    )
  }
}

// Takes a step for the mix, and then for any labels.
fn Outputs.for_each<E>(self, step: fn(Destination) fails E) {
  step(@mix)
  if @labels is some(label_file) { step(label_file.destination) }
}

fn Outputs.refuse_if_moved(self) {
  claim if succeeds {
    Destination.has_moved(@mix) returned false
      and if @labels is some(label_file) {
        Destination.has_moved(label_file.destination) returned false
      }
  }

  @for_each(output => output.refuse_if_moved())
}

// Returns the mix's peak.
pub fn Outputs.save(self, mixdown: Mixdown) -> F32 {
  interrupts.watch(watch => {
    // Most mixes aren't too loud, and are saved in one pass. The others' peaks are then known.
    peak = @make_pass(mixdown, level.ceiling, watch)
    if peak > level.ceiling and @make_pass(mixdown, peak, watch) != peak {
      name = mixdown.production.source.name
      fail Failure.mistakes("{name}: one of its sounds changed while it was being mixed")
    }

    peak
  })
}

// Returns the mix's peak. The mix is saved only if `loudest` is that peak, or is the ceiling and
// the mix is no louder.
fn Outputs.make_pass(self, mixdown: Mixdown, loudest: F32, watch: Watch) -> F32 {
  claim if succeeds { result >= 0.0 }
  claim if succeeds and max(result, level.ceiling) == loudest {
    is_null_device returned true or @were_saved()
  }

  if is_null_device(@mix.path) { return @measure(mixdown, loudest, watch) }

  @save_files(mixdown, loudest, watch) catch failure {
    match failure {
      WrongLevel(wrong) => wrong.peak
      io.Error(e) => {
        // A mistake in the scene comes before a failure to write it.
        _ = @measure(mixdown, loudest, watch)
        fail e
      }
      Failure(reason) => fail reason
      Interrupted(interrupted) => fail interrupted
    }
  }
}

// Renders the mix without saving it, and returns its peak.
fn Outputs.measure(self, mixdown: Mixdown, loudest: F32, watch: Watch) -> F32 {
  @refuse_if_moved()
  peak = mixdown.write(loudest, watch, _ => {}).peak
  @refuse_if_moved()
  peak
}

pub fn is_null_device(path: Path) -> Bool {
  io.is_same_file(path, "/dev/null") catch _ { false }
}

spec fn Outputs.were_saved(self) -> Bool {
  file_changes.save_by_writer(@mix.path, _, _) returned _
    and if @labels is some(label_file) {
      file_changes.save_by_writer(label_file.destination.path, _, _) returned _
    }
}

// Returns the mix's peak. An io.Error from here always means that the mix's own save failed, since
// the steps for other files and names give theirs as a Failure.
fn Outputs.save_files(self, mixdown: Mixdown, loudest: F32, watch: Watch) -> F32 {
  claim if fails WrongLevel { peak } { peak >= 0.0 and max(peak, level.ceiling) != loudest }
  claim if succeeds { result >= 0.0 and @were_saved() }

  // A save only succeeds if `write_mix` did, and nothing else writes to its file. `save_labels`
  // isn't given that file, and has one of its own.
  claim not (file_changes.save_by_writer returned _) or write_mix returned _
  claim write_mix.calls.size <= 1
  claim never uses file_changes.Writer.add except [write_mix, save_labels]
  claim never uses file_changes.save_by_writer except [Destination.save]
  claim before file_changes.save_by_writer(path, durable, _) {
    (path == @mix.path and durable) or (@labels?.destination.path == path and write_mix returned _)
  }

  // Nor does the mix's succeed without another look at what it replaces, once it's on the disk.
  claim not (Destination.save(@mix) returned _)
    or (last destination.must_be_kept(@mix.path, :mix) returned false
      and mixdown.production.is_no_input(@mix.path))
  claim before destination.must_be_kept(_, _) { file_changes.Writer.sync returned _ }

  // Each look goes by a name, so it only counts if the names are then found not to have moved.
  claim not (Destination.save(@mix) returned _)
    or after destination.must_be_kept returned _ { Outputs.refuse_if_moved(self) returned _ }

  // Labels are only saved once the mix is written, and it's this render's turn at its folder.
  claim before save_labels(_, _, _) {
    write_mix returned _ and Destination.take_turn(@mix) returned _
  }

  // However it ends, labels that it has saved are joined by their mix, or are put back.
  claim not (save_labels returned _)
    or Destination.save(@mix) returned _
    or SavedLabels.put_back called

  // Nothing else is put back.
  claim before Destination.restore(restored, _) {
    @labels?.destination.path == restored.path
      and file_changes.save_by_writer(restored.path, _, _) returned _
  }

  var peak: F32 = 0.0, saved: SavedLabels? = none
  @mix.save((edit file) => {
    // 1. Write the mix to a hidden file. A save follows the name just once, as it begins, and the
    // name could move away and back.
    @refuse_if_moved()
    peak = write_mix(edit file, mixdown, loudest, watch).peak
    file.sync()

    // 2. Save the labels, so that any that can't be saved leave the earlier mix.
    if @labels is some(label_file) { saved = save_labels(label_file, self, @mix.take_turn(watch)) }

    // 3. Look again at what the mix replaces. It takes its name as this returns.
    @check_before_rename(mixdown.production)
  }) catch failure {
    if saved is some(new) { new.put_back(@mix, may_be_saved: failure is io.Error(_)) }

    // A move can make other things go wrong first, and is then what's reported.
    if failure is not Interrupted(_) { @refuse_if_moved() }
    fail failure
  }

  // 4. Make sure that the files are at their names, and let the next render have its turn.
  @for_each(output => output.confirm_name())
  if take saved is some(new) { new.confirm() }

  // 5. Remove what killed renders have left.
  @for_each(output => output.tidy())
  peak
}

// Abandons a save whose mix isn't as loud as was allowed for.
type WrongLevel { peak: F32 }

// Fails, and so abandons the save, unless `loudest` turns out to be right.
fn write_mix(
  edit file: file_changes.Writer,
  mixdown: Mixdown,
  loudest: F32,
  watch: Watch,
) -> Written {
  spec mix = mixdown.mix
  spec format = mixdown.format

  // The file has every frame of the mix, and as many as its header says.
  claim if succeeds {
    result.samples.size == 2 * mix.frames()
      and render.is_file_of(result.bytes, protected(result.samples, result.peak), mix, format)
  }

  // It's protected by its own peak, and none of its samples is above the ceiling.
  claim if succeeds {
    level.is_peak(result.peak, result.samples, 0.0)
      and every sample in protected(result.samples, result.peak) { sample.abs() <= level.ceiling }
  }

  // A mix that's quiet enough is left as it is.
  claim if succeeds and every sample in result.samples { sample.abs() <= level.ceiling } {
    render.is_file_of(result.bytes, result.samples, mix, format)
  }

  written = mixdown.write(loudest, watch, bytes => file.add(bytes))
  if max(written.peak, level.ceiling) != loudest { fail WrongLevel { peak: written.peak } }
  proof level.own_peak_protects(written.samples, written.peak, loudest)
  written
}

// A file may have been put at the mix's name meanwhile, and the sync can be much of that time.
fn Outputs.check_before_rename(self, production: Production) {
  {
    production.refuse_if_input(@mix.path)
    @mix.refuse_if_kept()
  } catch io.Error(e) {
    fail Failure.of(e)
  }

  @refuse_if_moved()
}

// Labels that have their name before their mix does, and what was at the two names until then. No
// other render with labels can save until this is dropped, with its `turn`.
type SavedLabels { labels: read LabelFile, earlier: Earlier, turn: io.Lock? }

type Earlier { mix: io.Stat?, labels: Snapshot }

fn save_labels(wanted: LabelFile, outputs: Outputs, take turn: io.Lock?) -> SavedLabels {
  from wanted
  claim if succeeds { identical(result.labels, wanted) }

  // It too looks again at what it replaces, once the labels are on the disk.
  claim not (file_changes.save_by_writer returned _)
    or destination.must_be_kept(wanted.destination.path, :labels) returned false
  claim before destination.must_be_kept(_, _) { file_changes.Writer.sync returned _ }
  claim not (file_changes.save_by_writer returned _)
    or after destination.must_be_kept returned _ { Outputs.refuse_if_moved(outputs) returned _ }

  var earlier: Earlier? = none
  wanted.destination.save((edit file) => {
    outputs.refuse_if_moved()
    file.add(wanted.text)
    file.sync()
    wanted.destination.refuse_if_kept()
    earlier = Earlier {
      mix: outputs.mix.stat(),
      labels: file_changes.snapshot(wanted.destination.path),
    }

    // A mix that's going to be refused mustn't change the labels.
    outputs.mix.refuse_if_kept()
    outputs.refuse_if_moved()
  }) catch io.Error(e) {
    fail Failure.of(e)
  }

  SavedLabels { labels: wanted, earlier: earlier else panic("the save has run"), turn }
}

// Undoes `save_labels` when the mix's save has failed. If that failed at its very end, the mix
// `may_be_saved` all the same, and then the labels fit it.
fn SavedLabels.put_back(self, mix: Destination, may_be_saved: Bool) {
  // It only changes the labels, and only if they're still as they were saved.
  claim never uses files except [files.read, Destination.restore]
  claim before Destination.restore(restored, _) {
    identical(restored, @labels.destination)
      and last Destination.holds(@labels.destination, @labels.text.bytes) returned true
  }

  out = @labels.destination
  {
    if may_be_saved and mix.stat()?.inode != @earlier.mix?.inode { return }
    if not out.holds(@labels.text) { fail io.error(out.path, :changed) }
    out.restore(@earlier.labels)
  } catch e {
    Log.line(system.unquoted_line("rooms: the labels may not fit the mix any more: {e}"))
  }
}

// Another render can have replaced the labels where there's no lock, and any other program can.
fn SavedLabels.confirm(self) {
  out = @labels.destination
  if not (out.holds(@labels.text) catch e { e.reason is not :missing }) {
    name = out.path.display()
    fail Failure.not_written(
      "{name} changed just as the mix was saved, so the labels may not fit the mix"
    )
  }
}
