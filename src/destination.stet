// Where one of a render's files goes, once its name's links are followed, and whether it may.
import file_changes { Snapshot, Writer }
import file_details
import io
import system
import tasks
import ./failure { Failure }
import ./interrupts { Watch }
import ./labels
import ./sound_files
import ./wav

// What a render writes. `earlier` describes the only kind of file that it may replace. The labels'
// save doesn't sync their folder, since the mix's comes next and makes both names last.
pub table Kind | earlier: Str             | is_durable: Bool {
  mix          | "an earlier mix"         | true
  labels       | "an earlier label track" | false
}

// `path` is the name as it was typed. It led to `name` in `folder`, which is held open so that
// no other folder can pass for it. There needn't be a file there.
pub type Destination {
  pub readonly kind: Kind,
  pub readonly path: Path,
  folder_path: Path,
  folder: io.Folder,
  name: Text,
}

pub fn Destination.of(path: Path, kind: Kind) -> Destination {
  claim if succeeds { result.path == path and result.kind == kind }

  target = file_details.resolve_link(path) catch io.Error { reason: :denied, .. } {
    fail io.Error {
      path: "{path.display()} (it's a link that this program can't follow)",
      reason: :denied,
    }
  }

  folder_path: Path = target.parent() else "."
  folder = io.Folder.open_to_edit(folder_path) catch e { fail io.error(path, e.reason) }

  // A path that ends in . or .. has no name of its own, and is left for the save to refuse.
  Destination {
    kind,
    path,
    folder_path,
    folder,
    name: system.decode_file_name(target.name()?.bytes else []),
  }
}

pub fn Destination.is_same(self, other: Destination) -> Bool {
  (here, there) = (file_details.metadata_of(@folder), file_details.metadata_of(other.folder))
  @name == other.name and (here.device, here.inode) == (there.device, there.inode)
}

pub fn Destination.refuse_if_kept(self) {
  if must_be_kept(@path, @kind) {
    fail Failure.refused("{@path.display()} isn't {@kind.earlier}, so it won't be replaced")
  }
}

// Whether there's a file here that isn't empty, and couldn't be an earlier render's output of this
// kind. A folder, a pipe or a device is left for the save to refuse.
fn must_be_kept(path: Path, kind: Kind) -> Bool {
  if io.stat(path)?.kind is not some(:file) { return false }
  file = io.open(path)
  size = file.size()
  size > 0 and not match kind {
    :mix => wav.could_be_mix(size, (at, count) => sound_files.read_part(file, at, count))
    :labels => labels.could_be_labels(size, count => sound_files.read_part(file, 0, count))
  }
}

// Has `write` fill a hidden file, which then takes the name, unless that fails.
pub fn Destination.save<E>(self, write: fn(edit Writer) fails E | io.Error) {
  claim succeeds == (file_changes.save_by_writer(@path, _, _) returned _) except [write]

  file_changes.save_by_writer(@path, @kind.is_durable, write)
}

pub fn Destination.refuse_if_moved(self) {
  claim if succeeds { Destination.has_moved(self) returned false }

  if (@has_moved() catch e { fail Failure.of(e) }) {
    fail Failure.not_written("{@path.display()} moved while the mix was being written")
  }
}

// A name may have moved since the last look. The files are saved by now, so a disk that fails here
// mustn't fail the render, and that can pass for a link that has moved.
pub fn Destination.confirm_name(self) {
  if ((not @is_reached() and @has_moved()) catch _ { false }) {
    name = @path.display()
    fail Failure.not_written(
      "{name} moved just as the mix was saved, so look where it used to lead"
    )
  }
}

// Whether the path now leads somewhere else, or nowhere. A link into a missing folder is denied.
fn Destination.has_moved(self) -> Bool {
  now = Destination.of(@path, @kind) catch io.Error {
    reason: :missing | :not_folder | :invalid | :denied,
    ..,
  } {
    return true
  }

  not @is_same(now)
}

// Whether the path leads to the very file that's here.
fn Destination.is_reached(self) -> Bool {
  io.stat(@path) is some(reached) and @stat() is some(here) and reached.is_same_file(here)
}

// Removes the unfinished files that killed saves have left in the folder, if it can. A save by
// itself misses those that were written beside another.
pub fn Destination.tidy(self) {
  _ = file_changes.remove_temps(@folder_path) catch _ { 0 }
}

// These go by the folder that's held open, wherever the path leads by now.
pub fn Destination.stat(self) -> io.Stat? { @folder.stat(@name) }

pub fn Destination.holds(self, contents: [u8]) -> Bool { @folder.read(@name) == contents }

pub fn Destination.restore(self, earlier: Snapshot) {
  // It changes no other name.
  claim never uses files except [io.Folder.save, io.Folder.remove]
  claim before io.Folder.save(folder, name) { identical(folder, @folder) and name == @name }
  claim before io.Folder.remove(folder, name) { identical(folder, @folder) and name == @name }

  if earlier.bytes is some(contents) {
    @folder.save(@name, contents)
  } else {
    @folder.remove(@name)
  }
}

// Waits until no other render has the folder's lock, and takes it. Locking the folder leaves no
// file behind, even after a kill. Returns none if it can't be locked, as on some network disks.
pub fn Destination.take_turn(self, watch: Watch) -> io.Lock? {
  var waited = 0s
  loop {
    {
      return @folder.lock(0s)
    } catch e {
      if e.reason is :unsupported | :denied { return none }
      if e.reason is not :busy { fail e }
    }

    // Signals are held back during a save, so std's own wait wouldn't end at one.
    _ = tasks.sleep(pause)
    watch.check()
    waited += pause
    if waited == 10s {
      message = "rooms: waiting for another program to unlock the folder of {@path.display()}"
      Log.line(system.unquoted_line(message))
    }
  }
}

const pause = 20ms
