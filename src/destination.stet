// Where an output's name leads, once its links are followed. There needn't be a file there.
import file_changes { Snapshot }
import file_details
import io
import system
import tasks
import ./interrupts { Watch }

// `path` is the name as it was typed. It led to `name` in `folder`, which is held open so that
// no other folder can pass for it.
pub type Destination { pub readonly path: Path, folder_path: Path, folder: io.Folder, name: Text }

pub fn Destination.of(path: Path) -> Destination {
  claim if succeeds { result.path == path }

  target = file_details.resolve_link(path) catch io.Error { reason: :denied, .. } {
    fail io.Error {
      path: "{path.display()} (it's a link that this program can't follow)",
      reason: :denied,
    }
  }

  folder_path: Path = target.parent() else "."
  folder = io.Folder.open_to_edit(folder_path) catch e { fail io.error(path, e.reason) }

  // A path that ends in . or .. has no name of its own, and is left for the save to refuse.
  Destination {
    path,
    folder_path,
    folder,
    name: system.decode_file_name(target.name()?.bytes else []),
  }
}

pub fn Destination.is_same(self, other: Destination) -> Bool {
  (here, there) = (file_details.metadata_of(@folder), file_details.metadata_of(other.folder))
  @name == other.name and (here.device, here.inode) == (there.device, there.inode)
}

// Whether the path now leads somewhere else, or nowhere. A link into a missing folder is denied.
pub fn Destination.has_moved(self) -> Bool {
  now = Destination.of(@path) catch io.Error {
    reason: :missing | :not_folder | :invalid | :denied,
    ..,
  } {
    return true
  }

  not @is_same(now)
}

// Whether the path leads to the very file that's here.
pub fn Destination.is_reached(self) -> Bool {
  io.stat(@path) is some(reached) and @stat() is some(here) and reached.is_same_file(here)
}

// Removes the unfinished files that killed saves have left in the folder, if it can. A save by
// itself misses those that were written beside another.
pub fn Destination.tidy(self) {
  _ = file_changes.remove_temps(@folder_path) catch _ { 0 }
}

// These go by the folder that's held open, wherever the path leads by now.
pub fn Destination.stat(self) -> io.Stat? { @folder.stat(@name) }

pub fn Destination.holds(self, contents: [u8]) -> Bool { @folder.read(@name) == contents }

pub fn Destination.restore(self, earlier: Snapshot) {
  // It changes no other name.
  claim never uses files except [io.Folder.save, io.Folder.remove]
  claim before io.Folder.save(folder, name) { identical(folder, @folder) and name == @name }
  claim before io.Folder.remove(folder, name) { identical(folder, @folder) and name == @name }

  if earlier.bytes is some(contents) {
    @folder.save(@name, contents)
  } else {
    @folder.remove(@name)
  }
}

// Waits until no other render has the folder's lock, and takes it. Locking the folder leaves no
// file behind, even after a kill. Returns none if it can't be locked, as on some network disks.
pub fn Destination.take_turn(self, watch: Watch) -> io.Lock? {
  var waited = 0s
  loop {
    {
      return @folder.lock(0s)
    } catch e {
      if e.reason is :unsupported | :denied { return none }
      if e.reason is not :busy { fail e }
    }

    // Signals are held back during a save, so std's own wait wouldn't end at one.
    _ = tasks.sleep(pause)
    watch.check()
    waited += pause
    if waited == 10s {
      message = "rooms: waiting for another program to unlock the folder of {@path.display()}"
      Log.line(system.unquoted_line(message))
    }
  }
}

const pause = 20ms
