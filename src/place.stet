// Where an output's name leads, once its links are followed. There needn't be a file there.
import file_changes { Snapshot }
import file_details
import io
import system

// `path` is the name as it was typed. It led to `name` in `folder`.
pub type Place { pub readonly path: Path, folder: io.Folder, name: Text }

pub fn Place.of(path: Path) -> Place {
  claim if succeeds { result.path == path }

  target = file_details.resolve_link(path)
  folder = io.Folder.open_to_edit(target.parent() else ".") catch e {
    fail io.error(path, e.reason)
  }

  // A path that ends in . or .. has no name of its own, and is left for the save to refuse.
  Place { path, folder, name: system.decode_file_name(target.name()?.bytes else []) }
}

pub fn Place.is_same(self, other: Place) -> Bool {
  (here, there) = (file_details.metadata_of(@folder), file_details.metadata_of(other.folder))
  @name == other.name and (here.device, here.inode) == (there.device, there.inode)
}

// The rest go by the folder that's held open, wherever the path leads by now.
pub fn Place.stat(self) -> io.Stat? { @folder.stat(@name) }

pub fn Place.holds(self, contents: [u8]) -> Bool { @folder.read(@name) == contents }

pub fn Place.restore(self, earlier: Snapshot) {
  // It changes no other name.
  claim never uses files except [io.Folder.save, io.Folder.remove]
  claim before io.Folder.save(folder, name) { identical(folder, @folder) and name == @name }
  claim before io.Folder.remove(folder, name) { identical(folder, @folder) and name == @name }

  if earlier.bytes is some(contents) {
    @folder.save(@name, contents)
  } else {
    @folder.remove(@name)
  }
}
