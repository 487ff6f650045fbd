// Where an output's name leads, once its links are followed. There needn't be a file there.
import file_details
import io
import system

// `path` is the name as it was typed. It led to `name` in `folder`.
pub type Place { pub readonly path: Path, folder: io.Folder, name: Text }

pub fn Place.of(path: Path) -> Place {
  claim if succeeds { result.path == path }

  target = file_details.resolve_link(path)
  folder = io.Folder.open_to_edit(target.parent() else ".") catch e {
    fail io.error(path, e.reason)
  }

  // A path that ends in . or .. has no name of its own, and is left for the save to refuse.
  Place { path, folder, name: system.decode_file_name(target.name()?.bytes else []) }
}

pub fn Place.is_same(self, other: Place) -> Bool {
  (here, there) = (file_details.metadata_of(@folder), file_details.metadata_of(other.folder))
  @name == other.name and (here.device, here.inode) == (there.device, there.inode)
}
