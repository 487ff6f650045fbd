// Reads a script's sound files. Each is inspected first, and its samples are read later, as the mix
// comes to them.
import cores
import file_details
import io
import system { Disk, FileTime }
import ./library { Library, Unreadable }
import ./mistakes { Mistakes }
import ./wav { Header }
import ./words { Word }

// A file of up to this many bytes is kept in memory, since that's cheaper than opening it again.
const small_file = 8192

// Floats are checked this many bytes at a time.
const check_bytes = 1 << 18

// `stat` is what the file was like when it was inspected, and `changed` is the system's own time
// for it, which no editor can put back. A small file's bytes are `held`.
type SoundFile { path: Path, stat: io.Stat, changed: FileTime, header: Header, held: List<u8>? }
  // Its samples lie inside it, and inside what's held of it.
  claim @header.end() <= @stat.size
  claim if @held is some(bytes) { bytes.size == @stat.size }

type Inspection = good(SoundFile) | bad(Unreadable)

// The files, by the names that the script gives them.
pub type SoundFiles { by_name: Map<Text, Inspection> }

pub fn SoundFiles.inspect(folder: Path, files: [Word]) -> SoundFiles {
  claim every file in files { result.was_inspected(file.text) }

  found = cores.map(files, file => inspect(folder, file.text))
  var by_name = Map<Text, Inspection>()
  for n, inspection in take found { by_name[files[n].text] = inspection }
  SoundFiles { by_name }
}

pub spec fn SoundFiles.was_inspected(self, name: Str) -> Bool { @by_name.has(name) }

fn inspect(folder: Path, name: Str) -> Inspection {
  path = folder.resolve_inside(name) catch _ {
    return :bad(Unreadable { reason: "it isn't inside the script's folder" })
  }

  :good(open(path) catch failure {
    return :bad(Unreadable {
      reason: match failure {
        io.Error(e) => "{e.reason}"
        wav.Problem(problem) => problem.message
      },
    })
  })
}

fn open(path: Path) -> SoundFile {
  file = io.open(path)
  changed = file_details.metadata_of(file).changed
  stat = file.stat()
  if stat.kind is :folder { fail file.error(:is_folder) }
  if stat.size <= small_file {
    bytes = read_part(file, 0, stat.size)
    header = check(
      bytes.size,
      (at, count) => copy bytes.slice(at, at + count) else fail wav.Problem.cut_short,
    )
    return SoundFile { path, stat, changed, header, held: bytes }
  }

  header = check(stat.size, (at, count) => read_part(file, at, count))
  SoundFile { path, stat, changed, header, held: none }
}

// Returns a file's header, if its samples are good.
fn check<E>(size: Size, read: fn(Size, Size) -> List<u8> fails E) -> Header {
  claim never panics
  claim if succeeds { result.end() <= size }

  header = wav.read_header(size, read)
  var peak: F32 = 0.0
  if header.layout.encoding.is_float() {
    end = header.start + header.frames * header.layout.frame_size()
    for at in header.start..end by check_bytes {
      samples = read(at, min(check_bytes, end - at))
      peak = max(peak, wav.check_samples(samples, header.layout.encoding))
    }
  }

  // This comes last, so that a NaN or an infinity is what's reported, wherever it is.
  wav.check_peak(peak)
  header
}

pub fn read_part(file: io.File, at: Size, count: Size) -> List<u8> {
  file.read_exact(at, count) else fail file.error(:changed)
}

fn SoundFiles.find(self, name: Str) -> read SoundFile {
  match @by_name[name] {
    :good(sound) => sound
    :bad(unreadable) => fail unreadable
  }
}

pub fn SoundFiles.header(self, name: Str) -> Header { @find(name).header }

// Whether this is one of the sounds.
pub fn SoundFiles.has_file(self, file: io.Stat) -> Bool {
  claim if succeeds and not result { @are_other_than(file) }

  for _, found in @by_name {
    if found is :good(sound) and is_or_was_at(file, sound.path, sound.stat) { return true }
  }

  false
}

pub spec fn SoundFiles.are_other_than(self, file: io.Stat) -> Bool {
  every _, found in @by_name {
    if found is :good(sound) { is_other_than(file, sound.path, sound.stat) }
  }
}

// Whether a file is the one that was read from a path, or the one that's there now. They differ if
// an editor has saved it since.
pub fn is_or_was_at(file: io.Stat, path: Path, when_read: io.Stat) -> Bool {
  claim if succeeds and not result { is_other_than(file, path, when_read) }

  file.is_same_file(when_read) or (io.stat(path) is some(now) and file.is_same_file(now))
}

pub spec fn is_other_than(file: io.Stat, path: Path, when_read: io.Stat) -> Bool {
  (file.device, file.inode) != (when_read.device, when_read.inode)
    and any io.stat(asked) returned found {
      asked == path
        and if found is some(now) { (file.device, file.inode) != (now.device, now.inode) }
    }
}

pub spec fn SoundFiles.has_header(self, name: Str, header: Header) -> Bool {
  @by_name.get(name) is some(:good(sound)) and sound.header == header
}

// Each of the library's headers is the one that was found in its file.
pub spec fn SoundFiles.agree_with(self, sounds: Library) -> Bool {
  every name, header in sounds.headers { @has_header(name, header) }
}

// Whether these bytes of a file are all among its samples, and start at one.
pub fn SoundFiles.has_samples(self, name: Str, at: Size, size: Size) -> Bool {
  @by_name.get(name) is some(:good(sound))
    and sound.header.start <= at
    and (at - sound.header.start) % Int(sound.header.layout.encoding.size) == 0
    and at + size <= sound.header.start + sound.header.frames * sound.header.layout.frame_size()
}

// Reads part of a file. One that has changed since it was inspected is a mistake.
pub fn SoundFiles.read(self, name: Word, at: Size, edit into: [u8]) {
  require @has_samples(name.text, at, into.size)
  claim never panics
  claim if fails Mistakes { all } {
    every mistake in all { mistake.span == name.span }
  }

  sound = @find(name.text) catch _ { panic("a bad file is reported before any is mixed") }
  if sound.held is some(bytes) {
    into.copy_from(bytes[at..][..into.size])
    return
  }

  {
    file = io.open(sound.path)

    // File.read_at would let other tasks run, which a core can't do while a stretch is rendered.
    count = match Disk.read_at(file.handle, at, edit into) {
      :ok(count) => count
      :failed(reason) => fail file.error(reason)
    }

    is_same = file.stat() == sound.stat and file_details.metadata_of(file).changed == sound.changed
    if count < into.size or not is_same { fail file.error(:changed) }
  } catch e {
    fail Mistakes { all: [library.unusable(name, "{e.reason}")] }
  }

  // A change that the disk didn't date may have damaged it.
  wav.check_peak(wav.check_samples(into, sound.header.layout.encoding)) catch problem {
    fail Mistakes { all: [library.unusable(name, problem.message)] }
  }
}
