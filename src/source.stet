// Reads a scene's own files, which are its script and its sounds, and checks them.
import cli
import io
import ./failure { Failure }
import ./library { Library, NothingToMix }
import ./mistakes { Mistakes }
import ./script { Script }
import ./sound_files { SoundFiles }
import ./stage { Scene }

// A script's file. The files that it names are inside `folder`.
pub type Source {
  pub readonly name: Text,
  path: Path,
  stat: io.Stat,
  folder: Path,
  pub readonly text: List<u8>,
}

pub fn Source.read(file: cli.File) -> Source {
  path = file.path()
  source = {
    text = io.read(path)
    stat = io.stat(path) else fail io.error(path, :missing)
    Source { name: file.text(), path, stat, folder: "{file.setting().parent_folder()}", text }
  } catch e {
    fail Failure.refused("{e}")
  }

  // Sounds and UTF-16 have zero bytes. Text with a stray accent doesn't, and is shown at its line.
  if source.text.has(0) {
    fail Failure.refused("{path.display()} can't be a script, since it isn't UTF-8 text")
  }

  source
}

pub fn Source.failure(self, found: Mistakes) -> Failure {
  proved require found.are_in(mistakes.line_sizes(@text))

  :mistakes(found.report(@name, @text))
}

// A script that has passed every check, with its sounds.
pub type Production {
  pub readonly source: read Source,
  pub readonly script: Script,
  pub readonly sounds: SoundFiles,
  pub readonly library: Library,
  pub readonly scene: Scene,
}
  claim @script.is_in(mistakes.line_sizes(@source.text))
  claim identical(@library.script, @script) and @library.has_all(@script)
  claim @sounds.agree_with(@library)
  claim @scene.is_placed(@script.spaces.size)
  claim every line in @scene.lines { @library.has_length(line.file, line.frames) }
  claim every play in @scene.plays { @library.has(play.file) }

pub fn Source.prepare(self) -> Production {
  claim if succeeds { identical(result.source, self) }

  {
    script = script.parse(@text)
    sounds = SoundFiles.inspect(@folder, library.files_in(script))
    library = library.load(script, name => sounds.header(name))
    scene = stage.follow(script, library)
    Production { source: self, script, sounds, library, scene }
  } catch failure {
    fail match failure {
      Mistakes(found) => @failure(found)
      NothingToMix(_) =>
        Failure.mistakes("{@name}: nobody says anything, so there's nothing to mix")
    }
  }
}

// The system has said that there's nothing at `out`, or that it's another file than the script and
// each of its sounds.
pub spec fn Production.is_no_input(self, out: Path) -> Bool {
  any io.stat(asked) returned found {
    asked == out
      and if found is some(file) {
        sound_files.is_other_than(file, @source.path, @source.stat) and @sounds.are_other_than(file)
      }
  }
}

pub fn Production.refuse_if_input(self, out: Path) {
  claim if succeeds { @is_no_input(out) }

  file = io.stat(out) else return
  if sound_files.is_or_was_at(file, @source.path, @source.stat) or @sounds.has_file(file) {
    fail Failure.refused("{out.display()} is one of the scene's own files")
  }
}
