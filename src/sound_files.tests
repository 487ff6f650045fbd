import file_details
import system { FakeDisk }
import ./mistakes { Span }
import ./signals

with Fs, Disk, FileInfo, FileControl = FakeDisk.new()

test "a file that changes after it's inspected is a mistake at its line" {
  name = Word { text: "a.wav", span: Span { line: 3, start: 0, end: 5 } }
  file = signals.float_file(signals.noise(1, 5000), false, 8000)
  io.make_folders("play")
  io.save("play/a.wav", file)
  sounds = SoundFiles.inspect("play", [name])
  var bytes = List<u8>.filled(100, 0)
  sounds.read(name, 9002, edit bytes)
  expect bytes == file[9002..9102]

  io.save("play/a.wav", signals.float_file(signals.noise(2, each(10, 5000)), false, 8000))
  expect sounds.read(name, 9002, edit bytes) fails Mistakes { all }
    and all == [name.span.mistake("can't use 'a.wav': {system.FsError.changed}")]
}

test "a file that's rewritten in place is a mistake, even if its time is put back" {
  name = Word { text: "a.wav", span: Span { line: 3, start: 0, end: 5 } }
  io.make_folders("play")
  io.save("play/a.wav", signals.float_file(signals.noise(1, 5000), false, 8000))
  sounds = SoundFiles.inspect("play", [name])

  file = io.open_to_write("play/a.wav")
  time = file.stat().modified
  file.write_at(9002, [1, 2, 3])
  file_details.set_times("play/a.wav", time, time)
  var bytes = List<u8>.filled(100, 0)
  expect sounds.read(name, 9002, edit bytes) fails Mistakes { all }
    and all == [name.span.mistake("can't use 'a.wav': {system.FsError.changed}")]
}
