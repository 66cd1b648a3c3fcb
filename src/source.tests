import file_details
import io
import system { FakeDisk }
import ./watchdog { Pulse }

with Fs, Disk, FileInfo, FileControl = FakeDisk.new(), Pulse = watchdog.new(60s)

test "files are laid end to end, and empty folders are kept" {
  Fs.write_file("maps/north/b", "bbb")
  Fs.write_file("maps/a", "aa")
  io.make_folders("maps/south/empty")
  found = list(open("maps"))
  expect found.files.map(file => "{file.path} {file.start} {file.size}") == ["a 0 2", "north/b 2 3"]
  expect found.folders.keys() == ["north", "south", "south/empty"]
  expect found.bytes == 5 and found.find("north/b") == 1 and found.find("north") is none
}

test "a drive's own names are skipped only at the top" {
  for path in [".fanout-ready", "lost+found/1", "a/lost+found"] { Fs.write_file("maps/{path}", "") }
  expect list(open("maps")).files.map(file => file.path) == ["a/lost+found"]
}

test "a source with no files, a link or an unreadable file is refused" {
  io.make_folders("maps/empty")
  expect list(open("maps")) fails Unusable.no_files

  Fs.write_file("maps/a", "aa")
  file_details.make_symlink("a", "maps/b")
  expect list(open("maps")) fails Unusable.not_plain("b")

  file_details.chmod("maps/a", 0)
  expect list(open("maps")) fails io.Error { reason: :denied, .. }
}
