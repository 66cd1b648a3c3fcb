import file_details
import io
import system { FakeDisk }
import ./watchdog { Pulse }

with Fs, Disk, FileInfo, FileControl = FakeDisk.new(), Pulse = watchdog.new(60s)

test "files are laid end to end, and empty folders are kept" {
  Fs.write_file("maps/north/b", "bbb")
  Fs.write_file("maps/a", "aa")
  io.make_folders("maps/south/empty")
  found = list(open("maps"))
  expect found.files.map(file => "{file.path} {file.start} {file.size}") == ["a 0 2", "north/b 2 3"]
  expect found.folders.keys() == ["north", "south", "south/empty"]
  expect found.bytes == 5 and found.find("north/b") == 1 and found.find("north") is none
}

test "a drive's own names are skipped only at the top" {
  for path in [".fanout-ready", "lost+found/1", "a/lost+found"] { Fs.write_file("maps/{path}", "") }
  expect list(open("maps")).files.map(file => file.path) == ["a/lost+found"]
}

test "a source with no files, a link or an unreadable file is refused" {
  io.make_folders("maps/empty")
  expect list(open("maps")) fails Unusable.no_files

  Fs.write_file("maps/a", "aa")
  file_details.make_symlink("a", "maps/b")
  expect list(open("maps")) fails Unusable.not_plain("b")

  file_details.chmod("maps/a", 0)
  expect list(open("maps")) fails io.Error { reason: :denied, .. }
}

test "a range of the stream spans files" {
  for (path, text) in [("a", "12"), ("b", ""), ("c", "345")] { Fs.write_file("maps/{path}", text) }
  top = open("maps")
  found = list(top)
  from = each(0..=5)
  to = each(from..=5)
  expect read(top, found, found.pieces(from, to)) == "12345".bytes[from..to]
}

test "a file that has changed since it was listed isn't read" {
  Fs.write_file("maps/a", "12")
  top = open("maps")
  found = list(top)
  Fs.time += 1_000_000_000
  io.save("maps/a", each("1", "xy", "123"))
  expect read(top, found, found.pieces(0, 2)) fails io.Error { reason: :changed, .. }
}

test "a file or a folder that's added later is noticed" {
  Fs.write_file("maps/a", "12")
  top = open("maps")
  found = list(top)
  expect check_unchanged(top, found) succeeds
  if each(true, false) { io.save("maps/b", "") } else { io.make_folders("maps/b") }
  expect check_unchanged(top, found) fails Unusable.changed
}

test "a change is noticed even if the file's time is put back, as by cp -p" {
  Fs.write_file("maps/a", "12")
  top = open("maps")
  found = list(top)
  Fs.time += 1_000_000_000
  io.open_to_write("maps/a").write_at(0, "xy")
  was = found.files[0].stamp.modified
  file_details.set_times("maps/a", was, was)

  expect list(top).files[0].stamp.modified == was
  expect read(top, found, found.pieces(0, 2)) fails io.Error { reason: :changed, .. }
  expect check_unchanged(top, found) fails Unusable.changed
}
