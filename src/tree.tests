// The source and the drives are listed by the same walk, so no read-back would notice what it
// misses.
import io
import system { FakeDisk }
import ./watchdog { Pulse }

with Fs, Disk, FileInfo, FileControl = FakeDisk.new(), Pulse = watchdog.new(60s)

// Makes a file at each path, and expects the walk to find those and their folders, once each.
fn expect_all_found(files: [List<Text>]) {
  io.make_folders("top")
  var planted = Set<Text>()
  for names in files {
    Fs.write_file("top/{names.join("/")}", "")
    for depth in 1..=names.size { planted.add(names[..depth].join("/")) }
  }

  var found = List<Text>()
  walk(io.Folder.open_to_read("top"), (path, _) => {
    if path.cut_last('/') is (folder, some(_)) { expect found.has(folder) }
    found.push(path)
  })

  expect found.sorted() == planted.keys().sorted()
}

table Name | text: Str {
  plain    | "north"
  hidden   | ".north"
  spaced   | "north 2 "
  near_own | ".fanout-ready.bak"
}

type Folders = List<Name> where it.size <= 5
type Files = List<Folders> where it.size <= 8

test "the walk finds every name, each folder before its contents" (files: Files) {
  expect_all_found(files.map(folders => folders.map(name => copy name.text) + ["map"]))
}

test "the walk reaches the end of a deep tree and of a wide one" {
  expect_all_found([List.filled(60, "deep")] + List.filled_by(1100, i => ["wide", "{i}"]))
}
