// A simulated machine for the tests that run the whole program.
import file_details
import glue
import io
import sim
import tasks
import unix
import server/scenarios { main_host, read_file, write_file }
import ./main
import ./page_cache { PageCache }

// Stands in for the C call. Every file that's compared or read back goes through it, so it's also
// where a test makes one drive slow or faulty.
pub data FakeCache {
  forgetful: Text = "",  // a drive on which `index` turns out to hold these bytes
  really_holds: Text = "",
  slow: Text = "",     // a drive that takes 10 s over each file
  starved: Text = "",  // a drive for which the runtime can't make the call, and so panics
}

pub FakeCache is PageCache {
  fn evict(self, top: [u8], path: [u8], _device: Int, _inode: Int) -> PageCache.evict {
    if sim.should_fail("evict") { return :failed(glue.LibraryError { message: "no" }) }
    if top == @starved.bytes { panic("no thread could be started") }
    if top == @slow.bytes { _ = tasks.sleep(10s) }
    if top == @forgetful.bytes and path == "index".bytes {
      main_host().edit_disk(disk => disk.files["{@forgetful}/index"] = copy @really_holds.bytes)
    }

    :ok(0)
  }
}

// Runs a scene on a machine that has the program, and nothing on its disk.
pub fn on_machine(scene: fn()) { scenarios.run(main.main, autostart: false, scene) }

// The source has two short maps. Drive a is empty, and b has an older set.
pub fn with_drives(scene: fn()) {
  on_machine(() => {
    write_files([
      ("maps/index", "new"),
      ("maps/north/12", "feeder 12"),
      ("b/index", "old"),
      ("b/north/12", "feeder 12"),
    ])

    make_folders(["a"])
    scene()
  })
}

// The source has a short map, and one named `zone` of this size. Drive a is empty, and b has older
// copies of both.
pub fn with_zone_map(size: Int, scene: fn()) {
  on_machine(() => {
    write_files([
      ("maps/index", "new"),
      ("maps/zone", long_map(size)),
      ("b/index", "old"),
      ("b/zone", "old zone"),
    ])

    make_folders(["a"])
    scene()
  })
}

// With two drives, this leaves a window of 20K, so a drive can fall behind on a larger map.
pub const little_memory = "--memory 72K"

pub fn make_folders(paths: [Str]) {
  main_host().edit_disk(disk => for path in paths { disk.folders[path] = true })
}

pub fn write_files(files: [(Str, Str)]) {
  for (path, text) in files { write_file(path, text) }
}

// The source, and two drives that have come back with retired maps and the crews' own files.
pub fn plant_returned_drives() {
  write_files([
    ("maps/east.pdf", "feeder 11\n"),
    ("maps/north/f12.pdf", "feeder 12\n"),
    ("crew1/east.pdf", "feeder 10\n"),
    ("crew1/north/f12.pdf", "feeder 12\n"),
    ("crew1/north/IMG_17.JPG", "pole 17\n"),
    ("crew1/south/f30.pdf", "retired\n"),
    ("crew1/south/pole.jpg", "pole 30\n"),
    ("crew1/south.txt", "retired index\n"),
    ("crew1/field notes/jan/tue.txt", "fuse blown\n"),
    ("crew1/.fanout-ready", "edition 0000000000000000\n"),
    ("crew2/east.pdf", "feeder 11\n"),
    ("crew2/west/f40.pdf", "retired\n"),
    ("crew2/.fanout-part", "feed"),
  ])
}

// Gives a file a second name, as ln does.
pub fn link(from: Str, at: Str) {
  make_folders([at.cut_last('/').0])
  main_host().edit_disk(disk => with Fs, Disk, FileInfo, FileControl = edit disk {
    file_details.make_hard_link_in(io.Folder.open_to_edit("."), from, at) catch e { panic("{e}") }
  })
}

pub fn symlink(target: Path, at: Path) {
  main_host().edit_disk(disk => with Fs, Disk, FileInfo, FileControl = edit disk {
    file_details.make_symlink(target, at) catch e { panic("{e}") }
  })
}

pub fn metadata(path: Str) -> unix.Metadata? {
  main_host().edit_disk(disk => with Fs, Disk, FileInfo, FileControl = edit disk {
    file_details.metadata_in(io.Folder.open_to_read("."), path) catch e { panic("{e}") }
  })
}

// Unlike `read_file`, this finds a file by any of its names.
pub fn contents(path: Str) -> Text? {
  inode = (try metadata(path)).inode
  names = main_host().edit_disk(disk => disk.files.keys())
  read_file(try names.first_where(name => metadata(name)?.inode == inode))
}

pub fn is_marked(drive: Str) -> Bool { read_file("{drive}/.fanout-ready") is not none }

// Returns each file below a folder as "path=contents", in order, apart from the mark.
pub fn files_in(folder: Str) -> List<Text> {
  main_host().edit_disk(disk => {
    disk.files
      .filter_map((path, bytes) => {
        below = try path.strip_prefix("{folder}/")
        if below == ".fanout-ready" { none } else { "{below}={bytes.utf8_lossy()}" }
      })
      .sorted()
  })
}

// Stays the same unless the program tries to write, sync, remove or otherwise change something.
pub fn disk_state() -> (Int, Map<Text, List<u8>>, Map<Text, Bool>) {
  main_host().edit_disk(disk => (disk.changes_tried, disk.files, disk.folders))
}

// Returns a drive's row of the table, with one space between its words.
pub fn row_of(table_text: Str, drive: Str) -> Text {
  row = table_text.lines().first_where(line => line.starts_with("{drive} ")) else return ""
  row.words().list().join(" ")
}

// Text with no two chunks alike.
pub fn long_map(size: Int) -> Text {
  var text = ""
  while text.size < size { text.add("{text.size} ") }
  text[..size]
}
