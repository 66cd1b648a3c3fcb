// Loading a drive that has little room to spare.
import file_details
import io
import system { FakeDisk }
import ./budget { Budget }
import ./load { Run, Settings }
import ./machine { FakeCache, long_map }
import ./page_cache { PageCache }

with Fs, Disk, FileInfo, FileControl = FakeDisk.new(), PageCache = FakeCache {}

fn load_drive(drive: Path, may_delete: Bool = false) -> Run {
  budget = Budget { chunk_bytes: 4096, window_chunks: 2, catch_up_chunks: 2 }
  settings = Settings { budget, patience: 2s, stall_timeout: 60s, may_delete }
  load.load_all(load.open_feed("maps", settings), [drive], settings)
}

fn here() -> io.Folder { io.Folder.open_to_edit(".") }

fn contents(path: Str) -> Text? {
  if here().exists(path) { here().read_text(path) } else { none }
}

fn inode(path: Str) -> Int? { file_details.metadata_in(here(), path)?.inode }

fn link(from: Str, at: Str) {
  here().make_folders(at.cut_last('/').0)
  file_details.make_hard_link_in(here(), from, at)
}

table Length | bytes: Size {
  tiny       | 10
  small      | 5000
  large      | 30_000
}

table Spot | percent: Size {
  start    | 0
  middle   | 50
  end      | 100
}

fn changed(text: Str, spot: Spot) -> Text {
  at = (text.size - 1) * spot.percent / 100
  "{text[..at]}x{text[at + 1..]}"
}

// What the drive has under a map's name. A twin is a hard link to the last of its old maps.
type Old = nothing | matching | shorter | longer | differs(Spot) | twin

// One map. Its backup is a hard link to the old copy, from outside the drive.
type Chart { length: Length, old_copy: Old, is_read_only: Bool, has_backup: Bool }
type Charts = List<Chart> where 1 <= it.size <= 4
type Spare = Int where 0 <= it <= 70

fn name_of(position: Size) -> Text {
  if position < 2 { "{position}" } else { "north/{position}" }
}

fn plant(drive: Str, charts: [Chart]) {
  here().make_folders(drive)
  var last_path: Text? = none
  for position, chart in charts {
    (path, text) = ("{drive}/{name_of(position)}", long_map(chart.length.bytes))
    Fs.write_file("maps/{name_of(position)}", text)
    match chart.old_copy {
      :nothing => continue
      :matching => Fs.write_file(path, text)
      :shorter => Fs.write_file(path, text[1..])
      :longer => Fs.write_file(path, "{text}x")
      :differs(spot) => Fs.write_file(path, changed(text, spot))
      :twin => link(last_path else continue, path)
    }

    if chart.is_read_only { file_details.set_metadata(here(), path, mode: 0o444) }
    if chart.has_backup { link(path, "backup/{path}") }
    last_path = path
  }
}

test "a drive that would be loaded without its outdated maps is loaded with them" (
  charts: Charts,
  spare_kib: Spare,
  may_delete: Bool,
) {
  for drive in ["with", "without"] {
    plant(drive, charts)
    if may_delete { Fs.write_file("{drive}/retired", long_map(3000)) }
  }

  names = List.filled_by(charts.size, position => name_of(position))
  before = names.map(name => (name, contents("with/{name}"), inode("with/{name}")))
  free = spare_kib * 1024 + 25  // That's the size of the mark.

  Fs.free_bytes = free
  for (name, was, _) in before {
    if was != contents("maps/{name}") { here().remove("without/{name}") }
  }

  expected = load_drive("without", may_delete)
  Fs.free_bytes = free
  run = load_drive("with", may_delete)
  if free > charts.sum(chart => chart.length.bytes + 4096) { expect expected.ready_count() == 1 }
  if expected.ready_count() == 1 {
    expect run.drives[0].verdict is :ready(_) and run.drives[0].counts == expected.drives[0].counts
  }

  expect run.reread_bytes == 0
  for (name, was, old_inode) in before {
    (now, wanted) = (contents("with/{name}"), contents("maps/{name}"))
    match run.drives[0].verdict {
      :ready(_) => expect now == wanted
      :set_aside(reason) if reason.starts_with("full: it needs") => expect now == was
      :set_aside(_) => expect now == wanted or now == was or now is none
    }

    if was == wanted { expect now == was and inode("with/{name}") == old_inode }
    if contents("backup/with/{name}") is some(backup) { expect backup == was }
  }
}
