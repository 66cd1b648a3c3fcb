// Loading a drive that has little room to spare. room_commands.tests runs the whole program on one.
import file_details
import io
import system { FakeDisk }
import ./budget { Budget }
import ./load { Run, Settings }
import ./machine { FakeCache, long_map }
import ./page_cache { PageCache }
import ./pattern { Pattern }

with Fs, Disk, FileInfo, FileControl = FakeDisk.new(), PageCache = FakeCache {}

fn load_drive(drive: Path, may_delete: Bool = false, patterns: [Pattern] = []) -> Run {
  budget = Budget { chunk_bytes: 4096, window_chunks: 2, catch_up_chunks: 2 }
  settings = Settings { budget, patience: 2s, stall_timeout: 60s, may_delete, patterns }
  load.load_all(load.open_feed("maps", settings), [drive], settings)
}

fn here() -> io.Folder { io.Folder.open_to_edit(".") }

fn contents(path: Str) -> Text? {
  if here().exists(path) { here().read_text(path) } else { none }
}

fn inode(path: Str) -> Int? { file_details.metadata_in(here(), path)?.inode }

fn link(from: Str, at: Str) {
  here().make_folders(at.cut_last('/').0)
  file_details.make_hard_link_in(here(), from, at)
}

table Length | bytes: Size {
  tiny       | 10
  small      | 5000
  large      | 30_000
}

table Spot | percent: Size {
  start    | 0
  middle   | 50
  end      | 100
}

// Every byte from that spot on differs, so a map that's partly written over is neither old nor new.
fn changed(text: Str, spot: Spot) -> Text {
  at = (text.size - 1) * spot.percent / 100
  "{text[..at]}{"x".repeat(text.size - at)}"
}

// What the drive has under a map's name. A twin is a hard link to the last of its old maps.
type Old = nothing | matching | shorter | longer | differs(Spot) | twin

// One map. Its backup is a hard link to the old copy, from outside the drive.
type Chart { length: Length, old_copy: Old, is_read_only: Bool, has_backup: Bool }
type Charts = List<Chart> where 1 <= it.size <= 4
type Spare = Int where 0 <= it <= 70
type Changes = Int where 0 <= it <= 40

fn name_of(position: Size) -> Text {
  if position < 2 { "{position}" } else { "north/{position}" }
}

fn plant(drive: Str, charts: [Chart]) {
  here().make_folders(drive)
  var last_path: Text? = none
  for position, chart in charts {
    (path, text) = ("{drive}/{name_of(position)}", long_map(chart.length.bytes))
    Fs.write_file("maps/{name_of(position)}", text)
    match chart.old_copy {
      :nothing => continue
      :matching => Fs.write_file(path, text)
      :shorter => Fs.write_file(path, text[1..])
      :longer => Fs.write_file(path, "{text}x")
      :differs(spot) => Fs.write_file(path, changed(text, spot))
      :twin => link(last_path else continue, path)
    }

    if chart.is_read_only { file_details.set_metadata(here(), path, mode: 0o444) }
    if chart.has_backup { link(path, "backup/{path}") }
    last_path = path
  }
}

test "a drive that would be loaded without its outdated maps is loaded with them" (
  charts: Charts,
  spare_kib: Spare,
  may_delete: Bool,
) {
  for drive in ["with", "without"] {
    plant(drive, charts)
    if may_delete { Fs.write_file("{drive}/retired", long_map(3000)) }
  }

  names = List.filled_by(charts.size, position => name_of(position))
  before = names.map(name => (name, contents("with/{name}"), inode("with/{name}")))
  free = spare_kib * 1024 + 25  // That's the size of the mark.

  Fs.free_bytes = free
  for (name, was, _) in before {
    if was != contents("maps/{name}") { here().remove("without/{name}") }
  }

  expected = load_drive("without", may_delete)
  Fs.free_bytes = free
  run = load_drive("with", may_delete)
  if free > charts.sum(chart => chart.length.bytes + 4096) { expect expected.success_count() == 1 }
  if expected.success_count() == 1 {
    expect run.drives[0].verdict is :ready(_) and run.drives[0].counts == expected.drives[0].counts
  }

  expect run.reread_bytes == 0
  for (name, was, old_inode) in before {
    (now, wanted) = (contents("with/{name}"), contents("maps/{name}"))
    match run.drives[0].verdict {
      :ready(_) => expect now == wanted
      :would_load(_) => panic("this is no dry run")
      :set_aside(reason) if reason.starts_with("full: it needs") => expect now == was
      :set_aside(_) => expect now == wanted or now == was or now is none
    }

    if was == wanted { expect now == was and inode("with/{name}") == old_inode }
    if contents("backup/with/{name}") is some(backup) { expect backup == was }
  }
}

fn chart(length: Length, old_copy: Old) -> Chart {
  Chart { length, old_copy, is_read_only: false, has_backup: false }
}

test "however tight the room, a failure leaves each map whole or missing" (
  charts: Charts,
  spare_kib: Spare,
  changes: Changes,
  is_power_cut: Bool,
  seed: u8,
) {
  plant("b", charts)
  here().sync_tree()
  names = List.filled_by(charts.size, position => name_of(position))
  before = names.map(name => (name, contents("b/{name}")))
  is_ample = spare_kib * 1024 > charts.sum(chart => chart.length.bytes + 9000)

  Fs.free_bytes = spare_kib * 1024
  if is_power_cut { Disk.power_loss_after = changes + 1 } else { Fs.failing_changes = [changes] }
  _ = load_drive("b")
  Fs.failing_changes = []
  if is_power_cut { Disk.restart(seed) }

  for (name, was) in before {
    (now, wanted) = (contents("b/{name}"), contents("maps/{name}"))
    expect now == was or now == wanted or (now is none and was != wanted and not is_ample)
    if contents("backup/b/{name}") is some(backup) { expect backup == was }
  }
}

test "however tight the room, and whatever fails, protected files are left as they were" (
  charts: Charts,
  spare_kib: Spare,
  changes: Changes,
  is_power_cut: Bool,
  seed: u8,
) {
  plant("b", charts)
  var photos: List<Text> = ["b/south/pole.jpg"]
  for path in ["b/south/pole.jpg", "b/south/retired"] { Fs.write_file(path, long_map(9000)) }
  link("b/south/pole.jpg", "b/.fanout-part")
  for position, chart in charts {
    if not chart.has_backup or contents("b/{name_of(position)}") is none { continue }

    // The old map's only other name is a protected one.
    photos.push("b/{position}.jpg")
    here().rename("backup/b/{name_of(position)}", "b/{position}.jpg")
  }

  here().sync_tree()
  before = photos.map(path => (contents(path), inode(path)))
  Fs.free_bytes = spare_kib * 1024
  if is_power_cut { Disk.power_loss_after = changes + 1 } else { Fs.failing_changes = [changes] }
  _ = load_drive("b", may_delete: true, patterns: [Pattern.read("*.jpg") else panic("it's valid")])
  Fs.failing_changes = []
  if is_power_cut { Disk.restart(seed) }
  expect photos.map(path => (contents(path), inode(path))) == before
}

test "a power cut at any point leaves a reused map whole or missing, and the next run loads it" {
  plant("b", [
    chart(:small, :matching),
    chart(:tiny, :nothing),
    chart(:small, :differs(each(:start, :end))),
  ])
  here().sync_tree()
  was = contents("b/north/2")
  Fs.free_bytes = 100
  Disk.power_loss_after = each(1..25)
  _ = load_drive("b")
  Disk.restart(each(0..6))

  expect contents("b/0") == contents("maps/0")
  expect [was, contents("maps/north/2"), none].has(contents("b/north/2"))
  expect load_drive("b").success_count() == 1
}

test "a power cut doesn't bring back another name of a map that's being written over" {
  (map, was) = (long_map(5000), changed(long_map(5000), :start))
  (first, second) = each(("north", "south"), ("south", "north"))
  Fs.write_file("maps/{first}/1", map)
  Fs.write_file("b/north/1", was)
  link("b/north/1", "b/south/1")

  // The other name is replaced by a copy, removed for its size, or retired.
  here().make_folders("maps/{second}")
  other: Text? = each(some(map), some("new"), none)
  if other is some(text) { Fs.write_file("maps/{second}/1", text) }

  here().sync_tree()
  Fs.free_bytes = 5100
  Disk.power_loss_after = each(1..30)
  _ = load_drive("b", may_delete: true)
  Disk.restart(each(0..3))
  for name in ["north/1", "south/1"] {
    expect [was, contents("maps/{name}"), none].has(contents("b/{name}"))
  }
}

test "a map with room for two copies stays until it's replaced, though a larger one has none" {
  plant("b", [chart(:large, :matching), chart(:small, :differs(:end))])
  was = contents("b/1")
  Fs.free_bytes = 20_000
  Fs.failing_changes = [each(0..12)]
  _ = load_drive("b")
  expect [was, contents("maps/1")].has(contents("b/1"))
}

test "an old map that frees nothing doesn't keep the next from being replaced" {
  plant("b", [Chart { ..chart(:large, :shorter), has_backup: true }, chart(:large, :shorter)])
  Fs.free_bytes = 45_000
  expect load_drive("b").success_count() == 1
}

test "a map that can't be written over is removed, so the next run loads the drive if this one can't" {
  spot: Spot = each(:start, :end)
  plant("b", [Chart { ..chart(:large, :differs(spot)), is_read_only: true }])
  Fs.free_bytes = 100
  FileControl.chmod_in.answer_next(:failed(:denied))
  expect (load_drive("b").success_count() == 1) == (spot is :start)
  expect load_drive("b").success_count() == 1
}
