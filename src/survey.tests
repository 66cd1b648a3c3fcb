import system { FileKind, FileTime }
import ./listing { FileId, Listing, Stamp }

const stamp = Stamp { modified: FileTime.from_seconds(0), changed: FileTime.from_seconds(0) }
const id = FileId { device: 1, inode: 3 }

// The source has the folder "north", and the files "a" and "north/b" of 100 bytes each.
fn maps() -> Listing {
  var listing = Listing.new(FileId { device: 1, inode: 1 })
  listing.add_folder("north", FileId { device: 1, inode: 2 })
  for path in ["a", "north/b"] {
    listing.add_file(path, id, 100, stamp) catch _ { panic("it's small") }
  }

  listing
}

fn survey_of(drive: [(Str, FileKind, Size)]) -> Survey {
  var survey = Survey.new(maps())
  for (path, kind, size) in drive {
    survey.add(maps(), path, Found { id, kind, size, space: size })
  }

  survey
}

test "a drive with the same names and sizes has no difference" {
  survey = survey_of([("a", :file, 100), ("north", :folder, 0), ("north/b", :file, 100)])
  expect survey.first_difference(maps()) is none
}

test "a name of the wrong kind is an extra, and what belongs there is missing" {
  survey = survey_of([("a", each(:link, :folder, :pipe), 100), ("north", :file, 0)])
  expect survey.extras == ["a", "north"] and survey.missing_folders.keys() == ["north"]
  expect survey.held == [:nothing, :nothing]
  expect survey.first_difference(maps()) == "a"
}

test "the space of old files and extras counts toward the new ones" {
  survey = survey_of([("a", :file, 10), ("north/b", :file, 150), ("retired", :file, 20)])
  expect survey.fit(maps(), 19, 0) == :short(1)
  expect survey.fit(maps(), each(20, 169), 0) == :tight
  expect survey.fit(maps(), 170, 0) == :ample
  expect survey.fit(maps(), 170, 512) == :tight
}

test "a drive with no free space isn't refused if it may need nothing" {
  survey = survey_of([("a", :file, 100), ("north", :folder, 0), ("north/b", :file, 100)])
  expect survey.fit(maps(), 0, 4096) == :tight
}

test "small maps don't fit if the blocks that they'd take don't" {
  var survey = Survey.new(maps())
  survey.add(maps(), "north", Found { id, kind: :folder, size: 0, space: 32_768 })
  survey.add(maps(), "a", Found { id, kind: :file, size: 90, space: 32_768 })
  expect survey.fit(maps(), 1000, 32_768) == :short(31_768)
}

type MapSize = Int where 0 <= it <= 40
type Spare = Int where 0 <= it <= 200

// Each pair is a map's size in the edition and on the drive. Some file systems give each file whole
// blocks, and others report a block size but pack their files.
test "a drive with old maps is refused exactly when the edition is larger than it" (
  sizes: List<(MapSize?, MapSize?)>,
  free: Spare,
  is_packed: Bool,
) {
  block = 16
  unit = if is_packed { 1 } else { block }
  named = [(some(7), some(3))] + sizes
  var listing = Listing.new(FileId { device: 1, inode: 1 }), needed = 0, capacity: Int = free
  for name, (wanted, _) in named {
    size = wanted else continue
    listing.add_file("{name}", id, size, stamp)
    needed += size.round_up(unit)
  }

  var survey = Survey.new(listing)
  for name, (_, held) in named {
    size = held else continue
    survey.add(listing, "{name}", Found { id, kind: :file, size, space: size.round_up(unit) })
    capacity += size.round_up(unit)
  }

  expect (survey.fit(listing, free, block) is :short(_)) == (needed > capacity)
}
