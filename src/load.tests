import file_details
import io
import system { FakeDisk }
import ./machine { FakeCache }
import ./page_cache { PageCache }

with Fs, Disk, FileInfo, FileControl = FakeDisk.new(), PageCache = FakeCache {}

const usual = Settings {
  budget: Budget { chunk_bytes: 4096, window_chunks: 4, catch_up_chunks: 4 },
  patience: 2s,
  stall_timeout: 60s,
  may_delete: true,
}

// The fake disk has no bind mounts, so this gives the source the real path that it would have by
// one.
test "the source isn't taken for a drive when it's also mounted somewhere else" {
  Fs.write_file("disk/maps/index", "new")
  Fs.write_file("disk/maps/north/12", "feeder 12")
  before = Fs.files
  feed = Feed { ..open_feed("disk/maps", usual), real_path: "/mnt/maps" }
  path: Path = each("disk", "disk/maps", "disk/maps/north")

  run = load_all(feed, [path], usual)
  expect Fs.files == before
  expect run.drives[0].verdict is :set_aside("it overlaps the source")
}

test "maps that somebody had just copied to a ready drive survive a power cut" {
  Fs.write_file("maps/north/12", "feeder 12")
  io.make_folders("a")
  io.make_folders("a/north", durable: false)
  io.save("a/north/12", "feeder 12", durable: false)

  run = load_all(open_feed("maps", usual), ["a"], usual)
  expect run.success_count() == 1 and run.drives[0].counts.kept == 1
  Disk.restart(each(0..10))
  expect io.read_text("a/north/12") == "feeder 12"
}

test "a drive is loaded even if the folder above it can't be read" {
  Fs.write_file("maps/index", "new")
  io.make_folders("private/a")
  file_details.chmod("private", 0o100)
  expect load_all(open_feed("maps", usual), ["private/a"], usual).success_count() == 1
}
