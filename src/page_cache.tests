import glue
import io
import system { FakeDisk }

with Fs, Disk, FileInfo, FileControl = FakeDisk.new()

test "a file is only handed over once its cache has been dropped" {
  Fs.write_file("drive/north/a", "map")
  top = io.Folder.open_to_read("drive")
  PageCache.evict.answer_next(:ok(0))
  expect open_uncached(top, "north/a").read_all() == "map".bytes
  expect PageCache.evict.calls[0].args.path == "north/a".bytes

  PageCache.evict.answer_next(each(:failed(glue.LibraryError { message: "no" }), :malformed))
  expect open_uncached(top, "north/a") fails StillCached { path: "north/a", .. }
}

test "a file whose pages linger is tried again, but not for ever" {
  Fs.write_file("drive/a", "map")
  top = io.Folder.open_to_read("drive")
  for kept_pages in [9, 1, 0] { PageCache.evict.answer_next(:ok(kept_pages)) }
  expect open_uncached(top, "a") succeeds

  for _ in 0..7 { PageCache.evict.answer_next(:ok(1)) }
  expect open_uncached(top, "a") fails StillCached { path: "a", .. }
}
