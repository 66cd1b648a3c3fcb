import glue
import io
import system { FakeDisk }

with Fs, Disk, FileInfo, FileControl = FakeDisk.new()

test "a file is only handed over once its cache has been dropped" {
  Fs.write_file("drive/north/a", "map")
  top = io.Folder.open_to_read("drive")
  PageCache.evict.answer_next(:ok(0))
  expect open_uncached(top, "north/a").read_all() == "map".bytes
  expect PageCache.evict.calls[0].args.path == "north/a".bytes

  PageCache.evict.answer_next(each(:failed(glue.LibraryError { message: "no" }), :malformed))
  expect open_uncached(top, "north/a") fails StillCached { path: "north/a", .. }
}
