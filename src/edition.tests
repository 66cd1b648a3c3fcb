import sha256
import system { FileTime }
import ./listing { FileId, Listing, Stamp }

fn record(files: [(Text, List<u8>)], chunk_bytes: Int) -> Edition {
  stamp = Stamp { modified: FileTime.from_seconds(0), changed: FileTime.from_seconds(0) }
  var listing = Listing.new(FileId { device: 1, inode: 1 }), stream = List<u8>()
  for (path, bytes) in files {
    listing.add_file(path, FileId { device: 1, inode: 2 + listing.files.size }, bytes.size, stamp)
    stream.extend(bytes)
  }

  var recorder = Recorder.new(listing)
  for from in 0..stream.size by chunk_bytes {
    to = min(from + chunk_bytes, stream.size)
    recorder.add(listing, listing.pieces(from, to), stream[from..to])
  }

  recorder.finish(listing)
}

type SmallChunk = Int where 1 <= it <= 9

test "each file gets its own digest, wherever the chunks are cut" (
  files: List<(Text, List<u8>)>,
  chunk_bytes: SmallChunk,
) {
  expect record(files, chunk_bytes).digests == files.map(file => sha256.sha256(file.1))
  expect record(files, chunk_bytes).id == record(files, 4096).id
}

test "another name or other contents make another edition" {
  ids = [("a", "1"), ("b", "1"), ("a", "2")].map(
    ((path, text)) => record([(path, copy text.bytes)], 4).id
  )
  expect Set.of(ids).size == 3
}
