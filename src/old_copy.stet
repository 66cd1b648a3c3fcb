// Compares a drive's old copy of a map with the stream, for a load or a dry run.
import io
import ./listing { File }
import ./page_cache
import ./watchdog

// The cache could hide damage that a new copy would mend. What stays in it is left to the
// read-back.
pub fn open(top: io.Folder, file: File) -> io.File {
  opened = top.open(file.path)
  _ = page_cache.try_to_evict(top, file.path, opened)
  opened
}

pub fn has_bytes(file: File, kept: io.File, offset: Size, bytes: [u8]) -> Bool {
  watchdog.begin("comparing {file.path}")
  kept.read_exact(offset, bytes.size) is some(had) and had == bytes
}
