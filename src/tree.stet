// Walks the source or a drive.
import file_details
import io
import unix
import ./own_files { part_file, ready_mark }
import ./watchdog

// Systems put the last two at the top of a drive by themselves.
const skipped: List<Text> = [ready_mark, part_file, "lost+found", "System Volume Information"]

// Calls `visit` with the path of everything below `top`, each folder before its contents. It
// follows no link, and looks at one name in each step, so a large folder isn't taken for a stall.
pub fn walk<E>(top: io.Folder, visit: fn(Str, unix.Metadata) fails E | io.Error) {
  var folders: List<Text> = [""]
  while folders.pop() is some(folder) {
    watchdog.begin("listing {top.name_of(folder)}")
    for name in top.list_names(folder) {
      path = if folder.is_empty() { name } else { "{folder}/{name}" }
      if skipped.has(path) { continue }

      watchdog.begin("looking at {path}")
      metadata = file_details.metadata_in(top, path) else fail top.error(path, :changed)
      visit(path, metadata)
      if metadata.kind is :folder { folders.push(path) }
    }
  }
}
