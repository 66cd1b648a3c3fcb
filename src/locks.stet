// Keeps runs out of each other's way. A run locks the folder that it changes, and shares a lock on
// each folder above it.
import file_details
import io
import ./listing { Listing, id_of }
import ./own_files { ready_mark }
import ./places { Overlap }
import ./roster { Drives }
import ./tree
import ./watchdog

pub type Conflict = in_use | inside_ready(real_path: Text)

pub Conflict is Shown {
  fn text(self) -> Text {
    match self {
      :in_use => "another run is loading it"
      :inside_ready(real_path) => "it's inside {real_path}, which is marked ready"
    }
  }
}

// Makes a drive this task's alone, until the locks are dropped.
pub fn take_over(path: Path, top: io.Folder, listing: Listing) -> List<io.Lock> {
  claim if succeeds {
    any file_details.metadata_of<io.Folder>(folder) returned found {
      folder.name == top.name and not listing.folder_ids.has(id_of(found))
    }
  }

  claim if succeeds {
    any io.real_path(asked) returned real_path {
      asked == path and Drives.reserve(real_path) returned none
    }
  }

  claim if succeeds {
    any io.Folder.lock(locked, _, is_shared) returned _ {
      locked.name == top.name and not is_shared
    }
  }

  watchdog.begin("locking the drive")
  places.keep_out_of_source(file_details.metadata_of(top), listing)
  if Drives.reserve(io.real_path(path), path.display()) is some(other) { fail Overlap { other } }

  var locks: List<io.Lock> = [lock(top, shared: false)]
  locks.append(lock_folders_above(path, top))
  locks
}

// Fails if a change to this folder would be one to a drive that's ready or being loaded. No run can
// make it so until the locks are dropped.
pub fn lock_outside_drives(path: Path) -> List<io.Lock> {
  claim never uses files except [files.read, io.Folder.lock]

  // A folder that can't be read or locked can't be loaded either.
  {
    folder = io.Folder.open_to_read(path)
    var locks: List<io.Lock> = [lock_unmarked(path, folder)]
    locks.append(lock_folders_above(path, folder))
    locks
  } catch io.Error { reason: :denied | :unsupported, .. } {
    []
  }
}

// Fails if another run is loading the source, or a folder inside or above it. No lock is kept. A
// load that begins later is a change to the source like any other, which the shared read notices.
pub fn check_not_loading(path: Path, top: io.Folder) {
  claim never uses files except [files.read, io.Folder.lock]

  watchdog.begin("locking {path}")
  try_lock(top)
  visit_folders_above(path, top, (_, folder) => try_lock(folder))

  // The lock that a load has on the folders above its drive is shared, so it doesn't show there.
  tree.walk(top, (below, found) => if found.kind is :folder { try_lock(top.subfolder(below)) })
}

// A folder that can't be locked can't be loaded either.
fn try_lock(folder: io.Folder) {
  { _lock = lock(folder, shared: true) } catch io.Error { reason: :denied | :unsupported, .. } {}
}

// A change to this drive is also a change to each folder above it, so none of those may be another
// run's drive, or be marked ready. The locks are shared with other drives in the same folders.
fn lock_folders_above(path: Path, top: io.Folder) -> List<io.Lock> {
  var locks = List<io.Lock>()
  visit_folders_above(path, top, (above, folder) => locks.push(lock_unmarked(above, folder)))
  locks
}

fn visit_folders_above<E>(
  path: Path,
  top: io.Folder,
  visit: fn(Path, io.Folder) fails E | io.Error,
) {
  var above = path, below = id_of(file_details.metadata_of(top))
  loop {
    // No drive can hold a folder that can't be read, or another disk.
    above = "{above}/.."
    folder = io.Folder.open_to_read(above) catch io.Error { reason: :denied, .. } { return }
    id = id_of(file_details.metadata_of(folder))
    if id == below or id.device != below.device { return }

    visit(above, folder)
    below = id
  }
}

fn lock_unmarked(path: Path, folder: io.Folder) -> io.Lock {
  held = lock(folder, shared: true)
  if folder.exists(ready_mark) { fail Conflict.inside_ready(io.real_path(path)) }
  held
}

fn lock(folder: io.Folder, shared: Bool) -> io.Lock {
  folder.lock(wait: 0s, shared: shared) catch io.Error { reason: :busy, .. } {
    fail Conflict.in_use
  }
}
