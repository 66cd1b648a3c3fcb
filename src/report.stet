// Saves the report, which is the file that --report names. It has to stay out of the source and the
// drives, where it could replace a map or a protected file, make a mark false, or go out with the
// next edition.
import file_details
import io
import ./feed { Feed }
import ./listing { Listing, id_of }
import ./locks { Conflict }
import ./places { Place }
import ./roster
import ./watchdog { Pulse }

pub type Unfit = folder | special_file | no_folder | inside(name: Text) | shares_source

pub Unfit is Shown {
  fn text(self) -> Text {
    match self {
      :folder => "it names a folder"
      :special_file => "it names a special file"
      :no_folder => "its folder doesn't exist"
      :inside(name) => "it's inside {name}"
      :shares_source => "it's a hard link to a file of the source"
    }
  }
}

// The file that's there may be one of that drive's.
pub data MayBeInside { drive: Text }

pub MayBeInside is Shown {
  fn text(self) -> Text {
    "it would replace a file, and {@drive} didn't say where it is"
  }
}

// `folder` is the one that a save would change, which is another if the path is a link.
data Checked { folder: Path, unplaced_drive: Text? }

// Returns what makes this a wrong option, if anything. A place that can't be looked at now may work
// by the end, and is no reason to keep the maps from the crews.
pub fn find_mistake(path: Path, feed: Feed, drives: [Path]) -> Text? {
  with Pulse = watchdog.new(feed.stall_timeout) {
    {
      folder = check(path, feed, drives, reserved: []).folder
      watchdog.run(() => { _locks = lock(folder) })
      none
    } catch e {
      match e {
        Unfit(_) | Conflict(_) => "{e}"
        else => none
      }
    }
  }
}

pub fn save(path: Path, text: Str, feed: Feed, drives: [Path], reserved: [Place]) {
  // All that's changed is this file, by a save that leaves it old or whole even after a power cut.
  claim never uses files except [files.read, io.Folder.lock, io.save, io.save_new]
  claim before io.save(saved, bytes, durable) { saved == path and bytes == text.bytes and durable }
  claim before io.save_new(saved, bytes, _) { saved == path and bytes == text.bytes }
  claim if succeeds { io.save returned _ or io.save_new returned _ }

  // Its place has just been checked, and a file is only replaced if every drive's is known.
  claim before io.save_new(_, _, _) { is_checked(path) }
  claim before io.save(_, _, _) { is_checked(path) and are_all_placed(drives) }

  with Pulse = watchdog.new(feed.stall_timeout) {
    // A load takes long enough for things to have moved.
    checked = check(path, feed, drives, reserved)
    watchdog.run(() => {
      _locks = lock(checked.folder)
      watchdog.begin("writing {path}")
      if checked.unplaced_drive is some(drive) {
        io.save_new(path, text) catch io.Error { reason: :exists, .. } {
          fail MayBeInside { drive }
        }
      } else {
        io.save(path, text)
      }
    })
  }
}

spec fn is_checked(path: Path) -> Bool {
  any check(asked, _, _, _) returned checked {
    asked == path and locks.lock_outside_drives(checked.folder) returned _
  }
}

spec fn are_all_placed(drives: [Path]) -> Bool {
  any roster.look_up_all(asked) returned current {
    asked == drives and places.find_unplaced(current) returned none
  }
}

// `reserved` has the drives that the load took over, if it has run.
fn check(path: Path, feed: Feed, drives: [Path], reserved: [Place]) -> Checked {
  (folder, real_path) = watchdog.run(() => {
    watchdog.begin("looking at {path}")
    found = locate(path, feed.listing)
    (found, io.real_path(found))
  })

  if is_written_in_place(real_path) { fail Unfit.special_file }

  // A drive that was loaded may be too slow for the lookup below, or its name may now lead
  // elsewhere. So the report stays out of where the run found it.
  keep_out([places.of_source(feed.real_path)] + reserved, real_path)

  // The run has no place for a drive that it didn't take over, or hasn't yet. So the report also
  // stays out of wherever the names lead now.
  current = roster.look_up_all(drives)
  keep_out(current, real_path)
  Checked { folder, unplaced_drive: places.find_unplaced(current) }
}

fn keep_out(off_limits: [Place], real_path: Str) {
  if places.find_around(off_limits, real_path) is some(name) { fail Unfit.inside(name) }
}

fn locate(path: Path, listing: Listing) -> Path {
  existing = file_details.metadata(path, follow: true)
  if existing is some(found) {
    if found.kind is :folder { fail Unfit.folder }
    if found.kind is not :file { fail Unfit.special_file }
  }

  target = if is_link(path) { follow(path) } else { path }
  if target.name() is none or target.display().ends_with("/") { fail Unfit.folder }

  folder: Path = target.parent() else "."
  found = file_details.metadata(folder, follow: true) else fail Unfit.no_folder
  if found.kind is not :folder { fail Unfit.no_folder }
  if listing.folder_ids.has(id_of(found)) { fail Unfit.inside("the source") }
  if existing is some(file) and listing.shares(file) { fail Unfit.shares_source }
  folder
}

fn follow(link: Path) -> Path {
  target = file_details.resolve_link(link) catch e {
    // That's how the library refuses a link into a missing folder.
    if e.reason is :denied and io.stat(link) is none { fail Unfit.no_folder }
    fail e
  }

  if is_link(target) { fail Unfit.special_file }  // It's one in /dev, such as /dev/stdout.
  target
}

fn is_link(path: Path) -> Bool {
  file_details.metadata(path, follow: false)?.kind is some(:link)
}

// A save in such a folder isn't made by a rename, so it could be left half done.
fn is_written_in_place(real_path: Str) -> Bool {
  places.is_within(real_path, "/sys")
    or (places.is_within(real_path, "/dev") and not places.is_within(real_path, "/dev/shm"))
}

test is_written_in_place {
  "/dev"             => true
  "/sys/power"       => true
  "/dev/shm/records" => false
  "/development"     => false
}

fn lock(folder: Path) -> List<io.Lock> {
  watchdog.begin("locking {folder}")
  locks.lock_outside_drives(folder) catch Conflict(:in_use) {
    fail Unfit.inside("a folder that another run is loading")
  }
}
