// Where each of the named drives is. Which of two overlapping drives is loaded goes by that and by
// the order of their names, and never by which answers first. The report goes by it too.
import backoff
import cores
import io
import tasks
import ./places { Overlap }
import ./watchdog { Stopped }

// A drive that has hung mustn't hold up the rest for longer than this.
const lookup_limit = 2s

pub locked port Drives = Roster { record, is_complete, find_overlap }

const site_recorded = tasks.Notify.new()

pub type Site =
  | awaited
  | at(real_path: Text)
  | nowhere  // the name leads to no folder
  | unknown  // the lookup failed

data Entry { name: Text, site: Site = :awaited }

pub type Roster { entries: List<Entry> }

pub fn new(drives: [Path]) -> Roster {
  Roster { entries: drives.map(path => Entry { name: path.display() }) }
}

fn Roster.record(edit self, seat: Size, take site: Site) { @entries[seat].site = site }

fn Roster.is_complete(self) -> Bool { @entries.all(entry => entry.site is not :awaited) }

// Returns the first drive that this one holds, or else an earlier name for the same folder.
fn Roster.find_overlap(self, seat: Size, real_path: Str) -> Text? {
  depths = @entries.map(other => other.depth_in(@entries[seat].name, real_path))
  first = depths.find_where(depth => depth is some(1..)) else try depths[..seat].find(0)
  @entries[first].name
}

// Returns the first drive that a folder is in, or is.
pub fn Roster.find_around(self, real_path: Str) -> Text? {
  @entries.first_where(entry => match entry.site {
    :at(top) => places.is_within(real_path, top)
    :nowhere => false
    :awaited | :unknown => depth_below(real_path, entry.name) is not none
  })?.name
}

// Returns a drive that could be anywhere.
pub fn Roster.find_unplaced(self) -> Text? {
  claim (result is none) == every entry in @entries { entry.site is :at(_) | :nowhere }

  @entries.first_where(entry => entry.site is :awaited | :unknown)?.name
}

// A drive that hasn't said where it is can only be placed by how its name is spelled.
fn Entry.depth_in(self, folder_name: Str, folder_real_path: Str) -> Size? {
  match @site {
    :at(real_path) => depth_below(real_path, folder_real_path)
    :nowhere => none
    :awaited | :unknown => depth_below(@name, folder_name) else depth_below(@name, folder_real_path)
  }
}

// Returns how many steps a path goes down from a folder, or none if it isn't spelled as inside it.
fn depth_below(path: Str, folder: Str) -> Size? {
  (inner, outer) = (steps(path), steps(folder))
  if inner.first_items(outer.size) != outer or inner[outer.size..].has("..") { return none }
  inner.size - outer.size
}

fn steps(path: Str) -> List<Str> {
  [if path.starts_with("/") { "/" } else { "." }]
    + path.split('/').filter(step => step != "" and step != ".")
}

test depth_below {
  "d/maps/north", "./d/" => 2
  "d//.", "d"            => 0
  "../d/maps", "../d"    => 1
  "/media", "/"          => 1
  "d", "."               => 1
  "/d", "."              => none
  "d/../e", "d"          => none
  "dd", "d"              => none
  "d", "d/maps"          => none
}

// Fails if this drive overlaps the source, holds another drive or was named before. It has to run
// under a watchdog.
pub fn check_apart(seat: Size, path: Path, source_real_path: Str) {
  watchdog.begin("opening the drive")
  real_path = look_up_folder(path) catch e {
    announce(seat, site_after(e))
    fail e
  }

  announce(seat, :at(real_path))
  if places.overlap(real_path, source_real_path) { fail Overlap { other: "the source" } }

  _ = watchdog.paused(() => site_recorded.wait_until(lookup_limit, () => Drives.is_complete()))
  if tasks.is_canceled() { fail Stopped.interrupted }
  if Drives.find_overlap(seat, real_path) is some(other) { fail Overlap { other } }
}

// Looks up all the drives afresh, outside a load.
pub fn look_up_all(drives: [Path]) -> Roster {
  Roster {
    entries: tasks.map(drives, path => Entry { name: path.display(), site: find_site(path) }),
  }
}

fn find_site(path: Path) -> Site {
  tasks.limit_waits(
    lookup_limit,
    () => cores.without_blocking(() => Site.at(look_up(path))),
  ) catch e {
    match e {
      io.Error(failure) => site_after(failure)
      cores.Interrupted(_) => :awaited
    }
  }
}

fn announce(seat: Size, site: Site) {
  Drives.record(seat, site)
  site_recorded.wake_all()
}

fn look_up_folder(path: Path) -> Text {
  real_path = look_up(path)
  if io.stat(path)?.kind is not some(:folder) { fail io.error(path, :not_folder) }
  real_path
}

// All the drives are looked up at once, and each takes a descriptor for a moment.
fn look_up(path: Path) -> Text {
  var retries = backoff.Backoff.new(max_attempts: 8, first_delay: 10ms)
  loop {
    return io.real_path(path) catch e {
      if e.reason is :too_many and retries.wait() { continue }
      fail e
    }
  }
}

fn site_after(failure: io.Error) -> Site {
  if failure.reason is :missing | :not_folder | :invalid { :nowhere } else { :unknown }
}
