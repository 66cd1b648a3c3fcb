// Looks up the named drives, and keeps those that overlap from both being loaded.
//
// Which of two is loaded goes by where they are and by the order of their names, and never by which
// answers first. But that choice can't wait for a drive that has hung, so each drive also reserves
// its place before it's changed.
import backoff
import cores
import io
import tasks
import ./places { Overlap, Place, Site, overlap }
import ./watchdog { Stopped }

// A drive that has hung mustn't hold up the rest for longer than this.
const lookup_limit = 2s

pub locked port Drives = Roster { record, is_complete, find_overlap, reserve, reserved_drives }

const site_recorded = tasks.Notify.new()

pub type Roster {
  drives: List<Place>,    // by seat, which is a drive's position among those that were named
  reserved: List<Place>,  // the source, and then each drive as it's taken over
}
  claim every i in 0..@reserved.size {
    @reserved[i].site is :at(later) and every j in 0..i {
      @reserved[j].site is :at(earlier) and not overlap(earlier, later)
    }
  }

pub fn new(source_real_path: Str, drives: [Path]) -> Roster {
  Roster {
    drives: drives.map(path => Place { name: path.display() }),
    reserved: [places.of_source(source_real_path)],
  }
}

fn Roster.record(edit self, seat: Size, take site: Site) { @drives[seat].site = site }

fn Roster.is_complete(self) -> Bool { @drives.all(drive => drive.site is not :awaited) }

// Returns the first drive that this one holds, or else an earlier name for the same folder.
fn Roster.find_overlap(self, seat: Size, real_path: Str) -> Text? {
  depths = @drives.map(other => other.depth_in(@drives[seat].name, real_path))
  first = depths.find_where(depth => depth is some(1..)) else try depths[..seat].find(0)
  @drives[first].name
}

// Returns the name of what's in the way, if the place can't be reserved.
fn Roster.reserve(edit self, real_path: Str, name: Str) -> Text? {
  claim @reserved
    == if result is none {
      old @reserved + [Place { name, site: :at(real_path) }]
    } else {
      old @reserved
    }

  in_the_way = @reserved.first_where(place => place.site is :at(top) and overlap(top, real_path))
  if in_the_way is some(other) { return other.name }

  @reserved.push(Place { name, site: :at(real_path) })
  none
}

fn Roster.reserved_drives(self) -> List<Place> { copy @reserved[1..] }

// Fails if this drive overlaps the source, holds another drive or was named before. It has to run
// under a watchdog.
pub fn check_apart(seat: Size, path: Path, source_real_path: Str) {
  watchdog.begin("opening the drive")
  real_path = look_up_folder(path) catch e {
    announce(seat, site_after(e))
    fail e
  }

  announce(seat, :at(real_path))
  if overlap(real_path, source_real_path) { fail Overlap { other: "the source" } }

  _ = watchdog.paused(() => site_recorded.wait_until(lookup_limit, () => Drives.is_complete()))
  if tasks.is_canceled() { fail Stopped.interrupted }
  if Drives.find_overlap(seat, real_path) is some(other) { fail Overlap { other } }
}

// Looks up all the drives afresh, outside a load.
pub fn look_up_all(drives: [Path]) -> List<Place> {
  tasks.map(drives, path => Place { name: path.display(), site: find_site(path) })
}

fn find_site(path: Path) -> Site {
  tasks.limit_waits(
    lookup_limit,
    () => cores.without_blocking(() => Site.at(look_up(path))),
  ) catch e {
    match e {
      io.Error(failure) => site_after(failure)
      cores.Interrupted(_) => :awaited
    }
  }
}

fn announce(seat: Size, site: Site) {
  Drives.record(seat, site)
  site_recorded.wake_all()
}

fn look_up_folder(path: Path) -> Text {
  real_path = look_up(path)
  if io.stat(path)?.kind is not some(:folder) { fail io.error(path, :not_folder) }
  real_path
}

// All the drives are looked up at once, and each takes a descriptor for a moment.
fn look_up(path: Path) -> Text {
  var retries = backoff.Backoff.new(max_attempts: 8, first_delay: 10ms)
  loop {
    return io.real_path(path) catch e {
      if e.reason is :too_many and retries.wait() { continue }
      fail e
    }
  }
}

fn site_after(failure: io.Error) -> Site {
  if failure.reason is :missing | :not_folder | :invalid { :nowhere } else { :unknown }
}
