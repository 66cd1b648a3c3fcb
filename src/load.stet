// Runs the shared read and all the drives side by side.
import io
import semaphore
import tasks
import ./budget { Budget }
import ./drive
import ./feed { Buffers, CatchUpTurn, Feed, Progress, Reading, Stream, leave }
import ./relay { Relay }
import ./source
import ./tally { Counts, Tally }
import ./watchdog { Pulse }

pub data Settings { budget: Budget, patience: Duration, stall_timeout: Duration, may_delete: Bool }

pub type Verdict = copied | set_aside(reason: Text)

pub data DriveResult { name: Text, verdict: Verdict, counts: Counts }

// Lists the source. No drive has been touched if this fails.
pub fn open_feed(path: Path, settings: Settings) -> Feed {
  with Pulse = watchdog.new(settings.stall_timeout) {
    watchdog.run(() => {
      top = source.open(path)
      listing = source.list(top)
      Feed { top, listing, chunk_bytes: settings.budget.chunk_bytes }
    })
  }
}

pub fn load_all(feed: Feed, drives: [Path], settings: Settings) -> List<DriveResult> {
  with Buffers = Relay.new(settings.budget, drives.size, feed.listing.bytes),
      Reading = Progress.new(),
      CatchUpTurn = semaphore.Semaphore.new(1) {
    (_, results) = tasks.all(
      () => feed.broadcast(settings.patience, settings.stall_timeout),
      () => tasks.map_index(drives.size, seat => load_watched(feed, seat, drives[seat], settings)),
    )

    results
  }
}

// This can't fail, since a failure would cancel the other drives.
fn load_watched(feed: Feed, seat: Size, path: Path, settings: Settings) -> DriveResult {
  claim succeeds

  with Pulse = watchdog.new(settings.stall_timeout), Tally = Counts {} {
    verdict = watchdog.run(() => load_one(feed, seat, path, settings)) catch e {
      match e {
        io.Error(f) => Verdict.set_aside(f.unquoted())
        else => :set_aside("{e}")
      }
    }

    leave(seat)
    DriveResult { name: path.display(), verdict, counts: Tally.so_far() }
  }
}

fn load_one(feed: Feed, seat: Size, path: Path, settings: Settings) -> Verdict {
  watchdog.begin("opening the drive")
  top = io.Folder.open_to_edit(path)
  survey = drive.prepare(top, feed.listing, settings.may_delete)
  var stream = Stream.new(seat)
  drive.update(top, feed, survey, edit stream)
  :copied
}
