// fanout [options] SOURCE DRIVE...
import cli
import io
import settings
import sockets
import system
import unix
import ./budget
import ./clearing
import ./copying
import ./edition
import ./feed { Feed }
import ./load
import ./locks
import ./part
import ./pattern { Pattern }
import ./printout
import ./ready
import ./report
import ./report_csv
import ./source
import ./watchdog

// No other code can skip the checks that these two make first.
claim never uses ready.write_mark except [ready.certify]
claim never uses clearing.remove_extras except [clearing.prepare]

// An old map is only written over by way of the checks that these make.
claim never uses io.Folder.open_to_write except [part.Part.reuse]
claim never uses part.Part.reuse except [copying.compare]
claim never uses copying.compare except [copying.update_file]

// Apart from the report, only `load_one` changes files, and its claims keep it to its own drive.
// `settle` only syncs, and the others only lock.
claim never uses files except [
  files.read,
  load.load_one,
  load.preview_one,
  locks.check_not_loading,
  locks.lock_outside_drives,
  report.save,
  source.settle,
]

// A watchdog's clock is only stopped for the length of a wait.
claim never uses watchdog.Pulse.stop except [watchdog.paused]

// A run makes at most one edition, so every drive is checked against the same one.
claim never uses edition.Recorder.finish except [feed.Feed.publish_all]
claim before edition.Recorder.finish(_, _) { edition.Recorder.finish never called }

// Drives only go back to the source by way of the rule for laggards.
claim before feed.Feed.publish_all(_, _) { feed.Feed.publish_all never called }
claim never uses source.read except [feed.Feed.publish_all, feed.Stream.next_chunk]

const stop_signals: List<unix.SignalKind> = [:int, :term, :hup]

// Copies a tree to many drives at once, and says which of them are ready to hand out.
data Options {
  source: cli.File,
  drives: Drives,  // a folder on each drive, which has to exist
  delete: Bool,  // remove whatever the source doesn't have from each drive
  protect: List<Pattern>,  // keep what matches, such as '*.jpg', if the source doesn't have it
  dry_run: Bool,  // say what a load would do, and change nothing
  report: cli.File?,  // also save the table here, as CSV with each ready drive's edition
  memory: Memory = Memory { bytes: 256 << 20 },  // the most file data to buffer, such as 64M
  patience: Patience = 2s,  // how long to wait for slow drives before leaving them behind
  stall_timeout: Timeout = 60s,  // set a drive aside if one step takes this long
} where report is none or not dry_run, "--report can't be given with --dry-run"

Options is cli.Cli {
  source as "SOURCE"
  drives as "DRIVE"
  protect as "--protect PATTERN"
  report as "--report FILE"
  memory as "--memory SIZE"
  patience as "--patience DURATION"
  stall_timeout as "--stall-timeout DURATION"
}

type Drives = List<cli.File> where it.size > 0, "is needed"
type Patience = Duration where it >= 0s, "can't be negative"
type Timeout = Duration where it > 0s, "must be more than 0s"

data Memory { bytes: Size }

Memory is Shown, FromText {
  fn text(self) -> Text {
    if @bytes % (1 << 20) == 0 { "{@bytes >> 20}M" } else { "{@bytes}" }
  }

  fn read(text: Str) -> Memory? {
    Memory { bytes: try Size.of(try settings.SizeBase.binary.parse_size(text)) }
  }
}

fn main() -> u8 {
  // A script can rely on the exit code, unless only the help was asked for.
  claim every load.load_all returned run {
    result != 0 or every drive in run.drives {
      if run.is_dry_run { drive.verdict is :would_load(_) } else { drive.verdict is :ready(_) }
    }
  }

  claim before load.load_all(_, _, given) {
    any cli.read<Options> returned options { given.is_dry_run == options.dry_run }
  }

  // A dry run loads nothing.
  claim before load.load_one(_, _, _, _) {
    any cli.read<Options> returned options { not options.dry_run }
  }

  // The buffers and their chunks are the ones that --memory was divided into.
  claim before load.load_all(opened, drives, given) {
    opened.chunk_bytes == given.budget.chunk_bytes and any cli.read<Options> returned options {
      any budget.divide(limit, count) returned some(shares) {
        limit == options.memory.bytes and count == drives.size and shares == given.budget
      }
    }
  }

  // A load's source is synced after it's listed and before it's read.
  claim before load.load_all(opened, _, given) {
    given.is_dry_run or any load.settle_source(settled) returned _ {
      settled.top.name == opened.top.name and identical(settled.listing, opened.listing)
    }
  }

  // Deleting is allowed only by --delete, and never of what --protect names.
  claim before load.load_one(_, _, _, given) {
    any cli.read<Options> returned options {
      given.may_delete == options.delete and given.patterns == options.protect
    }
  }

  // No drive is touched until --report has been checked.
  claim before load.load_all(_, _, _) {
    every cli.read<Options> returned options {
      options.report is none or report.find_mistake returned none
    }
  }

  // Only a load saves a report, and only where --report says.
  claim result != 2 or report.save never called
  claim before report.save(path, text, _, _, _) {
    (any cli.read<Options> returned options {
      not options.dry_run and options.report is some(file) and path == file.path()
    })
      and any report_csv.render(saved) returned made {
        text == made and any load.load_all returned run { identical(saved, run) }
      }
  }

  // The table is of that same run, and a report that was asked for is never lost quietly.
  claim before printout.render(shown) {
    (every load.load_all returned run { identical(shown, run) })
      and every cli.read<Options> returned options { options.report is none or report.save called }
  }

  claim result == 3 or report.save never failed

  options = cli.read<Options>("fanout") catch e { return cli.report(e) }
  chosen = options.to_settings() else return refuse_memory(options.drives.size)
  drives = options.drives.map(folder => folder.path())

  // Whatever is refused here is refused before any drive is touched.
  feed = load.open_feed(options.source.path(), chosen) catch e { return refuse_source("{e}") }
  if options.report is some(file)
      and report.find_mistake(file.path(), feed, drives) is some(mistake) {
    return refuse_report(mistake)
  }

  if not options.dry_run {
    load.settle_source(feed) catch e { return refuse_source("{e}") }
  }

  // After Ctrl-C, the table still says which drives had finished.
  (run, load_signal) =
    sockets.until_signal(stop_signals, 5s, () => load.load_all(feed, drives, chosen))

  // The report comes first, so that it doesn't depend on anybody reading the table.
  var losses = List<LogLine>()
  save_signal = if options.report is some(file) {
    save_report(file.path(), run, feed, drives, edit losses)
  } else {
    none
  }

  io.write_stdout(printout.render(run)) catch e { losses.push("fanout: the table was lost: {e}") }
  for loss in losses { Log.line(loss) }
  if not losses.is_empty() { return 3 }

  if (load_signal else save_signal) is some(signal) { Signals.exit_with_signal(signal) }
  if run.success_count() == run.drives.size { 0 } else { 1 }
}

// This is none if --memory is too little for the drives.
fn Options.to_settings(self) -> load.Settings? {
  load.Settings {
    budget: try budget.divide(@memory.bytes, u32(@drives.size)),
    patience: @patience,
    stall_timeout: @stall_timeout,
    may_delete: @delete,
    patterns: @protect,
    is_dry_run: @dry_run,
  }
}

// Adds to `losses` if the report isn't saved. Returns any signal that came meanwhile.
fn save_report(
  path: Path,
  run: load.Run,
  feed: Feed,
  drives: [Path],
  edit losses: List<LogLine>,
) -> unix.SignalKind? {
  // A signal leaves the save a cleanup's 5 s, so the grace has to be longer.
  (_, signal) = sockets.until_signal(stop_signals, 10s, () => {
    as_cleanup(
      () => report.save(path, report_csv.render(run), feed, drives, run.reserved)
    ) catch e {
      losses.push("fanout: --report wasn't saved: {system.unquoted_line("{e}")}")
    }
  })

  signal
}

fn refuse_memory(drive_count: Size) -> u8 {
  least = budget.minimum(u32(drive_count)) / 1024
  cli.report(cli.invalid("fanout", "--memory must be at least {least}K for these drives"))
}

fn refuse_source(reason: Str) -> u8 {
  io.report(2, "fanout: can't use the source: {system.unquoted_line(reason)}")
}

fn refuse_report(mistake: Str) -> u8 {
  cli.report(cli.invalid("fanout", "--report can't be used: {system.unquoted_line(mistake)}"))
}
