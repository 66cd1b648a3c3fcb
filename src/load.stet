// Runs the shared read and all the drives side by side.
import file_details
import io
import semaphore
import system
import tasks
import ./admission
import ./budget { Budget }
import ./clearing
import ./copying
import ./feed { Buffers, CatchUpTurn, Feed, Progress, Reading, Stream, leave, wait_for_edition }
import ./locks
import ./names
import ./own_files { part_file, ready_mark }
import ./page_cache
import ./pattern { Pattern, covers }
import ./places { Place }
import ./preview { Plan }
import ./ready
import ./relay { Relay }
import ./roster { Drives }
import ./source
import ./tally { Counts, Tally }
import ./watchdog { Pulse }

pub data Settings {
  budget: Budget,
  patience: Duration,
  stall_timeout: Duration,
  may_delete: Bool,
  patterns: List<Pattern> = [],
  is_dry_run: Bool = false,
}

pub type Verdict = ready(ready.Certificate) | would_load(Plan) | set_aside(reason: Text)

pub type DriveResult {
  pub readonly name: Text,
  pub readonly verdict: Verdict,
  pub readonly counts: Counts,
}
  // No drive is ready on another's certificate.
  claim if @verdict is :ready(certificate) { certificate.drive == @name }

pub data Run {
  edition_id: Text?,  // none unless the shared read was completed
  files: Size,
  bytes: Size,
  reread_bytes: Int,
  drives: List<DriveResult>,
  is_dry_run: Bool,
  reserved: List<Place>,  // the drives that were taken over, and where each was
}

// How many drives are ready, or in a dry run would load.
pub fn Run.success_count(self) -> Int {
  @drives.count(result => match result.verdict {
    :ready(_) => not @is_dry_run
    :would_load(_) => @is_dry_run
    :set_aside(_) => false
  })
}

// Lists the source. No drive has been touched if this fails.
pub fn open_feed(path: Path, settings: Settings) -> Feed {
  claim if succeeds { result.chunk_bytes == settings.budget.chunk_bytes }
  claim if succeeds {
    after source.list returned _ { locks.check_not_loading(path) returned _ }
  }

  with Pulse = watchdog.new(settings.stall_timeout) {
    watchdog.run(() => {
      top = source.open(path)
      real_path = io.real_path(path)

      // Another run's load may also be why the listing fails, as when it has no files yet.
      listing = source.list(top) catch e {
        locks.check_not_loading(path, top)
        fail e
      }

      // This comes second, so a load that it misses has ended or has yet to begin.
      locks.check_not_loading(path, top)
      Feed {
        top,
        real_path,
        listing,
        chunk_bytes: settings.budget.chunk_bytes,
        stall_timeout: settings.stall_timeout,
      }
    })
  }
}

// Gets the source ready for a load. No drive has been touched if this fails.
pub fn settle_source(feed: Feed) {
  claim if succeeds {
    any source.settle(top, listing) returned _ {
      top.name == feed.top.name and identical(listing, feed.listing)
    }
  }

  with Pulse = watchdog.new(feed.stall_timeout) {
    watchdog.run(() => source.settle(feed.top, feed.listing))
  }
}

pub fn load_all(feed: Feed, drives: [Path], settings: Settings) -> Run {
  claim before Relay.new(shares, _, _) { shares == settings.budget }
  claim result.drives.size == drives.size and result.is_dry_run == settings.is_dry_run
  claim every i in 0..drives.size { result.drives[i].name == drives[i].display() }

  with Buffers = Relay.new(settings.budget, drives.size, feed.listing.bytes),
      Reading = Progress.new(),
      Drives = roster.new(feed.real_path, drives),
      CatchUpTurn = semaphore.Semaphore.new(1) {
    (_, results) = tasks.all(
      () => feed.broadcast(settings.patience),
      () => tasks.map_index(drives.size, seat => load_watched(feed, seat, drives[seat], settings)),
    )

    Run {
      edition_id: if Reading.ending() is some(:complete(edition)) { edition.id } else { none },
      files: feed.listing.files.size,
      bytes: feed.listing.bytes,
      reread_bytes: Reading.reread_bytes(),
      drives: results,
      is_dry_run: settings.is_dry_run,
      reserved: Drives.reserved_drives(),
    }
  }
}

// This can't fail, since a failure would cancel the other drives.
fn load_watched(feed: Feed, seat: Size, path: Path, settings: Settings) -> DriveResult {
  claim succeeds and result.name == path.display()

  // However it ends, the shared read is told not to wait for it.
  claim Buffers.leave(seat) called

  // A load and its dry run ask the same question before they open the drive.
  claim before io.Folder.open_to_edit(opened) { roster.check_apart(seat, opened) returned _ }

  with Pulse = watchdog.new(settings.stall_timeout), Tally = Counts {} {
    verdict = watchdog.run(() => {
      roster.check_apart(seat, path, feed.real_path)
      if settings.is_dry_run {
        preview_one(feed, seat, path, settings)
      } else {
        load_one(feed, seat, path, settings)
      }
    }) catch e {
      match e {
        io.Error(f) => Verdict.set_aside(describe(f))
        else => :set_aside("{e}")
      }
    }

    leave(seat)
    log(path, verdict)
    DriveResult { name: path.display(), verdict, counts: Tally.so_far() }
  }
}

fn log(path: Path, verdict: Verdict) {
  Log.line(match verdict {
    :ready(_) => "fanout: {path} is ready"
    :would_load(_) => "fanout: {path} would load"
    :set_aside(reason) => "fanout: {path} is set aside: {system.unquoted_line(reason)}"
  })
}

fn preview_one(feed: Feed, seat: Size, path: Path, settings: Settings) -> Verdict {
  claim if succeeds { result is :would_load(_) }

  // Nothing is changed. The folder is only opened to edit so that it can be locked as for a load.
  claim never uses files except [
    files.read,
    page_cache.PageCache,
    io.Folder.open_to_edit,
    io.Folder.lock,
  ]

  watchdog.begin("opening the drive")
  top = io.Folder.open_to_edit(path)
  _locks = locks.take_over(path, top, feed.listing)
  :would_load(preview.plan(top, feed, settings.patterns, settings.may_delete, Stream.new(seat)))
}

fn load_one(feed: Feed, seat: Size, path: Path, settings: Settings) -> Verdict {
  claim if succeeds {
    result is :ready(certificate) and certificate.drive == path.display()
  }

  // Nothing is changed but this drive, and only once it's known to be apart from the source.
  claim never uses files except [
    files.read,
    page_cache.PageCache,
    io.Folder.open_to_edit,
    io.Folder.lock,
    io.Folder.remove,
    io.Folder.make_folders,
    io.Folder.create_new,
    io.Folder.open_to_write,
    file_details.set_metadata,
    io.Folder.rename,
    io.Folder.sync,
    io.File.write_at,
    io.File.sync,
    io.File.close,
  ]

  claim before io.Folder.remove(top, name, _) {
    if name == ready_mark or name == part_file {
      is_taken(top, feed) and is_unshared(top, name, feed)
    } else {
      is_surveyed(top, feed)
    }
  }

  claim before io.Folder.make_folders(top, _, _, _) { is_surveyed(top, feed) }
  claim before io.Folder.create_new(top, name, _, _, _) {
    is_surveyed(top, feed) and name == part_file
  }

  claim before io.Folder.open_to_write(top, name, _, _, _) {
    is_surveyed(top, feed) and name == part_file
  }

  claim before file_details.set_metadata<io.Folder>(top, name, _, _, _, _, _) {
    is_surveyed(top, feed) and name == part_file
  }

  claim before io.Folder.rename(top, _, _, _, into) { is_surveyed(top, feed) and into is none }
  claim before io.File.write_at(file, _, _) {
    any io.Folder.open_to_edit returned top { file.name == top.name_of(part_file) }
  }

  // Without --delete, all that's removed is the program's own files, or an old copy of a map.
  claim before io.Folder.remove(_, name, _) {
    settings.may_delete or name == ready_mark or name == part_file or feed.listing.has_file(name)
  }

  // What a pattern covers is only removed if it's one of those. No map is touched until the drive
  // has been searched for protected things with the names that the source needs.
  claim before io.Folder.remove(top, name, _) {
    name == ready_mark
      or name == part_file
      or (has_free_names(top, feed, settings)
        and (feed.listing.has_file(name) or not covers(settings.patterns, name)))
  }

  claim before io.Folder.create_new(top, _, _, _, _) { has_free_names(top, feed, settings) }
  claim before io.Folder.rename(top, _, _, _, _) { has_free_names(top, feed, settings) }

  // The maps only change between the old mark's removal and the read-back.
  claim before io.Folder.remove(top, name, _) { name == ready_mark or is_being_loaded(top) }
  claim before io.Folder.make_folders(top, _, _, _) { is_being_loaded(top) }
  claim before io.Folder.rename(top, from, to, _, _) {
    if is_being_loaded(top) {
      copying.moves_map(feed.listing, from, to)
    } else {
      from == part_file and to == ready_mark and ready.read_back returned _
    }
  }

  claim before ready.certify(_, listing, patterns, _, _) {
    identical(listing, feed.listing) and patterns == settings.patterns
  }

  watchdog.begin("opening the drive")
  top = io.Folder.open_to_edit(path)
  _locks = locks.take_over(path, top, feed.listing)
  clearing.remove_own_files(top, feed.listing, settings.patterns)
  survey = clearing.prepare(top, feed.listing, settings.patterns, settings.may_delete)
  copying.update(top, feed, survey, Stream.new(seat))
  :ready(ready.certify(top, feed.listing, settings.patterns, wait_for_edition(), feed.chunk_bytes))
}

spec fn is_taken(top: io.Folder, feed: Feed) -> Bool {
  any locks.take_over(_, taken, listing) returned _ {
    taken.name == top.name and identical(listing, feed.listing)
  }
}

spec fn is_unshared(top: io.Folder, name: Str, feed: Feed) -> Bool {
  any own_files.check_unshared(folder, checked, listing) returned _ {
    folder.name == top.name and checked == name and identical(listing, feed.listing)
  }
}

// The survey would have failed if it had come across any of the source's folders or files.
spec fn is_surveyed(top: io.Folder, feed: Feed) -> Bool {
  is_taken(top, feed) and any admission.take_survey(surveyed, listing, _) returned _ {
    surveyed.name == top.name and identical(listing, feed.listing)
  }
}

spec fn has_free_names(top: io.Folder, feed: Feed, settings: Settings) -> Bool {
  any names.check_source_names(checked, listing, survey) returned _ {
    checked.name == top.name
      and identical(listing, feed.listing)
      and any admission.take_survey(_, _, patterns) returned taken {
        patterns == settings.patterns and identical(taken, survey)
      }
  }
}

spec fn is_being_loaded(top: io.Folder) -> Bool {
  ready.read_back never called and any io.Folder.remove(folder, name, durable) returned _ {
    folder.name == top.name and name == ready_mark and durable
  }
}

fn describe(error: io.Error) -> Text {
  if error.reason is :full { "full: it ran out of space" } else { error.unquoted() }
}
