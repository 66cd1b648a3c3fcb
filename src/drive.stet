// Brings one drive's files into line with the source. Everything here runs under a watchdog.
import file_details
import io
import ./admission
import ./budget { ChunkBytes }
import ./feed { Feed, Stream }
import ./listing { File, Listing }
import ./old_copy
import ./own_files { part_file, ready_mark }
import ./pattern { Pattern }
import ./survey { Held, Survey }
import ./tally { Tally }
import ./watchdog

// The kernel lets writes to a slow drive pile up in memory, and then slows every writer down.
// Syncing this often prevents that, and keeps each sync short enough to be told from a stall.
const max_unsynced_bytes = 8 << 20

// This has to come before any other change to the drive. The mark goes first and for good, so that
// a power cut can't leave a false one.
pub fn remove_own_files(top: io.Folder, listing: Listing, patterns: [Pattern]) {
  watchdog.begin("removing {ready_mark}")
  own_files.check_removable(top, ready_mark, listing, patterns)
  top.remove(ready_mark)

  watchdog.begin("removing {part_file}")
  own_files.check_removable(top, part_file, listing, patterns)
  top.remove(part_file, durable: false)
}

// Makes room for the edition, and makes its folders. A drive that's refused keeps all its maps.
pub fn prepare(top: io.Folder, listing: Listing, patterns: [Pattern], may_delete: Bool) -> Survey {
  claim if not may_delete { remove_extras never called }
  claim before io.Folder.remove(_, _, _) {
    any admission.measure_fit returned fit { fit is not :short(_) }
  }

  // Until the inner marks have gone for good, nothing else is changed.
  claim before io.Folder.remove(_, name, _) {
    any admission.take_survey returned survey {
      survey.is_inner_mark(name) or has_lost_inner_marks(top, survey)
    }
  }

  claim before io.Folder.make_folders(_, _, _, _) {
    any admission.take_survey returned survey { has_lost_inner_marks(top, survey) }
  }

  claim if succeeds { has_lost_inner_marks(top, result) }

  survey = admission.take_survey(top, listing, patterns)
  fit = admission.admit(top, listing, survey, may_delete, own_space: 0)
  if may_delete { remove_extras(top, survey) }
  if fit is :tight { remove_outdated(top, listing, survey, from: 0) }

  for folder in survey.missing_folders {
    watchdog.begin("making {folder}")
    top.make_folders(folder, durable: false)
  }

  survey
}

spec fn has_lost_inner_marks(top: io.Folder, survey: Survey) -> Bool {
  every path in survey.extras {
    not survey.is_inner_mark(path) or any io.Folder.remove(folder, removed, durable) returned _ {
      folder.name == top.name and removed == path and durable
    }
  }
}

fn remove_extras(top: io.Folder, survey: Survey) {
  claim before io.Folder.remove(_, path, _) { survey.extras.has(path) }
  claim if succeeds {
    every path in survey.extras { was_removed(path) }
  }

  // A mark has to be gone for good before anything in its folder changes, even a deeper mark.
  for path in survey.extras {
    if survey.is_inner_mark(path) { remove_extra(top, path, durable: true) }
  }

  for at, path in reverse survey.extras {
    invariant every i in 0..survey.extras.size {
      if i >= at or survey.is_inner_mark(survey.extras[i]) { was_removed(survey.extras[i]) }
    }

    if not survey.is_inner_mark(path) { remove_extra(top, path, durable: survey.linked.has(path)) }
  }
}

spec fn was_removed(path: Str) -> Bool {
  any io.Folder.remove(_, removed, _) returned _ { removed == path }
}

fn remove_extra(top: io.Folder, path: Str, durable: Bool) {
  watchdog.begin("removing {path}")
  top.remove(path, durable: durable)
  Tally.count_removed()
}

// Removes the old maps of the wrong size, from this position in the listing on.
fn remove_outdated(top: io.Folder, listing: Listing, survey: Survey, from: Size) {
  claim before io.Folder.remove(_, path, _) {
    any i in from..listing.files.size {
      listing.files[i].path == path and survey.held.get(i) is some(:other_size(_))
    }
  }

  for position, file in listing.files {
    if position < from or survey.held[position] is not :other_size(_) { continue }
    watchdog.begin("removing {file.path}")
    top.remove(file.path, durable: survey.linked.has(file.path))
  }
}

// Follows the stream to its end, and writes each file that the drive doesn't already have.
pub fn update(top: io.Folder, feed: Feed, survey: Survey, take stream: Stream) {
  claim before io.Folder.rename(folder, from, to, _, _) {
    folder.name == top.name and moves_map(feed.listing, from, to)
  }

  watchdog.begin("measuring the free space")
  block_size = file_details.metadata_of(top).block_size
  var free: i128 = 0  // At least this much is left, so a roomy drive is seldom asked.
  var has_made_room = false
  for position, file in feed.listing.files {
    // The file system's own records take some room too.
    needed = i128(block_size) * 2 + file.size + file.size / 128
    if free < needed { free = admission.free_space(top) else needed }

    // The survey may have counted on an old map that freed nothing, as it had another name.
    if free < needed and not has_made_room {
      remove_outdated(top, feed.listing, survey, from: position)
      (free, has_made_room) = (admission.free_space(top) else needed, true)
    }

    slot = Slot {
      held: survey.held[position],
      is_linked: survey.linked.has(file.path),
      is_tight: free < needed,
      is_near_protected: not survey.protected.is_empty(),
    }

    free -= needed
    update_file(top, feed, file, slot, edit stream) catch e {
      watchdog.begin("removing {part_file}")
      top.remove(part_file, durable: false) catch _ {}  // The first failure is the one to report.
      fail e
    }
  }
}

pub spec fn moves_map(listing: Listing, from: Str, to: Str) -> Bool {
  (from == part_file and listing.has_file(to)) or (listing.has_file(from) and to == part_file)
}

// How things stand on the drive for one of the source's files.
data Slot {
  held: Held,
  is_linked: Bool,          // the old copy has another name
  is_tight: Bool,           // there's no room for a second copy
  is_near_protected: Bool,  // the drive has something protected
}

// Nothing is written until the drive's copy first differs from the stream.
type Stage = comparing(kept: io.File) | writing(Part)

fn update_file(top: io.Folder, feed: Feed, file: File, slot: Slot, edit stream: Stream) {
  // Even after a power cut, a map's name never leads to part of a file.
  claim before Part.install(part, _, _) { part.path == file.path and part.size == file.size }
  claim before io.File.write_at(written, _, _) { written.name == top.name_of(part_file) }
  claim before io.File.write_at(_, _, _) { Part.install never called }
  claim never uses io.Folder.rename except [Part.install, Part.reuse]
  claim before io.Folder.rename(_, _, to, _, _) {
    to == part_file
      or (io.File.write_at never failed
        and io.File.sync never failed
        and after io.File.write_at returned _ { io.File.sync returned _ })
  }

  // With room for both, the old map stays until its replacement is whole.
  claim if not slot.is_tight { io.Folder.remove never called }
  claim before io.Folder.rename(_, from, _, _, _) { slot.is_tight or from == part_file }

  watchdog.begin("opening {file.path}")

  // The extras have gone, so this may be a protected file whose spelling wasn't recognized.
  if slot.is_near_protected and slot.held is :nothing and top.exists(file.path) {
    fail top.error(file.path, :exists)
  }

  if slot.held is not :same_size {
    var part = Part.create(top, file.path)
    stream.read(feed, file.size, (_, bytes) => part.add(bytes))
    return part.install(top, durable: slot.is_linked)
  }

  var stage = Stage.comparing(old_copy.open(top, file))
  stream.read(feed, file.size, (offset, bytes) => {
    if stage is :comparing(kept) {
      stage = :writing(
        compare(top, file, kept, offset, bytes, slot.is_tight, feed.chunk_bytes) else return
      )
    }

    if edit stage is :writing(part) { part.add(bytes) }
  })

  if take stage is :writing(part) {
    part.install(top, durable: slot.is_linked)
  } else {
    Tally.count_kept()
  }
}

// Returns none if the old copy has these bytes at `offset`. Otherwise it starts the replacement.
fn compare(
  top: io.Folder,
  file: File,
  kept: io.File,
  offset: Size,
  bytes: [u8],
  is_tight: Bool,
  step: ChunkBytes,
) -> Part? {
  // An old map is only touched once it's known to differ.
  claim before io.Folder.rename(_, _, _, _, _) { differs(kept, offset, bytes) }
  claim if succeeds and result is some(started) {
    differs(kept, offset, bytes) and started.path == file.path and started.size == offset
  }

  if old_copy.has_bytes(file, kept, offset, bytes) { return none }
  if is_tight and Part.reuse(top, file, kept, offset) is some(part) { return part }
  Part.create_from(top, file.path, kept, offset, step)
}

spec fn differs(kept: io.File, offset: Size, bytes: [u8]) -> Bool {
  any io.File.read_exact(file, at, size) returned had {
    file.name == kept.name
      and at == offset
      and size == bytes.size
      and not (had is some(same) and same == bytes)
  }
}

// A file that's being written under the part file's name, until it's whole.
type Part { path: Text, file: io.File, size: Size = 0, synced: Size = 0 }
  claim @synced <= @size <= @synced + 8 * 1024 * 1024

fn Part.create(top: io.Folder, path: Str) -> Part {
  watchdog.begin("creating {path}")
  Part { path, file: top.create_new(part_file, replacing: none) }
}

// Starts it with the first `size` bytes of the drive's old copy, which the stream has gone past.
fn Part.create_from(
  top: io.Folder,
  path: Str,
  kept: io.File,
  size: Size,
  step: ChunkBytes,
) -> Part {
  claim if succeeds { result.path == path and result.size == size }

  var part = Part.create(top, path)
  while part.size < size {
    watchdog.begin("reading {path}")
    part.add(kept.read_exact(part.size, min(step, size - part.size)) else fail kept.error(:changed))
  }

  part
}

// Like `create_from`, but in the old copy's own space. Those first bytes can't be had again without
// a second read of the source, so the old copy becomes the part, and the rest is written over it.
// Returns none if it has to be copied after all.
fn Part.reuse(top: io.Folder, file: File, kept: io.File, size: Size) -> Part? {
  claim if succeeds and result is some(part) { part.path == file.path and part.size == size }

  claim before io.Folder.rename(_, _, to, _, _) { to == part_file }

  // It's only written over if it had just the one name, and has lost that for good.
  claim before io.Folder.open_to_write(_, _, _, _, _) {
    any file_details.metadata_of<io.File>(asked) returned found {
      asked.name == kept.name and found.links == 1
    }
      and any io.Folder.rename(_, from, to, durable, _) returned _ {
        from == file.path and to == part_file and durable
      }
  }

  // Another name has to keep its contents, and would keep the space too.
  found = file_details.metadata_of(kept)
  if found.links != 1 or found.size != file.size { return none }

  watchdog.begin("reusing {file.path}")
  top.rename(file.path, part_file)
  opened = open_part(top, found.mode) catch io.Error { reason: :denied, .. } {
    // It's another user's. Its space comes back when it's closed.
    top.remove(part_file, durable: false)
    return none
  }

  Part { path: file.path, file: opened, size, synced: size }
}

fn open_part(top: io.Folder, mode: Int) -> io.File {
  top.open_to_write(part_file, create: false) catch io.Error { reason: :denied, .. } {
    file_details.set_metadata(top, part_file, mode: (mode & 0o777) | 0o200)
    top.open_to_write(part_file, create: false)
  }
}

fn Part.add(edit self, bytes: [u8]) {
  require bytes.size <= max_unsynced_bytes

  // Each write begins where the last one ended, so `size` bytes have been written, with no gaps.
  claim before io.File.write_at(file, at, data) {
    file.name == old @file.name and at == old @size and data == bytes
  }

  claim if succeeds {
    io.File.write_at returned _ and @size == old @size + bytes.size
  }

  // No write takes the unsynced bytes past 8 MiB, and only a sync brings them down.
  claim before io.File.write_at(_, at, data) {
    at + data.size - old @synced <= 8 * 1024 * 1024 or is_synced(old @file)
  }

  claim @synced == old @synced or (@synced == old @size and is_synced(old @file))

  if @size + bytes.size - @synced > max_unsynced_bytes { @sync() }
  watchdog.begin("writing {@path}")
  @file.write_at(@size, bytes)
  @size += bytes.size
}

spec fn is_synced(file: io.File) -> Bool {
  any io.File.sync(synced) returned _ { synced.name == file.name }
}

fn Part.sync(edit self) {
  watchdog.begin("syncing {@path}")
  @file.sync()
  @synced = @size
}

fn Part.install(take self, top: io.Folder, durable: Bool) {
  claim before io.Folder.rename(_, from, to, _, _) {
    from == part_file and to == old @path and is_synced(old @file)
  }

  @sync()
  Part { path, file, size, .. } = take self
  file.close()
  watchdog.begin("renaming {path}")
  top.rename(part_file, path, durable: durable)
  Tally.count_copied(size)
}
