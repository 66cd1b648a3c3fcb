// Brings one drive's files into line with the source. Everything here runs under a watchdog.
import file_details
import io
import system
import ./budget { ChunkBytes }
import ./feed { Feed, Stream }
import ./listing { File, Listing, id_of }
import ./page_cache
import ./places
import ./survey { Found, Held, Survey }
import ./tally { Tally }
import ./tree { part_file }
import ./watchdog

// The kernel lets writes to a slow drive pile up in memory, and then slows every writer down.
// Syncing this often prevents that, and keeps each sync short enough to be told from a stall.
const max_unsynced_bytes = 8 << 20

pub type Refusal =
  | has_extras(count: Size, first: Text)
  | has_mount(path: Text)
  | no_room(short_by: i128)

pub Refusal is Shown {
  fn text(self) -> Text {
    match self {
      :has_extras(1, first) => "the source doesn't have {first} (--delete removes it)"
      :has_extras(count, first) =>
        "the source doesn't have {first} or {count - 1} more (--delete removes them)"
      :has_mount(path) => "another disk is mounted at {path}"
      :no_room(short_by) => "full: it needs {short_by} more bytes"
    }
  }
}

pub fn take_survey(top: io.Folder, listing: Listing) -> Survey {
  device = file_details.metadata_of(top).device
  var survey = Survey.new(listing)
  tree.walk(top, (path, metadata) => {
    claim if succeeds and metadata.kind is :folder { not listing.folder_ids.has(id_of(metadata)) }
    claim if succeeds { not listing.shares(metadata) }
    claim if succeeds {
      any Survey.add(_, _, added, found) returned _ {
        added == path and found.kind == metadata.kind and found.size == metadata.size
      }
    }

    if metadata.kind is :folder {
      if metadata.device != device { fail Refusal.has_mount(path) }
      places.keep_out_of_source(metadata, listing)
    }

    if listing.shares(metadata) { fail places.Conflict.shares(path) }

    // Some file systems don't count blocks.
    space =
      Size.of(max(i128(metadata.blocks) * 512, metadata.size)) else fail top.error(path, :too_large)
    survey.add(listing, path, Found { kind: metadata.kind, size: metadata.size, space })
  })

  survey
}

// Makes room for the edition, and makes its folders. A drive that's refused keeps all its maps.
pub fn prepare(top: io.Folder, listing: Listing, may_delete: Bool) -> Survey {
  claim if not may_delete { remove_extras never called }
  claim before io.Folder.remove(_, name, _) {
    name == part_file or any measure_fit returned fit { fit is not :short(_) }
  }

  watchdog.begin("removing {part_file}")
  places.check_own_name(top, part_file, listing)
  top.remove(part_file, durable: false)  // A run that was cut off may have left it.

  survey = take_survey(top, listing)
  if not may_delete and survey.extras.first() is some(first) {
    fail Refusal.has_extras(survey.extras.size, first)
  }

  fit = measure_fit(top, listing, survey)
  if fit is :short(bytes) { fail Refusal.no_room(bytes) }
  if may_delete { remove_extras(top, survey) }
  if fit is :tight { remove_outdated(top, listing, survey) }

  for folder in survey.missing_folders {
    watchdog.begin("making {folder}")
    top.make_folders(folder, durable: false)
  }

  survey
}

fn measure_fit(top: io.Folder, listing: Listing, survey: Survey) -> survey.Fit {
  watchdog.begin("measuring the free space")
  match Disk.free_space(top.handle) {
    :ok(free) => survey.fit(listing, free, file_details.metadata_of(top).block_size)
    :failed(:unsupported) => :ample  // Only writing will tell.
    :failed(reason) => fail top.error("", reason)
  }
}

fn remove_extras(top: io.Folder, survey: Survey) {
  claim before io.Folder.remove(_, path, _) { survey.extras.has(path) }

  for path in reverse survey.extras {
    watchdog.begin("removing {path}")
    top.remove(path, durable: false)
    Tally.count_removed()
  }
}

fn remove_outdated(top: io.Folder, listing: Listing, survey: Survey) {
  for position, file in listing.files {
    if survey.held[position] is not :other_size(_) { continue }
    watchdog.begin("removing {file.path}")
    top.remove(file.path, durable: false)
  }
}

// Follows the stream to its end, and writes each file that the drive doesn't already have.
pub fn update(top: io.Folder, feed: Feed, survey: Survey, take stream: Stream) {
  claim before io.Folder.rename(folder, _, to, _, _) {
    folder.name == top.name and feed.listing.has_file(to)
  }

  for position, file in feed.listing.files {
    update_file(top, feed, file, survey.held[position], edit stream) catch e {
      watchdog.begin("removing {part_file}")
      top.remove(part_file, durable: false) catch _ {}  // The first failure is the one to report.
      fail e
    }
  }
}

fn update_file(top: io.Folder, feed: Feed, file: File, held: Held, edit stream: Stream) {
  // Even after a power cut, a map's name never leads to part of a file.
  claim before Part.install(part, _) { part.path == file.path and part.size == file.size }
  claim before io.File.write_at(written, _, _) {
    written.name == top.name_of(part_file) and io.Folder.rename never called
  }

  claim before io.Folder.rename(_, _, _, _, _) {
    io.File.write_at never failed
      and io.File.sync never failed
      and after io.File.write_at returned _ { io.File.sync returned _ }
  }

  watchdog.begin("opening {file.path}")
  if held is not :same_size {
    var part = Part.create(top, file.path)
    stream.read(feed, file.size, (_, bytes) => part.add(bytes))
    return part.install(top)
  }

  // The cache could hide damage that a new copy would mend. What stays in it is left to the
  // read-back.
  kept = top.open(file.path)
  _ = page_cache.try_to_evict(top, file.path, kept)

  // Nothing is written until the drive's copy first differs from the stream.
  var replacement: Part? = none
  stream.read(feed, file.size, (offset, bytes) => {
    if replacement is none {
      watchdog.begin("comparing {file.path}")
      if kept.read_exact(offset, bytes.size) is some(had) and had == bytes { return }
      replacement = Part.create_from(top, file.path, kept, offset, feed.chunk_bytes)
    }

    if edit replacement is some(part) { part.add(bytes) }
  })

  if replacement.take() is some(part) { part.install(top) } else { Tally.count_kept() }
}

// A file that's being written under the part file's name, until it's whole.
type Part { path: Text, file: io.File, size: Size = 0, synced: Size = 0 }
  claim @synced <= @size <= @synced + 8 * 1024 * 1024

fn Part.create(top: io.Folder, path: Str) -> Part {
  watchdog.begin("creating {path}")
  Part { path, file: top.create_new(part_file, replacing: none) }
}

// Starts it with the first `size` bytes of the drive's old copy, which the stream has gone past.
fn Part.create_from(
  top: io.Folder,
  path: Str,
  kept: io.File,
  size: Size,
  step: ChunkBytes,
) -> Part {
  claim if succeeds { result.path == path and result.size == size }

  var part = Part.create(top, path)
  while part.size < size {
    watchdog.begin("reading {path}")
    part.add(kept.read_exact(part.size, min(step, size - part.size)) else fail kept.error(:changed))
  }

  part
}

fn Part.add(edit self, bytes: [u8]) {
  require bytes.size <= max_unsynced_bytes

  // Each write begins where the last one ended, so `size` bytes have been written, with no gaps.
  claim before io.File.write_at(file, at, data) {
    file.name == old @file.name and at == old @size and data == bytes
  }

  claim if succeeds {
    io.File.write_at returned _ and @size == old @size + bytes.size
  }

  // No write takes the unsynced bytes past 8 MiB, and only a sync brings them down.
  claim before io.File.write_at(_, at, data) {
    at + data.size - old @synced <= 8 * 1024 * 1024 or is_synced(old @file)
  }

  claim @synced == old @synced or (@synced == old @size and is_synced(old @file))

  if @size + bytes.size - @synced > max_unsynced_bytes { @sync() }
  watchdog.begin("writing {@path}")
  @file.write_at(@size, bytes)
  @size += bytes.size
}

spec fn is_synced(file: io.File) -> Bool {
  any io.File.sync(synced) returned _ { synced.name == file.name }
}

fn Part.sync(edit self) {
  watchdog.begin("syncing {@path}")
  @file.sync()
  @synced = @size
}

fn Part.install(take self, top: io.Folder) {
  claim before io.Folder.rename(_, from, to, _, _) {
    from == part_file and to == old @path and is_synced(old @file)
  }

  @sync()
  Part { path, file, size, .. } = take self
  file.close()
  watchdog.begin("renaming {path}")
  top.rename(part_file, path, durable: false)
  Tally.count_copied(size)
}
