// Copies the maps that differ to a drive that has been cleared. Everything here runs under a
// watchdog.
import file_details
import io
import ./admission
import ./budget { ChunkBytes }
import ./clearing
import ./feed { Feed, Stream }
import ./listing { File, Listing }
import ./old_copy
import ./own_files { part_file }
import ./part { Part }
import ./survey { Held, Survey }
import ./tally { Tally }
import ./watchdog

// Follows the stream to its end, and writes each file that the drive doesn't already have.
pub fn update(top: io.Folder, feed: Feed, survey: Survey, take stream: Stream) {
  claim before io.Folder.rename(folder, from, to, _, _) {
    folder.name == top.name and moves_map(feed.listing, from, to)
  }

  watchdog.begin("measuring the free space")
  block_size = file_details.metadata_of(top).block_size
  var free: i128 = 0  // At least this much is left, so a roomy drive is seldom asked.
  var has_made_room = false
  for position, file in feed.listing.files {
    // The file system's own records take some room too.
    needed = i128(block_size) * 2 + file.size + file.size / 128
    if free < needed { free = admission.free_space(top) else needed }

    // The survey may have counted on an old map that freed nothing, as it had another name.
    if free < needed and not has_made_room {
      clearing.remove_outdated(top, feed.listing, survey, from: position)
      (free, has_made_room) = (admission.free_space(top) else needed, true)
    }

    slot = Slot {
      held: survey.held[position],
      is_linked: survey.linked.has(file.path),
      is_tight: free < needed,
      drive_has_protected: not survey.protected.is_empty(),
    }

    free -= needed
    update_file(top, feed, file, slot, edit stream) catch e {
      watchdog.begin("removing {part_file}")
      top.remove(part_file, durable: false) catch _ {}  // The first failure is the one to report.
      fail e
    }
  }
}

pub spec fn moves_map(listing: Listing, from: Str, to: Str) -> Bool {
  (from == part_file and listing.has_file(to)) or (listing.has_file(from) and to == part_file)
}

// How things stand on the drive for one of the source's files.
data Slot {
  held: Held,
  is_linked: Bool,            // the old copy has another name
  is_tight: Bool,             // there's no room for a second copy
  drive_has_protected: Bool,  // something protected, anywhere on it
}

// Nothing is written until the drive's copy first differs from the stream.
type Stage = comparing(kept: io.File) | writing(Part)

fn update_file(top: io.Folder, feed: Feed, file: File, slot: Slot, edit stream: Stream) {
  // Even after a power cut, a map's name never leads to part of a file.
  claim before Part.install(part, _, _) { part.path == file.path and part.size == file.size }
  claim before io.File.write_at(written, _, _) { written.name == top.name_of(part_file) }
  claim before io.File.write_at(_, _, _) { Part.install never called }
  claim never uses io.Folder.rename except [Part.install, Part.reuse]
  claim before io.Folder.rename(_, _, to, _, _) {
    to == part_file
      or (io.File.write_at never failed
        and io.File.sync never failed
        and after io.File.write_at returned _ { io.File.sync returned _ })
  }

  // With room for both, the old map stays until its replacement is whole.
  claim if not slot.is_tight { io.Folder.remove never called }
  claim before io.Folder.rename(_, from, _, _, _) { slot.is_tight or from == part_file }

  watchdog.begin("opening {file.path}")

  // The extras have gone, so this may be a protected file whose spelling wasn't recognized.
  if slot.drive_has_protected and slot.held is :nothing and top.exists(file.path) {
    fail top.error(file.path, :exists)
  }

  if slot.held is not :same_size {
    var part = Part.create(top, file.path)
    stream.read(feed, file.size, (_, bytes) => part.add(bytes))
    return part.install(top, durable: slot.is_linked)
  }

  var stage = Stage.comparing(old_copy.open(top, file))
  stream.read(feed, file.size, (offset, bytes) => {
    if stage is :comparing(kept) {
      stage = :writing(
        compare(top, file, kept, offset, bytes, slot.is_tight, feed.chunk_bytes) else return
      )
    }

    if edit stage is :writing(part) { part.add(bytes) }
  })

  if take stage is :writing(part) {
    part.install(top, durable: slot.is_linked)
  } else {
    Tally.count_kept()
  }
}

// Returns none if the old copy has these bytes at `offset`. Otherwise it starts the replacement.
fn compare(
  top: io.Folder,
  file: File,
  kept: io.File,
  offset: Size,
  bytes: [u8],
  is_tight: Bool,
  step: ChunkBytes,
) -> Part? {
  // An old map is only touched once it's known to differ.
  claim before io.Folder.rename(_, _, _, _, _) { differs(kept, offset, bytes) }
  claim if succeeds and result is some(started) {
    differs(kept, offset, bytes) and started.path == file.path and started.size == offset
  }

  if old_copy.has_bytes(file, kept, offset, bytes) { return none }
  if is_tight and Part.reuse(top, file, kept, offset) is some(part) { return part }
  Part.create_from(top, file.path, kept, offset, step)
}

spec fn differs(kept: io.File, offset: Size, bytes: [u8]) -> Bool {
  any io.File.read_exact(file, at, size) returned had {
    file.name == kept.name
      and at == offset
      and size == bytes.size
      and not (had is some(same) and same == bytes)
  }
}
