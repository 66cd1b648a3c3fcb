// Writes one map under the part file's name, and gives it its own once it's whole.
import file_details
import io
import ./budget { ChunkBytes }
import ./listing { File }
import ./own_files { part_file }
import ./tally { Tally }
import ./watchdog

// The kernel lets writes to a slow drive pile up in memory, and then slows every writer down.
// Syncing this often prevents that, and keeps each sync short enough to be told from a stall.
const max_unsynced_bytes = 8 << 20

pub type Part {
  pub readonly path: Text,
  file: io.File,
  pub readonly size: Size = 0,
  synced: Size = 0,
}
  claim @synced <= @size <= @synced + 8 * 1024 * 1024

pub fn Part.create(top: io.Folder, path: Str) -> Part {
  watchdog.begin("creating {path}")
  Part { path, file: top.create_new(part_file, replacing: none) }
}

// Starts it with the first `size` bytes of the drive's old copy, which the stream has gone past.
pub fn Part.create_from(
  top: io.Folder,
  path: Str,
  kept: io.File,
  size: Size,
  step: ChunkBytes,
) -> Part {
  claim if succeeds { result.path == path and result.size == size }

  var part = Part.create(top, path)
  while part.size < size {
    watchdog.begin("reading {path}")
    part.add(kept.read_exact(part.size, min(step, size - part.size)) else fail kept.error(:changed))
  }

  part
}

// Like `create_from`, but in the old copy's own space. Those first bytes can't be had again without
// a second read of the source, so the old copy becomes the part, and the rest is written over it.
// Returns none if it has to be copied after all.
pub fn Part.reuse(top: io.Folder, file: File, kept: io.File, size: Size) -> Part? {
  claim if succeeds and result is some(part) { part.path == file.path and part.size == size }

  claim before io.Folder.rename(_, _, to, _, _) { to == part_file }

  // It's only written over if it had just the one name, and has lost that for good.
  claim before io.Folder.open_to_write(_, _, _, _, _) {
    any file_details.metadata_of<io.File>(asked) returned found {
      asked.name == kept.name and found.links == 1
    }
      and any io.Folder.rename(_, from, to, durable, _) returned _ {
        from == file.path and to == part_file and durable
      }
  }

  // Another name has to keep its contents, and would keep the space too.
  found = file_details.metadata_of(kept)
  if found.links != 1 or found.size != file.size { return none }

  watchdog.begin("reusing {file.path}")
  top.rename(file.path, part_file)
  opened = open_part(top, found.mode) catch io.Error { reason: :denied, .. } {
    // It's another user's. Its space comes back when it's closed.
    top.remove(part_file, durable: false)
    return none
  }

  Part { path: file.path, file: opened, size, synced: size }
}

fn open_part(top: io.Folder, mode: Int) -> io.File {
  top.open_to_write(part_file, create: false) catch io.Error { reason: :denied, .. } {
    file_details.set_metadata(top, part_file, mode: (mode & 0o777) | 0o200)
    top.open_to_write(part_file, create: false)
  }
}

pub fn Part.add(edit self, bytes: [u8]) {
  require bytes.size <= max_unsynced_bytes

  // Each write begins where the last one ended, so `size` bytes have been written, with no gaps.
  claim before io.File.write_at(file, at, data) {
    file.name == old @file.name and at == old @size and data == bytes
  }

  claim if succeeds {
    io.File.write_at returned _ and @size == old @size + bytes.size
  }

  // No write takes the unsynced bytes past 8 MiB, and only a sync brings them down.
  claim before io.File.write_at(_, at, data) {
    at + data.size - old @synced <= 8 * 1024 * 1024 or is_synced(old @file)
  }

  claim @synced == old @synced or (@synced == old @size and is_synced(old @file))

  if @size + bytes.size - @synced > max_unsynced_bytes { @sync() }
  watchdog.begin("writing {@path}")
  @file.write_at(@size, bytes)
  @size += bytes.size
}

spec fn is_synced(file: io.File) -> Bool {
  any io.File.sync(synced) returned _ { synced.name == file.name }
}

fn Part.sync(edit self) {
  watchdog.begin("syncing {@path}")
  @file.sync()
  @synced = @size
}

pub fn Part.install(take self, top: io.Folder, durable: Bool) {
  claim before io.Folder.rename(_, from, to, _, _) {
    from == part_file and to == old @path and is_synced(old @file)
  }

  @sync()
  Part { path, file, size, .. } = take self
  file.close()
  watchdog.begin("renaming {path}")
  top.rename(part_file, path, durable: durable)
  Tally.count_copied(size)
}
