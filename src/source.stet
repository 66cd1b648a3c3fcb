// Reads the source. Everything here has to run under a watchdog.
import file_details
import io
import unix
import ./listing { File, Listing, Piece, Stamp, TooLarge, id_of, total_size }
import ./own_files
import ./tree
import ./watchdog

pub type Unusable = not_plain(path: Text) | no_files | too_large | changed

pub Unusable is Shown {
  fn text(self) -> Text {
    match self {
      :not_plain(path) => "{path} is a link or a special file, which can't be copied"
      :no_files => "it has no files"
      :too_large => "its files add up to more than 64 PiB"
      :changed => "files were added, removed or changed during the run"
    }
  }
}

pub fn open(path: Path) -> io.Folder {
  watchdog.begin("opening {path}")
  io.Folder.open_to_read(path)
}

pub fn list(top: io.Folder) -> Listing {
  // A mark is never part of the edition, so it's never copied.
  claim before Listing.add_file(_, path, _, _, _) { not own_files.is_inner_mark(path, :file) }

  watchdog.begin("looking at {top.name}")
  var found = Listing.new(id_of(file_details.metadata_of(top)))
  tree.walk(top, (path, metadata) => match metadata.kind {
    :folder => found.add_folder(path, id_of(metadata))
    :file if own_files.is_inner_mark(path, metadata.kind) => {}
    :file => {
      _ = top.open(path)  // An unreadable file is best found before any drive is changed.
      found.add_file(path, id_of(metadata), metadata.size, stamp_of(metadata)) catch TooLarge(_) {
        fail Unusable.too_large
      }
    }
    else => fail Unusable.not_plain(path)
  })

  // This is most likely a share that isn't mounted, and copying it would wipe every drive.
  if found.files.is_empty() { fail Unusable.no_files }
  found
}

// An edit through a memory mapping only moves a file's times if the page had been saved. So once
// this has saved them all, any further edit shows. It has to come after the listing, or an edit
// between the two would leave a page unsaved again.
pub fn settle(top: io.Folder, listing: Listing) {
  claim never uses files except [files.read, io.File.sync]
  claim if succeeds {
    every listed in listing.files {
      any sync(file) returned _ { file.name == top.name_of(listed.path) }
    }
  }

  for listed in listing.files {
    watchdog.begin("syncing {top.name_of(listed.path)}")
    sync(top.open(listed.path))
  }
}

// A file system that can't be written, such as a DVD's, may have no sync.
fn sync(file: io.File) {
  claim io.File.sync called
  claim before io.File.sync(synced) { synced.name == file.name }

  file.sync() catch io.Error { reason: :unsupported | :invalid | :read_only, .. } {}
}

// Reads part of the stream. It fails if a file is no longer the one that was listed.
pub fn read(top: io.Folder, listing: Listing, pieces: [Piece]) -> List<u8> {
  proved require every piece in pieces { piece.file < listing.files.size }
  claim never uses files except [files.read]

  // Each piece is read once, and the result is what those reads gave, in order.
  claim before io.File.read_exact(file, at, size) {
    pieces.get(io.File.read_exact.calls.size) is some(piece)
      and file.name == top.name_of(listing.files[piece.file].path)
      and at == piece.offset
      and size == piece.size
  }

  claim if succeeds {
    result.size == total_size(pieces) and every i in 0..pieces.size {
      was_read(top, listing, pieces[i], result[total_size(pieces[..i])..][..pieces[i].size])
    }
  }

  // A write during a read would go unseen if the file were checked first.
  claim if succeeds {
    after io.File.read_exact returned _ { check_as_listed returned _ }
  }

  var bytes = List<u8>()
  bytes.reserve(pieces.sum(piece => piece.size))
  for done, piece in pieces {
    invariant io.File.read_exact.calls.size == done and bytes.size == total_size(pieces[..done])

    listed = listing.files[piece.file]
    watchdog.begin("reading {top.name_of(listed.path)}")
    file = top.open(listed.path)
    bytes.extend(file.read_exact(piece.offset, piece.size) else fail file.error(:changed))
    check_as_listed(file, listed)
  }

  bytes
}

spec fn was_read(top: io.Folder, listing: Listing, piece: Piece, bytes: [u8]) -> Bool {
  any io.File.read_exact(file, at, _) returned some(got) {
    file.name == top.name_of(listing.files[piece.file].path) and at == piece.offset and got == bytes
  }
}

fn check_as_listed(file: io.File, listed: File) {
  now = file_details.metadata_of(file)
  if now.size != listed.size or stamp_of(now) != listed.stamp { fail file.error(:changed) }
}

// Without this, an update to the source during the run could pass off a mix of two editions as one.
pub fn check_unchanged(top: io.Folder, listing: Listing) {
  claim if succeeds {
    any list(folder) returned now {
      folder.name == top.name and now.files == listing.files and now.folders == listing.folders
    }
  }

  // The folders' ids aren't compared, since FAT makes up new ones when they leave the cache.
  now = list(top)
  if now.files != listing.files or now.folders != listing.folders { fail Unusable.changed }
}

fn stamp_of(metadata: unix.Metadata) -> Stamp {
  Stamp { modified: metadata.modified, changed: metadata.changed }
}
