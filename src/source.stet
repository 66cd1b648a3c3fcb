// Reads the source. Everything here has to run under a watchdog.
import io
import system
import unix
import ./listing { Listing, Stamp, TooLarge }
import ./tree
import ./watchdog

pub type Unusable = not_plain(path: Text) | no_files | too_large

pub Unusable is Shown {
  fn text(self) -> Text {
    match self {
      :not_plain(path) => "{path} is a link or a special file, which can't be copied"
      :no_files => "it has no files"
      :too_large => "its files add up to more than 64 PiB"
    }
  }
}

pub fn open(path: Path) -> io.Folder {
  watchdog.begin("opening {path}")
  io.Folder.open_to_read(path)
}

pub fn list(top: io.Folder) -> Listing {
  var found = Listing.new()
  tree.walk(top, (path, metadata) => match metadata.kind {
    :folder => found.add_folder(path)
    :file => {
      _ = top.open(path)  // An unreadable file is best found before any drive is changed.
      found.add_file(path, metadata.size, stamp_of(metadata)) catch TooLarge(_) {
        fail Unusable.too_large
      }
    }
    else => fail Unusable.not_plain(path)
  })

  // This is most likely a share that isn't mounted, and copying it would wipe every drive.
  if found.files.is_empty() { fail Unusable.no_files }
  found
}

fn stamp_of(metadata: unix.Metadata) -> Stamp {
  Stamp { modified: metadata.modified, changed: metadata.changed }
}
