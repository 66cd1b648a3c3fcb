// Checks and saves the file of --report.
import file_details
import io
import ./watchdog { Pulse }

pub type Unfit = folder | special_file | no_folder

pub Unfit is Shown {
  fn text(self) -> Text {
    match self {
      :folder => "it names a folder"
      :special_file => "it names a special file"
      :no_folder => "its folder doesn't exist"
    }
  }
}

// Returns what makes this a wrong option, if anything. A place that can't be looked at now may work
// by the end, and is no reason to keep the maps from the crews.
pub fn find_mistake(path: Path, stall_timeout: Duration) -> Text? {
  _ = locate(path, stall_timeout) catch e {
    return match e {
      Unfit(unfit) => "{unfit}"
      else => none
    }
  }

  none
}

pub fn save(path: Path, text: Str, stall_timeout: Duration) {
  _ = locate(path, stall_timeout)  // A load takes long enough for things to have moved.
  with Pulse = watchdog.new(stall_timeout) {
    watchdog.run(() => {
      watchdog.begin("writing {path}")
      io.save(path, text)
    })
  }
}

// Returns the folder that a save would change, which is another if the path is a link.
fn locate(path: Path, stall_timeout: Duration) -> Path {
  with Pulse = watchdog.new(stall_timeout) {
    watchdog.run(() => {
      watchdog.begin("looking at {path}")
      if file_details.metadata(path, follow: true) is some(found) {
        if found.kind is :folder { fail Unfit.folder }
        if found.kind is not :file { fail Unfit.special_file }
      }

      target = if is_link(path) { follow(path) } else { path }
      if target.name() is none or target.display().ends_with("/") { fail Unfit.folder }

      folder: Path = target.parent() else "."
      if io.stat(folder)?.kind is not some(:folder) { fail Unfit.no_folder }
      folder
    })
  }
}

fn follow(link: Path) -> Path {
  target = file_details.resolve_link(link) catch e {
    // That's how the library refuses a link into a missing folder.
    if e.reason is :denied and io.stat(link) is none { fail Unfit.no_folder }
    fail e
  }

  if is_link(target) { fail Unfit.special_file }  // It's one in /dev, such as /dev/stdout.
  target
}

fn is_link(path: Path) -> Bool {
  file_details.metadata(path, follow: false)?.kind is some(:link)
}
