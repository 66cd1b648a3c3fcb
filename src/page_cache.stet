// A file that was just written reads back from the kernel's cache, whatever is on the drive. Stet
// has no call to drop it from there, so page_cache.c makes that one.
import backoff
import file_details
import glue
import io
import system
import tasks

pub port PageCache {
  // Drops the synced pages of the file at `path` below `top`. It fails unless that file has this
  // device and inode, as it won't if the drive has been unmounted or swapped. It returns how many
  // pages the kernel says that it has kept, such as those that another program has mapped.
  evict(top: [u8], path: [u8], device: Int, inode: Int) readonly within forever
    -> ok(kept_pages: Int) | failed(glue.LibraryError)
}

pub data StillCached { path: Text, reason: Text }

pub StillCached is Shown {
  fn text(self) -> Text { "{@path} can't be read from the drive itself: {@reason}" }
}

pub spec fn is_evicted(top: io.Folder, path: Str) -> Bool {
  any PageCache.evict(top_bytes, path_bytes, _, _) returned :ok(0) {
    top_bytes == system.raw_name_bytes(top.name) and path_bytes == system.raw_name_bytes(path)
  }
}

// Opens a synced file so that reading it reads the drive.
pub fn open_uncached(top: io.Folder, path: Str) -> io.File {
  claim if succeeds { result.name == top.name_of(path) and is_evicted(top, path) }

  file = top.open(path)

  // The file system, or another reader, may hold a page for a moment.
  var retries = backoff.Backoff.new(max_attempts: 7, first_delay: 50ms)
  while not try_to_evict(top, path, file) {
    if not retries.wait() {
      fail StillCached { path, reason: "it stays in the cache, as if another program has it open" }
    }
  }

  file
}

// Returns false if the kernel has kept some of the file, as it does with what hasn't been synced.
pub fn try_to_evict(top: io.Folder, path: Str, file: io.File) -> Bool {
  claim if succeeds and result { is_evicted(top, path) }

  opened = file_details.metadata_of(file)
  (top_bytes, path_bytes) = (system.raw_name_bytes(top.name), system.raw_name_bytes(path))

  // The runtime panics if it can't get what a call into C needs. That mustn't end the whole run.
  answer = tasks.isolated(
    () => PageCache.evict(top_bytes, path_bytes, opened.device, opened.inode)
  ) catch stop {
    reason = if stop.reason is :panic {
      "the program ran short of open files, threads or file size"
    } else {
      "no answer"
    }

    fail StillCached { path, reason }
  }

  match answer {
    :ok(kept_pages) => kept_pages == 0
    :failed(e) => fail StillCached { path, reason: e.message }
    :timed_out | :canceled | :malformed => fail StillCached { path, reason: "no answer" }
  }
}
