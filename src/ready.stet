// Decides whether a drive is ready, from what can be read off it and not from what was written.
import cores
import io
import sha256
import ./admission
import ./budget { ChunkBytes }
import ./edition { Edition }
import ./hasher { Digest, Hasher }
import ./listing { File, Listing }
import ./own_files { part_file, ready_mark }
import ./page_cache
import ./pattern { Pattern }
import ./tally { Tally }
import ./watchdog { Stopped }

// Only `certify` can make one.
pub type Certificate { pub readonly drive: Text, pub readonly edition_id: Text }

pub data Mismatch { path: Text }

pub Mismatch is Shown {
  fn text(self) -> Text { "{@path} didn't match when it was read back" }
}

pub fn certify(
  top: io.Folder,
  listing: Listing,
  patterns: [Pattern],
  edition: Edition,
  step: ChunkBytes,
) -> Certificate {
  claim never uses files except [files.read, page_cache.PageCache, io.Folder.sync, write_mark]
  claim before write_mark(marked, id) {
    marked.name == top.name and id == edition.id and read_back returned _
  }

  claim before read_back(checked, wanted, allowed, digests, _) {
    checked.name == top.name
      and identical(wanted, listing)
      and allowed == patterns
      and digests == edition.digests
  }

  // The kernel won't drop what hasn't been synced, so it would be read back from the cache.
  claim before read_back(_, _, _, _, _) { is_all_synced(top, listing) }

  claim if succeeds {
    write_mark returned _ and result.drive == top.name and result.edition_id == edition.id
  }

  // Every write comes before every read, which catches a drive that overwrites one file with
  // another.
  sync_all(top, listing)
  read_back(top, listing, patterns, edition.digests, step)
  write_mark(top, edition.id)
  Certificate { drive: top.name, edition_id: edition.id }
}

spec fn is_synced(top: io.Folder, path: Str) -> Bool {
  any io.Folder.sync(folder, synced) returned _ { folder.name == top.name and synced == path }
}

spec fn is_all_synced(top: io.Folder, listing: Listing) -> Bool {
  (every file in listing.files { is_synced(top, file.path) })
    and (every folder in listing.folders { is_synced(top, folder) })
    and is_synced(top, "")
}

// Files that were kept are synced too, since whoever put them there may not have.
fn sync_all(top: io.Folder, listing: Listing) {
  claim if succeeds { is_all_synced(top, listing) }

  for file in listing.files { sync(top, file.path) }
  for folder in listing.folders { sync(top, folder) }
  sync(top, "")
}

fn sync(top: io.Folder, path: Str) {
  watchdog.begin("syncing {top.name_of(path)}")
  top.sync(path)
}

fn read_back(
  top: io.Folder,
  listing: Listing,
  patterns: [Pattern],
  digests: [Digest],
  step: ChunkBytes,
) {
  claim if succeeds {
    every i in 0..listing.files.size {
      any digest_of(folder, file, _) returned digest {
        folder.name == top.name and file == listing.files[i] and digest == digests[i]
      }
    }
  }

  claim if succeeds {
    any admission.take_survey(folder, wanted, allowed) returned found {
      folder.name == top.name
        and identical(wanted, listing)
        and allowed == patterns
        and found.is_exact()
    }
  }

  for position, file in listing.files {
    if digest_of(top, file, step) != digests[position] { fail Mismatch { path: file.path } }
  }

  survey = admission.take_survey(top, listing, patterns)
  if survey.first_difference(listing) is some(path) { fail Mismatch { path } }
  Tally.count_protected(survey.protected.size)
}

fn digest_of(top: io.Folder, listed: File, step: ChunkBytes) -> Digest {
  claim never uses files except [files.read, page_cache.PageCache]
  claim never uses files except [page_cache.open_uncached, io.File.read_exact]

  // Nothing is read until its cache has been dropped.
  claim before io.File.read_exact(file, _, _) {
    file.name == top.name_of(listed.path) and page_cache.is_evicted(top, listed.path)
  }

  // Every byte is hashed, once and in order. The survey checks that the file has no more.
  claim every contents: List<u8> {
    if succeeds and io.holds(top.name_of(listed.path), contents) {
      listed.size <= contents.size and result == sha256.sha256_of(contents[..listed.size])
    }
  }

  watchdog.begin("reading back {listed.path}")
  file = page_cache.open_uncached(top, listed.path)
  var hash = Hasher.new(), at = 0
  while at < listed.size {
    invariant at == hash.input.size and at <= listed.size
    invariant every contents: List<u8> {
      if io.holds(file.name, contents) { at <= contents.size and hash.input == contents[..at] }
    }

    watchdog.begin("reading back {listed.path}")
    bytes = file.read_exact(at, min(step, listed.size - at))
      else fail Mismatch { path: listed.path }

    // One core can't hash for dozens of drives.
    hash = watchdog.paused(() => cores.compute(() => extended(hash, bytes)))
      else fail Stopped.interrupted
    at += bytes.size
  }

  watchdog.begin("closing {listed.path}")
  hash.digest()
}

fn extended(take hash: Hasher, bytes: [u8]) -> Hasher {
  hash.add(bytes)
  hash
}

// This goes by way of the part file, which is the one leftover that the next run knows to remove.
fn write_mark(top: io.Folder, edition_id: Str) {
  claim before io.File.write_at(_, at, text) { at == 0 and text == "edition {edition_id}\n".bytes }
  claim if succeeds {
    io.File.write_at returned _ and io.Folder.rename(to: ready_mark, durable: true) returned _
  }

  watchdog.begin("writing {ready_mark}")

  // The old mark has gone, so this is a map whose name the drive can't tell from the mark's.
  if top.exists(ready_mark) { fail top.error(ready_mark, :exists) }

  file = top.create_new(part_file, replacing: none)
  file.write_at(0, "edition {edition_id}\n")
  file.sync()
  file.close()
  top.rename(part_file, ready_mark)
}
