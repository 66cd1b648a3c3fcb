// Works out what a load would do to one drive, and only reads. Everything here runs under a
// watchdog.
import file_details
import io
import unix
import ./drive
import ./feed { Feed, Stream, wait_for_edition }
import ./listing { File, Listing, id_of }
import ./names
import ./pattern { Pattern }
import ./survey { Held }
import ./tally { Tally }
import ./tree { part_file, ready_mark }
import ./watchdog

// What the source lacks on a drive that would load.
pub data Plan { removed: List<Text>, protected: List<Text> }

// Fails as the load would, unless that's because of a write.
pub fn plan(
  top: io.Folder,
  feed: Feed,
  patterns: [Pattern],
  may_delete: Bool,
  take stream: Stream,
) -> Plan {
  // A load removes these before its survey.
  own_files =
    [ready_mark, part_file].filter_map(name => find_own(top, name, feed.listing, patterns))
  var survey = drive.take_survey(top, feed.listing, patterns)
  for own in own_files { survey.forget(own.path) }

  _ = drive.admit(top, feed.listing, survey, may_delete, space_freed(own_files))
  for _ in survey.extras { Tally.count_removed() }

  for position, file in feed.listing.files {
    if is_kept(top, feed, file, survey.held[position], edit stream) {
      Tally.count_kept()
    } else {
      Tally.count_copied(file.size)
    }
  }

  _ = wait_for_edition()
  Tally.count_protected(survey.protected.size)
  Plan { removed: survey.extras, protected: survey.protected }
}

// An old mark or a leftover part file, as the drive spells it.
data OwnFile { path: Text, found: unix.Metadata, space: Size }

// Fails if a load would refuse to remove it, or couldn't.
fn find_own(top: io.Folder, name: Str, listing: Listing, patterns: [Pattern]) -> OwnFile? {
  watchdog.begin("looking at {name}")
  drive.check_own_name(top, name, listing, patterns)
  found = try file_details.metadata_in(top, name)
  if found.kind is :folder and not top.list_names(name).is_empty() {
    fail top.error(name, :not_empty)
  }

  path = names.other_spelling(top, name) else name
  OwnFile { path, found, space: drive.space_of(top, name, found) }
}

// A file's space only comes back with the last of its names.
fn space_freed(own_files: [OwnFile]) -> Int {
  var total = 0
  for position, own in own_files {
    removed = own_files[..=position].count(other => id_of(other.found) == id_of(own.found))
    if own.found.kind is :folder or own.found.links == removed { total += own.space }
  }

  total
}

// Follows the stream past one file, and returns whether the drive already has it.
fn is_kept(top: io.Folder, feed: Feed, file: File, held: Held, edit stream: Stream) -> Bool {
  watchdog.begin("opening {file.path}")
  if held is not :same_size {
    stream.read(feed, file.size, (_, _) => {})
    return false
  }

  opened = drive.open_to_compare(top, file)
  var is_same = true
  stream.read(feed, file.size, (offset, bytes) => {
    is_same = is_same and drive.has_bytes(file, opened, offset, bytes)
  })

  is_same
}
