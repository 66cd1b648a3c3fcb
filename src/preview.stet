// Works out what a load would do to one drive, and only reads. Everything here runs under a
// watchdog.
import io
import ./admission
import ./feed { Feed, Stream, wait_for_edition }
import ./listing { File }
import ./old_copy
import ./own_files
import ./pattern { Pattern }
import ./survey { Held }
import ./tally { Tally }
import ./watchdog

// What the source lacks on a drive that would load.
pub data Plan { removed: List<Text>, protected: List<Text> }

// Fails as the load would, unless that's because of a write.
pub fn plan(
  top: io.Folder,
  feed: Feed,
  patterns: [Pattern],
  may_delete: Bool,
  take stream: Stream,
) -> Plan {
  // A load removes these before its survey.
  leftovers = own_files.find_leftovers(top, feed.listing, patterns)
  var survey = admission.take_survey(top, feed.listing, patterns)
  for leftover in leftovers { survey.forget(leftover.path) }

  _ = admission.admit(top, feed.listing, survey, may_delete, own_files.space_freed(leftovers))
  for _ in survey.extras { Tally.count_removed() }

  for position, file in feed.listing.files {
    if is_kept(top, feed, file, survey.held[position], edit stream) {
      Tally.count_kept()
    } else {
      Tally.count_copied(file.size)
    }
  }

  _ = wait_for_edition()
  Tally.count_protected(survey.protected.size)
  Plan { removed: survey.extras, protected: survey.protected }
}

// Follows the stream past one file, and returns whether the drive already has it.
fn is_kept(top: io.Folder, feed: Feed, file: File, held: Held, edit stream: Stream) -> Bool {
  watchdog.begin("opening {file.path}")
  if held is not :same_size {
    stream.read(feed, file.size, (_, _) => {})
    return false
  }

  opened = old_copy.open(top, file)
  var is_same = true
  stream.read(feed, file.size, (offset, bytes) => {
    is_same = is_same and old_copy.has_bytes(file, opened, offset, bytes)
  })

  is_same
}
