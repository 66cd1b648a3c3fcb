// The two files that the program keeps at the top of a drive. A load starts by removing both, in
// `clearing.remove_own_files`, and a dry run finds them here instead. Nothing here changes a file.
import file_details
import io
import system
import unix
import ./listing { Listing, SharedFile, id_of, space_of }
import ./pattern { NameNeeded, Pattern, covers }
import ./watchdog

// It names the edition that a ready drive holds.
pub const ready_mark = ".fanout-ready"

// Each map, and then the mark, is written under this name. A run that's cut off may leave it.
pub const part_file = ".fanout-part"

// A subfolder has an inner mark if it was once loaded as a drive of its own.
pub fn is_inner_mark(path: Str, kind: system.FileKind) -> Bool {
  kind is :file and path.ends_with("/{ready_mark}")
}

// Fails if one of the two mustn't be removed.
pub fn check_removable(top: io.Folder, name: Str, listing: Listing, patterns: [Pattern]) {
  check_unshared(top, name, listing)
  check_unprotected(top, name, listing, patterns)
}

// Fails if it's a hard link to a file of the source. The survey passes over these names, but
// removing one would change that file.
pub fn check_unshared(top: io.Folder, name: Str, listing: Listing) {
  claim if succeeds {
    any file_details.metadata_in(folder, asked) returned answer {
      folder.name == top.name
        and asked == name
        and not (answer is some(found) and listing.shares(found))
    }
  }

  if file_details.metadata_in(top, name) is some(found) and listing.shares(found) {
    fail SharedFile { path: name }
  }
}

// Fails if the drive takes a protected file for this one, which would be removed in its place.
fn check_unprotected(top: io.Folder, name: Str, listing: Listing, patterns: [Pattern]) {
  if not covers(patterns, name) { return }
  path = other_spelling(top, name) else return
  if listing.find(path) is none { fail NameNeeded { path } }
}

// Returns the name in other letters that the drive takes for one of the program's own, if any.
fn other_spelling(top: io.Folder, own_name: Str) -> Text? {
  if not top.exists(own_name) { return none }
  names = top.list_names()
  if names.has(own_name) { none } else { names.first_where(name => name.lower_ascii() == own_name) }
}

// An old mark or a leftover part file, as the drive spells it.
pub type Leftover { pub readonly path: Text, found: unix.Metadata, space: Size }

// Returns those that a load would remove. Fails if it would refuse to, or couldn't.
pub fn find_leftovers(top: io.Folder, listing: Listing, patterns: [Pattern]) -> List<Leftover> {
  [ready_mark, part_file].filter_map(name => find_leftover(top, name, listing, patterns))
}

fn find_leftover(top: io.Folder, name: Str, listing: Listing, patterns: [Pattern]) -> Leftover? {
  watchdog.begin("looking at {name}")
  check_removable(top, name, listing, patterns)
  found = try file_details.metadata_in(top, name)
  if found.kind is :folder and not top.list_names(name).is_empty() {
    fail top.error(name, :not_empty)
  }

  path = other_spelling(top, name) else name
  Leftover { path, found, space: space_of(top, name, found) }
}

// A file's space only comes back with the last of its names.
pub fn space_freed(leftovers: [Leftover]) -> Int {
  var total = 0
  for position, own in leftovers {
    removed = leftovers[..=position].count(other => id_of(other.found) == id_of(own.found))
    if own.found.kind is :folder or own.found.links == removed { total += own.space }
  }

  total
}
