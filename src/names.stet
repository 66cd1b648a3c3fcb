// Keeps a load off the names of protected things. A drive may take several spellings for one name,
// each kind of drive by its own rules, so the drive itself is asked.
import file_details
import io
import unicode
import unix
import ./listing { FileId, Listing, id_of }
import ./pattern { NameNeeded }
import ./survey { Survey }
import ./watchdog

// Fails if something protected has a name that the source needs.
pub fn check_source_names(top: io.Folder, listing: Listing, survey: Survey) {
  claim if succeeds {
    every path in survey.protected { not listing.has_file(path) and not listing.folders.has(path) }
  }

  if survey.protected.is_empty() { return }
  for path in survey.protected {
    if listing.find(path) is not none or listing.folders.has(path) { fail NameNeeded { path } }
  }

  // Whatever answers to a name that the walk didn't find is there under another spelling.
  spellings = Spellings.new(survey)
  for path in survey.missing(listing) {
    if survey.lacked.has(path) { continue }
    found = look_up(top, path) else continue
    if spellings.find_protected(path, id_of(found)) is some(listed) {
      fail NameNeeded { path: listed }
    }
  }
}

fn look_up(top: io.Folder, path: Str) -> unix.Metadata? {
  watchdog.begin("looking at {path}")
  file_details.metadata_in(top, path) catch io.Error { reason: :link | :not_folder, .. } { none }
}

data Lacked { path: Text, id: FileId, is_protected: Bool }

// What the source lacks on a drive, by names that only differ in case or in how accents are
// encoded.
type Spellings { alike: Map<Text, List<Lacked>>, protected_ids: Map<FileId, Text> }

fn Spellings.new(survey: Survey) -> Spellings {
  protected = Set.of(survey.protected)
  var alike = Map<Text, List<Lacked>>()
  for path, found in survey.lacked {
    lacked = Lacked { path, id: found.id, is_protected: protected.has(path) }
    alike.get_or_insert(unicode.name_key(path), []).push(lacked)
  }

  Spellings { alike, protected_ids: survey.protected_ids }
}

// Returns the protected thing that `path` led to, if it was one. The id alone won't do, since hard
// links share it, and some drives give each spelling its own. Nor will the name, since FAT also has
// short ones, such as POLE17~1.JPG.
fn Spellings.find_protected(self, path: Str, id: FileId) -> Text? {
  alike = @alike.get(unicode.name_key(path)) else []
  if alike.first_where(lacked => lacked.id == id) is some(same) {
    return if same.is_protected { same.path } else { none }
  }

  @protected_ids.get(id) else alike.first_where(lacked => lacked.is_protected)?.path
}
