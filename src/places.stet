// Keeps two drives, or a drive and the source, from being the same folder or one inside the other.
// It also keeps the report out of them.
//
// The roster chooses between drives that overlap, but can't wait for one that has hung. So each
// drive also reserves its place here before it's changed.
import file_details
import io
import unix
import ./listing { Listing, SharedFile, id_of }

pub locked port Places = Reserved { reserve, so_far }

data Place { real_path: Text, name: Text }

pub type Reserved { places: List<Place> }
  claim every i in 0..@places.size {
    every j in 0..i { not overlap(@places[j].real_path, @places[i].real_path) }
  }

pub data Overlap { other: Text }

pub Overlap is Shown {
  fn text(self) -> Text { "it overlaps {@other}" }
}

pub fn new(source_real_path: Str) -> Reserved {
  Reserved { places: [Place { real_path: source_real_path, name: "the source" }] }
}

// Returns the name of what's in the way, if the place can't be reserved.
fn Reserved.reserve(edit self, real_path: Str, name: Str) -> Text? {
  claim @places
    == if result is none { old @places + [Place { real_path, name }] } else { old @places }

  if @places.first_where(place => overlap(place.real_path, real_path)) is some(other) {
    return other.name
  }

  @places.push(Place { real_path, name })
  none
}

fn Reserved.so_far(self) -> Reserved { self }

// Returns the name of the place that a folder is in, or is.
pub fn Reserved.find_around(self, real_path: Str) -> Text? {
  @places.first_where(place => is_within(real_path, place.real_path))?.name
}

pub fn overlap(first: Str, second: Str) -> Bool {
  is_within(first, second) or is_within(second, first)
}

pub fn is_within(path: Str, folder: Str) -> Bool {
  "{path}/".starts_with("{folder.trim_suffix("/")}/")
}

test overlap {
  "/media/a", "/media/a"      => true
  "/media/a", "/media/a/maps" => true
  "/media/a/maps", "/media"   => true
  "/", "/media"               => true
  "/media/a", "/media/ab"     => false
}

// Fails if a folder on a drive is one of the source's. Real paths don't show that if the folder is
// mounted in two places.
pub fn keep_out_of_source(folder: unix.Metadata, listing: Listing) {
  if listing.folder_ids.has(id_of(folder)) { fail Overlap { other: "the source" } }
}

// Fails if one of the program's own names is a hard link to a file of the source. The survey passes
// over those names, but removing one would change that file.
pub fn check_own_name(top: io.Folder, name: Str, listing: Listing) {
  claim if succeeds {
    any file_details.metadata_in(folder, asked) returned answer {
      folder.name == top.name
        and asked == name
        and not (answer is some(found) and listing.shares(found))
    }
  }

  if file_details.metadata_in(top, name) is some(found) and listing.shares(found) {
    fail SharedFile { path: name }
  }
}
