// Where a drive or the source is, and whether one folder is inside another.
import unix
import ./listing { Listing, id_of }

pub type Site =
  | awaited  // the lookup hasn't answered
  | at(real_path: Text)
  | nowhere  // the name leads to no folder
  | unknown  // the lookup failed

// A drive's `name` is its path as the user gave it.
pub data Place { name: Text, site: Site = :awaited }

pub fn of_source(real_path: Str) -> Place { Place { name: "the source", site: :at(real_path) } }

pub data Overlap { other: Text }

pub Overlap is Shown {
  fn text(self) -> Text { "it overlaps {@other}" }
}

// Returns the name of the first place that a folder is in, or is.
pub fn find_around(places: [Place], real_path: Str) -> Text? {
  places.first_where(place => match place.site {
    :at(top) => is_within(real_path, top)
    :nowhere => false
    :awaited | :unknown => is_within(real_path, place.name)
  })?.name
}

// Returns the name of a drive that could be anywhere.
pub fn find_unplaced(places: [Place]) -> Text? {
  claim (result is none) == every place in places { place.site is :at(_) | :nowhere }

  places.first_where(place => place.site is :awaited | :unknown)?.name
}

// Returns how far this place is below a folder. A drive that hasn't said where it is can only be
// placed by how its name is spelled.
pub fn Place.depth_in(self, folder_name: Str, folder_real_path: Str) -> Size? {
  match @site {
    :at(real_path) => depth_below(real_path, folder_real_path)
    :nowhere => none
    :awaited | :unknown => depth_below(@name, folder_name) else depth_below(@name, folder_real_path)
  }
}

pub fn overlap(first: Str, second: Str) -> Bool {
  is_within(first, second) or is_within(second, first)
}

test overlap {
  "/media/a", "/media/a"      => true
  "/media/a", "/media/a/maps" => true
  "/media/a/maps", "/media"   => true
  "/", "/media"               => true
  "/media/a", "/media/ab"     => false
}

pub fn is_within(path: Str, folder: Str) -> Bool { depth_below(path, folder) is not none }

// Returns how many steps a path goes down from a folder, or none if it isn't spelled as inside it.
// Every drive is compared with every other, so this allocates nothing.
fn depth_below(path: Str, folder: Str) -> Size? {
  if path.starts_with("/") != folder.starts_with("/") { return none }

  var inner = path, outer = folder, depth = 0
  while take_step(edit outer) is some(step) {
    if take_step(edit inner) != step { return none }
  }

  while take_step(edit inner) is some(step) {
    if step == ".." { return none }
    depth += 1
  }

  depth
}

// Takes the first name off a path, passing over any that's empty or a dot.
fn take_step(edit path: Str) -> Str? {
  while not path.is_empty() {
    (step, rest) = path.cut('/')
    path = rest else ""
    if step != "" and step != "." { return step }
  }

  none
}

test depth_below {
  "d/maps/north", "./d/" => 2
  "d//.", "d"            => 0
  "../d/maps", "../d"    => 1
  "/media", "/"          => 1
  "d", "."               => 1
  "/d", "."              => none
  "d/../e", "d"          => none
  "dd", "d"              => none
  "d", "d/maps"          => none
}

// Fails if a folder on a drive is one of the source's. Real paths don't show that if the folder is
// mounted in two places.
pub fn keep_out_of_source(folder: unix.Metadata, listing: Listing) {
  if listing.folder_ids.has(id_of(folder)) { fail Overlap { other: "the source" } }
}
