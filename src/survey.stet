// Compares the names and sizes on a drive with the source's. Contents are compared later, as the
// stream goes by, since a file's time says nothing reliable about them.
import system
import ./listing { FileId, Listing }
import ./own_files
import ./pattern { Pattern, covers }

// What a drive has under the name of one of the source's files.
pub type Held = nothing | same_size | other_size(space: Size)

pub type Survey {
  pub readonly held: List<Held>,  // one for each of the listing's files
  pub readonly missing_folders: Set<Text>,
  pub readonly extras: List<Text> = [],     // a folder, then its contents, then theirs
  pub readonly protected: List<Text> = [],  // what `protect` has taken out of the extras
  // The files that have another name. Such a name has to be removed for good, or a power cut could
  // bring it back after the file has been written over under its last one.
  pub readonly linked: Map<Text, FileId> = Map(),
  pub readonly protected_ids: Map<FileId, Text> = Map(),
  pub readonly lacked: Map<Text, Found> = Map(),  // the extras and the protected things
  space_unit: Int = 0,  // the largest number that divides the space of every file, or 0
}

pub fn Survey.new(listing: Listing) -> Survey {
  claim result.held.size == listing.files.size and result.held.all(held => held is :nothing)
  claim result.missing_folders == listing.folders and result.extras == []

  Survey { held: List.filled(listing.files.size, Held.nothing), missing_folders: listing.folders }
}

// `space` is how much of the drive it takes up.
pub data Found { id: FileId, kind: system.FileKind, size: Int, space: Size, links: Int = 1 }

pub fn Survey.add(edit self, listing: Listing, path: Str, found: Found) {
  // Nothing that the source has, as the same kind of thing, is ever put down for removal.
  // Everything else is.
  spec is_wanted = (found.kind is :file and listing.has_file(path))
    or (found.kind is :folder and listing.folders.has(path))
  claim @extras == if is_wanted { old @extras } else { old @extras + [path] }

  // A file or a folder is only ticked off by finding it, and a file only at the right size.
  claim @held.size == old @held.size
  claim every i in 0..min(@held.size, listing.files.size) {
    if @held[i] is :same_size and (old @held)[i] is not :same_size {
      found.kind is :file and path == listing.files[i].path and found.size == listing.files[i].size
    }
  }

  claim every folder in old @missing_folders {
    @missing_folders.has(folder) or (found.kind is :folder and path == folder)
  }

  if found.kind is :file { @space_unit = @space_unit.gcd(found.space) }
  if found.kind is :file and found.links > 1 { @linked[path] = found.id }
  if found.kind is :folder and listing.folders.has(path) {
    @missing_folders.swap_remove(path)
  } else if found.kind is :file and listing.find(path) is some(position) {
    is_same_size = found.size == listing.files[position].size
    @held[position] = if is_same_size { :same_size } else { :other_size(found.space) }
  } else {
    @extras.push(path)
    @lacked[path] = found
  }
}

// Keeps the extras that a pattern covers, and those that hold one. The walk has to be over.
pub fn Survey.protect(edit self, patterns: [Pattern]) {
  claim every path in @extras { (old @extras).has(path) and not covers(patterns, path) }

  // Nothing else is let off.
  claim every path in old @extras { @extras.has(path) or @protected.has(path) }
  claim if (old @protected).is_empty() { @protects_only(patterns) }

  if patterns.is_empty() { return }
  var extras = List<Text>(), protected = List<Text>(), holders = Set<Text>()
  for path in reverse @extras {
    invariant every folder in holders {
      any inside in protected { is_in(inside, folder) }
    }

    if holders.has(path) or covers(patterns, path) {
      protected.push(path)
      if path.cut_last('/') is (folder, some(_)) { holders.add(folder) }
    } else {
      extras.push(path)
    }
  }

  (@extras, @protected) = (extras.reversed(), protected.reversed())
  @protected_ids = Map.of(@protected, path => (@lacked[path].id, path))
}

pub spec fn Survey.protects_only(self, patterns: [Pattern]) -> Bool {
  every path in @protected {
    covers(patterns, path) or any inside in @protected { is_in(inside, path) }
  }
}

spec fn is_in(path: Str, folder: Str) -> Bool {
  path.cut_last('/') is (above, some(_)) and above == folder
}

// Whether something that the source lacks is a subfolder's mark.
pub fn Survey.is_inner_mark(self, path: Str) -> Bool {
  @lacked.get(path) is some(found) and own_files.is_inner_mark(path, found.kind)
}

// Takes an extra as gone.
pub fn Survey.forget(edit self, path: Str) { @extras.retain(extra => extra != path) }

// Returns the source's folders and files that the drive doesn't have as the same kind of thing.
pub fn Survey.missing(self, listing: Listing) -> List<Text> {
  var paths = @missing_folders.keys()
  for position, held in @held {
    if held is :nothing { paths.push(listing.files[position].path) }
  }

  paths
}

pub spec fn Survey.is_exact(self) -> Bool {
  @extras.is_empty() and @missing_folders.is_empty() and @held.all(it => it is :same_size)
}

// Returns a name that the drive and the source don't agree on, if there is one.
pub fn Survey.first_difference(self, listing: Listing) -> Text? {
  claim (result is none) == @is_exact()

  if @held.find_where(held => held is not :same_size) is some(position) {
    return listing.files[position].path
  }

  if @extras.first() is some(extra) { return extra }
  for folder in @missing_folders { return folder }
  none
}

// Whether the edition fits, once the extras have gone.
pub type Fit =
  | ample               // each old file can stay until its replacement is written
  | tight               // the files that are known to be out of date have to go first
  | short(bytes: i128)  // it can't fit

// Removing another name of a protected file frees nothing.
fn Survey.room_from(self, path: Str, space: Size) -> Size {
  if @linked.get(path) is some(id) and @protected_ids.has(id) { 0 } else { space }
}

// Only a drive that surely lacks the room is `short`. One that's nearly so finds out as it's
// written.
pub fn Survey.fit(self, listing: Listing, free: Int, block_size: Int) -> Fit {
  available = @extras.sum(path => i128(@room_from(path, @lacked[path].space))) + free

  // A share may report blocks of a megabyte and still pack its files, so this goes by those it has.
  has_whole_blocks = block_size > 0 and @space_unit > 0 and @space_unit % block_size == 0

  var growth: i128 = 0, peak: i128 = 0, padding: i128 = 0
  var slack = i128(block_size) * @missing_folders.size  // at most what's lost to part-filled blocks
  for position, held in @held {
    size = listing.files[position].size
    peak = max(peak, growth + size + slack + block_size)
    if held is not :same_size {
      (growth, slack) = (growth + size, slack + block_size)
      if has_whole_blocks { padding += (-size).floor_mod(block_size) }
    }

    if held is :other_size(space) { growth -= @room_from(listing.files[position].path, space) }
  }

  if growth + padding > available {
    :short(growth + padding - available)
  } else if peak > available {
    :tight
  } else {
    :ample
  }
}
