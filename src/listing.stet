// What the source holds. Its files are laid end to end as one stream of bytes, so that thousands of
// small files are buffered as cheaply as one large one.
import io
import system
import unix

// If these and the size are as they were, a file is taken to be unchanged. `changed` is the
// kernel's own time, which `cp -p` and `touch` can't put back.
pub data Stamp { modified: system.FileTime, changed: system.FileTime }

// Which file or folder it is, by whatever path it was reached.
pub data FileId { device: Int, inode: Int }

pub fn id_of(metadata: unix.Metadata) -> FileId {
  FileId { device: metadata.device, inode: metadata.inode }
}

// How much of its disk a file or a folder takes up. Some file systems don't count blocks.
pub fn space_of(top: io.Folder, path: Str, found: unix.Metadata) -> Size {
  Size.of(max(i128(found.blocks) * 512, found.size)) else fail top.error(path, :too_large)
}

pub data File {
  path: Text,
  start: Size,  // where it begins in the stream
  size: Size,
  stamp: Stamp,
}

pub type Listing {
  pub readonly folders: Set<Text> = Set(),       // each comes before those inside it
  pub readonly folder_ids: Set<FileId> = Set(),  // of those, and of the top
  pub readonly file_ids: Set<FileId> = Set(),
  pub readonly files: List<File> = [],
  pub readonly bytes: Size = 0,
  positions: Map<Text, Size> = Map(),
}
  claim every path, position in @positions {
    position < @files.size and @files[position].path == path
  }
  claim every file in @files { @positions.has(file.path) }

  // The files fill the stream, with no gaps and no overlaps.
  claim every i in 0..@files.size { @files[i].start == end_of(@files, i) }
  claim @bytes == end_of(@files, @files.size)
  claim every i in 0..@files.size {
    every j in i..@files.size {
      @files[i].start + @files[i].size <= @files[j].start + @files[j].size
    }
  }

// Where the first `count` files end.
spec fn end_of(files: [File], count: Int) -> Int {
  if 0 < count <= files.size { files[count - 1].start + files[count - 1].size } else { 0 }
}

pub data TooLarge {}

pub fn Listing.new(top: FileId) -> Listing { Listing { folder_ids: Set.of([top]) } }

pub fn Listing.add_folder(edit self, path: Str, id: FileId) {
  @folders.add(path)
  @folder_ids.add(id)
}

pub fn Listing.add_file(edit self, path: Str, id: FileId, size: Int, stamp: Stamp) {
  file = File { path, start: @bytes, size: Size.of(size) else fail TooLarge {}, stamp }
  @bytes = Size.of(file.start + file.size) else fail TooLarge {}
  @positions[path] = @files.size
  @files.push(file)
  @file_ids.add(id)
}

// A drive's hard link to a file of the source. A change to it would be a change to the source.
pub data SharedFile { path: Text }

pub SharedFile is Shown {
  fn text(self) -> Text { "it shares {@path} with the source (a hard link)" }
}

// Whether a drive's file is a hard link to one of the source's. The id alone isn't enough, since a
// new file may be given that of one that the source has lost.
pub fn Listing.shares(self, found: unix.Metadata) -> Bool {
  found.kind is :file and found.links > 1 and @file_ids.has(id_of(found))
}

// Returns a file's position in `files`.
pub fn Listing.find(self, path: Str) -> Size? {
  claim (result is not none) == @has_file(path)
  claim if result is some(position) { position < @files.size and @files[position].path == path }

  @positions.get(path)
}

pub spec fn Listing.has_file(self, path: Str) -> Bool {
  any file in @files { file.path == path }
}

// The part of one file that's in some range of the stream.
pub data Piece { file: Size, offset: Size, size: Size }

// Whether the pieces are exactly this range of the stream, in order.
pub spec fn Listing.is_range(self, pieces: [Piece], from: Int, to: Int) -> Bool {
  (every i in 0..pieces.size {
    pieces[i].file < @files.size
      and pieces[i].offset + pieces[i].size <= @files[pieces[i].file].size
      and @files[pieces[i].file].start + pieces[i].offset == from + total_size(pieces[..i])
  }) and from + total_size(pieces) == to
}

pub spec fn total_size(pieces: [Piece]) -> Int { pieces.sum(piece => piece.size) }

// Cuts a range of the stream where one file ends and the next begins. Empty files have no piece.
pub fn Listing.pieces(self, from: Size, to: Size) -> List<Piece> {
  require from <= to <= @bytes
  claim @is_range(result, from, to)

  var pieces = List<Piece>()
  first = @files.partition_point(file => file.start + file.size <= from)
  for position in first..@files.size {
    invariant @is_range(pieces, from, end_of(@files, position).clamp(from, to))

    file = @files[position]
    if file.start >= to { break }
    start = max(from, file.start)
    size = min(to, file.start + file.size) - start
    if size > 0 {
      pieces.push(Piece { file: position, offset: start - file.start, size })
    }
  }

  pieces
}
