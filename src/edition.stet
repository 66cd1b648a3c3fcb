// An edition is the exact contents of the source, as the shared read saw them.
import codec
import sha256 { Sha256 }
import ./hasher { Digest }
import ./listing { Listing, Piece }

// Only `Recorder.finish` can make one.
pub type Edition {
  pub readonly id: Text,  // the same for the same names and contents, on any day or machine
  pub readonly digests: List<Digest>,  // one for each of the listing's files
}

// Works out the edition from the stream, which it has to be given once and in order.
pub type Recorder { digests: List<Digest>, current: Sha256 = Sha256.new() }

pub fn Recorder.new(listing: Listing) -> Recorder {
  Recorder { digests: List.filled(listing.files.size, sha256.sha256("")) }
}

pub fn Recorder.add(edit self, listing: Listing, pieces: [Piece], bytes: [u8]) {
  var at = 0
  for piece in pieces {
    @current.add(bytes[at..at + piece.size])
    at += piece.size
    if piece.offset + piece.size == listing.files[piece.file].size {
      @digests[piece.file] = replace(edit @current, Sha256.new()).digest()
    }
  }
}

pub fn Recorder.finish(take self, listing: Listing) -> Edition {
  var id = Sha256.new()  // No path has a zero byte, so that marks where each one ends.
  for folder in listing.folders { id.add("folder {folder}\0") }
  for position, file in listing.files {
    id.add("file {file.path}\0")
    id.add(@digests[position])
  }

  Edition { id: codec.hex(id.digest()[..8]), digests: @digests }
}
