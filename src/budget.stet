// Divides the memory limit into chunks. File data is only ever held a chunk at a time.

const smallest_chunk = 4096
const largest_chunk = 1 << 20

// Each drive, and the source's reader, holds a chunk of the stream and a chunk that it has read
// from its own disk. The third is the runtime's copy for the thread that makes the call.
const chunks_per_worker = 3

pub type ChunkBytes = Int where smallest_chunk <= it <= largest_chunk
pub type ChunkCount = Int where 1 <= it <= 1 << 56

pub data Budget {
  chunk_bytes: ChunkBytes,
  window_chunks: ChunkCount,    // shared by the drives that keep up
  catch_up_chunks: ChunkCount,  // shared by those that have fallen behind
}

// The least memory that this many drives can be loaded with.
pub fn minimum(drives: u32) -> Int { 2 * working_chunks(drives) * smallest_chunk }

fn working_chunks(drives: u32) -> Int { chunks_per_worker * (Int(drives) + 1) }

// Chooses the largest chunk that leaves half of the memory to be shared.
pub fn divide(limit: Size, drives: u32) -> Budget? {
  // Everything fits, even if every drive has hung while holding all that it may.
  claim if result is some(budget) {
    (budget.window_chunks + budget.catch_up_chunks + 3 * (drives + 1)) * budget.chunk_bytes <= limit
  }

  claim (result is none) == (limit < 24 * 1024 * (drives + 1))

  if limit < minimum(drives) { return none }
  working = working_chunks(drives)
  var chunk_bytes: ChunkBytes = smallest_chunk
  while chunk_bytes * 2 <= largest_chunk and limit / (chunk_bytes * 2) >= 2 * working {
    invariant limit / chunk_bytes >= 2 * working

    chunk_bytes *= 2
  }

  spare = limit / chunk_bytes - working
  Budget { chunk_bytes, window_chunks: spare - spare / 2, catch_up_chunks: spare / 2 }
}

test "chunks shrink as the drives grow in number or the limit falls" {
  expect divide(256 << 20, 2)
    == Budget { chunk_bytes: 1 << 20, window_chunks: 124, catch_up_chunks: 123 }
  expect divide(256 << 20, 48)
    == Budget { chunk_bytes: 1 << 19, window_chunks: 183, catch_up_chunks: 182 }
  expect divide(48 << 10, 1) == Budget { chunk_bytes: 4096, window_chunks: 3, catch_up_chunks: 3 }
  expect divide(47 << 10, 1) is none
}
