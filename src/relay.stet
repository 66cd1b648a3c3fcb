// The buffers between the source and the drives, and the rule for who waits for whom.
//
// The shared read publishes the stream's chunks in order, into a window of the latest ones. A drive
// keeps up for as long as its next chunk is in the window. Otherwise it's in the catch-up group,
// whose members read the source again and share what they read, until they reach the window again.
import ./budget { Budget }

pub type Chunk = Frozen<List<u8>>

type Activity = busy | waiting | gone

data Drive { next: Size = 0, activity: Activity = :busy }
data Reread { number: Size, chunk: Chunk }

pub type Relay {
  budget: Budget,
  drives: List<Drive>,  // by seat, which is a drive's position among those that were named
  published: Size = 0,
  window: Deque<Chunk> = Deque(),
  rereads: List<Reread?>,  // a chunk's slot is its number modulo the size
}
  claim @window.size <= @budget.window_chunks and @window.size <= @published
  claim every method { @budget == old @budget }
  claim 1 <= @rereads.size <= @budget.catch_up_chunks
  claim every chunk in @window { chunk.size <= @budget.chunk_bytes }
  claim every slot in @rereads {
    if slot is some(kept) { kept.chunk.size <= @budget.chunk_bytes }
  }

pub fn Relay.new(budget: Budget, drive_count: Size, stream_bytes: Size) -> Relay {
  claim result.budget == budget

  slots = min(budget.catch_up_chunks, stream_bytes / budget.chunk_bytes + 1)
  Relay {
    budget,
    drives: List.filled(drive_count, Drive {}),
    rereads: List<Reread?>.filled(slots, none),
  }
}

fn Relay.oldest(self) -> Int { @published - @window.size }

pub type Answer = shared(Chunk) | behind(number: Size)

// Moves a drive on to its next chunk, or returns none if that hasn't been published yet.
pub fn Relay.advance(edit self, seat: Size) -> Answer? {
  require seat < @drives.size

  // A drive is only sent back to the source for a chunk that has left the window.
  claim (result is some(:behind(_))) == (old @drives[seat].next < old @published - old @window.size)
  claim if result is some(:behind(number)) { number == old @drives[seat].next }
  claim (result is none) == (old @drives[seat].next >= old @published)

  number = @drives[seat].next
  if number >= @published {
    @drives[seat].activity = :waiting
    return none
  }

  @drives[seat] = Drive { next: number + 1, activity: :busy }
  if number < @oldest() { :behind(number) } else { :shared(@window[number - @oldest()]) }
}

pub fn Relay.leave(edit self, seat: Size) { @drives[seat].activity = :gone }

// Whether the shared read may publish another chunk, which pushes the oldest out of a full window.
pub type Room =
  | free       // no drive would lose a chunk by it
  | not_yet    // no drive is waiting for it, so there's no reason to push one out
  | contested  // one drive is waiting for it, and another still needs the oldest
  | deserted   // every drive has gone

pub fn Relay.room(self) -> Room {
  // A drive that has run out of data is never left to wait on the others indefinitely.
  claim if any drive in @drives { drive.activity is :waiting and drive.next == @published } {
    result is :free | :contested
  }

  // No drive is left behind unless it's holding up another.
  claim if result is :free and @window.size == @budget.window_chunks {
    every drive in @drives {
      drive.activity is :gone or drive.next != @published - @window.size
    }
  }

  claim if result is :contested {
    any drive in @drives { drive.activity is :waiting }
  }

  if @drives.all(drive => drive.activity is :gone) { return :deserted }
  if @window.size < @budget.window_chunks { return :free }

  oldest = @oldest()
  if @drives.any(drive => drive.activity is not :gone and drive.next == oldest) {
    is_wanted = @drives.any(drive => drive.activity is :waiting and drive.next == @published)
    return if is_wanted { :contested } else { :not_yet }
  }

  // If only the catch-up group is left, the window waits for it.
  is_followed = @drives.any(drive => drive.activity is not :gone and drive.next > oldest)
  if is_followed { :free } else { :not_yet }
}

pub fn Relay.publish(edit self, take chunk: Chunk) {
  require chunk.size <= @budget.chunk_bytes

  if @window.size == @budget.window_chunks { _ = @window.pop_front() }
  @window.push_back(chunk)
  @published += 1
}

// Returns a chunk if another member of the catch-up group has read it lately.
pub fn Relay.find_reread(self, number: Size) -> Chunk? {
  kept = try @rereads[number % @rereads.size]
  if kept.number == number { kept.chunk } else { none }
}

pub fn Relay.keep_reread(edit self, number: Size, take chunk: Chunk) {
  require chunk.size <= @budget.chunk_bytes

  @rereads[number % @rereads.size] = Reread { number, chunk }
}

// How long to wait at a contested chunk before leaving the slowest drives behind. Drives of the
// same speed drift apart and back, so the allowance grows back as the run goes on. It's one
// allowance for all the laggards, so that thirty of them cost the others no more than one does.
pub fn grace(patience: Duration, elapsed: Duration, waited: Duration) -> Duration {
  require patience >= 0s, elapsed >= 0s, waited >= 0s
  claim 0s <= result <= patience
  claim result == 0s or waited + result <= patience + elapsed / 10
  claim if waited == 0s { result == patience }

  (patience + elapsed / 10 - waited).clamp(0s, patience)
}
