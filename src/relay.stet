// The buffers between the source and the drives, and the rule for who waits for whom.
//
// The shared read publishes the stream's chunks in order, into a window of the latest ones. A drive
// keeps up for as long as its next chunk is in the window. Otherwise it's in the catch-up group,
// whose members read the source again and share what they read, until they reach the window again.
import ./budget { Budget }

pub type Chunk = Frozen<List<u8>>

type Activity = busy | waiting | gone

data Seat { next: Size = 0, activity: Activity = :busy }
data Reread { number: Size, chunk: Chunk }

pub type Relay {
  budget: Budget,
  seats: List<Seat>,  // one for each drive
  published: Size = 0,
  window: Deque<Chunk> = Deque(),
  rereads: List<Reread?>,  // a chunk's slot is its number modulo the size
}
  claim @window.size <= @budget.window_chunks and @window.size <= @published
  claim every method { @budget == old @budget }
  claim 1 <= @rereads.size <= @budget.catch_up_chunks
  claim every chunk in @window { chunk.size <= @budget.chunk_bytes }
  claim every slot in @rereads {
    if slot is some(kept) { kept.chunk.size <= @budget.chunk_bytes }
  }

pub fn Relay.new(budget: Budget, drives: Size, stream_bytes: Size) -> Relay {
  claim result.budget == budget

  slots = min(budget.catch_up_chunks, stream_bytes / budget.chunk_bytes + 1)
  Relay { budget, seats: List.filled(drives, Seat {}), rereads: List<Reread?>.filled(slots, none) }
}

fn Relay.oldest(self) -> Int { @published - @window.size }

pub type Answer = shared(Chunk) | behind(number: Size)

// Moves a drive on to its next chunk, or returns none if that hasn't been published yet.
pub fn Relay.advance(edit self, drive: Size) -> Answer? {
  require drive < @seats.size

  // A drive is only sent back to the source for a chunk that has left the window.
  claim (result is some(:behind(_))) == (old @seats[drive].next < old @published - old @window.size)
  claim if result is some(:behind(number)) { number == old @seats[drive].next }
  claim (result is none) == (old @seats[drive].next >= old @published)

  number = @seats[drive].next
  if number >= @published {
    @seats[drive].activity = :waiting
    return none
  }

  @seats[drive] = Seat { next: number + 1, activity: :busy }
  if number < @oldest() { :behind(number) } else { :shared(@window[number - @oldest()]) }
}

pub fn Relay.leave(edit self, drive: Size) { @seats[drive].activity = :gone }

// Whether the shared read may publish another chunk, which pushes the oldest out of a full window.
pub type Room =
  | free       // no drive would lose a chunk by it
  | not_yet    // no drive is waiting for it, so there's no reason to push one out
  | contested  // one drive is waiting for it, and another still needs the oldest
  | deserted   // every drive has gone

pub fn Relay.room(self) -> Room {
  // A drive that has run out of data is never left to wait on the others indefinitely.
  claim if any seat in @seats { seat.activity is :waiting and seat.next == @published } {
    result is :free | :contested
  }

  // No drive is left behind unless it's holding up another.
  claim if result is :free and @window.size == @budget.window_chunks {
    every seat in @seats {
      seat.activity is :gone or seat.next != @published - @window.size
    }
  }

  claim if result is :contested {
    any seat in @seats { seat.activity is :waiting }
  }

  if @seats.all(seat => seat.activity is :gone) { return :deserted }
  if @window.size < @budget.window_chunks { return :free }

  oldest = @oldest()
  if @seats.any(seat => seat.activity is not :gone and seat.next == oldest) {
    is_wanted = @seats.any(seat => seat.activity is :waiting and seat.next == @published)
    return if is_wanted { :contested } else { :not_yet }
  }

  // If only the catch-up group is left, the window waits for it.
  is_followed = @seats.any(seat => seat.activity is not :gone and seat.next > oldest)
  if is_followed { :free } else { :not_yet }
}

pub fn Relay.publish(edit self, take chunk: Chunk) {
  require chunk.size <= @budget.chunk_bytes

  if @window.size == @budget.window_chunks { _ = @window.pop_front() }
  @window.push_back(chunk)
  @published += 1
}

// Returns a chunk if another member of the catch-up group has read it lately.
pub fn Relay.find_reread(self, number: Size) -> Chunk? {
  kept = try @rereads[number % @rereads.size]
  if kept.number == number { kept.chunk } else { none }
}

pub fn Relay.keep_reread(edit self, number: Size, take chunk: Chunk) {
  require chunk.size <= @budget.chunk_bytes

  @rereads[number % @rereads.size] = Reread { number, chunk }
}

// How long to wait at a contested chunk before leaving the slowest drives behind. Drives of the
// same speed drift apart and back, so the allowance grows back as the run goes on. It's one
// allowance for all the laggards, so that thirty of them cost the others no more than one does.
pub fn grace(patience: Duration, elapsed: Duration, waited: Duration) -> Duration {
  require patience >= 0s, elapsed >= 0s, waited >= 0s
  claim 0s <= result <= patience
  claim result == 0s or waited + result <= patience + elapsed / 10
  claim if waited == 0s { result == patience }

  (patience + elapsed / 10 - waited).clamp(0s, patience)
}
