// Carries the stream from the source to the drives, each of which is a task of its own.
import io
import semaphore
import tasks
import ./budget { ChunkBytes }
import ./edition { Edition, Recorder }
import ./listing { Listing, Piece }
import ./relay { Chunk, Relay, grace }
import ./source
import ./tally { Tally }
import ./watchdog { Pulse, Stopped }

pub locked port Buffers = Relay { advance, leave, room, publish, find_reread, keep_reread }
pub locked port Reading = Progress { end, ending, count_reread, reread_bytes, give_up, given_up }

// The catch-up group reads one chunk at a time, so it can't crowd the shared read off the source.
pub locked port CatchUpTurn = semaphore.Semaphore

const source_moved = tasks.Notify.new()
const drive_moved = tasks.Notify.new()

pub data Feed {
  top: io.Folder,
  real_path: Text,
  listing: Listing,
  chunk_bytes: ChunkBytes,
  stall_timeout: Duration,
}

// How the shared read ended.
pub type Ending = complete(Frozen<Edition>) | failed(SourceFailed) | abandoned

pub data SourceFailed { reason: Text }

pub SourceFailed is Shown {
  fn text(self) -> Text { "the source failed: {@reason}" }
}

pub type Progress {
  outcome: Ending? = none,
  reread: Int = 0,
  stall: SourceFailed? = none,  // set once the catch-up group has given up on the source
}

pub fn Progress.new() -> Progress { Progress {} }

fn Progress.end(edit self, take ending: Ending) { @outcome = ending }

pub fn Progress.ending(self) -> Ending? { @outcome }

fn Progress.count_reread(edit self, bytes: Size) { @reread += bytes }

pub fn Progress.reread_bytes(self) -> Int { @reread }

fn Progress.give_up(edit self, take stall: SourceFailed) { @stall = stall }

fn Progress.given_up(self) -> SourceFailed? { @stall }

spec fn Feed.is_chunk(self, pieces: [Piece], number: Int) -> Bool {
  @listing.is_range(pieces, number * @chunk_bytes, min((number + 1) * @chunk_bytes, @listing.bytes))
}

fn Feed.pieces(self, number: Size) -> List<Piece> {
  claim @is_chunk(result, number)

  from = number * @chunk_bytes
  @listing.pieces(from, min(from + @chunk_bytes, @listing.bytes))
}

// Makes the shared read. `patience` is the longest that it waits for a slow drive at one time.
pub fn Feed.broadcast(self, patience: Duration) {
  with Pulse = watchdog.new(@stall_timeout) {
    ending = watchdog.run(() => @publish_all(patience)) catch e {
      if e is Stopped(:interrupted) {
        Ending.abandoned
      } else {
        :failed(SourceFailed { reason: "{e}" })
      }
    }

    Reading.end(ending)
    source_moved.wake_all()
  }
}

fn Feed.publish_all(self, patience: Duration) -> Ending {
  // Each chunk is read once and in order, and is hashed and published as it was read.
  claim never uses files except [source.read, source.check_unchanged]
  claim before source.read(_, _, pieces) { @is_chunk(pieces, source.read.calls.size) }
  claim before Recorder.add(_, _, _, bytes) {
    Recorder.add.calls.size + 1 == source.read.calls.size and last source.read returned bytes
  }

  claim before Buffers.publish(chunk) {
    Buffers.publish.calls.size + 1 == source.read.calls.size
      and last source.read returned bytes
      and chunk == bytes
  }

  // There's no edition until the last chunk has been read, and the source then found unchanged.
  claim before Recorder.finish(_, _) {
    spec chunks = @listing.bytes.ceil_div(@chunk_bytes)
    source.read.calls.size == chunks
      and Recorder.add.calls.size == chunks
      and Buffers.publish.calls.size == chunks
      and source.check_unchanged returned _
  }

  claim before source.check_unchanged(top, listing) {
    top.name == @top.name and identical(listing, @listing)
  }

  claim before source.read(_, _, _) { source.check_unchanged never called }

  started = Clock.monotonic()
  var recorder = Recorder.new(@listing), waited = 0s
  for number in 0..@listing.bytes.ceil_div(@chunk_bytes) {
    invariant source.read.calls.size == number

    pieces = @pieces(number)
    bytes = source.read(@top, @listing, pieces)
    recorder.add(@listing, pieces, bytes)

    waited += watchdog.paused(() => wait_for_room(patience, started, waited))
    if tasks.is_canceled() or Buffers.room() is :deserted { return :abandoned }
    Buffers.publish(Frozen.of(bytes))
    source_moved.wake_all()
  }

  source.check_unchanged(@top, @listing)
  :complete(Frozen.of(recorder.finish(@listing)))
}

// Returns how much of the wait was at another drive's expense.
fn wait_for_room(patience: Duration, started: MonotonicTime, waited: Duration) -> Duration {
  _ = drive_moved.wait_until(() => Buffers.room() is not :not_yet)
  if Buffers.room() is not :contested { return 0s }

  now = Clock.monotonic()
  limit = grace(patience, now - started, waited)
  _ = drive_moved.wait_until(limit, () => Buffers.room() is not :contested)
  Clock.monotonic() - now
}

// Waits until the whole source has been read, and found unchanged.
pub fn wait_for_edition() -> Frozen<Edition> {
  _ = watchdog.paused(() => source_moved.wait_until(() => Reading.ending() is not none))
  match Reading.ending() {
    some(:complete(edition)) => edition
    some(:failed(failure)) => fail failure
    some(:abandoned) | none => fail Stopped.interrupted
  }
}

// Says that a drive wants no more of the stream.
pub fn leave(seat: Size) {
  Buffers.leave(seat)
  drive_moved.wake_all()
}

// How far one drive has got in the stream.
pub type Stream { seat: Size, chunk: Chunk = Frozen.of([]), at: Size = 0 }

pub fn Stream.new(seat: Size) -> Stream { Stream { seat } }

// Passes the next `size` bytes to `use` a part at a time, each with its offset among them.
pub fn Stream.read<E>(
  edit self,
  feed: Feed,
  size: Size,
  use: fn(Size, [u8]) fails E | SourceFailed | Stopped,
) {
  // The budget doesn't allow for holding two chunks.
  claim before Stream.next_chunk(stream, _) { stream.chunk.size == 0 }

  var offset = 0
  while offset < size {
    if @at == @chunk.size {
      (@chunk, @at) = (Frozen.of([]), 0)
      @chunk = watchdog.paused(() => @next_chunk(feed))
    }

    count = min(size - offset, @chunk.size - @at)
    use(offset, @chunk[@at..@at + count])
    offset += count
    @at += count
  }
}

fn Stream.next_chunk(edit self, feed: Feed) -> Chunk {
  claim never uses files except [Feed.catch_up]
  claim before Feed.catch_up(_, number) {
    any Buffers.advance(seat) returned some(:behind(missed)) {
      seat == old @seat and missed == number
    }
  }

  :ok(answer) =
    source_moved.wait_for_item(() => try_to_advance(@seat)) else fail Stopped.interrupted
  match answer {
    :shared(chunk) => chunk
    :behind(number) => {
      Tally.note_lag()
      feed.catch_up(number)
    }
  }
}

fn try_to_advance(seat: Size) -> relay.Answer? {
  if Reading.ending() is some(:failed(failure)) { fail failure }
  answer = Buffers.advance(seat)
  drive_moved.wake_all()
  answer
}

fn Feed.catch_up(self, number: Size) -> Chunk {
  claim before source.read(_, _, pieces) {
    @is_chunk(pieces, number) and last Buffers.find_reread(number) returned none
  }

  if Buffers.find_reread(number) is some(chunk) { return chunk }

  // Another drive may read it while this one waits for its turn.
  semaphore.with_permit(
    CatchUpTurn,
    () => Buffers.find_reread(number) else @reread(number),
  ) catch tasks.CancelReason(_) {
    fail Stopped.interrupted
  }
}

fn Feed.reread(self, number: Size) -> Chunk {
  // Otherwise each drive that's waiting for its turn would sit out the whole timeout again.
  if Reading.given_up() is some(stall) { fail stall }

  // The source has a watchdog of its own, so that the drive isn't blamed if it hangs.
  bytes = with Pulse = watchdog.new(@stall_timeout) {
    watchdog.run(() => source.read(@top, @listing, @pieces(number))) catch e {
      failure = SourceFailed { reason: "{e}" }
      if e is Stopped(:stalled(_)) { Reading.give_up(failure) }
      fail failure
    }
  }

  Reading.count_reread(bytes.size)
  chunk = Frozen.of(bytes)
  Buffers.keep_reread(number, chunk)
  chunk
}
