import semaphore
import sha256
import sim
import system { FakeDisk }
import tasks
import ./budget { Budget }
import ./relay { Relay }
import ./source
import ./tally { Counts, Tally }
import ./watchdog { Pulse }

with Fs, Disk, FileInfo, FileControl = FakeDisk.new()

const chunks = 40
const map: List<u8> = List.filled_by(chunks * 4096, i => u8(i % 251))

data Run { times: List<Duration>, lagged: List<Bool>, reread_chunks: Int }

// Feeds the map to drives that each take the given time over a chunk, and checks what they get.
fn feed_drives(delays: [Duration]) -> Run {
  Fs.write_file("maps/a", map)
  feed = with Pulse = watchdog.new(60s) {
    top = source.open("maps")
    listing = source.list(top)
    Feed { top, real_path: "/here/maps", listing, chunk_bytes: 4096, stall_timeout: 60s }
  }

  budget = Budget { chunk_bytes: 4096, window_chunks: 4, catch_up_chunks: 8 }
  with Buffers = Relay.new(budget, delays.size, map.size),
      Reading = Progress.new(),
      CatchUpTurn = semaphore.Semaphore.new(1) {
    (_, ends) = tasks.all(
      () => feed.broadcast(2s),
      () => tasks.map_index(delays.size, seat => follow(feed, seat, delays[seat])),
    )

    Run {
      times: ends.map(end => end.0),
      lagged: ends.map(end => end.1),
      reread_chunks: Reading.reread_bytes() / 4096,
    }
  }
}

fn follow(feed: Feed, seat: Size, delay: Duration) -> (Duration, Bool) {
  with Pulse = watchdog.new(60s), Tally = Counts {} {
    started = Clock.monotonic()
    var stream = Stream.new(seat), received = List<u8>()
    stream.read(feed, map.size, (offset, bytes) => {
      expect offset == received.size
      received.extend(bytes)
      _ = tasks.sleep(delay)
    })

    expect received == map
    expect wait_for_edition().digests == [sha256.sha256(map)]
    (Clock.monotonic() - started, Tally.so_far().has_lagged)
  }
}

test "drives of about the same speed share one read" {
  sim.set_max_delay(0ms)
  run = feed_drives([1s, 1050ms, 1100ms])
  expect run.reread_chunks == 0 and run.lagged == [false, false, false]
}

test "a drive that hangs costs the others just the patience, and then catches up" {
  sim.set_max_delay(0ms)
  run = feed_drives([10ms, 1h])
  expect run.times[0] == 10ms * chunks + 2s and run.lagged == [false, true]
}

test "many slow drives cost a fast one no more than one does" {
  sim.set_max_delay(0ms)
  run = feed_drives([100ms] + List.filled_by(12, i => 1s + 300ms * i))
  expect run.times[0] <= 100ms * chunks + 2s + run.times[0] / 10
}

test "the catch-up group shares its reads, and isn't held up by its own slowest" {
  sim.set_max_delay(0ms)
  expect feed_drives([10ms, 5s, 5s, 5s]).reread_chunks == chunks - 5
  expect feed_drives([10ms, 5s, 1h]).times[1] == 5s * chunks
}

test "every drive gets the whole stream, in any order of tasks" {
  run = simulate(only: [], () => feed_drives([0s, 0s, 3s, 3s]))
  expect run.lagged[2] and run.lagged[3]
}
