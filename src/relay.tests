import ./budget { Budget }

fn small_relay(drives: Size) -> Relay {
  Relay.new(Budget { chunk_bytes: 4096, window_chunks: 2, catch_up_chunks: 2 }, drives, 1 << 20)
}

fn numbered(number: Int) -> Chunk { Frozen.of(copy "{number}".bytes) }

fn Relay.publish_next(edit self) { @publish(numbered(@published)) }

test "a drive that's left behind can rejoin" {
  var relay = small_relay(2)
  for _ in 0..2 { relay.publish_next() }
  for number in 0..2 { expect relay.advance(0) == :shared(numbered(number)) }
  expect relay.room() is :not_yet
  expect relay.advance(0) is none
  expect relay.room() is :contested

  relay.publish_next()
  expect relay.room() is :free
  expect relay.advance(1) == :behind(0)
  expect relay.advance(1) == :shared(numbered(1))
}

test "the window waits for the catch-up group once nobody else is left" {
  var relay = small_relay(2)
  for _ in 0..4 { relay.publish_next() }
  relay.leave(0)
  expect relay.room() is :not_yet
  relay.leave(1)
  expect relay.room() is :deserted
}

type Seat = Int where 0 <= it < 3
type Step = publish | advance(Seat)

test "each drive gets every chunk in order, by one way or the other" (steps: List<Step>) {
  var relay = small_relay(3), received = [0; 3], published = 0
  for step in steps {
    :advance(seat) = step else {
      relay.publish(numbered(published))
      published += 1
      continue
    }

    expected = received[seat]
    match relay.advance(seat) {
      none => {
        expect expected == published
        continue
      }
      some(:shared(chunk)) => expect chunk == numbered(expected)
      some(:behind(number)) => {
        expect number == expected and number < published - 2
        if relay.find_reread(number) is some(chunk) { expect chunk == numbered(expected) }
        relay.keep_reread(number, numbered(number))
        expect relay.find_reread(number) == numbered(expected)
      }
    }

    received[seat] += 1
  }
}

test grace {
  2s, 0s, 0s => 2s
  2s, 5s, 2s => 500ms
  2s, 5s, 3s => 0s
  2s, 1h, 3s => 2s
}
