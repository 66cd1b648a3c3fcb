import sim
import tasks

fn take_step(step: Str, time: Duration) {
  begin(step)
  _ = tasks.sleep(time)
}

test "slow work finishes as long as each step does" with Pulse = new(10s) {
  expect run(() => for _ in 0..20 { take_step("writing", 9s) }) succeeds
}

test "a step that hangs is named, and given up on in time" with Pulse = new(10s) {
  sim.set_max_delay(0ms)
  started = Clock.monotonic()
  expect run(() => {
    take_step("opening", 3500ms)
    take_step("writing", 1h)
    take_step("cleaning up", 1s)
  }) fails Stopped.stalled("writing")

  expect Clock.monotonic() - started == 14s  // the first tick that's 10 s into the step
}

test "waiting for another task isn't a stall" with Pulse = new(10s) {
  expect run(() => {
    _ = paused(() => tasks.sleep(1h))
    take_step("writing", 9s)
  }) succeeds
}

data GaveUp {}

test "the clock runs again after a wait, even one that fails" with Pulse = new(10s) {
  gives_up = each(true, false)
  expect run(() => {
    begin("writing")
    paused(() => if gives_up { fail GaveUp {} }) catch _ {}
    _ = tasks.sleep(1h)
  }) fails Stopped.stalled("writing")
}

test "a cancel isn't blamed on the disk" with Pulse = new(10s) {
  expect tasks.limit_waits(1s, () => run(() => take_step("writing", 1h))) fails Stopped.interrupted
}
