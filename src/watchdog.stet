// Runs work on a disk that may stop answering, without holding up any other task.
//
// The work says what it's about to do before each step. If one step takes too long, the work is
// abandoned, along with the thread that's stuck in the kernel.
import cores
import tasks

// Each piece of watched work needs its own, as in `with Pulse = watchdog.new(60s) { … }`.
pub locked port Pulse = Watchdog { start, stop, resume, tick, interval, last_step }

// It counts ticks and doesn't read the clock, so that the time that the program spends suspended,
// as by Ctrl-Z, counts as just one.
const ticks_per_timeout = 10

pub type Watchdog {
  tick_length: Duration,
  step: Text = "starting",
  ticks: Int? = 0,  // since the step began, or none while the work is waiting for another task
  has_fired: Bool = false,
}

pub type Stopped = stalled(step: Text) | interrupted

pub Stopped is Shown {
  fn text(self) -> Text {
    match self {
      :stalled(step) => "stalled while {step}"
      :interrupted => "interrupted"
    }
  }
}

pub fn new(timeout: Duration) -> Watchdog { Watchdog { tick_length: timeout / ticks_per_timeout } }

// Work that's been abandoned may go on to clean up, but the step to report is the one that hung.
fn Watchdog.start(edit self, step: Str) {
  if not @has_fired { (@step, @ticks) = (step, 0) }
}

fn Watchdog.stop(edit self) { @ticks = none }

fn Watchdog.resume(edit self) { @ticks = 0 }

// Returns true if the step has stalled. Its first tick is only part of one, and doesn't count.
fn Watchdog.tick(edit self) -> Bool {
  edit ticks = @ticks else return false
  ticks += 1
  @has_fired = ticks > ticks_per_timeout
  @has_fired
}

fn Watchdog.interval(self) -> Duration { @tick_length }

fn Watchdog.last_step(self) -> Text { @step }

// Restarts the clock for the next step. Word it to follow "stalled while".
pub fn begin(step: Str) { Pulse.start(step) }

// Stops the clock for a wait that isn't this disk's fault, unless that begins a step of its own.
pub fn paused<R: Owned, E>(wait: fn() -> R fails E) -> R fails E {
  // However the wait ends, what follows it is watched, even if that's only unlocking the drive.
  claim after Pulse.stop returned _ { Pulse.resume called } except [wait]

  Pulse.stop()
  answer = wait() catch e {
    Pulse.resume()
    fail e
  }

  Pulse.resume()
  answer
}

// `work` has to open and drop its own files, since closing one can hang too.
pub fn run<R: Owned, E>(work: concurrent fn() -> R fails E | Stopped) -> R fails E | Stopped {
  tasks.cancel_when(() => cores.without_blocking(work), wait_for_stall) catch cores.Interrupted(_) {
    fail if tasks.is_canceled() { Stopped.interrupted } else { Stopped.stalled(Pulse.last_step()) }
  }
}

fn wait_for_stall() {
  while tasks.sleep(Pulse.interval()) is :woke {
    if Pulse.tick() { return }
  }
}
