// Runs work on a disk that may stop answering, without holding up any other task.
//
// The work says what it's about to do before each step. If one step takes too long, the work is
// abandoned, along with the thread that's stuck in the kernel.
import cores
import tasks

// Each piece of watched work needs its own, as in `with Pulse = watchdog.new(60s) { … }`.
pub locked port Pulse = Watchdog { start, stop, time_left, last_step }

pub type Watchdog {
  timeout: Duration,
  step: Text = "starting",
  since: MonotonicTime? = none,  // none while the work is waiting for another task
}

pub type Stopped = stalled(step: Text) | interrupted

pub Stopped is Shown {
  fn text(self) -> Text {
    match self {
      :stalled(step) => "stalled while {step}"
      :interrupted => "interrupted"
    }
  }
}

pub fn new(timeout: Duration) -> Watchdog { Watchdog { timeout } }

fn Watchdog.start(edit self, step: Str, now: MonotonicTime) { (@step, @since) = (step, now) }

fn Watchdog.stop(edit self) { @since = none }

fn Watchdog.time_left(self, now: MonotonicTime) -> Duration {
  if @since is some(since) { @timeout - (now - since) } else { @timeout }
}

fn Watchdog.last_step(self) -> Text { @step }

// Starts the clock for the next step. Word it to follow "stalled while".
pub fn begin(step: Str) { Pulse.start(step, Clock.monotonic()) }

// Stops the clock until the next `begin`, for a wait that isn't this disk's fault.
pub fn pause() { Pulse.stop() }

// `work` has to open and drop its own files, since closing one can hang too.
pub fn run<R: Owned, E>(work: concurrent fn() -> R fails E | Stopped) -> R fails E | Stopped {
  begin("starting")
  tasks.cancel_when(() => cores.without_blocking(work), wait_for_stall) catch cores.Interrupted(_) {
    fail if tasks.is_canceled() { Stopped.interrupted } else { Stopped.stalled(Pulse.last_step()) }
  }
}

fn wait_for_stall() {
  loop {
    left = Pulse.time_left(Clock.monotonic())
    if left <= 0s or tasks.sleep(left) is not :woke { return }
  }
}
