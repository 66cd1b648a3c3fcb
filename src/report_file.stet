// Saves the file of --report.
import io
import ./watchdog { Pulse }

pub fn save(path: Path, text: Str, stall_timeout: Duration) {
  with Pulse = watchdog.new(stall_timeout) {
    watchdog.run(() => {
      watchdog.begin("writing {path}")
      io.save(path, text)
    })
  }
}
