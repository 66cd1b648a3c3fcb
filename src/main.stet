// fanout SOURCE
import cli
import io
import system
import ./source
import ./watchdog { Pulse }

// Copies a tree to many drives at once, and says which of them are ready to hand out.
data Options {
  source: cli.File,
  stall_timeout: Timeout = 60s,  // give up on a disk that takes this long over one step
}

Options is cli.Cli {
  source as "SOURCE", stall_timeout as "--stall-timeout DURATION"
}

type Timeout = Duration where it > 0s, "must be more than 0s"

fn main() -> u8 {
  options = cli.read<Options>("fanout") catch e { return cli.report(e) }
  with Pulse = watchdog.new(options.stall_timeout) {
    listing = watchdog.run(() => source.list(source.open(options.source.path()))) catch e {
      return io.report(2, "fanout: can't use the source: {system.unquoted_line("{e}")}")
    }

    Console.print("{listing.files.size} files, {listing.bytes} bytes")
  }

  0
}
