// fanout SOURCE
import cli
import io
import settings
import system
import ./budget { Budget }
import ./edition { Edition, Recorder }
import ./source
import ./watchdog { Pulse }

// Copies a tree to many drives at once, and says which of them are ready to hand out.
data Options {
  source: cli.File,
  memory: Memory = Memory { bytes: 256 << 20 },  // the most file data to buffer, such as 64M
  stall_timeout: Timeout = 60s,  // give up on a disk that takes this long over one step
}

Options is cli.Cli {
  source as "SOURCE", memory as "--memory SIZE", stall_timeout as "--stall-timeout DURATION"
}

type Timeout = Duration where it > 0s, "must be more than 0s"

data Memory { bytes: Size }

Memory is Shown, FromText {
  fn text(self) -> Text {
    if @bytes % (1 << 20) == 0 { "{@bytes >> 20}M" } else { "{@bytes}" }
  }

  fn read(text: Str) -> Memory? {
    Memory { bytes: try Size.of(try settings.SizeBase.binary.parse_size(text)) }
  }
}

fn read_edition(path: Path, budget: Budget) -> Edition {
  top = source.open(path)
  listing = source.list(top)
  var recorder = Recorder.new(listing)
  for from in 0..listing.bytes by budget.chunk_bytes {
    pieces = listing.pieces(from, min(from + budget.chunk_bytes, listing.bytes))
    recorder.add(listing, pieces, source.read(top, listing, pieces))
  }

  source.check_unchanged(top, listing)
  recorder.finish(listing)
}

fn main() -> u8 {
  options = cli.read<Options>("fanout") catch e { return cli.report(e) }
  shares = budget.divide(options.memory.bytes, 0) else return cli.report(
    cli.invalid("fanout", "--memory must be at least {budget.minimum(0) >> 10}K")
  )

  with Pulse = watchdog.new(options.stall_timeout) {
    edition = watchdog.run(() => read_edition(options.source.path(), shares)) catch e {
      return io.report(2, "fanout: can't use the source: {system.unquoted_line("{e}")}")
    }

    Console.print("Edition {edition.id}")
  }

  0
}
