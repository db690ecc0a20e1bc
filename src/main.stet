// wrongframes [--batch-size N] [--batches] [NIGHT]
//
// Plays one night's events against the older Go queue and the new tracker, and compares them.
import cli
import io
import ./backlog { BatchSize }
import ./farm { Queue }
import ./night
import ./replay
import ./report
import ./tracker { Tracker }

// Replays a night of rendering with the old queue and the new tracker, and compares them.
data Options {
  file: cli.File?,            // the night's events, or else standard input
  batch_size: BatchSize = 8,  // the most frames that a worker takes at once
  batches: Bool,              // list every batch before the report
}

Options is cli.Cli { file as "NIGHT" }

fn main() -> u8 {
  options = cli.read<Options>("wrongframes") catch e { return cli.report(e) }
  input = (io.reader_or_stdin(options.file?.path()).read_all()) catch e {
    return io.report(2, "wrongframes: {e}")
  }

  events = night.parse(input) catch invalid {
    return io.report(1, "wrongframes: line {invalid.number}: {invalid.problem.message}")
  }

  older = replay.run(events, Queue.open(options.batch_size))
  newer = replay.run(events, Tracker(options.batch_size))
  listing = if options.batches { report.batches(older, newer) } else { "" }
  io.write_stdout(listing + report.comparison(older, newer)) catch e {
    return io.report(3, "wrongframes: the output is incomplete: {e}")
  }

  0
}
