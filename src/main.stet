// wrongframes [--batch-size N] [--hold-after N] [--batches] [NIGHT]
//
// Plays one night's events against the older Go queue and the new tracker, and compares them.
import cli
import io
import ./backlog { BatchSize }
import ./farm { Queue }
import ./night
import ./replay
import ./report
import ./strikes { StrikeLimit }
import ./tracker { Tracker }

// Replays a night of rendering with the old queue and the new tracker, and compares them.
data Options {
  file: cli.File?,            // the night's events, or else standard input
  batch_size: BatchSize = 8,  // the most frames that a worker takes at once
  hold_after: StrikeLimit?,   // set a shot aside while it has this many strikes
  batches: Bool,              // list every batch before the report
}

Options is cli.Cli { file as "NIGHT" }

fn main() -> u8 {
  options = cli.read<Options>("wrongframes") catch e { return cli.report(e) }
  input = (io.reader_or_stdin(options.file?.path()).read_all()) catch e {
    return io.report(2, "wrongframes: {e}")
  }

  events = night.parse(input) catch invalid {
    return io.report(1, "wrongframes: line {invalid.number}: {invalid.problem.message}")
  }

  older = replay.run(events, Queue.open(options.batch_size))
  newer = replay.run(events, Tracker(options.batch_size, options.hold_after))
  listing = if options.batches { report.batches(older, newer) } else { "" }
  summary = report.comparison(older, newer, shows_holds: options.hold_after is not none)
  io.write_stdout(listing + summary) catch e {
    return io.report(3, "wrongframes: the output is incomplete: {e}")
  }

  0
}
