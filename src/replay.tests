// Short nights that each show one thing. The drawn ones are in generated/.
import ./backlog { BatchSize }
import ./farm { Queue }
import ./night { parse }
import ./tracker { Tracker }

// Returns the older queue's run, and the new tracker's.
pub fn run_sides(events: Night, batch_size: BatchSize = 8) -> (Run, Run) {
  (run(events, Queue.open(batch_size)), run(events, Tracker(batch_size)))
}

fn run_both(text: Str, batch_size: BatchSize = 8) -> (Run, Run) {
  run_sides(parse(text), batch_size)
}

test "a slow worker's late result spoils only the older queue's shot" {
  (older, newer) = run_both("""
    0:00 join slow 600
    0:00 join fast 10
    0:00 submit fort 1-4
    0:01 revise fort
    """)
  expect older.shots["fort"].is_called_finished and newer.shots["fort"].is_called_finished
  expect older.shots["fort"].ledger.wasted_by(:overwritten) == 4
  expect older.shots["fort"].ledger.lacking() == 4 and newer.shots["fort"].ledger.lacking() == 0
}

test "at one moment, batches end, then events apply, and then batches start" {
  (older, newer) = run_both("""
    0:00 join blade 30
    0:00 submit fort 1-2
    0:01 revise fort
    0:01 revise fort
    0:02 end
    """)
  fort = each(older, newer).shots["fort"]
  expect fort.is_called_finished and fort.ledger.renders == 4
  expect fort.ledger.wasted_by(:superseded) == 2
}

test "a batch that's still running when the night ends isn't counted" {
  (older, newer) = run_both("0:00 join blade 31\n0:00 submit fort 1-2\n0:01 end")
  fort = each(older, newer).shots["fort"]
  expect not fort.is_called_finished and fort.ledger.renders == 0
}

test "a shot is finished the moment its last frame arrives, though an older batch still runs" {
  (end, is_finished) = each(("0:01:39", false), ("0:01:40", true))
  (older, newer) = run_both("""
    0:00 join slow 600
    0:00 join fast 10
    0:00 submit fort 1-4
    0:01 revise fort
    {end} end
    """)
  fort = each(older, newer).shots["fort"]
  expect fort.is_called_finished == is_finished
  expect fort.ledger.lacking() == if is_finished { 0 } else { 4 }
}

test "while a revision's frames are running, only the older queue takes a late result for them" {
  (older, newer) = run_both("""
    0:00 join fast 20
    0:00 join slow 600
    0:00 submit fort 1-4
    0:01 revise fort
    0:02 end
    """)
  expect older.shots["fort"].is_called_finished and not newer.shots["fort"].is_called_finished
}

test "a running frame that's trimmed off and put back can go to a second worker" {
  (leaving, repeated) = each(("", 4), ("0:02 leave blade", 0))
  (_, newer) = run_both("""
    0:00 join blade 100
    0:00 submit fort 1-5
    0:01 trim fort 1-1
    0:01 extend fort 1-5
    {leaving}
    0:03 join spare 1
    """)
  expect newer.shots["fort"].is_called_finished
  expect newer.shots["fort"].ledger.wasted_by(:repeated) == repeated
}

test "a frame that's put back waits once, though its first batch is lost" {
  (_, newer) = run_both("""
    0:00 join blade 100
    0:00 submit fort 1-5
    0:01 trim fort 1-1
    0:01 extend fort 1-5
    0:02 leave blade
    0:03 revise fort
    """)
  expect newer.effects.last()?.before == 5
}

test "a frame that's put back stops waiting when its first batch delivers it" {
  (_, newer) = run_both("""
    0:00 join blade 100
    0:00 submit fort 1-5
    0:01 trim fort 1-1
    0:01 extend fort 1-5
    """)
  expect newer.shots["fort"].is_called_finished and newer.shots["fort"].ledger.renders == 5
}

test "a slow failure doesn't retry frames that have since been rendered or named as bad" {
  (_, newer) = run_both("""
    0:00 join slow 100
    0:00 join fast 1
    0:00 submit fort 1-5 bad 5
    0:01 trim fort 1-1
    0:01 extend fort 1-5
    """)
  expect newer.attempts.filter(it => it.started >= 500).map(it => it.batch.frames) == [[1]]
  expect newer.shots["fort"].bad_frames == [5]
}

test "both sides fill their batches to the size that was asked for" {
  size: BatchSize = each(1, 8, 50)
  (older, newer) = run_both("0:00 join blade 1\n0:00 submit fort 1-100", size)
  expect each(older, newer).attempts.map(it => it.batch.frames.size).max() == size
}
