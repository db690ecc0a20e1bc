import random
import ./backlog { BatchSize }
import ./farm { Queue }
import ./frames { Range }
import ./night { parse, time_text }
import ./tracker { Tracker }

// Returns the older queue's run, and the new tracker's.
fn run_both(events: Str, batch_size: BatchSize = 8) -> (Run, Run) {
  events_read = parse(events)
  (run(events_read, Queue.open(batch_size)), run(events_read, Tracker(batch_size)))
}

test "a slow worker's late result spoils only the older queue's shot" {
  (older, newer) = run_both("""
    0:00 join slow 600
    0:00 join fast 10
    0:00 submit fort 1-4
    0:01 revise fort
    """)
  expect older.shots["fort"].is_called_finished and newer.shots["fort"].is_called_finished
  expect older.shots["fort"].ledger.wasted_by(:overwritten) == 4
  expect older.shots["fort"].ledger.lacking() == 4 and newer.shots["fort"].ledger.lacking() == 0
}

test "at one moment, batches end, then events apply, and then batches start" {
  (older, newer) = run_both("""
    0:00 join blade 30
    0:00 submit fort 1-2
    0:01 revise fort
    0:01 revise fort
    0:02 end
    """)
  fort = each(older, newer).shots["fort"]
  expect fort.is_called_finished and fort.ledger.renders == 4
  expect fort.ledger.wasted_by(:superseded) == 2
}

test "a batch that's still running when the night ends isn't counted" {
  (older, newer) = run_both("0:00 join blade 31\n0:00 submit fort 1-2\n0:01 end")
  fort = each(older, newer).shots["fort"]
  expect not fort.is_called_finished and fort.ledger.renders == 0
}

// Two short shots that keep changing, while workers of different speeds come and go.
fn busy_night(seed: u32) -> Text {
  var rng = random.new(seed), now = 0, has_visitor = false
  var ranges = [(20, 30), (20, 24)]
  var text = "0:00 join slow 41\n0:00 join fast 5\n0:00 submit s0 20-30\n0:00 submit s1 20-24\n"
  for _ in 0..rng.below(20) {
    now += rng.below(4) * 20
    shot = rng.below(2)
    (first, last) = ranges[shot]
    event = match rng.below(5) {
      0 => "revise s{shot}"
      1 => "revise s{shot} bad {first + rng.below(4)} {last + rng.below(2)}"
      2 => {
        from = first + rng.below(last - first + 1)
        ranges[shot] = (from, from + rng.below(last - from + 1))
        "trim s{shot} {from}-{ranges[shot].1}"
      }
      3 => {
        ranges[shot] = (first - rng.below(min(first, 4) + 1), last + rng.below(9))
        "extend s{shot} {ranges[shot].0}-{ranges[shot].1}"
      }
      else => {
        has_visitor = not has_visitor
        if has_visitor { "join visitor 10" } else { "leave visitor" }
      }
    }

    text.add("{time_text(now)} {event}\n")
  }

  text
}

// What the artists have asked of a shot by the end of the night.
data Wanted { revision: Int, range: Range, bad_frames: List<Frame> }

fn wanted_of(events: Night, name: Str) -> Wanted {
  var wanted = Wanted { revision: 0, range: Range { first: 0, last: 0 }, bad_frames: [] }
  for event in events.events {
    :change(shot, change) = event.action else continue
    if shot != name { continue }
    wanted = match change {
      :submit(range, bad_frames) => Wanted { revision: 1, range, bad_frames }
      :revise(bad_frames) => Wanted { ..wanted, revision: wanted.revision + 1, bad_frames }
      :trim(range) | :extend(range) => Wanted { ..wanted, range }
    }
  }

  wanted
}

// The revisions of a frame that workers delivered since it was last out of the shot, in order.
fn deliveries(events: Night, played: Run, name: Str, frame: Frame) -> List<Int> {
  var since = 0, is_inside = false
  for event in events.events {
    :change(shot, :submit(range, _) | :trim(range) | :extend(range)) = event.action else continue
    if shot != name { continue }
    if not is_inside { since = event.at }
    is_inside = range.first <= frame <= range.last
  }

  played.attempts
    .filter(it => it.outcome == :rendered and it.ended > since)
    .filter(it => it.batch.shot == name and it.batch.frames.has(frame))
    .map(it => Int(it.batch.revision))
}

type SmallBatch = Int where 1 <= it <= 9

test "on a busy night, the new tracker renders every good frame and names every bad one" (
  seed: u32,
  batch_size: SmallBatch,
) {
  events = parse(busy_night(seed))
  played = run(events, Tracker(batch_size))
  expect played.attempts.all(it => 1 <= it.batch.frames.size <= batch_size)
  for name, shot in played.shots {
    wanted = wanted_of(events, name)
    bad = wanted.range.frames().filter(frame => wanted.bad_frames.has(frame))
    expect shot.bad_frames == bad and shot.ledger.lacking() == bad.size
    expect shot.is_called_finished == bad.is_empty()
    expect shot.ledger.wasted_by(:overwritten) == 0
    for frame in wanted.range.frames() {
      expect deliveries(events, played, name, frame).has(wanted.revision) != bad.has(frame)
    }
  }
}

test "on a busy night, the older queue keeps whichever picture came last" (
  seed: u32,
  batch_size: SmallBatch,
) {
  events = parse(busy_night(seed))
  played = run(events, Queue.open(batch_size))
  for name, shot in played.shots {
    wanted = wanted_of(events, name)
    latest =
      wanted.range.frames().filter_map(frame => deliveries(events, played, name, frame).last())
    expect shot.ledger.kept() == latest.count(revision => revision == wanted.revision)

    // The report relies on this when it says that what a finished shot lacks is the wrong version.
    if shot.is_called_finished { expect latest.size == wanted.range.frames().size }
  }
}

test "on a busy night, the ledgers count every render that the workers made" (seed: u32) {
  (older, newer) = run_both(busy_night(seed))
  for played in [older, newer] {
    expect played.shots.values().sum(it => it.ledger.kept() + it.ledger.wasted())
      == played.attempts.sum(it => it.renders)
  }
}
