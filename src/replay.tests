import random
import ./backlog { BatchSize }
import ./farm { Batch, Outcome, Queue }
import ./frames { Range }
import ./night { Event, parse, time_text }
import ./shot { Shot }
import ./tracker { Tracker }

// Returns the older queue's run, and the new tracker's.
fn run_both(events: Str, batch_size: BatchSize = 8) -> (Run, Run) {
  events_read = parse(events)
  (run(events_read, Queue.open(batch_size)), run(events_read, Tracker(batch_size)))
}

test "a slow worker's late result spoils only the older queue's shot" {
  (older, newer) = run_both("""
    0:00 join slow 600
    0:00 join fast 10
    0:00 submit fort 1-4
    0:01 revise fort
    """)
  expect older.shots["fort"].is_called_finished and newer.shots["fort"].is_called_finished
  expect older.shots["fort"].ledger.wasted_by(:overwritten) == 4
  expect older.shots["fort"].ledger.lacking() == 4 and newer.shots["fort"].ledger.lacking() == 0
}

test "at one moment, batches end, then events apply, and then batches start" {
  (older, newer) = run_both("""
    0:00 join blade 30
    0:00 submit fort 1-2
    0:01 revise fort
    0:01 revise fort
    0:02 end
    """)
  fort = each(older, newer).shots["fort"]
  expect fort.is_called_finished and fort.ledger.renders == 4
  expect fort.ledger.wasted_by(:superseded) == 2
}

test "a batch that's still running when the night ends isn't counted" {
  (older, newer) = run_both("0:00 join blade 31\n0:00 submit fort 1-2\n0:01 end")
  fort = each(older, newer).shots["fort"]
  expect not fort.is_called_finished and fort.ledger.renders == 0
}

test "a shot is finished the moment its last frame arrives, though an older batch still runs" {
  (end, is_finished) = each(("0:01:39", false), ("0:01:40", true))
  (older, newer) = run_both("""
    0:00 join slow 600
    0:00 join fast 10
    0:00 submit fort 1-4
    0:01 revise fort
    {end} end
    """)
  fort = each(older, newer).shots["fort"]
  expect fort.is_called_finished == is_finished
  expect fort.ledger.lacking() == if is_finished { 0 } else { 4 }
}

test "while a revision's frames are running, only the older queue takes a late result for them" {
  (older, newer) = run_both("""
    0:00 join fast 20
    0:00 join slow 600
    0:00 submit fort 1-4
    0:01 revise fort
    0:02 end
    """)
  expect older.shots["fort"].is_called_finished and not newer.shots["fort"].is_called_finished
}

test "a running frame that's trimmed off and put back can go to a second worker" {
  (leaving, repeated) = each(("", 4), ("0:02 leave blade", 0))
  (_, newer) = run_both("""
    0:00 join blade 100
    0:00 submit fort 1-5
    0:01 trim fort 1-1
    0:01 extend fort 1-5
    {leaving}
    0:03 join spare 1
    """)
  expect newer.shots["fort"].is_called_finished
  expect newer.shots["fort"].ledger.wasted_by(:repeated) == repeated
}

test "a frame that's put back waits once, though its first batch is lost" {
  (_, newer) = run_both("""
    0:00 join blade 100
    0:00 submit fort 1-5
    0:01 trim fort 1-1
    0:01 extend fort 1-5
    0:02 leave blade
    0:03 revise fort
    """)
  expect newer.effects.last()?.before == 5
}

test "a frame that's put back stops waiting when its first batch delivers it" {
  (_, newer) = run_both("""
    0:00 join blade 100
    0:00 submit fort 1-5
    0:01 trim fort 1-1
    0:01 extend fort 1-5
    """)
  expect newer.shots["fort"].is_called_finished and newer.shots["fort"].ledger.renders == 5
}

test "a slow failure doesn't retry frames that have since been rendered or named as bad" {
  (_, newer) = run_both("""
    0:00 join slow 100
    0:00 join fast 1
    0:00 submit fort 1-5 bad 5
    0:01 trim fort 1-1
    0:01 extend fort 1-5
    """)
  expect newer.attempts.filter(it => it.started >= 500).map(it => it.batch.frames) == [[1]]
  expect newer.shots["fort"].bad_frames == [5]
}

test "both sides fill their batches to the size that was asked for" {
  size: BatchSize = each(1, 8, 50)
  (older, newer) = run_both("0:00 join blade 1\n0:00 submit fort 1-100", size)
  expect each(older, newer).attempts.map(it => it.batch.frames.size).max() == size
}

// Two short shots that keep changing, while workers of different speeds come and go.
fn busy_night(seed: u32) -> Text {
  var rng = random.new(seed), now = 0, has_visitor = false
  var ranges = [(20, 30), (20, 24)]
  var text = "0:00 join slow 41\n0:00 join fast 5\n0:00 submit s0 20-30\n0:00 submit s1 20-24\n"
  for _ in 0..rng.below(20) {
    now += rng.below(4) * 20
    shot = rng.below(2)
    (first, last) = ranges[shot]
    event = match rng.below(5) {
      0 => "revise s{shot}"
      1 => "revise s{shot} bad {first + rng.below(4)} {last + rng.below(2)}"
      2 => {
        from = first + rng.below(last - first + 1)
        ranges[shot] = (from, from + rng.below(last - from + 1))
        "trim s{shot} {from}-{ranges[shot].1}"
      }
      3 => {
        ranges[shot] = (first - rng.below(min(first, 4) + 1), last + rng.below(9))
        "extend s{shot} {ranges[shot].0}-{ranges[shot].1}"
      }
      else => {
        has_visitor = not has_visitor
        if has_visitor { "join visitor 10" } else { "leave visitor" }
      }
    }

    text.add("{time_text(now)} {event}\n")
  }

  text
}

// What the artists have asked of a shot by the end of the night.
data Wanted { revision: Int, range: Range, bad_frames: List<Frame> }

fn wanted_of(events: Night, name: Str) -> Wanted {
  var wanted = Wanted { revision: 0, range: Range { first: 0, last: 0 }, bad_frames: [] }
  for event in events.events {
    :change(shot, change) = event.action else continue
    if shot != name { continue }
    wanted = match change {
      :submit(range, bad_frames) => Wanted { revision: 1, range, bad_frames }
      :revise(bad_frames) => Wanted { ..wanted, revision: wanted.revision + 1, bad_frames }
      :trim(range) | :extend(range) => Wanted { ..wanted, range }
    }
  }

  wanted
}

// The attempts at a frame that ended since it was last out of the shot, in order.
fn attempts_at(events: Night, played: Run, name: Str, frame: Frame) -> List<Attempt> {
  var since = 0, is_inside = false
  for event in events.events {
    :change(shot, :submit(range, _) | :trim(range) | :extend(range)) = event.action else continue
    if shot != name { continue }
    if not is_inside { since = event.at }
    is_inside = range.first <= frame <= range.last
  }

  played.attempts.filter(
    it => it.ended > since and it.batch.shot == name and it.batch.frames.has(frame)
  )
}

// The revisions that those attempts delivered.
fn deliveries(events: Night, played: Run, name: Str, frame: Frame) -> List<Int> {
  attempts_at(events, played, name, frame)
    .filter(it => it.outcome == :rendered)
    .map(it => Int(it.batch.revision))
}

type SmallBatch = Int where 1 <= it <= 9

test "on a busy night, the new tracker renders every good frame and names every bad one" (
  seed: u32,
  batch_size: SmallBatch,
) {
  events = parse(busy_night(seed))
  played = run(events, Tracker(batch_size))
  expect played.attempts.all(it => 1 <= it.batch.frames.size <= batch_size)
  for name, shot in played.shots {
    wanted = wanted_of(events, name)
    bad = wanted.range.frames().filter(frame => wanted.bad_frames.has(frame))
    expect shot.bad_frames == bad and shot.ledger.lacking() == bad.size
    expect shot.is_called_finished == bad.is_empty()
    expect shot.ledger.wasted_by(:overwritten) == 0
    for frame in wanted.range.frames() {
      expect deliveries(events, played, name, frame).has(wanted.revision) != bad.has(frame)
    }
  }
}

test "on a busy night, the new tracker never starts a frame that's rendered or named as bad" (
  seed: u32,
  batch_size: SmallBatch,
) {
  events = parse(busy_night(seed))
  played = run(events, Tracker(batch_size))
  for name, shot in played.shots {
    for frame in shot.ledger.range.frames() {
      attempts = attempts_at(events, played, name, frame)
        .filter(it => it.batch.revision == shot.ledger.revision)
      decisive = attempts.first_where(it => {
        it.outcome == :rendered or (it.outcome == :failed and it.batch.frames.size == 1)
      }) else panic("the night ran until its workers were idle")

      expect attempts.all(it => it.started < decisive.ended)
    }
  }
}

test "on a busy night, the older queue keeps whichever picture came last" (
  seed: u32,
  batch_size: SmallBatch,
) {
  events = parse(busy_night(seed))
  played = run(events, Queue.open(batch_size))
  for name, shot in played.shots {
    wanted = wanted_of(events, name)
    latest =
      wanted.range.frames().filter_map(frame => deliveries(events, played, name, frame).last())
    expect shot.ledger.kept() == latest.count(revision => revision == wanted.revision)

    // The report relies on this when it says that what a finished shot lacks is the wrong version.
    if shot.is_called_finished { expect latest.size == wanted.range.frames().size }
  }
}

test "on a busy night, the ledgers count every render that the workers made" (seed: u32) {
  (older, newer) = run_both(busy_night(seed))
  for played in [older, newer] {
    expect played.shots.values().sum(it => it.ledger.kept() + it.ledger.wasted())
      == played.attempts.sum(it => it.renders)
  }
}

test "on a busy night, each change's effect shows what it queued" (seed: u32) {
  (older, newer) = run_both(busy_night(seed))
  var lengths = Map<Text, Int>()
  for index, effect in newer.effects {
    in_older = older.effects[index]
    was = lengths.get(effect.shot) else 0
    if effect.change is :submit(range, _) | :trim(range) | :extend(range) {
      lengths[effect.shot] = range.last - range.first + 1
    }

    length = lengths[effect.shot]
    match effect.change {
      :submit(_, _) | :revise(_) => expect effect.after == length and in_older.after == length
      :trim(_) => expect effect.after <= effect.before and in_older.after <= in_older.before
      :extend(_) => expect effect.after - effect.before == length - was and in_older.after == length
    }
  }
}

// Ends a busy night as one of its last batches ends, or a second sooner, when it's still running.
fn end_early<S: Scheduler>(seed: u32, scheduler: fn() -> S) -> (Night, Run) {
  text = busy_night(seed)
  whole = run(parse(text), scheduler())
  last_event = parse(text).events.last()?.at else panic("a busy night has events")
  ends = whole.attempts.map(it => it.ended).filter(time => time > last_event)
  var rng = random.new(Int(seed) + 1)
  end = if rng.choice(ends) is some(time) { time - rng.below(2) } else { last_event }

  events = parse("{text}{time_text(end)} end")
  played = run(events, scheduler())
  expect played.attempts == whole.attempts.filter(it => it.ended <= end)
  (events, played)
}

test "while work is running, the new tracker calls finished just the shots that are" (
  seed: u32,
  batch_size: SmallBatch,
) {
  (events, played) = end_early(seed, () => Tracker(batch_size))
  for name, shot in played.shots {
    wanted = wanted_of(events, name)
    lacking = wanted.range.frames()
      .count(frame => not deliveries(events, played, name, frame).has(wanted.revision))
    expect shot.is_called_finished == (lacking == 0) and shot.ledger.lacking() == lacking
    expect shot.bad_frames.all(frame => wanted.bad_frames.has(frame))
    expect shot.bad_frames == wanted.range.frames().filter(frame => {
      attempts_at(events, played, name, frame).any(it => {
        it.outcome == :failed and it.batch.revision == wanted.revision and it.batch.frames.size == 1
      })
    })
  }
}

test "while work is running, the older queue goes by what has arrived since it started again" (
  seed: u32,
  batch_size: SmallBatch,
) {
  (events, played) = end_early(seed, () => Queue.open(batch_size))
  for name, shot in played.shots {
    wanted = wanted_of(events, name)
    restart = events.events.last_where(event => {
      event.action is :change(changed, change) and changed == name and change is not :trim(_)
    }) else panic("the shot was submitted")

    expect shot.is_called_finished == wanted.range.frames().all(frame => {
      attempts_at(events, played, name, frame)
        .any(it => it.outcome == :rendered and it.ended > restart.at)
    })

    expect shot.ledger.kept() == wanted.range.frames()
      .count(frame => deliveries(events, played, name, frame).last() == wanted.revision)
  }
}

// A busy night with many more bad frames, and a few releases.
fn crashing_night(seed: u32) -> Text {
  var rng = random.new(Int(seed) + 2), text = ""
  for line in busy_night(seed).lines() {
    (time, _) = line.cut(' ')
    if time != "0:00" and rng.below(6) == 0 { text.add("{time} release s{rng.below(2)}\n") }
    text.add(line)
    if line.contains("submit") { text.add(" bad 20") }
    if line.contains("submit") or line.contains("bad") {
      for _ in 0..rng.below(12) { text.add(" {16 + rng.below(20)}") }
    }

    text.add("\n")
  }

  text
}

// The rules for holds, written plainly from README.md.
data ModelShot { wanted: Wanted, strikes: List<List<Frame>> = [], is_released: Bool = false }
data HoldModel { limit: Int, shots: Map<Text, ModelShot> = Map(), holds: List<Hold> = [] }

fn HoldModel.take_failure(edit self, attempt: Attempt) {
  frames = attempt.batch.frames.sorted()
  edit shot = @shots[attempt.batch.shot]
  if attempt.batch.revision != shot.wanted.revision { return }
  if not frames.all(frame => shot.wanted.range.has(frame)) { return }

  if shot.strikes.all(strike => not strike.any(frame => frames.has(frame))) {
    shot.strikes.push(frames)
  } else if shot.strikes.find_where(strike => frames.all(frame => strike.has(frame))) is some(at) {
    shot.strikes[at] = frames
  }

  @review(attempt.batch.shot, attempt.ended, none)
}

fn HoldModel.take_event(edit self, event: Event) {
  match event.action {
    :change(name, :submit(range, bad_frames)) => {
      @shots[name] = ModelShot { wanted: Wanted { revision: 1, range, bad_frames } }
    }
    :change(name, :revise(bad_frames)) => {
      was = @shots[name].wanted
      @shots[name] = ModelShot { wanted: Wanted { ..was, revision: was.revision + 1, bad_frames } }
      @review(name, event.at, :revise)
    }
    :change(name, :trim(range)) => {
      @shots[name].wanted.range = range
      @shots[name].strikes.retain(strike => strike.all(frame => range.has(frame)))
      @review(name, event.at, :trim)
    }
    :change(name, :extend(range)) => @shots[name].wanted.range = range
    :release(name) => {
      @shots[name].is_released = true
      @review(name, event.at, :release)
    }
    :join(_, _) | :leave(_) | :rush(_) => {}
  }
}

fn HoldModel.review(edit self, name: Str, now: Seconds, cause: EndedBy?) {
  shot = @shots[name]
  open = @holds.find_where(hold => hold.shot == name and hold.end is none)
  if shot.strikes.size >= @limit and not shot.is_released {
    // The rules never hold a shot unless that many of its frames really crash.
    expect shot.wanted.range.frames().count(frame => shot.wanted.bad_frames.has(frame)) >= @limit
    if open is not none { return }
    strikes = shot.strikes.sorted_by(strike => strike[0])
    @holds.push(Hold { shot: name, revision: shot.wanted.revision, from: now, strikes })
  } else if open is some(at) {
    @holds[at].end = HoldEnd { at: now, by: cause else panic("a failure never ends a hold") }
  }
}

fn expected_holds(events: Night, played: Run, limit: Int) -> List<Hold> {
  var model = HoldModel { limit }
  var failures = played.attempts.filter(it => it.outcome == :failed)
  for event in events.events {
    while failures.first() is some(next) and next.ended <= event.at {
      model.take_failure(failures.remove(0))
    }

    model.take_event(event)
  }

  for failure in failures { model.take_failure(failure) }
  model.holds
}

type SmallLimit = Int where 1 <= it <= 4

test "on a crashing night, the holds follow the rules, and a held shot starts nothing" (
  seed: u32,
  batch_size: SmallBatch,
  limit: SmallLimit,
) {
  events = parse(crashing_night(seed))
  played = run(events, Tracker(batch_size, limit))
  expect played.holds == expected_holds(events, played, limit)
  for hold in played.holds {
    for attempt in played.attempts {
      if attempt.batch.shot != hold.shot or attempt.started < hold.from { continue }
      expect hold.end is some(end) and attempt.started >= end.at
    }
  }

  for name, shot in played.shots {
    expect shot.is_held == played.holds.any(hold => hold.shot == name and hold.end is none)
  }
}

test "on a crashing night, each frame is rendered or named as bad once its shot isn't held" (
  seed: u32,
  batch_size: SmallBatch,
  limit: SmallLimit,
  releases_all: Bool,
) {
  morning = if releases_all { "9:00 release s0\n9:00 release s1" } else { "" }
  events = parse(crashing_night(seed) + morning)
  played = run(events, Tracker(batch_size, limit))
  for name, shot in played.shots {
    wanted = wanted_of(events, name)
    bad = wanted.range.frames().filter(frame => wanted.bad_frames.has(frame))
    if shot.is_held {
      expect not releases_all and bad.size >= limit
    } else {
      expect shot.bad_frames == bad and shot.ledger.lacking() == bad.size
    }
  }
}

test "on a crashing night, releases change nothing on either side if holding is off" (seed: u32) {
  text = crashing_night(seed)
  (older, newer) = run_both(text)
  (plain_older, plain_newer) =
    run_both(text.lines().filter(it => not it.contains("release")).join("\n"))
  for (played, plain) in [(older, plain_older), (newer, plain_newer)] {
    expect played.attempts == plain.attempts and played.effects == plain.effects
    expect played.holds.is_empty()
  }
}

// A crashing night with a third shot, and rushes both at its other events and between them.
fn rushed_night(seed: u32) -> Text {
  var rng = random.new(Int(seed) + 3), text = "", shots = List<Text>(), now = 0
  plain = "0:00 submit s2 1-{1 + rng.below(20)} bad 7\n{crashing_night(seed)}"
  lines = plain.lines()
  for index, event in parse(plain).events {
    while rng.below(3) == 0 and rng.choice(shots) is some(name) {
      now = min(now + rng.below(60), event.at)
      text.add("{time_text(now)} rush {name}\n")
    }

    if event.action is :change(name, :submit(_, _)) { shots.push(name) }
    text.add("{lines[index]}\n")
    now = event.at
  }

  "{text}{time_text(now + rng.below(60))} rush s{rng.below(3)}\n"
}

// The order of batches, written plainly from README.md. It looks at every shot for each batch.
data PlainOrder {
  batch_size: BatchSize,
  limit: SmallLimit?,
  shots: Map<Text, Shot> = Map(),
  rushed: Text? = none,
}

fn PlainOrder.next_shot(self) -> Text? {
  ready = @shots.keys().filter(name => @frames_waiting(name) > 0 and not @is_held(name))
  ready.first_where(name => @rushed == name)
    else ready.first_where(name => not @shots[name].backlog.previews.is_empty())
    else ready.first_where(name => not @shots[name].backlog.retries.is_empty())
    else ready.first()
}

PlainOrder is Scheduler {
  fn fill(edit self, edit pool: Pool) {
    while pool.has_idle_worker() and @next_shot() is some(name) {
      frames = @shots[name].next_batch(@batch_size)
      pool.start(Batch { shot: name, revision: @shots[name].revision, frames })
    }
  }

  fn apply(edit self, name: Str, change: Change) {
    match change {
      :submit(range, _) => @shots[name] = Shot(range, @limit)
      :revise(_) => @shots[name].revise()
      :trim(range) => @shots[name].trim(range)
      :extend(range) => @shots[name].extend(range)
    }
  }

  fn settle(edit self, batch: Batch, outcome: Outcome) -> List<Frame> {
    match outcome {
      :rendered => return @shots[batch.shot].accept(batch.revision, batch.frames)
      :failed => @shots[batch.shot].isolate(batch.revision, batch.frames)
      :lost => @shots[batch.shot].requeue(batch.revision, batch.frames)
    }

    []
  }

  fn frames_waiting(self, name: Str) -> Int { @shots[name].backlog.frame_count() }
  fn calls_finished(self, name: Str) -> Bool { @shots[name].is_finished() }
  fn bad_frames(self, name: Str) -> List<Frame> { @shots[name].bad_frames.keys().sorted() }
  fn release(edit self, name: Str) { @shots[name].release() }
  fn is_held(self, name: Str) -> Bool { @shots[name].is_held() }
  fn strikes(self, name: Str) -> List<List<Frame>> { @shots[name].strikes.in_order() }
  fn rush(edit self, name: Str) { @rushed = name }
}

test "on a rushed night, batches start in the order that the rules give" (
  seed: u32,
  batch_size: SmallBatch,
  limit: SmallLimit?,
) {
  events = parse(rushed_night(seed))
  played = run(events, Tracker(batch_size, limit))
  expected = run(events, PlainOrder { batch_size, limit })
  expect played.attempts == expected.attempts and played.effects == expected.effects
}

test "on a rushed night, no frame is lost, and a held shot starts nothing" (
  seed: u32,
  batch_size: SmallBatch,
  limit: SmallLimit?,
) {
  events = parse(rushed_night(seed) + "9:00 release s0\n9:00 release s1\n9:00 release s2")
  played = run(events, Tracker(batch_size, limit))
  for name, shot in played.shots {
    wanted = wanted_of(events, name)
    bad = wanted.range.frames().filter(frame => wanted.bad_frames.has(frame))
    expect shot.bad_frames == bad and shot.ledger.lacking() == bad.size
  }

  for hold in played.holds {
    end = hold.end else panic("every shot was released")
    expect not played.attempts.any(
      it => it.batch.shot == hold.shot and hold.from <= it.started < end.at
    )
  }
}

test "on a rushed night, the older queue does what it would without the rushes" (seed: u32) {
  text = rushed_night(seed)
  played = run(parse(text), Queue.open(8))
  plain = run(parse(text.lines().filter(it => not it.contains("rush")).join("\n")), Queue.open(8))
  expect played.attempts == plain.attempts and played.effects == plain.effects
}
