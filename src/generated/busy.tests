// Checks both sides against what the workers delivered, on nights of many changes.
import random
import ../farm { Queue }
import ../night { Night }
import ../replay { Run, run, run_sides }
import ../scheduler { Scheduler }
import ../tracker { Tracker }
import ./history { attempts_at, deliveries, expect_rendered_or_named, wanted_of }
import ./nights { SmallBatch, busy_events, busy_night, night_of }

test "on a busy night, the new tracker renders every good frame and names every bad one" (
  seed: u32,
  batch_size: SmallBatch,
) {
  events = busy_night(seed)
  played = run(events, Tracker(batch_size))
  expect played.attempts.all(it => 1 <= it.batch.frames.size <= batch_size)
  for name, _ in played.shots { expect_rendered_or_named(events, played, name) }
}

test "on a busy night, the new tracker never starts a frame that's rendered or named as bad" (
  seed: u32,
  batch_size: SmallBatch,
) {
  events = busy_night(seed)
  played = run(events, Tracker(batch_size))
  for name, shot in played.shots {
    for frame in shot.ledger.range.frames() {
      attempts = attempts_at(events, played, name, frame)
        .filter(it => it.batch.revision == shot.ledger.revision)
      decisive = attempts.first_where(it => {
        it.outcome == :rendered or (it.outcome == :failed and it.batch.frames.size == 1)
      }) else panic("the night ran until its workers were idle")

      expect attempts.all(it => it.started < decisive.ended)
    }
  }
}

test "on a busy night, the older queue keeps whichever picture came last" (
  seed: u32,
  batch_size: SmallBatch,
) {
  events = busy_night(seed)
  played = run(events, Queue.open(batch_size))
  for name, shot in played.shots {
    wanted = wanted_of(events, name)
    latest =
      wanted.range.frames().filter_map(frame => deliveries(events, played, name, frame).last())
    expect shot.ledger.kept() == latest.count(revision => revision == wanted.revision)

    // The report relies on this when it says that what a finished shot lacks is the wrong version.
    if shot.is_called_finished { expect latest.size == wanted.range.frames().size }
  }
}

test "on a busy night, the ledgers count every render that the workers made" (seed: u32) {
  (older, newer) = run_sides(busy_night(seed))
  for played in [older, newer] {
    expect played.shots.values().sum(it => it.ledger.kept() + it.ledger.wasted())
      == played.attempts.sum(it => it.renders)
  }
}

test "on a busy night, each change's effect shows what it queued" (seed: u32) {
  (older, newer) = run_sides(busy_night(seed))
  var lengths = Map<Text, Int>()
  for index, effect in newer.effects {
    in_older = older.effects[index]
    was = lengths.get(effect.shot) else 0
    if effect.change is :submit(range, _) | :trim(range) | :extend(range) {
      lengths[effect.shot] = range.last - range.first + 1
    }

    length = lengths[effect.shot]
    match effect.change {
      :submit(_, _) | :revise(_) => expect effect.after == length and in_older.after == length
      :trim(_) => expect effect.after <= effect.before and in_older.after <= in_older.before
      :extend(_) => expect effect.after - effect.before == length - was and in_older.after == length
    }
  }
}

// Ends a busy night as one of its last batches ends, or a second sooner, when it's still running.
fn end_early<S: Scheduler>(seed: u32, scheduler: fn() -> S) -> (Night, Run) {
  var rng = random.new(seed)
  drawn = busy_events(edit rng)
  whole = run(night_of(drawn), scheduler())
  last_event = drawn.last()?.at else panic("a busy night has events")
  ends = whole.attempts.map(it => it.ended).filter(time => time > last_event)
  end = if rng.choice(ends) is some(time) { time - rng.below(2) } else { last_event }

  events = night_of(drawn, end)
  played = run(events, scheduler())
  expect played.attempts == whole.attempts.filter(it => it.ended <= end)
  (events, played)
}

test "while work is running, the new tracker calls finished just the shots that are" (
  seed: u32,
  batch_size: SmallBatch,
) {
  (events, played) = end_early(seed, () => Tracker(batch_size))
  for name, shot in played.shots {
    wanted = wanted_of(events, name)
    lacking = wanted.range.frames()
      .count(frame => not deliveries(events, played, name, frame).has(wanted.revision))
    expect shot.is_called_finished == (lacking == 0) and shot.ledger.lacking() == lacking
    expect shot.bad_frames.all(frame => wanted.bad_frames.has(frame))
    expect shot.bad_frames == wanted.range.frames().filter(frame => {
      attempts_at(events, played, name, frame).any(it => {
        it.outcome == :failed and it.batch.revision == wanted.revision and it.batch.frames.size == 1
      })
    })
  }
}

test "while work is running, the older queue goes by what has arrived since it started again" (
  seed: u32,
  batch_size: SmallBatch,
) {
  (events, played) = end_early(seed, () => Queue.open(batch_size))
  for name, shot in played.shots {
    wanted = wanted_of(events, name)
    restart = events.events.last_where(event => {
      event.action is :change(changed, change) and changed == name and change is not :trim(_)
    }) else panic("the shot was submitted")

    expect shot.is_called_finished == wanted.range.frames().all(frame => {
      attempts_at(events, played, name, frame)
        .any(it => it.outcome == :rendered and it.ended > restart.at)
    })

    expect shot.ledger.kept() == wanted.range.frames()
      .count(frame => deliveries(events, played, name, frame).last() == wanted.revision)
  }
}
