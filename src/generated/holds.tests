// Checks holds against a plain model, on nights of many crashes.
import ../farm { Attempt, Seconds }
import ../frames { Frame }
import ../night { Event, Night }
import ../replay { EndedBy, Hold, HoldEnd, Run, run, run_sides }
import ../tracker { Tracker }
import ./history { Wanted, expect_no_start_while_held, expect_rendered_or_named, wanted_of }
import ./nights { SmallBatch, SmallLimit, crashing_night, night_of, with_morning_releases }

// The rules for holds, written plainly from README.md.
data ModelShot { wanted: Wanted, strikes: List<List<Frame>> = [], is_released: Bool = false }
data HoldModel { limit: Int, shots: Map<Text, ModelShot> = Map(), holds: List<Hold> = [] }

fn HoldModel.take_failure(edit self, attempt: Attempt) {
  frames = attempt.batch.frames.sorted()
  edit shot = @shots[attempt.batch.shot]
  if attempt.batch.revision != shot.wanted.revision { return }
  if not frames.all(frame => shot.wanted.range.has(frame)) { return }

  if shot.strikes.all(strike => not strike.any(frame => frames.has(frame))) {
    shot.strikes.push(frames)
  } else if shot.strikes.find_where(strike => frames.all(frame => strike.has(frame))) is some(at) {
    shot.strikes[at] = frames
  }

  @review(attempt.batch.shot, attempt.ended, none)
}

fn HoldModel.take_event(edit self, event: Event) {
  match event.action {
    :change(name, :submit(range, bad_frames)) => {
      @shots[name] = ModelShot { wanted: Wanted { revision: 1, range, bad_frames } }
    }
    :change(name, :revise(bad_frames)) => {
      was = @shots[name].wanted
      @shots[name] = ModelShot { wanted: Wanted { ..was, revision: was.revision + 1, bad_frames } }
      @review(name, event.at, :revise)
    }
    :change(name, :trim(range)) => {
      @shots[name].wanted.range = range
      @shots[name].strikes.retain(strike => strike.all(frame => range.has(frame)))
      @review(name, event.at, :trim)
    }
    :change(name, :extend(range)) => @shots[name].wanted.range = range
    :release(name) => {
      @shots[name].is_released = true
      @review(name, event.at, :release)
    }
    :join(_, _) | :leave(_) | :rush(_) => {}
  }
}

fn HoldModel.review(edit self, name: Str, now: Seconds, cause: EndedBy?) {
  shot = @shots[name]
  open = @holds.find_where(hold => hold.shot == name and hold.end is none)
  if shot.strikes.size >= @limit and not shot.is_released {
    // The rules never hold a shot unless that many of its frames really crash.
    expect shot.wanted.bad_in_range().size >= @limit
    if open is not none { return }
    strikes = shot.strikes.sorted_by(strike => strike[0])
    @holds.push(Hold { shot: name, revision: shot.wanted.revision, from: now, strikes })
  } else if open is some(at) {
    @holds[at].end = HoldEnd { at: now, by: cause else panic("a failure never ends a hold") }
  }
}

fn expected_holds(events: Night, played: Run, limit: Int) -> List<Hold> {
  var model = HoldModel { limit }
  var failures = played.attempts.filter(it => it.outcome == :failed)
  for event in events.events {
    while failures.first() is some(next) and next.ended <= event.at {
      model.take_failure(failures.remove(0))
    }

    model.take_event(event)
  }

  for failure in failures { model.take_failure(failure) }
  model.holds
}

test "on a crashing night, the holds follow the rules, and a held shot starts nothing" (
  seed: u32,
  batch_size: SmallBatch,
  limit: SmallLimit,
) {
  events = crashing_night(seed)
  played = run(events, Tracker(batch_size, limit))
  expect played.holds == expected_holds(events, played, limit)
  expect_no_start_while_held(played)
  for name, shot in played.shots {
    expect shot.is_held == played.holds.any(hold => hold.shot == name and hold.end is none)
  }
}

test "on a crashing night, each frame is rendered or named as bad once its shot isn't held" (
  seed: u32,
  batch_size: SmallBatch,
  limit: SmallLimit,
  releases_all: Bool,
) {
  var events = crashing_night(seed)
  if releases_all { events = with_morning_releases(events) }
  played = run(events, Tracker(batch_size, limit))
  for name, shot in played.shots {
    if shot.is_held {
      expect not releases_all and wanted_of(events, name).bad_in_range().size >= limit
    } else {
      expect_rendered_or_named(events, played, name)
    }
  }
}

test "on a crashing night, releases change nothing on either side if holding is off" (seed: u32) {
  events = crashing_night(seed)
  unreleased = night_of(events.events.filter(it => it.action is not :release(_)))
  (older, newer) = run_sides(events)
  (plain_older, plain_newer) = run_sides(unreleased)
  for (played, plain) in [(older, plain_older), (newer, plain_newer)] {
    expect played.attempts == plain.attempts and played.effects == plain.effects
    expect played.holds.is_empty()
  }
}
