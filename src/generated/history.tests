// Works out what became of a shot from a night's events and the workers' attempts, whatever a
// scheduler or a ledger says, and has the checks that apply to more than one kind of night.
import ../farm { Attempt }
import ../frames { Frame, Range }
import ../night { Night }
import ../replay { Run }

// What the artists have asked of a shot by the end of the night.
pub data Wanted { revision: Int, range: Range, bad_frames: List<Frame> }

pub fn Wanted.bad_in_range(self) -> List<Frame> {
  @range.frames().filter(frame => @bad_frames.has(frame))
}

pub fn wanted_of(events: Night, name: Str) -> Wanted {
  var wanted = Wanted { revision: 0, range: Range { first: 0, last: 0 }, bad_frames: [] }
  for event in events.events {
    :change(shot, change) = event.action else continue
    if shot != name { continue }
    wanted = match change {
      :submit(range, bad_frames) => Wanted { revision: 1, range, bad_frames }
      :revise(bad_frames) => Wanted { ..wanted, revision: wanted.revision + 1, bad_frames }
      :trim(range) | :extend(range) => Wanted { ..wanted, range }
    }
  }

  wanted
}

// The attempts at a frame that ended since it was last out of the shot, in order.
pub fn attempts_at(events: Night, played: Run, name: Str, frame: Frame) -> List<Attempt> {
  var since = 0, is_inside = false
  for event in events.events {
    :change(shot, :submit(range, _) | :trim(range) | :extend(range)) = event.action else continue
    if shot != name { continue }
    if not is_inside { since = event.at }
    is_inside = range.first <= frame <= range.last
  }

  played.attempts.filter(
    it => it.ended > since and it.batch.shot == name and it.batch.frames.has(frame)
  )
}

// The revisions that those attempts delivered.
pub fn deliveries(events: Night, played: Run, name: Str, frame: Frame) -> List<Int> {
  attempts_at(events, played, name, frame)
    .filter(it => it.outcome == :rendered)
    .map(it => Int(it.batch.revision))
}

// Every good frame was rendered from the current revision, and every bad one is named.
pub fn expect_rendered_or_named(events: Night, played: Run, name: Str) {
  shot = played.shots[name]
  wanted = wanted_of(events, name)
  bad = wanted.bad_in_range()
  expect shot.bad_frames == bad and shot.ledger.lacking() == bad.size
  expect shot.is_called_finished == bad.is_empty()
  expect shot.ledger.wasted_by(:overwritten) == 0
  for frame in wanted.range.frames() {
    expect deliveries(events, played, name, frame).has(wanted.revision) != bad.has(frame)
  }
}

// Whatever a shot started once a hold had begun, it started after that hold's end.
pub fn expect_no_start_while_held(played: Run) {
  for hold in played.holds {
    for attempt in played.attempts {
      if attempt.batch.shot != hold.shot or attempt.started < hold.from { continue }
      expect hold.end is some(end) and attempt.started >= end.at
    }
  }
}
