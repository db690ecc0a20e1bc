// Works out what became of a shot from a night's events and the workers' attempts alone, whatever
// a scheduler or a ledger says.
import ../farm { Attempt }
import ../frames { Frame, Range }
import ../night { Night }
import ../replay { Run }

// What the artists have asked of a shot by the end of the night.
pub data Wanted { revision: Int, range: Range, bad_frames: List<Frame> }

pub fn wanted_of(events: Night, name: Str) -> Wanted {
  var wanted = Wanted { revision: 0, range: Range { first: 0, last: 0 }, bad_frames: [] }
  for event in events.events {
    :change(shot, change) = event.action else continue
    if shot != name { continue }
    wanted = match change {
      :submit(range, bad_frames) => Wanted { revision: 1, range, bad_frames }
      :revise(bad_frames) => Wanted { ..wanted, revision: wanted.revision + 1, bad_frames }
      :trim(range) | :extend(range) => Wanted { ..wanted, range }
    }
  }

  wanted
}

// The attempts at a frame that ended since it was last out of the shot, in order.
pub fn attempts_at(events: Night, played: Run, name: Str, frame: Frame) -> List<Attempt> {
  var since = 0, is_inside = false
  for event in events.events {
    :change(shot, :submit(range, _) | :trim(range) | :extend(range)) = event.action else continue
    if shot != name { continue }
    if not is_inside { since = event.at }
    is_inside = range.first <= frame <= range.last
  }

  played.attempts.filter(
    it => it.ended > since and it.batch.shot == name and it.batch.frames.has(frame)
  )
}

// The revisions that those attempts delivered.
pub fn deliveries(events: Night, played: Run, name: Str, frame: Frame) -> List<Int> {
  attempts_at(events, played, name, frame)
    .filter(it => it.outcome == :rendered)
    .map(it => Int(it.batch.revision))
}
