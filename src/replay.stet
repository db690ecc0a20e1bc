// Plays a night's events against one scheduler, with a Go pool of its own.
import ./farm { Attempt, Pool, Seconds }
import ./frames { Frame, Revision }
import ./ledger { Ledger }
import ./night { Change, Night }
import ./scheduler { Scheduler }

// How many of a shot's frames were waiting just before a change to it, and just after.
pub data Effect { at: Seconds, shot: Text, change: Change, before: Int, after: Int }

pub type EndedBy = revise | trim | release
pub data HoldEnd { at: Seconds, by: EndedBy }

pub data Hold {
  shot: Text,
  revision: Revision,
  from: Seconds,
  strikes: List<List<Frame>>,  // As they were when the hold began.
  end: HoldEnd? = none,
}

pub data ShotResult {
  ledger: Ledger,
  is_called_finished: Bool,
  is_held: Bool,
  bad_frames: List<Frame>,
}

pub data Run {
  effects: List<Effect>,
  attempts: List<Attempt>,  // In the order that they ended.
  holds: List<Hold>,        // In the order that they began.
  shots: Map<Text, ShotResult>,
}

type Replay<S: Scheduler> {
  scheduler: S,
  pool: Pool,
  now: Seconds = 0,
  ledgers: Map<Text, Ledger> = Map(),
  effects: List<Effect> = [],
  attempts: List<Attempt> = [],
  holds: List<Hold> = [],
  open_holds: Map<Text, Size> = Map(),  // Each held shot's position in `holds`.
}
  claim every attempt in @attempts { @ledgers.has(attempt.batch.shot) }
  claim every name, ledger in @ledgers { ledger.renders == renders_of(name, @attempts) }

spec fn renders_of(shot: Str, attempts: [Attempt]) -> Int {
  attempts.sum(attempt => if attempt.batch.shot == shot { attempt.renders } else { 0 })
}

pub fn run<S: Scheduler>(night: Night, take scheduler: S) -> Run {
  // Every render that a worker made is in its own shot's ledger, once.
  claim every attempt in result.attempts { result.shots.has(attempt.batch.shot) }
  claim every name, shot in result.shots {
    shot.ledger.renders == renders_of(name, result.attempts)
  }

  var replay = Replay { scheduler, pool: Pool() }
  for event in night.events {
    replay.work_until(event.at)
    match event.action {
      :join(worker, seconds_per_frame) => replay.pool.join(worker, seconds_per_frame)
      :leave(worker) => if replay.pool.leave(worker) is some(lost) { replay.record(lost) }
      :change(shot, change) => replay.change(shot, change)
      :release(shot) => replay.release(shot)
      :rush(shot) => replay.scheduler.rush(shot)
    }
  }

  if night.end is some(end) { replay.work_until(end) } else { replay.work_until_idle() }

  var shots = Map<Text, ShotResult>()
  for name, ledger in replay.ledgers {
    invariant every key, shot in shots { identical(replay.ledgers.get(key), some(shot.ledger)) }
    invariant every key, _ in replay.ledgers { _rest.has(key) or shots.has(key) }

    shots[name] = ShotResult {
      ledger,
      is_called_finished: replay.scheduler.calls_finished(name),
      is_held: replay.scheduler.is_held(name),
      bad_frames: replay.scheduler.bad_frames(name),
    }
  }

  Run {
    effects: take replay.effects,
    attempts: take replay.attempts,
    holds: take replay.holds,
    shots,
  }
}

// Batches that end at the deadline are taken in. None starts then, since more events may follow at
// the same time.
fn Replay.work_until(edit self, deadline: Seconds) {
  while @now < deadline {
    @scheduler.fill(edit @pool)
    @advance(min(@pool.next_end() else deadline, deadline))
  }
}

fn Replay.work_until_idle(edit self) {
  loop {
    @scheduler.fill(edit @pool)
    @advance(@pool.next_end() else return)
  }
}

fn Replay.advance(edit self, to: Seconds) {
  @now = to
  for attempt in take @pool.advance(to) { @record(attempt) }
}

fn Replay.record(edit self, take attempt: Attempt) {
  claim @attempts == old @attempts + [old attempt]

  stored = @scheduler.settle(attempt.batch, attempt.outcome)
  if attempt.outcome == :failed { @note_hold_start(attempt.batch.shot) }
  @ledgers[attempt.batch.shot].record(attempt, Set.of(stored))
  @attempts.push(attempt)
}

fn Replay.change(edit self, shot: Str, change: Change) {
  // `night.parse` sees to this. A second submission would lose the shot's ledger.
  require @ledgers.has(shot) != (change is :submit(_, _))

  before = if change is :submit(_, _) { 0 } else { @scheduler.frames_waiting(shot) }
  @scheduler.apply(shot, change)
  @effects.push(Effect { at: @now, shot, change, before, after: @scheduler.frames_waiting(shot) })

  match change {
    :submit(range, _) => @ledgers[shot] = Ledger(range)
    :revise(_) => @ledgers[shot].revise()
    :trim(range) | :extend(range) => @ledgers[shot].set_range(range)
  }

  if change is :revise(_) { @note_hold_end(shot, :revise) }
  if change is :trim(_) { @note_hold_end(shot, :trim) }

  if change is :submit(_, bad_frames) | :revise(bad_frames) {
    @pool.break_frames(shot, @ledgers[shot].revision, bad_frames)
  }
}

fn Replay.release(edit self, shot: Str) {
  @scheduler.release(shot)
  @note_hold_end(shot, :release)
}

// Records a hold, if the shot has just become held.
fn Replay.note_hold_start(edit self, shot: Str) {
  if not @scheduler.is_held(shot) or @open_holds.has(shot) { return }
  @open_holds[shot] = @holds.size
  revision = @ledgers[shot].revision
  @holds.push(Hold { shot, revision, from: @now, strikes: @scheduler.strikes(shot) })
}

// Records the end of the shot's hold, if it has just stopped being held.
fn Replay.note_hold_end(edit self, shot: Str, by: EndedBy) {
  if @scheduler.is_held(shot) { return }
  position = @open_holds.swap_remove(shot) else return
  @holds[position].end = HoldEnd { at: @now, by }
}
