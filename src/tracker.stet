// The new batching and completion, for all of a night's shots. The workers are still the Go pool's.
import ./agenda { Agenda }
import ./backlog { BatchSize, Kind, is_more_urgent }
import ./farm { Batch, Outcome, Pool }
import ./frames { Frame, times_in }
import ./night { Change }
import ./scheduler { Scheduler }
import ./shot { Shot }
import ./strikes { StrikeLimit }

pub type Tracker {
  batch_size: BatchSize,
  hold_after: StrikeLimit?,
  shots: Map<Text, Shot>,
  agenda: Agenda,
  // A position in `shots`. That shot keeps its place in the agenda, for when another is rushed.
  rushed: Size?,
}
  // The agenda is never stale.
  claim is_agenda_of(@agenda, @shots)
  claim if @rushed is some(at) { at < @shots.size }

  // A rush lasts until the next one, and no shot loses its place in the order of submission.
  claim every method except [rush] { @rushed == old @rushed }
  claim every method { (old @shots).keys().is_prefix_of(@shots.keys()) }

spec fn Tracker.is_rushed(self, name: Str) -> Bool {
  @rushed is some(at) and @shots.position(name) == at
}

spec fn is_agenda_of(listed: Agenda, shots: Map<Text, Shot>) -> Bool {
  every at: Int, kind: Kind {
    listed.lists(at, kind) == (0 <= at < shots.size and shots.value_at(at).ready_kind() == kind)
  }
}

pub fn Tracker.new(batch_size: BatchSize, hold_after: StrikeLimit? = none) -> Tracker {
  claim result.batch_size == batch_size and result.shots.is_empty()
  claim result.hold_after == hold_after and result.rushed is none

  Tracker { batch_size, hold_after, shots: Map(), agenda: Agenda(), rushed: none }
}

spec fn Tracker.changes_only(self, before: Tracker, name: Str) -> Bool {
  @batch_size == before.batch_size and @hold_after == before.hold_after and every other: Text {
    other == name or identical(@shots.get(other), before.shots.get(other))
  }
}

// How many times a worker has been given the frame.
spec fn times_started(name: Str, frame: Frame) -> Int {
  Pool.start.calls.sum(call => if call.args.batch.shot == name {
    times_in(call.args.batch.frames, frame)
  } else {
    0
  })
}

// The frames that have left the backlogs are exactly those that workers were given.
spec fn Tracker.has_only_started(self, before: Tracker) -> Bool {
  @shots.keys() == before.shots.keys()
    and @batch_size == before.batch_size
    and @hold_after == before.hold_after
    and every name, was in before.shots {
      @shots.get(name) is some(shot) and shot.differs_only_in_backlog(was) and every frame: Frame {
        shot.queued(frame) + times_started(name, frame) == was.queued(frame)
      }
    }
}

// Only previews have started, except from the rushed shot once all of its own preview has.
spec fn Tracker.has_put_previews_first(self, before: Tracker) -> Bool {
  every name, was in before.shots {
    @shots.get(name) is some(shot)
      and (shot.backlog.differs_only_in_previews(was.backlog)
        or (@is_rushed(name) and shot.backlog.previews.size == 0))
  }
}

spec fn Tracker.leaves_held_shots(self, before: Tracker) -> Bool {
  every name, was in before.shots {
    if was.is_held() { @shots.get(name) is some(shot) and identical(shot, was) }
  }
}

spec fn Tracker.has_rushed_work(self) -> Bool {
  @rushed is some(at) and at < @shots.size and @shots.value_at(at).ready_kind() is not none
}

spec fn Tracker.has_nothing_ahead_of(self, kind: Kind) -> Bool {
  every _, shot in @shots { not is_more_urgent(shot.ready_kind(), than: kind) }
}

spec fn Tracker.leaves_unrushed_shots(self, before: Tracker) -> Bool {
  every name, was in before.shots {
    @is_rushed(name) or (@shots.get(name) is some(shot) and identical(shot, was))
  }
}

pub Tracker is Scheduler {
  // A change's bad frames are for the simulated workers alone. The tracker has to find them.
  fn apply(edit self, name: Str, change: Change) {
    claim @changes_only(old self, name) and @shots.has(name)
    claim identical(@shots.get(name), changed((old @shots).get(name), change, @hold_after))

    // An extension queues exactly the added frames.
    claim if change is :extend(range) and (old @shots).get(name) is some(before) {
      @shots[name].backlog.frames().size
          == before.backlog.frames().size + range.size() - before.range.size()
        and every frame: Frame {
          @shots[name].queued(frame)
            == before.queued(frame) + Int(range.has(frame) and not before.range.has(frame))
        }
    }

    match change {
      :submit(range, _) => @shots[name] = Shot(range, @hold_after)
      :revise(_) => @shots[name].revise()
      :trim(range) => @shots[name].trim(range)
      :extend(range) => @shots[name].extend(range)
    }

    relist(name, @shots, edit @agenda)
  }

  // The rushed shot goes first. After it, every shot's preview goes ahead of any shot's other work.
  // Within a kind, shots go in the order that they were submitted, as in the older queue. A held
  // shot is passed over, even if it's rushed.
  fn fill(edit self, edit pool: Pool) {
    claim before Pool.start(_, batch) {
      (old @shots).get(batch.shot) is some(shot) and batch.revision == shot.revision
    }

    claim before Pool.start(_, batch) {
      last Shot.next_batch returned frames and frames == batch.frames
    }

    claim @has_only_started(old self)

    // A held shot starts nothing, and its frames keep their places.
    claim before Pool.start(_, batch) {
      (old @shots).get(batch.shot) is some(shot) and not shot.is_held()
    }

    claim @leaves_held_shots(old self)

    // While a rushed frame that could start is left waiting, no other shot has started anything.
    claim if @has_rushed_work() { @leaves_unrushed_shots(old self) }

    // While a preview that could start is left waiting, nothing but a rush has gone ahead of it.
    claim if any _, shot in @shots { not shot.is_held() and shot.backlog.previews.size > 0 } {
      @has_put_previews_first(old self)
    }

    // No worker is left idle while a frame is waiting, unless its shot is held.
    claim last Pool.has_idle_worker returned false
      or every _, shot in @shots { shot.is_held() or shot.backlog.next_kind() is none }

    for kind in Kind.all {
      while @next_turn(kind) is some(turn) {
        // The claims above hold after each turn.
        invariant @has_only_started(old self)
        invariant @leaves_held_shots(old self)
        invariant if @has_rushed_work() { @leaves_unrushed_shots(old self) }
        invariant if kind == :preview { @has_put_previews_first(old self) }
        invariant @has_nothing_ahead_of(kind)
        invariant is_agenda_of(@agenda, @shots)

        name = copy @shots.key_at(turn.position)
        prove (old @shots).get(name) is some(was) and @shots[name].differs_only_in_backlog(was)
        has_started_all = start_batches(name, edit @shots[name], turn.kind, @batch_size, edit pool)
        relist(name, @shots, edit @agenda)
        if not has_started_all { return }
      }
    }
  }

  fn settle(edit self, batch: Batch, outcome: Outcome) -> List<Frame> {
    claim @changes_only(old self, batch.shot)
    claim identical((@shots[batch.shot], result), settled((old @shots)[batch.shot], batch, outcome))

    // A late result never replaces a newer one.
    claim every frame: Frame {
      if (old @shots)[batch.shot].picture(frame) is some(source) and source >= batch.revision {
        @shots[batch.shot].picture(frame) == source and not result.has(frame)
      }
    }

    // However a batch ends, none of its frames is forgotten.
    claim if @shots.get(batch.shot) is some(after) and after.revision == batch.revision {
      every frame in batch.frames {
        if after.range.has(frame) { after.accounts_for(frame) }
      }
    }

    edit shot = @shots[batch.shot]
    var stored = List<Frame>()
    match outcome {
      :rendered => stored = shot.accept(batch.revision, batch.frames)
      :failed => shot.isolate(batch.revision, batch.frames)
      :lost => shot.requeue(batch.revision, batch.frames)
    }

    relist(batch.shot, @shots, edit @agenda)
    stored
  }

  fn frames_waiting(self, name: Str) -> Int {
    claim result == @shots[name].backlog.frames().size

    @shots[name].backlog.frame_count()
  }

  fn calls_finished(self, name: Str) -> Bool {
    claim @shots.get(name) is some(shot)
      and result == every frame in shot.range.first..=shot.range.last {
        shot.picture(frame) == shot.revision
      }

    @shots[name].is_finished()
  }

  fn bad_frames(self, name: Str) -> List<Frame> {
    claim every frame: Frame { result.has(frame) == @shots[name].bad_frames.has(frame) }
    claim result.is_sorted()

    @shots[name].bad_frames.keys().sorted()
  }

  fn release(edit self, name: Str) {
    claim @changes_only(old self, name)
    claim @shots[name].is_release_of((old @shots)[name]) and not @shots[name].is_held()

    @shots[name].release()
    relist(name, @shots, edit @agenda)
  }

  fn is_held(self, name: Str) -> Bool { @shots[name].is_held() }
  fn strikes(self, name: Str) -> List<List<Frame>> { @shots[name].strikes.in_order() }

  fn rush(edit self, name: Str) {
    claim every other: Text { @is_rushed(other) == (other == name) }

    // It queues no frame, loses none, and leaves running batches and holds alone.
    claim identical(self, Tracker { ..old self, rushed: @rushed })

    @rushed = @shots.position(name) else panic("the shot has been submitted")
  }
}

// Brings the agenda up to date after a change to one shot.
fn relist(name: Str, shots: Map<Text, Shot>, edit listed: Agenda) {
  at = shots.position(name) else panic("the shot has been submitted")
  listed.set(at, shots[name].next_kind())
}

// A shot, by its position in `shots`, and the kind of batch that it's to start.
data Turn { position: Size, kind: Kind }

// The rushed shot has the turn while it may start a batch of any kind. Otherwise it goes to the
// first shot that has this kind next. Returns none if there's no such shot.
fn Tracker.next_turn(self, kind: Kind) -> Turn? {
  proved require @has_nothing_ahead_of(kind)

  claim if result is some(turn) {
    turn.position < @shots.size
      and @shots.value_at(turn.position).ready_kind() == turn.kind
      and if @has_rushed_work() { turn.position == @rushed } else { turn.kind == kind }
  } else {
    not @has_rushed_work()
      and every _, shot in @shots { is_more_urgent(kind, than: shot.ready_kind()) }
  }

  if @rushed is some(position) and @shots.value_at(position).next_kind() is some(rushed_kind) {
    return Turn { position, kind: rushed_kind }
  }

  Turn { position: try @agenda.first(kind), kind }
}

// Gives one shot's batches of one kind to idle workers, for as long as that's the kind that the
// shot has next. Returns false if it runs out of workers first.
fn start_batches(name: Str, edit shot: Shot, kind: Kind, size: BatchSize, edit pool: Pool) -> Bool {
  claim before Shot.next_batch(from, _) { from.backlog.most_urgent() == kind }
  claim before Pool.start(_, batch) {
    batch.shot == name and batch.revision == (old shot).revision and not (old shot).is_held()
  }

  claim shot.differs_only_in_backlog(old shot)
  claim if (old shot).is_held() { identical(shot, old shot) }
  claim every other: Text, frame: Frame {
    times_started(other, frame)
      == if other == name { (old shot).queued(frame) - shot.queued(frame) } else { 0 }
  }

  claim if kind == :preview { shot.backlog.differs_only_in_previews(old shot.backlog) }
  claim not is_more_urgent(shot.backlog.most_urgent(), than: (old shot).backlog.most_urgent())
  claim if result { shot.ready_kind() != kind } else { last Pool.has_idle_worker returned false }

  while shot.next_kind() == kind {
    invariant shot.differs_only_in_backlog(old shot)

    if not pool.has_idle_worker() { return false }
    frames = shot.next_batch(size)
    pool.start(Batch { shot: name, revision: shot.revision, frames })
  }

  true
}

// What a change and a result do to a shot by itself. These two carry all that's proved of a Shot
// over to the tracker's claims. Don't call them from the code that they check.
fn changed(before: Shot?, change: Change, hold_after: StrikeLimit?) -> Shot? {
  if change is :submit(range, _) { return Shot(range, hold_after) }
  var shot = copy try before
  match change {
    :submit(_, _) => {}
    :revise(_) => shot.revise()
    :trim(range) => shot.trim(range)
    :extend(range) => shot.extend(range)
  }

  shot
}

fn settled(before: Shot, batch: Batch, outcome: Outcome) -> (Shot, List<Frame>) {
  var shot = copy before, stored = List<Frame>()
  match outcome {
    :rendered => stored = shot.accept(batch.revision, batch.frames)
    :failed => shot.isolate(batch.revision, batch.frames)
    :lost => shot.requeue(batch.revision, batch.frames)
  }

  (shot, stored)
}
