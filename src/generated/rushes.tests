// Checks the order of batches against a plain model, on nights with rushes and holds.
import ../backlog { BatchSize }
import ../farm { Batch, Outcome, Pool, Queue }
import ../frames { Frame }
import ../night { Change }
import ../replay { run }
import ../scheduler { Scheduler }
import ../shot { Shot }
import ../tracker { Tracker }
import ./history { expect_no_start_while_held, expect_rendered_or_named }
import ./nights { SmallBatch, SmallLimit, night_of, rushed_night, with_morning_releases }

// The order of batches, written plainly from README.md. It looks at every shot for each batch.
data PlainOrder {
  batch_size: BatchSize,
  limit: SmallLimit?,
  shots: Map<Text, Shot> = Map(),
  rushed: Text? = none,
}

fn PlainOrder.next_shot(self) -> Text? {
  ready = @shots.keys().filter(name => @frames_waiting(name) > 0 and not @is_held(name))
  ready.first_where(name => @rushed == name)
    else ready.first_where(name => not @shots[name].backlog.previews.is_empty())
    else ready.first_where(name => not @shots[name].backlog.retries.is_empty())
    else ready.first()
}

PlainOrder is Scheduler {
  fn fill(edit self, edit pool: Pool) {
    while pool.has_idle_worker() and @next_shot() is some(name) {
      frames = @shots[name].next_batch(@batch_size)
      pool.start(Batch { shot: name, revision: @shots[name].revision, frames })
    }
  }

  fn apply(edit self, name: Str, change: Change) {
    match change {
      :submit(range, _) => @shots[name] = Shot(range, @limit)
      :revise(_) => @shots[name].revise()
      :trim(range) => @shots[name].trim(range)
      :extend(range) => @shots[name].extend(range)
    }
  }

  fn settle(edit self, batch: Batch, outcome: Outcome) -> List<Frame> {
    match outcome {
      :rendered => return @shots[batch.shot].accept(batch.revision, batch.frames)
      :failed => @shots[batch.shot].isolate(batch.revision, batch.frames)
      :lost => @shots[batch.shot].requeue(batch.revision, batch.frames)
    }

    []
  }

  fn frames_waiting(self, name: Str) -> Int { @shots[name].backlog.frame_count() }
  fn calls_finished(self, name: Str) -> Bool { @shots[name].is_finished() }
  fn bad_frames(self, name: Str) -> List<Frame> { @shots[name].bad_frames.keys().sorted() }
  fn release(edit self, name: Str) { @shots[name].release() }
  fn is_held(self, name: Str) -> Bool { @shots[name].is_held() }
  fn strikes(self, name: Str) -> List<List<Frame>> { @shots[name].strikes.in_order() }
  fn rush(edit self, name: Str) { @rushed = name }
}

test "on a rushed night, batches start in the order that the rules give" (
  seed: u32,
  batch_size: SmallBatch,
  limit: SmallLimit?,
) {
  events = rushed_night(seed)
  played = run(events, Tracker(batch_size, limit))
  expected = run(events, PlainOrder { batch_size, limit })
  expect played.attempts == expected.attempts and played.effects == expected.effects
}

test "on a rushed night, no frame is lost, and a held shot starts nothing" (
  seed: u32,
  batch_size: SmallBatch,
  limit: SmallLimit?,
) {
  events = with_morning_releases(rushed_night(seed))
  played = run(events, Tracker(batch_size, limit))
  for name, _ in played.shots { expect_rendered_or_named(events, played, name) }
  expect played.holds.all(hold => hold.end is not none)
  expect_no_start_while_held(played)
}

test "on a rushed night, the older queue does what it would without the rushes" (seed: u32) {
  events = rushed_night(seed)
  unrushed = night_of(events.events.filter(it => it.action is not :rush(_)))
  played = run(events, Queue.open(8))
  plain = run(unrushed, Queue.open(8))
  expect played.attempts == plain.attempts and played.effects == plain.effects
}
