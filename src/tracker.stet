// The new batching and completion, for all of a night's shots. The workers are still the Go pool's.
import ./backlog { BatchSize, Kind }
import ./farm { Batch, Outcome, Pool }
import ./frames { Frame }
import ./night { Change }
import ./scheduler { Scheduler }
import ./shot { Shot }

pub type Tracker { batch_size: BatchSize, shots: Map<Text, Shot> }

pub fn Tracker.new(batch_size: BatchSize) -> Tracker { Tracker { batch_size, shots: Map() } }

pub Tracker is Scheduler {
  // A change's bad frames are for the simulated workers alone. The tracker has to find them.
  fn apply(edit self, name: Str, change: Change) {
    match change {
      :submit(range, _) => @shots[name] = Shot(range)
      :revise(_) => @shots[name].revise()
      :trim(range) => @shots[name].trim(range)
      :extend(range) => @shots[name].extend(range)
    }
  }

  // Every shot's preview goes ahead of any shot's other work. Within a kind, shots go in the order
  // that they were submitted, as in the older queue.
  fn fill(edit self, edit pool: Pool) {
    for kind in Kind.all {
      for name, edit shot in @shots {
        while shot.backlog.next_kind() == kind {
          if not pool.has_idle_worker() { return }
          frames = shot.next_batch(@batch_size)
          pool.start(Batch { shot: name, revision: shot.revision, frames })
        }
      }
    }
  }

  fn settle(edit self, batch: Batch, outcome: Outcome) -> List<Frame> {
    edit shot = @shots[batch.shot]
    match outcome {
      :rendered => return shot.accept(batch.revision, batch.frames)
      :failed => shot.isolate(batch.revision, batch.frames)
      :lost => shot.requeue(batch.revision, batch.frames)
    }

    []
  }

  fn frames_waiting(self, name: Str) -> Int { @shots[name].backlog.frame_count() }
  fn calls_finished(self, name: Str) -> Bool { @shots[name].is_finished() }
  fn bad_frames(self, name: Str) -> List<Frame> { @shots[name].bad_frames.keys().sorted() }
}
