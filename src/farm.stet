// The studio's Go code, in renderq/. farm.go answers the port.
import ./backlog { BatchSize }
import ./frames { Frame, Revision }

// A length of time, or the time since the night began.
pub type Seconds = Int where it >= 0

pub data Batch { shot: Text, revision: Revision, frames: List<Frame> }

// A batch that fails, or is lost because its worker left, delivers none of its frames.
pub type Outcome = rendered | failed | lost

pub data Attempt {
  batch: Batch,
  worker: Text,
  started: Seconds,
  ended: Seconds,
  outcome: Outcome,
  renders: Size,  // How many frames the worker got through, counting one that crashed.
}
  where if outcome == :rendered {
    renders == batch.frames.size
  } else {
    renders <= batch.frames.size
  }

// The simulated workers and their clock.
pub foreign type Pool

// The older queue's batching and completion flags. renderq/queue.go describes its operations.
pub foreign type Queue

pub port Farm {
  Pool.new() -> Pool
  Pool.join(edit self, worker: Str, seconds_per_frame: Seconds)

  // Returns the batch that the worker was running, if any.
  Pool.leave(edit self, worker: Str) -> Attempt?

  // Makes these frames of a revision crash the renderer.
  Pool.break_frames(edit self, shot: Str, revision: Revision, frames: [Frame])

  Pool.has_idle_worker(self) readonly -> Bool

  // There has to be an idle worker.
  Pool.start(edit self, batch: Batch)

  // When the next running batch will end, or none if every worker is idle.
  Pool.next_end(self) readonly -> Seconds?

  // Moves the clock forward, no further than `next_end`, and returns the batches that end then.
  Pool.advance(edit self, to: Seconds) -> List<Attempt>

  Queue.open(batch_size: BatchSize) -> Queue
  Queue.submit(edit self, shot: Str, first: Frame, last: Frame)
  Queue.revise(edit self, shot: Str)
  Queue.trim(edit self, shot: Str, first: Frame, last: Frame)
  Queue.extend(edit self, shot: Str, first: Frame, last: Frame)
  Queue.dispatch(edit self, edit pool: Pool)
  Queue.complete(edit self, batch: Batch, outcome: Outcome) -> List<Frame>
  Queue.waiting(self, shot: Str) readonly -> Size
  Queue.is_finished(self, shot: Str) readonly -> Bool
}
