// What a night is replayed against: the older Go queue, or the new tracker.
import ./farm { Batch, Outcome, Pool, Queue }
import ./frames { Frame }
import ./night { Change }

pub trait Scheduler {
  apply(edit self, name: Str, change: Change)

  // Starts batches until there's no idle worker, or only held shots have frames waiting.
  fill(edit self, edit pool: Pool)

  // Takes a batch that has ended, and returns the frames whose pictures are to be stored.
  settle(edit self, batch: Batch, outcome: Outcome) -> List<Frame>

  frames_waiting(self, name: Str) -> Int
  calls_finished(self, name: Str) -> Bool

  // The frames that it has found to be bad, in order.
  bad_frames(self, name: Str) -> List<Frame>

  // Keeps the shot from being held until its next revision.
  release(edit self, name: Str)

  is_held(self, name: Str) -> Bool

  // The failed batches that count against the shot, in order.
  strikes(self, name: Str) -> List<List<Frame>>

  // Puts the shot's batches ahead of all others, until another shot is rushed.
  rush(edit self, name: Str)
}

pub Queue is Scheduler {
  fn apply(edit self, name: Str, change: Change) {
    match change {
      :submit(range, _) => @submit(name, range.first, range.last)
      :revise(_) => @revise(name)
      :trim(range) => @trim(name, range.first, range.last)
      :extend(range) => @extend(name, range.first, range.last)
    }
  }

  fn fill(edit self, edit pool: Pool) { @dispatch(edit pool) }
  fn settle(edit self, batch: Batch, outcome: Outcome) -> List<Frame> { @complete(batch, outcome) }
  fn frames_waiting(self, name: Str) -> Int { @waiting(name) }
  fn calls_finished(self, name: Str) -> Bool { @is_finished(name) }

  // It never finds out which frame of a batch was at fault.
  fn bad_frames(self, _name: Str) -> List<Frame> { [] }

  // It never holds a shot.
  fn release(edit self, _name: Str) {}
  fn is_held(self, _name: Str) -> Bool { false }
  fn strikes(self, _name: Str) -> List<List<Frame>> { [] }

  // It ignores a rush.
  fn rush(edit self, _name: Str) {}
}
