// Accounts for every render of one shot. It sees only the night's changes and what was stored, so
// it judges both schedulers alike, whatever they believe.
import ./farm { Attempt }
import ./frames { Frame, Range, Revision }

// Why a render was wasted.
pub table Waste | label: Str {
  superseded    | "revised after it arrived"
  late          | "revised before it arrived"
  overwritten   | "overwritten by a late result"
  trimmed       | "trimmed off"
  repeated      | "already rendered"
  failed        | "in a failed batch"
  lost          | "lost with a worker"
}

pub type Ledger {
  pub readonly revision: Revision,
  pub readonly range: Range,
  pub readonly renders: Int,
  // The frames in the range whose stored picture is from the current revision.
  current: Set<Frame>,
  waste: Map<Waste, Int>,
}
  // Every render is counted once.
  claim @renders == @kept() + @waste.values().sum()
  claim every frame in @current { @range.has(frame) }

  // Renders only come from attempts, and one that's wasted stays wasted.
  claim every method except [record, add_wasted, add_picture] { @renders == old @renders }
  claim every method {
    every reason: Waste { @wasted_by(reason) >= (old self).wasted_by(reason) }
  }

pub fn Ledger.new(range: Range) -> Ledger {
  claim result.revision == 1 and result.range == range and result.renders == 0
  claim result.waste.is_empty()

  Ledger { revision: 1, range, renders: 0, current: Set(), waste: Map() }
}

pub fn Ledger.kept(self) -> Int { @current.size }
pub fn Ledger.wasted(self) -> Int { @waste.values().sum() }
pub fn Ledger.wasted_by(self, reason: Waste) -> Int { @waste.get(reason) else 0 }

// How many frames have no picture from the current revision.
pub fn Ledger.lacking(self) -> Int {
  claim result >= 0 and result + @kept() == @range.size()

  proof pigeonhole_in_range(@current.keys(), frame => frame, @range.first, @range.last + 1)
  @range.last - @range.first + 1 - @kept()
}

spec fn Ledger.wasted_since(self, before: Ledger, reason: Waste) -> Int {
  @wasted_by(reason) - before.wasted_by(reason)
}

pub fn Ledger.revise(edit self) {
  claim @revision == old @revision + 1 and @range == old @range and @kept() == 0
  claim @wasted_since(old self, :superseded) == (old self).kept()

  @revision += 1
  @waste.get_or_insert(:superseded, 0) += @current.size
  @current.clear()
}

pub fn Ledger.set_range(edit self, range: Range) {
  claim @revision == old @revision and @range == range
  claim @wasted_since(old self, :trimmed) == (old self).kept() - @kept()
  claim every frame: Frame {
    @current.has(frame) == (range.has(frame) and (old @current).has(frame))
  }

  before = @current.size
  @range = range
  @current.retain(frame => range.has(frame))
  @waste.get_or_insert(:trimmed, 0) += before - @current.size
}

// `stored` has the frames of the attempt whose pictures the scheduler chose to store.
pub fn Ledger.record(edit self, attempt: Attempt, stored: Set<Frame>) {
  claim @renders == old @renders + attempt.renders
  claim @revision == old @revision and @range == old @range

  // A frame in the range is kept if the last picture stored for it is from the current revision.
  claim every frame in @range.first..=@range.last {
    @current.has(frame)
      == if attempt.outcome == :rendered and attempt.batch.frames.has(frame) and stored.has(frame) {
        attempt.batch.revision == @revision
      } else {
        (old @current).has(frame)
      }
  }

  // Each wasted render is put down to its cause.
  claim match attempt.outcome {
    :failed => @wasted_since(old self, :failed) == attempt.renders
    :lost => @wasted_since(old self, :lost) == attempt.renders
    :rendered => @has_judged(old self, attempt.batch.revision, attempt.batch.frames)
  }

  match attempt.outcome {
    :failed => @add_wasted(:failed, attempt.renders)
    :lost => @add_wasted(:lost, attempt.renders)
    :rendered => for at, frame in attempt.batch.frames {
      invariant @has_judged(old self, attempt.batch.revision, attempt.batch.frames[..at])

      @add_picture(frame, attempt.batch.revision, stored.has(frame))
    }
  }
}

// The waste that comes of these frames' arrival.
spec fn Ledger.has_judged(self, before: Ledger, revision: Revision, frames: [Frame]) -> Bool {
  gained = @kept() - before.kept()
  inside = frames.count(frame => before.range.has(frame))
  if revision == before.revision {
    @wasted_since(before, :trimmed) == frames.size - inside
      and @wasted_since(before, :repeated) == inside - gained
  } else {
    @wasted_since(before, :late) == frames.size and @wasted_since(before, :overwritten) == -gained
  }
}

fn Ledger.add_wasted(edit self, reason: Waste, renders: Size) {
  @renders += renders
  @waste.get_or_insert(reason, 0) += renders
}

fn Ledger.add_picture(edit self, frame: Frame, revision: Revision, is_stored: Bool) {
  if revision != @revision {
    @add_wasted(:late, 1)
    if is_stored and @current.swap_remove(frame) { @waste.get_or_insert(:overwritten, 0) += 1 }
  } else if not @range.has(frame) {
    @add_wasted(:trimmed, 1)
  } else if @current.has(frame) {
    @add_wasted(:repeated, 1)
  } else {
    if not is_stored {
      panic("both schedulers store a current picture that a shot lacks")
    }

    @renders += 1
    @current.add(frame)
  }
}
