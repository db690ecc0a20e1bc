// The failed batches that count against one shot. Each has a bad frame that none of the others has.
import ./frames { Frame }

// How many strikes it takes to hold a shot.
pub type StrikeLimit = Int where it >= 1

pub type Strikes {
  // Each strike's key is its first frame.
  pub readonly batches: Map<Frame, List<Frame>>,
  // The key of the strike that has each frame, so that a failure takes no search through them all.
  owners: Map<Frame, Frame>,
}
  claim every key, strike in @batches { strike.first() == key }

  // A frame has one owner, so no two strikes share a frame.
  claim every frame: Frame, key: Frame {
    (@owners.get(frame) == key) == (@batches.get(key) is some(strike) and strike.has(frame))
  }

pub fn Strikes.new() -> Strikes {
  claim result.batches.is_empty()

  Strikes { batches: Map(), owners: Map() }
}

spec fn overlap(one: [Frame], other: [Frame]) -> Bool {
  any frame in one { other.has(frame) }
}

spec fn covers(whole: [Frame], part: [Frame]) -> Bool {
  every frame in part { whole.has(frame) }
}

// A failure that shares no frame with a strike is a new one, and one that's all in a strike takes
// its place. Any other changes nothing.
pub spec fn Strikes.follow_failure(self, before: Strikes, batch: [Frame]) -> Bool {
  counts = every _, strike in before.batches { not overlap(batch, strike) or covers(strike, batch) }
  if batch.is_empty() or not counts { return identical(self, before) }

  @batches.get(batch[0]) == batch and every key: Frame {
    key == batch[0]
      or if before.batches.get(key) is some(strike) and covers(strike, batch) {
        not @batches.has(key)
      } else {
        @batches.get(key) == before.batches.get(key)
      }
  }
}

pub fn Strikes.consider(edit self, batch: [Frame]) {
  claim @follow_failure(old self, batch)

  first = batch.first() else return
  owner = @owners.get(first)
  if batch.any(frame => @owners.get(frame) != owner) { return }

  @remove_owner_of(first)
  spec others = @owners
  for at, member in batch {
    invariant every frame: Frame {
      @owners.get(frame) == if batch[..at].has(frame) { first } else { others.get(frame) }
    }

    @owners[member] = first
  }

  @batches[first] = copy batch
}

// Removes every strike that has one of these frames.
pub fn Strikes.remove_touching(edit self, frames: [Frame]) {
  claim every key: Frame {
    if (old @batches).get(key) is some(strike) and overlap(frames, strike) {
      not @batches.has(key)
    } else {
      @batches.get(key) == (old @batches).get(key)
    }
  }

  for frame in frames { @remove_owner_of(frame) }
}

fn Strikes.remove_owner_of(edit self, frame: Frame) {
  claim every key: Frame {
    @batches.get(key)
      == if (old @owners).get(frame) == key { none } else { (old @batches).get(key) }
  }

  owner = @owners.get(frame) else return
  strike = @batches.swap_remove(owner) else panic("a frame's owner is a strike")
  for at, member in strike {
    invariant every other: Frame {
      @owners.get(other) == if strike[..at].has(other) { none } else { (old @owners).get(other) }
    }

    @owners.swap_remove(member)
  }
}

// Each strike's frames are in rising order, and the strikes go by their lowest frame.
pub fn Strikes.in_order(self) -> List<List<Frame>> {
  @batches.map((_, strike) => strike.sorted()).sorted()
}

// Each strike has one of the frames that crash.
pub spec fn Strikes.are_due_to(self, crashing: [Frame]) -> Bool {
  every _, strike in @batches { overlap(strike, crashing) }
}

spec fn culprit(strike: [Frame], crashing: [Frame]) -> Frame? {
  claim if overlap(strike, crashing) {
    result is some(frame) and strike.has(frame) and crashing.has(frame)
  }

  strike[try strike.find_where(frame => crashing.has(frame))]
}

// No crashing frame is counted twice.
pub proof fn one_crash_per_strike(strikes: Strikes, crashing: [Frame]) {
  require strikes.are_due_to(crashing)

  claim strikes.batches.size <= crashing.size

  pigeonhole(
    strikes.batches.keys(),
    key => culprit(strikes.batches.get(key) else [], crashing) else 0,
    crashing,
  )
}
