// One shot in the new tracker: what artists' changes and workers' results do to it.
import ./backlog { Backlog, BatchSize, Kind, is_more_urgent }
import ./frames { Frame, Range, Revision, times_in }
import ./pictures { Pictures }
import ./strikes { StrikeLimit, Strikes, one_crash_per_strike }

pub type Shot {
  pub readonly revision: Revision,
  pub readonly range: Range,
  pub readonly pictures: Pictures,
  pub readonly backlog: Backlog,
  // These failed in a batch of their own. They wait for the next revision.
  pub readonly bad_frames: Set<Frame>,
  // The frames that only a running batch accounts for. One that's trimmed off and put back is
  // queued afresh, and so no longer depends on the batch that had it.
  running: Set<Frame>,
  // If this is none, holding is off and no strikes are kept.
  pub readonly hold_after: StrikeLimit?,
  pub readonly strikes: Strikes,
  pub readonly is_released: Bool,
}
  claim every frame: Frame { @running.has(frame) == @awaits(frame) }

  // Nothing outside the range is queued, stored or blamed.
  claim every frame: Frame {
    if not @range.has(frame) {
      @backlog.times(frame) == 0
        and not @pictures.revisions.has(frame)
        and not @bad_frames.has(frame)
    }
  }

  // No frame is forgotten. One can only go missing by being given to a worker, and `Tracker.settle`
  // claims that it's accounted for again when its batch ends.
  claim every method except [next_batch] {
    every frame in @range.first..=@range.last {
      @accounts_for(frame) or (@revision == old @revision and (old self).awaits(frame))
    }
  }

  // Nothing needless is queued: no frame waits twice, or once it's rendered or named as bad.
  claim every frame: Frame { @queued(frame) <= Int(not @is_resolved(frame)) }

  // No picture is from a revision that's still to come, which would later pass for a current one.
  claim every frame: Frame {
    if @pictures.revisions.get(frame) is some(source) { source <= @revision }
  }

  // Every strike is wholly in the range, and a batch that's rendered or lost is never one.
  claim every _, strike in @strikes.batches {
    every frame in strike { @range.has(frame) }
  }
  claim every method except [revise, trim, isolate] { identical(@strikes, old @strikes) }

  // A release lasts until the next revision.
  claim every method except [revise, release] { @is_released == old @is_released }
  claim every method { @hold_after == old @hold_after }

pub spec fn Shot.queued(self, frame: Frame) -> Int { @backlog.times(frame) }
pub spec fn Shot.picture(self, frame: Frame) -> Revision? { @pictures.revisions.get(frame) }

// The frame is rendered from the current revision, or named as bad.
spec fn Shot.is_resolved(self, frame: Frame) -> Bool {
  @picture(frame) == @revision or @bad_frames.has(frame)
}

// The frame is waiting, rendered from the current revision, or named as bad.
pub spec fn Shot.accounts_for(self, frame: Frame) -> Bool {
  @queued(frame) > 0 or @is_resolved(frame)
}

spec fn Shot.awaits(self, frame: Frame) -> Bool { @range.has(frame) and not @accounts_for(frame) }

pub spec fn Shot.differs_only_in_backlog(self, other: Shot) -> Bool {
  @revision == other.revision
    and @range == other.range
    and identical(@pictures, other.pictures)
    and identical(@bad_frames, other.bad_frames)
    and @hold_after == other.hold_after
    and identical(@strikes, other.strikes)
    and @is_released == other.is_released
}

// The kind of batch that's ready to start, if any. It's what claims use in place of `next_kind`.
pub spec fn Shot.ready_kind(self) -> Kind? {
  if @is_held() { none } else { @backlog.most_urgent() }
}

pub fn Shot.new(range: Range, hold_after: StrikeLimit? = none) -> Shot {
  claim result.revision == 1 and result.range == range and result.bad_frames.is_empty()
  claim every frame: Frame { result.queued(frame) == Int(range.has(frame)) }
  claim every frame: Frame { result.picture(frame) is none }
  claim result.backlog.frames().size == range.size()
  claim result.backlog.previews_only(range.frames())
  claim result.hold_after == hold_after and result.strikes.batches.is_empty()
  claim not result.is_released

  var waiting = Backlog()
  waiting.add(range.frames())
  Shot {
    revision: 1,
    range,
    pictures: Pictures(),
    backlog: waiting,
    bad_frames: Set(),
    running: Set(),
    hold_after,
    strikes: Strikes(),
    is_released: false,
  }
}

pub fn Shot.is_held(self) -> Bool {
  claim result
    == (not @is_released and @hold_after is some(limit) and limit <= @strikes.batches.size)

  @hold_after is some(limit) and @strikes.batches.size >= limit and not @is_released
}

// A shot is held only if enough different frames in its range crash. That needs each strike to have
// a crashing frame, which is so after a revision, and which `trim` and `isolate` claim to keep so.
pub proof fn hold_is_deserved(shot: Shot, crashing: Set<Frame>) {
  require shot.strikes.are_due_to(crashing.keys()), shot.is_held()

  claim shot.hold_after is some(limit)
    and crashing.keys().count(frame => shot.range.has(frame)) >= limit

  one_crash_per_strike(shot.strikes, crashing.keys().filter(frame => shot.range.has(frame)))
}

// The kind of batch that the shot may start next.
pub fn Shot.next_kind(self) -> Kind? {
  if @is_held() { none } else { @backlog.next_kind() }
}

pub fn Shot.is_finished(self) -> Bool {
  claim result == every frame in @range.first..=@range.last { @picture(frame) == @revision }

  @pictures.are_complete(@range, @revision)
}

// The older pictures stay, so that there's something to look at until they're replaced.
pub fn Shot.revise(edit self) {
  claim @revision == old @revision + 1 and @range == old @range and @bad_frames.is_empty()
  claim every frame: Frame { @queued(frame) == Int(@range.has(frame)) }
  claim @backlog.frames().size == @range.size()
  claim @backlog.previews_only(@range.frames())
  claim identical(@pictures, old @pictures)
  claim not @is_finished()
  claim @strikes.batches.is_empty() and not @is_released and not @is_held()

  @revision += 1
  @bad_frames.clear()
  @running.clear()
  @strikes = Strikes()
  @is_released = false
  @backlog = Backlog()
  @backlog.add(@range.frames())
}

pub fn Shot.trim(edit self, range: Range) {
  require @range.covers(range)

  claim @range == range and @revision == old @revision
  claim every frame in range.first..=range.last {
    @queued(frame) == (old self).queued(frame)
      and @picture(frame) == (old self).picture(frame)
      and @bad_frames.has(frame) == (old @bad_frames).has(frame)
  }

  claim @backlog.is_trim_of(old @backlog, range)

  // Just the strikes that lose a frame are removed.
  claim every key: Frame {
    if (old @strikes).batches.get(key) is some(strike) and strike.all(frame => range.has(frame)) {
      @strikes.batches.get(key) == strike
    } else {
      not @strikes.batches.has(key)
    }
  }

  claim every crashing: List<Frame> {
    if (old @strikes).are_due_to(crashing) { @strikes.are_due_to(crashing) }
  }

  cut = @range.frames_outside(range)
  prove every frame: Frame {
    cut.has(frame) == (@range.has(frame) and not range.has(frame))
  }

  @strikes.remove_touching(cut)
  @backlog.trim(range)
  @pictures.trim(range)
  @bad_frames.retain(frame => range.has(frame))
  @running.retain(frame => range.has(frame))
  @range = range
}

pub fn Shot.extend(edit self, range: Range) {
  require range.covers(@range)

  // Each added frame is queued once, and nothing else changes.
  claim every frame: Frame {
    if range.first <= frame < old @range.first or old @range.last < frame <= range.last {
      @queued(frame) == 1
    } else {
      @queued(frame) == (old self).queued(frame)
    }
  }

  claim @backlog.frames().size == (old @backlog).frames().size + range.size() - (old @range).size()
  claim @backlog.previews_across(range.frames_outside(old @range))
  claim (old @backlog.previews.items()).is_prefix_of(@backlog.previews.items())
  claim @backlog.retries == old @backlog.retries
  claim identical(self, Shot { ..old self, range, backlog: @backlog })

  added = range.frames_outside(@range)
  @range = range
  @backlog.add(added)
}

// Nothing else has changed, so the shot carries on where it stopped.
pub spec fn Shot.is_release_of(self, before: Shot) -> Bool {
  identical(self, Shot { ..before, is_released: true })
}

pub fn Shot.release(edit self) {
  claim @is_release_of(old self) and not @is_held()

  @is_released = true
}

pub fn Shot.next_batch(edit self, size: BatchSize) -> List<Frame> {
  proved require not @is_held()

  claim every frame: Frame {
    @queued(frame) + times_in(result, frame) == (old self).queued(frame)
  }

  claim if old @backlog.previews.size > 0 {
    result.size > 0
      and result + @backlog.previews.items() == old @backlog.previews.items()
      and @backlog.differs_only_in_previews(old @backlog)
  }

  claim old @backlog.retries
    == if (old @backlog).next_kind() == :retry {
      @backlog.retries + [result]
    } else {
      @backlog.retries
    }

  claim not is_more_urgent(@backlog.most_urgent(), than: (old @backlog).most_urgent())
  claim identical(self, Shot { ..old self, backlog: @backlog, running: @running })

  batch = @backlog.next_batch(size)
  @running.extend(batch)
  batch
}

// Takes a batch that was rendered, and returns the frames whose pictures are to be stored.
pub fn Shot.accept(edit self, revision: Revision, batch: [Frame]) -> List<Frame> {
  require revision <= @revision

  // A late result never replaces a newer one.
  claim every frame: Frame {
    if (old self).picture(frame) is some(source) and source >= revision {
      @picture(frame) == source and not result.has(frame)
    }
  }

  // A frame only gets a revision by being rendered from it.
  claim every frame: Frame {
    if result.has(frame) {
      batch.has(frame) and @picture(frame) == revision
    } else {
      @picture(frame) == (old self).picture(frame)
    }
  }

  // No result that's wanted is dropped.
  claim every frame in batch {
    if @range.has(frame) { @picture(frame) is some(source) and source >= revision }
  }

  claim @has_only_crossed_off(old self, Set.of(result))
  claim @revision == old @revision and @range == old @range
  claim identical(@bad_frames, old @bad_frames)

  var stored = List<Frame>()
  for next in batch {
    if @range.has(next) and @pictures.offer(next, revision) { stored.push(next) }
  }

  if revision == @revision { cross_off(stored, edit @running, edit @backlog) }
  stored
}

// Just the resolved frames have stopped waiting, and the others have kept their places.
spec fn Shot.has_only_crossed_off(self, before: Shot, frames: Set<Frame>) -> Bool {
  (identical(@backlog, before.backlog) or @backlog.is_rest_of(before.backlog, frames))
    and every frame: Frame {
      @queued(frame) == if @is_resolved(frame) { 0 } else { before.queued(frame) }
    }
}

// Removes frames that need no more work, whether they were running or waiting.
fn cross_off(frames: [Frame], edit running: Set<Frame>, edit waiting: Backlog) {
  proved require every frame in running { waiting.times(frame) == 0 }

  claim every frame: Frame {
    running.has(frame) == ((old running).has(frame) and not frames.has(frame))
      and waiting.times(frame) == if frames.has(frame) { 0 } else { (old waiting).times(frame) }
  }

  claim identical(waiting, old waiting) or waiting.is_rest_of(old waiting, Set.of(frames))

  // They're rarely waiting, and a long shot's backlog is too slow to search after every batch.
  if frames.any(frame => not running.has(frame)) { waiting.remove(Set.of(frames)) }
  for frame in frames { running.swap_remove(frame) }
}

// Removes and returns the frames that depended on a batch which delivered nothing.
fn take_back(batch: [Frame], edit running: Set<Frame>) -> List<Frame> {
  claim result.size <= batch.size
  claim every frame: Frame {
    times_in(result, frame) == Int((old running).has(frame) and batch.has(frame))
      and running.has(frame) == ((old running).has(frame) and not batch.has(frame))
  }

  var frames = List<Frame>()
  for next in batch {
    if running.swap_remove(next) { frames.push(next) }
  }

  frames
}

spec fn Shot.times_wanted(self, revision: Revision, batch: [Frame], frame: Frame) -> Int {
  Int(revision == @revision and batch.has(frame) and @awaits(frame))
}

// Takes a batch that crashed the renderer, which doesn't say at what frame.
pub fn Shot.isolate(edit self, revision: Revision, batch: [Frame]) {
  // A frame is blamed only for failing alone, in the current revision.
  claim every frame: Frame {
    @bad_frames.has(frame)
      == ((old @bad_frames).has(frame)
        or (batch == [frame] and revision == @revision and @range.has(frame)))
  }

  claim if batch.size == 1 {
    @has_only_crossed_off(old self, Set.of(batch))
  } else {
    every frame: Frame {
      @queued(frame) == (old self).queued(frame) + (old self).times_wanted(revision, batch, frame)
    }
  }

  // A failed batch comes back in halves and never whole, so it can't go on failing for ever.
  claim if batch.size != 1 {
    @backlog.adds_retries(old @backlog, most: (batch.size + 1) / 2)
  }

  claim @revision == old @revision and @range == old @range and identical(@pictures, old @pictures)

  claim if @hold_after is not none
      and revision == @revision
      and every frame in batch { @range.has(frame) } {
    @strikes.follow_failure(old @strikes, batch)
  } else {
    identical(@strikes, old @strikes)
  }

  claim every crashing: List<Frame> {
    if (old @strikes).are_due_to(crashing) and any frame in batch { crashing.has(frame) } {
      @strikes.are_due_to(crashing)
    }
  }

  if revision != @revision { return }
  if @hold_after is not none and batch.all(frame => @range.has(frame)) { @strikes.consider(batch) }

  // The size before any trim is what counts, since the bad frame may be one that was trimmed off.
  if batch is [frame] {
    if not @range.has(frame) { return }
    @bad_frames.add(frame)
    cross_off(batch, edit @running, edit @backlog)
  } else {
    @backlog.split(take_back(batch, edit @running))
  }
}

// Takes a batch whose worker left. That says nothing about its frames, so it isn't split.
pub fn Shot.requeue(edit self, revision: Revision, batch: [Frame]) {
  claim every frame: Frame {
    @queued(frame) == (old self).queued(frame) + (old self).times_wanted(revision, batch, frame)
  }

  claim @backlog.adds_retries(old @backlog, most: batch.size)
  claim identical(self, Shot { ..old self, backlog: @backlog, running: @running })

  if revision == @revision { @backlog.retry(take_back(batch, edit @running)) }
}
