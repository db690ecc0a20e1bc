// The frames of one shot that are waiting for a worker, and how they're made into batches.
import ./frames { Frame, Range, times_in }

// The claims spell out this five and its quarters for themselves, to catch a slip in the code.
const preview_frames = 5

pub type BatchSize = Int where it >= 1

// The kinds of batch, most urgent first.
pub type Kind = preview | retry | regular

// Here none stands for no batch at all, which any kind is more urgent than.
pub spec fn is_more_urgent(one: Kind?, than: Kind?) -> Bool {
  one is some(kind) and (than is none or (than is some(other) and Int(kind) < Int(other)))
}

pub type Backlog {
  pub readonly previews: Deque<Frame>,
  // Each of these stays a batch of its own, or the halves of a failed one would be joined again.
  pub readonly retries: List<List<Frame>>,
  pub readonly regular: Deque<Frame>,
}
  claim every batch in @retries { batch.size > 0 }

// How many times the frame is waiting.
pub spec fn Backlog.times(self, frame: Frame) -> Int {
  times_in(@previews.items(), frame)
    + @retries.sum(batch => times_in(batch, frame))
    + times_in(@regular.items(), frame)
}

// All that's waiting, of every kind.
pub spec fn Backlog.frames(self) -> [Frame] {
  claim every frame: Frame { times_in(result, frame) == @times(frame) }

  @previews.items() + joined(@retries) + @regular.items()
}

spec fn joined(batches: [List<Frame>]) -> [Frame] {
  claim result.size == batches.sum(batch => batch.size)
  claim every frame: Frame {
    times_in(result, frame) == batches.sum(batch => times_in(batch, frame))
  }

  last = batches.last() else return []
  joined(batches[..batches.size - 1]) + last
}

pub fn Backlog.new() -> Backlog {
  claim every frame: Frame { result.times(frame) == 0 }

  Backlog { previews: Deque(), retries: [], regular: Deque() }
}

pub fn Backlog.frame_count(self) -> Int {
  claim result == @frames().size

  @previews.size + @retries.sum(batch => batch.size) + @regular.size
}

// The waiting previews include the first of these frames, the last, and those at each quarter. This
// has its own numbers, so that a slip in `preview_frames` or `is_previewed` can't change it too.
pub spec fn Backlog.previews_across(self, frames: [Frame]) -> Bool {
  frames.is_empty() or every quarter in 0..=4 {
    @previews.items().has(frames[quarter * (frames.size - 1) / 4])
  }
}

// These frames' preview is waiting, and no other is.
pub spec fn Backlog.previews_only(self, frames: [Frame]) -> Bool {
  @previews_across(frames) and @previews.size <= 5
}

// A preview has the first frame, the last, and others evenly spaced between them.
fn is_previewed(position: Size, frame_count: Size) -> Bool {
  preview_frames.any_below(step => position == step * (frame_count - 1) / (preview_frames - 1))
}

pub fn Backlog.add(edit self, frames: [Frame]) {
  claim every frame: Frame {
    @times(frame) == (old self).times(frame) + times_in(frames, frame)
  }

  claim @frames().size == (old self).frames().size + frames.size
  claim @retries == old @retries

  // A few scattered frames are previewed, after any that were already waiting for that.
  claim @previews_across(frames) and @previews.size <= old @previews.size + 5
  claim (old @previews.items()).is_prefix_of(@previews.items())

  for position, next in frames {
    spec span = frames.size - 1

    invariant every quarter in 0..=4 {
      if 0 <= quarter * span / 4 < position { @previews.items().has(frames[quarter * span / 4]) }
    }

    invariant @previews.size
      <= old @previews.size
        + Int(0 < position)
        + Int(span / 4 < position)
        + Int(span / 2 < position)
        + Int(3 * span / 4 < position)
        + Int(span < position)
    invariant every frame: Frame {
      @times(frame) == (old self).times(frame) + times_in(frames[..position], frame)
    }

    if is_previewed(position, frames.size) {
      @previews.push_back(next)
    } else {
      @regular.push_back(next)
    }
  }
}

// Queues the frames again as one batch.
pub fn Backlog.retry(edit self, frames: [Frame]) {
  claim every frame: Frame {
    @times(frame) == (old self).times(frame) + times_in(frames, frame)
  }

  claim @retries == if frames.is_empty() { old @retries } else { old @retries + [frames] }

  if not frames.is_empty() { @retries.push(copy frames) }
}

// All that has changed is that there are more retries, none of which has over `most` frames.
pub spec fn Backlog.adds_retries(self, before: Backlog, most: Int) -> Bool {
  before.retries.is_prefix_of(@retries)
    and every at in before.retries.size..@retries.size { @retries[at].size <= most }
    and @previews.items() == before.previews.items()
    and @regular.items() == before.regular.items()
}

// Queues the frames again as two batches, to narrow down which of them is bad.
pub fn Backlog.split(edit self, frames: [Frame]) {
  claim every frame: Frame {
    @times(frame) == (old self).times(frame) + times_in(frames, frame)
  }

  claim @adds_retries(old self, most: (frames.size + 1) / 2)

  middle = frames.size / 2
  @retry(frames[middle..])
  @retry(frames[..middle])
}

pub fn Backlog.remove(edit self, removed: Set<Frame>) {
  claim every frame: Frame {
    @times(frame) == if removed.has(frame) { 0 } else { (old self).times(frame) }
  }

  claim @is_rest_of(old self, removed)

  @previews.retain(frame => not removed.has(frame))
  @regular.retain(frame => not removed.has(frame))
  retries = replace(edit @retries, [])
  for at, batch in retries {
    invariant @retries
      == retries[..at].map(each => each.filter(it => not removed.has(it))).filter(it => it.size > 0)
    invariant every frame: Frame {
      @retries.sum(it => times_in(it, frame))
        == if removed.has(frame) { 0 } else { retries[..at].sum(it => times_in(it, frame)) }
    }

    @retry(without(batch, removed))
  }
}

fn without(batch: [Frame], removed: Set<Frame>) -> List<Frame> {
  claim every frame: Frame {
    times_in(result, frame) == if removed.has(frame) { 0 } else { times_in(batch, frame) }
  }

  batch.filter(frame => not removed.has(frame))
}

// The other frames keep their kinds and their order, and no retries are joined.
pub spec fn Backlog.is_rest_of(self, before: Backlog, removed: Set<Frame>) -> Bool {
  retries = before.retries.map(batch => batch.filter(it => not removed.has(it)))
  @retries == retries.filter(batch => batch.size > 0)
    and @previews.items() == before.previews.items().filter(it => not removed.has(it))
    and @regular.items() == before.regular.items().filter(it => not removed.has(it))
}

pub fn Backlog.trim(edit self, range: Range) {
  claim every frame: Frame {
    @times(frame) == if range.has(frame) { (old self).times(frame) } else { 0 }
  }

  claim @is_trim_of(old self, range)

  cuts_preview = @previews.any(frame => not range.has(frame))
  @previews.retain(frame => range.has(frame))
  @regular.retain(frame => range.has(frame))
  retries = replace(edit @retries, [])
  for batch in retries { @retry(range.select(batch)) }

  if cuts_preview { @choose_preview_again() }
}

// A trim never joins retries, or leaves the rest of a shot without a preview that it was waiting
// for.
pub spec fn Backlog.is_trim_of(self, before: Backlog, range: Range) -> Bool {
  trimmed = before.retries.map(batch => batch.filter(it => range.has(it)))
  @retries == trimmed.filter(batch => batch.size > 0)
    and if every frame in before.previews.items() { range.has(frame) } {
      @previews.items() == before.previews.items()
    } else {
      // The size is stated so that a caller needn't prove again that `sorted` can take the list.
      left = before.untried().filter(it => range.has(it))
      left.size <= Size.max_items() and @previews_only(left.sorted())
    }
}

spec fn Backlog.untried(self) -> [Frame] { @previews.items() + @regular.items() }

fn Backlog.choose_preview_again(edit self) {
  claim every frame: Frame { @times(frame) == (old self).times(frame) }
  claim @retries == old @retries
  claim @previews_only((old self).untried().sorted())

  frames = (@previews.map(frame => frame) + @regular.map(frame => frame)).sorted()
  @previews.clear()
  @regular.clear()
  @add(frames)
}

pub fn Backlog.next_kind(self) -> Kind? {
  claim if result is none {
    every frame: Frame { @times(frame) == 0 }
  }

  claim (result == :preview) == (@previews.size > 0)
  claim (result == :retry) == (@previews.size == 0 and @retries.size > 0)
  claim (result is none) == @frames().is_empty()

  if not @previews.is_empty() { return :preview }
  if not @retries.is_empty() { return :retry }
  if not @regular.is_empty() { return :regular }
  none
}

// The most urgent kind that's waiting. Claims use this, so that a slip in `next_kind` can't change
// what they say.
pub spec fn Backlog.most_urgent(self) -> Kind? {
  if @previews.size > 0 {
    :preview
  } else if @retries.size > 0 {
    :retry
  } else if @regular.size > 0 {
    :regular
  } else {
    none
  }
}

pub spec fn Backlog.differs_only_in_previews(self, other: Backlog) -> Bool {
  @retries == other.retries and @regular.items() == other.regular.items()
}

// Removes the most urgent batch. It's empty only if nothing is waiting.
pub fn Backlog.next_batch(edit self, size: BatchSize) -> List<Frame> {
  claim result.is_empty() == ((old self).next_kind() is none)
  claim every frame: Frame {
    @times(frame) + times_in(result, frame) == (old self).times(frame)
  }

  // Nothing else starts while a preview is waiting.
  claim if old @previews.size > 0 {
    result + @previews.items() == old @previews.items() and @differs_only_in_previews(old self)
  }

  claim not is_more_urgent(@most_urgent(), than: (old self).most_urgent())

  // A retry goes out as it was queued, and is never joined to another.
  claim if (old self).next_kind() == :retry {
    @retries + [result] == old @retries
  } else {
    @retries == old @retries and result.size <= size
  }

  kind = @next_kind() else return []
  match kind {
    :preview => take_front(edit @previews, size)
    :retry => @retries.remove(@retries.size - 1)
    :regular => take_front(edit @regular, size)
  }
}

fn take_front(edit waiting: Deque<Frame>, size: BatchSize) -> List<Frame> {
  claim result + waiting.items() == old waiting.items()
  claim result.size == min(size, old waiting.size)

  var batch = List<Frame>()
  while batch.size < size { batch.push(waiting.pop_front() else break) }

  batch
}
