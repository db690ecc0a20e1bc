// Which revision each of a shot's frames was rendered from. This replaces the older queue's one
// flag per frame.
import ./frames { Frame, Range, Revision }

pub type Pictures { pub readonly revisions: Map<Frame, Revision> }

pub fn Pictures.new() -> Pictures {
  claim result.revisions.is_empty()

  Pictures { revisions: Map() }
}

// Keeps a rendered frame if it's newer than the one that's stored, and returns whether it was.
pub fn Pictures.offer(edit self, frame: Frame, revision: Revision) -> Bool {
  claim result == not ((old @revisions).get(frame) is some(source) and source >= revision)
  claim every other: Frame {
    if result and other == frame {
      @revisions.get(other) == revision
    } else {
      @revisions.get(other) == (old @revisions).get(other)
    }
  }

  if @revisions.get(frame) is some(source) and source >= revision { return false }
  @revisions[frame] = revision
  true
}

pub fn Pictures.trim(edit self, range: Range) {
  claim every frame: Frame {
    @revisions.get(frame) == if range.has(frame) { (old @revisions).get(frame) } else { none }
  }

  @revisions.retain((frame, _) => range.has(frame))
}

pub fn Pictures.are_complete(self, range: Range, revision: Revision) -> Bool {
  claim result == every frame in range.first..=range.last { @revisions.get(frame) == revision }

  for frame in range.first..range.last + 1 {
    if @revisions.get(frame) != revision { return false }
  }

  true
}
