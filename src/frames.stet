// Frame numbers, and the ranges of them that shots cover.

pub type Frame = Int where 0 <= it <= 0xffff_ffff

// A shot's first revision is 1, and each later one is higher.
pub type Revision = Int where it >= 1

// Both ends are included, as on a cut list.
pub data Range { first: Frame, last: Frame } where first <= last

pub Range is Shown {
  fn text(self) -> Text { "{@first}-{@last}" }
}

pub fn Range.has(self, frame: Int) -> Bool { @first <= frame <= @last }

pub fn Range.covers(self, other: Range) -> Bool { @first <= other.first and other.last <= @last }

pub spec fn Range.size(self) -> Int { @last - @first + 1 }

pub spec fn times_in(frames: [Frame], frame: Frame) -> Int { frames.count(it => it == frame) }

// Returns those of the frames that are in the range.
pub fn Range.select(self, frames: [Frame]) -> List<Frame> {
  claim every frame: Frame {
    times_in(result, frame) == if @has(frame) { times_in(frames, frame) } else { 0 }
  }

  frames.filter(frame => @has(frame))
}

pub fn Range.frames(self) -> List<Frame> {
  claim every frame: Frame {
    times_in(result, frame) == if @has(frame) { 1 } else { 0 }
  }

  claim result.size == @size() and every at, frame in result { frame == @first + at }

  var frames = List<Frame>()
  for next in @first..@last + 1 { frames.push(next) }

  frames
}

// The frames that this range adds to one that it covers.
pub fn Range.frames_outside(self, inner: Range) -> List<Frame> {
  require @covers(inner)

  claim every frame: Frame {
    times_in(result, frame) == Int(@has(frame) and not inner.has(frame))
  }

  claim result.size == @size() - inner.size() and result.is_sorted()

  var frames = List<Frame>()
  for next in @first..inner.first { frames.push(next) }
  for next in inner.last + 1..@last + 1 { frames.push(next) }

  frames
}

expect Range { first: 7, last: 9 }.frames() == [7, 8, 9]
expect Range { first: 0xffff_ffff, last: 0xffff_ffff }.frames() == [0xffff_ffff]
