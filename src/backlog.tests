fn backlog_of(range: Range) -> Backlog {
  var backlog = Backlog()
  backlog.add(range.frames())
  backlog
}

fn Backlog.drain(edit self, size: BatchSize) -> List<List<Frame>> {
  var batches = List<List<Frame>>()
  while @next_kind() is not none { batches.push(@next_batch(size)) }
  batches
}

test "scattered frames come first, and then the rest in order" {
  var backlog = backlog_of(Range { first: 1, last: 13 })
  expect backlog.drain(6) == [[1, 4, 7, 10, 13], [2, 3, 5, 6, 8, 9], [11, 12]]
}

test "a preview has both ends, and even gaps" (first: u16, span: u8) {
  last = Int(first) + span
  var backlog = backlog_of(Range { first, last })
  preview = backlog.next_batch(10)
  expect preview.size == min(5, Int(span) + 1)
  expect preview.first() == Int(first) and preview.last() == last
  for at in 1..preview.size {
    expect span / 4 <= preview[at] - preview[at - 1] <= span / 4 + 1
  }
}

test "a preview keeps to the batch size" {
  var backlog = backlog_of(Range { first: 1, last: 6 })
  expect backlog.drain(2) == [[1, 2], [3, 4], [6], [5]]
}

test "the halves of a split batch go ahead of regular work" {
  var backlog = backlog_of(Range { first: 1, last: 9 })
  failed = backlog.next_batch(8)
  backlog.split(failed)
  expect backlog.drain(8) == [[1, 3], [5, 7, 9], [2, 4, 6, 8]]
}

test "a trim reaches every kind of batch, and leaves no empty one" {
  var backlog = backlog_of(Range { first: 1, last: 9 })
  backlog.split([10, 11, 12, 13])
  backlog.trim(Range { first: 5, last: 10 })
  expect backlog.drain(8) == [[5, 6, 7, 8, 9], [10]]
}

test "a trim that cuts off the whole preview has what's left previewed" {
  var backlog = backlog_of(Range { first: 1, last: 41 })
  backlog.trim(Range { first: 2, last: 10 })
  expect backlog.drain(8) == [[2, 4, 6, 8, 10], [3, 5, 7, 9]]
}

test "a new preview spans frames that were added at the front, and goes before the retries" {
  var backlog = backlog_of(Range { first: 7, last: 9 })
  backlog.add([0, 1, 2, 3, 4, 5, 6])
  backlog.split([10, 11, 12, 13])
  backlog.trim(Range { first: 1, last: 10 })
  expect backlog.drain(8) == [[1, 3, 5, 7, 9], [10], [2, 4, 6, 8]]
}

test "a trim after the preview has started doesn't make another" {
  var backlog = backlog_of(Range { first: 1, last: 41 })
  expect backlog.next_batch(8) == [1, 11, 21, 31, 41]
  backlog.trim(Range { first: 2, last: 10 })
  expect backlog.drain(8) == [[2, 3, 4, 5, 6, 7, 8, 9], [10]]
}

test "removing frames reaches every kind of batch, and leaves the rest in their places" {
  var backlog = backlog_of(Range { first: 1, last: 9 })
  backlog.split([10, 11, 12, 13])
  backlog.remove(Set.of([3, 4, 10, 11, 13]))
  expect backlog.drain(8) == [[1, 5, 7, 9], [12], [2, 6, 8]]
}

test "frames of every kind count as waiting" {
  var backlog = backlog_of(Range { first: 1, last: 9 })
  backlog.split([10, 11, 12])
  expect backlog.frame_count() == 12
}
