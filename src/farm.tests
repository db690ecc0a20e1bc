fn three_frames(revision: Revision = 1) -> Batch {
  Batch { shot: "fort", revision, frames: [1, 2, 3] }
}

test "batches go to workers in the order that they joined, and end by their speeds" {
  var pool = Pool()
  expect not pool.has_idle_worker() and pool.next_end() is none
  pool.join("slow", 100)
  pool.join("fast", 10)
  pool.start(three_frames(1))
  pool.start(three_frames(2))
  expect not pool.has_idle_worker() and pool.next_end() == 30
  expect pool.advance(29).is_empty()
  expect pool.advance(30) == [
    Attempt {
      batch: three_frames(2),
      worker: "fast",
      started: 0,
      ended: 30,
      outcome: :rendered,
      renders: 3,
    },
  ]
  expect pool.has_idle_worker() and pool.next_end() == 300
}

test "a batch stops at a bad frame, but only in the revision that has it" {
  var pool = Pool()
  pool.join("blade", 10)
  pool.break_frames("fort", 1, [2])
  pool.start(three_frames(1))
  expect pool.advance(20) is [Attempt { outcome: :failed, renders: 2, .. }]
  pool.start(three_frames(2))
  expect pool.advance(50) is [Attempt { outcome: :rendered, started: 20, .. }]
}

test "a worker that leaves loses its batch" {
  var pool = Pool()
  pool.join("busy", 10)
  pool.join("idle", 10)
  pool.start(three_frames())
  expect pool.advance(25).is_empty()
  expect pool.leave("idle") is none
  expect pool.leave("busy") is some(Attempt { outcome: :lost, ended: 25, renders: 2, .. })
  expect not pool.has_idle_worker() and pool.next_end() is none
}
