import ./frames { Range }

// Returns the batches in the order that they ended.
fn Tracker.work_until_idle(edit self, edit pool: Pool) -> List<Text> {
  var batches = List<Text>()
  loop {
    @fill(edit pool)
    end = pool.next_end() else return batches
    for attempt in pool.advance(end) {
      _ = @settle(attempt.batch, attempt.outcome)
      batches.push("{attempt.batch.shot} {attempt.batch.frames}")
    }
  }
}

test "every shot is previewed first, and then failures are narrowed down" {
  var tracker = Tracker(8), pool = Pool()
  pool.join("blade", 10)
  pool.break_frames("river", 1, [1])
  tracker.apply("fort", :submit(Range { first: 1, last: 9 }, []))
  tracker.apply("river", :submit(Range { first: 1, last: 9 }, []))
  expect tracker.frames_waiting("fort") == 9

  expect tracker.work_until_idle(edit pool) == [
    "fort [1, 3, 5, 7, 9]",
    "river [1, 3, 5, 7, 9]",
    "river [1, 3]",
    "river [1]",
    "river [3]",
    "river [5, 7, 9]",
    "fort [2, 4, 6, 8]",
    "river [2, 4, 6, 8]",
  ]
  expect tracker.calls_finished("fort") and not tracker.calls_finished("river")
  expect tracker.bad_frames("river") == [1]
}

test "a held shot's waiting preview doesn't keep a later shot's other work from a worker" {
  var tracker = Tracker(2, hold_after: 1), pool = Pool()
  pool.join("blade", 10)
  pool.break_frames("fort", 1, [1])
  tracker.apply("fort", :submit(Range { first: 1, last: 9 }, []))
  tracker.apply("river", :submit(Range { first: 1, last: 9 }, []))
  _ = tracker.work_until_idle(edit pool)
  expect tracker.frames_waiting("fort") == 9 and tracker.calls_finished("river")
}

test "a rushed shot's preview, retries and other frames all go ahead of an earlier preview" {
  var tracker = Tracker(8), pool = Pool()
  pool.join("blade", 10)
  pool.break_frames("river", 1, [1])
  tracker.apply("fort", :submit(Range { first: 1, last: 9 }, []))
  tracker.apply("river", :submit(Range { first: 1, last: 9 }, []))
  tracker.rush("river")
  expect tracker.work_until_idle(edit pool) == [
    "river [1, 3, 5, 7, 9]",
    "river [1, 3]",
    "river [1]",
    "river [3]",
    "river [5, 7, 9]",
    "river [2, 4, 6, 8]",
    "fort [1, 3, 5, 7, 9]",
    "fort [2, 4, 6, 8]",
  ]
}

test "a rushed shot starts nothing while it's held, and goes first once it's released" {
  var tracker = Tracker(8, hold_after: 1), pool = Pool()
  pool.join("blade", 10)
  pool.break_frames("river", 1, [1])
  tracker.apply("fort", :submit(Range { first: 1, last: 2 }, []))
  tracker.apply("river", :submit(Range { first: 1, last: 2 }, []))
  tracker.rush("river")
  expect tracker.work_until_idle(edit pool) == ["river [1, 2]", "fort [1, 2]"]

  if each(false, true) { tracker.rush("river") }
  expect tracker.work_until_idle(edit pool).is_empty()

  tracker.apply("fort", :revise([]))
  tracker.release("river")
  expect tracker.work_until_idle(edit pool) == ["river [1]", "river [2]", "fort [1, 2]"]
}
