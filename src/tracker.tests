import ./frames { Range }

test "every shot is previewed first, and then failures are narrowed down" {
  var tracker = Tracker(8), pool = Pool()
  pool.join("blade", 10)
  pool.break_frames("river", 1, [1])
  tracker.apply("fort", :submit(Range { first: 1, last: 9 }, []))
  tracker.apply("river", :submit(Range { first: 1, last: 9 }, []))
  expect tracker.frames_waiting("fort") == 9

  var batches = List<Text>()
  loop {
    tracker.fill(edit pool)
    end = pool.next_end() else break
    for attempt in pool.advance(end) {
      _ = tracker.settle(attempt.batch, attempt.outcome)
      batches.push("{attempt.batch.shot} {attempt.batch.frames}")
    }
  }

  expect batches == [
    "fort [1, 3, 5, 7, 9]",
    "river [1, 3, 5, 7, 9]",
    "river [1, 3]",
    "river [1]",
    "river [3]",
    "river [5, 7, 9]",
    "fort [2, 4, 6, 8]",
    "river [2, 4, 6, 8]",
  ]
  expect tracker.calls_finished("fort") and not tracker.calls_finished("river")
  expect tracker.bad_frames("river") == [1]
}

test "a held shot's waiting preview doesn't keep a later shot's other work from a worker" {
  var tracker = Tracker(2, hold_after: 1), pool = Pool()
  pool.join("blade", 10)
  pool.break_frames("fort", 1, [1])
  tracker.apply("fort", :submit(Range { first: 1, last: 9 }, []))
  tracker.apply("river", :submit(Range { first: 1, last: 9 }, []))
  loop {
    tracker.fill(edit pool)
    end = pool.next_end() else break
    for attempt in pool.advance(end) { _ = tracker.settle(attempt.batch, attempt.outcome) }
  }

  expect tracker.frames_waiting("fort") == 9 and tracker.calls_finished("river")
}
