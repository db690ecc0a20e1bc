// The command, on nights with rushes.
import server/scenarios
import ../main { play }
import ./expected { Renders, Report, printed }

test "a rush applies before that moment's batches start, and the old queue ignores it"
    with scenarios {
  night = """
    0:00 join a 60
    0:00 submit s 1-6
    0:00 submit t 1-9
    0:00 rush t
    0:09 end
    """

  // The new tracker starts t at 0:00, where the old queue starts s.
  expect play("--batches --batch-size 4", night) == printed(Report {
    old_batches: """
      started  ended    worker  shot  outcome   frames
      0:00:00  0:04:00  a       s v1  rendered  1 2 3 4
      0:04:00  0:06:00  a       s v1  rendered  5 6
      """,
    new_batches: """
      started  ended    worker  shot  outcome   frames
      0:00:00  0:04:00  a       t v1  rendered  1 3 5 7
      0:04:00  0:05:00  a       t v1  rendered  9
      0:05:00  0:09:00  a       t v1  rendered  2 4 6 8
      """,
    shots: """
      shot  current  old waste  new waste  old                    new
      s     v1 1-6           0          0  finished               unfinished, 6 lacking
      t     v1 1-9           0          0  unfinished, 9 lacking  finished
      """,
    renders: Renders { made: (6, 9), kept: (6, 9) },
    only_old_finished: "s",
    only_new_finished: "t",
  })
}

test "a rushed shot goes ahead of others' previews and retries, and running batches go on"
    with scenarios {
  night = """
    0:00 join a 60
    0:00 join b 120
    0:00 submit s 1-9 bad 3
    0:00 submit t 1-9 bad 4
    0:00 submit u 1-2
    0:01 rush t
    """

  // From 0:02 to 0:10, worker a takes only t, while u's preview and s's retries wait.
  expect play("--batches", night) == printed(Report {
    old_batches: """
      started  ended    worker  shot  outcome   frames
      0:00:00  0:02:00  b       s v1  rendered  9
      0:00:00  0:03:00  a       s v1  failed    1 2 3 4 5 6 7 8
      0:02:00  0:10:00  b       t v1  failed    1 2 3 4 5 6 7 8
      0:03:00  0:06:00  a       s v1  failed    1 2 3 4 5 6 7 8
      0:06:00  0:09:00  a       s v1  failed    1 2 3 4 5 6 7 8
      0:09:00  0:10:00  a       t v1  rendered  9
      0:10:00  0:14:00  a       t v1  failed    1 2 3 4 5 6 7 8
      0:10:00  0:14:00  b       u v1  rendered  1 2
      0:14:00  0:18:00  a       t v1  failed    1 2 3 4 5 6 7 8
      """,
    new_batches: """
      started  ended    worker  shot  outcome   frames
      0:00:00  0:02:00  a       s v1  failed    1 3 5 7 9
      0:00:00  0:10:00  b       t v1  rendered  1 3 5 7 9
      0:02:00  0:04:00  a       t v1  failed    2 4 6 8
      0:04:00  0:06:00  a       t v1  failed    2 4
      0:06:00  0:07:00  a       t v1  rendered  2
      0:07:00  0:08:00  a       t v1  failed    4
      0:08:00  0:10:00  a       t v1  rendered  6 8
      0:10:00  0:12:00  a       u v1  rendered  1 2
      0:10:00  0:14:00  b       s v1  failed    1 3
      0:12:00  0:15:00  a       s v1  rendered  5 7 9
      0:14:00  0:16:00  b       s v1  rendered  1
      0:15:00  0:16:00  a       s v1  failed    3
      0:16:00  0:20:00  a       s v1  rendered  2 4 6 8
      """,
    shots: """
      shot  current  old waste  new waste  old                    new
      s     v1 1-9           9          5  unfinished, 8 lacking  unfinished, 1 lacking (bad: 3)
      t     v1 1-9          12          5  unfinished, 8 lacking  unfinished, 1 lacking (bad: 4)
      u     v1 1-2           0          0  finished               finished
      """,
    renders: Renders { made: (25, 28), kept: (4, 18), wasted: (21, 10), failed: (21, 10) },
  })
}

test "a shot has its old place once another is rushed, even twice" with scenarios {
  night = """
    0:00 join a 60
    0:00 submit s 1-2
    0:00 submit t 1-4
    0:00 submit u 1-3
    0:00 rush t
    0:01 rush u
    0:03 rush u
    """

  // Once u is done, the new tracker starts s before the rest of t.
  expect play("--batches --batch-size 2", night) == printed(Report {
    old_batches: """
      started  ended    worker  shot  outcome   frames
      0:00:00  0:02:00  a       s v1  rendered  1 2
      0:02:00  0:04:00  a       t v1  rendered  1 2
      0:04:00  0:06:00  a       t v1  rendered  3 4
      0:06:00  0:08:00  a       u v1  rendered  1 2
      0:08:00  0:09:00  a       u v1  rendered  3
      """,
    new_batches: """
      started  ended    worker  shot  outcome   frames
      0:00:00  0:02:00  a       t v1  rendered  1 2
      0:02:00  0:04:00  a       u v1  rendered  1 2
      0:04:00  0:05:00  a       u v1  rendered  3
      0:05:00  0:07:00  a       s v1  rendered  1 2
      0:07:00  0:09:00  a       t v1  rendered  3 4
      """,
    shots: """
      shot  current  old waste  new waste  old       new
      s     v1 1-2           0          0  finished  finished
      t     v1 1-4           0          0  finished  finished
      u     v1 1-3           0          0  finished  finished
      """,
    renders: Renders { made: (9, 9), kept: (9, 9) },
  })
}

test "a finished shot can be rushed, and stays so through its changes" with scenarios {
  night = """
    0:00 join a 60
    0:00 submit s 1-1
    0:00 submit t 1-2
    0:04 rush t
    0:04 extend s 1-9
    0:05 revise t
    0:09 extend t 1-5
    0:09 trim t 1-4
    """

  // The new tracker puts t ahead of s at 0:06 and again at 0:10.
  expect play("--batches --batch-size 2", night) == printed(Report {
    old_batches: """
      started  ended    worker  shot  outcome   frames
      0:00:00  0:01:00  a       s v1  rendered  1
      0:01:00  0:03:00  a       t v1  rendered  1 2
      0:04:00  0:06:00  a       s v1  rendered  1 2
      0:06:00  0:08:00  a       s v1  rendered  3 4
      0:08:00  0:10:00  a       s v1  rendered  5 6
      0:10:00  0:12:00  a       s v1  rendered  7 8
      0:12:00  0:13:00  a       s v1  rendered  9
      0:13:00  0:15:00  a       t v2  rendered  1 2
      0:15:00  0:17:00  a       t v2  rendered  3 4
      """,
    new_batches: """
      started  ended    worker  shot  outcome   frames
      0:00:00  0:01:00  a       s v1  rendered  1
      0:01:00  0:03:00  a       t v1  rendered  1 2
      0:04:00  0:06:00  a       s v1  rendered  2 3
      0:06:00  0:08:00  a       t v2  rendered  1 2
      0:08:00  0:10:00  a       s v1  rendered  5 7
      0:10:00  0:12:00  a       t v2  rendered  3 4
      0:12:00  0:13:00  a       s v1  rendered  9
      0:13:00  0:15:00  a       s v1  rendered  4 6
      0:15:00  0:16:00  a       s v1  rendered  8
      """,
    changes: """
      time     shot  change         old     new
      0:04:00  s     extend to 1-9  0 -> 9  0 -> 8
      0:05:00  t     revise         0 -> 2  0 -> 2
      0:09:00  t     extend to 1-5  2 -> 5  0 -> 3
      0:09:00  t     trim to 1-4    5 -> 4  3 -> 2
      """,
    shots: """
      shot  current  old waste  new waste  old       new
      s     v1 1-9           1          0  finished  finished
      t     v2 1-4           2          2  finished  finished
      """,
    renders: Renders {
      made: (16, 15),
      kept: (13, 13),
      wasted: (3, 2),
      superseded: (2, 2),
      repeated: (1, 0),
    },
  })
}

test "workers that a rushed shot doesn't need go to others, and its lost batch goes first"
    with scenarios {
  night = """
    0:00 join a 60
    0:00 join b 60
    0:00 submit s 1-7
    0:00 submit t 1-2
    0:00 submit u 1-4
    0:00 rush u
    0:02 leave a
    """

  // Worker b starts on s, and takes up u's lost batch at 0:05, ahead of t's preview.
  expect play("--batches", night) == printed(Report {
    old_batches: """
      started  ended    worker  shot  outcome   frames
      0:00:00  0:02:00  b       t v1  rendered  1 2
      0:00:00  0:02:00  a       s v1  lost      1 2 3 4 5 6 7
      0:02:00  0:09:00  b       s v1  rendered  1 2 3 4 5 6 7
      0:09:00  0:13:00  b       u v1  rendered  1 2 3 4
      """,
    new_batches: """
      started  ended    worker  shot  outcome   frames
      0:00:00  0:02:00  a       u v1  lost      1 2 3 4
      0:00:00  0:05:00  b       s v1  rendered  1 2 4 5 7
      0:05:00  0:09:00  b       u v1  rendered  1 2 3 4
      0:09:00  0:11:00  b       t v1  rendered  1 2
      0:11:00  0:13:00  b       s v1  rendered  3 6
      """,
    shots: """
      shot  current  old waste  new waste  old       new
      s     v1 1-7           2          0  finished  finished
      t     v1 1-2           0          0  finished  finished
      u     v1 1-4           0          2  finished  finished
      """,
    renders: Renders { made: (15, 15), kept: (13, 13), wasted: (2, 2), lost: (2, 2) },
  })
}

test "a rush doesn't release a held shot, which goes first once it's released" with scenarios {
  night = """
    0:00 join a 60
    0:00 submit river 1-3
    0:00 submit fort 1-2 bad 1
    0:05 rush fort
    0:10 revise river
    0:15 revise river
    0:15 release fort
    """

  // The new tracker starts river at 0:10, while fort is held, but fort first at 0:15.
  expect play("--batches --hold-after 1", night) == printed(Report {
    old_batches: """
      started  ended    worker  shot      outcome   frames
      0:00:00  0:03:00  a       river v1  rendered  1 2 3
      0:03:00  0:04:00  a       fort v1   failed    1 2
      0:04:00  0:05:00  a       fort v1   failed    1 2
      0:05:00  0:06:00  a       fort v1   failed    1 2
      0:10:00  0:13:00  a       river v2  rendered  1 2 3
      0:15:00  0:18:00  a       river v3  rendered  1 2 3
      """,
    new_batches: """
      started  ended    worker  shot      outcome   frames
      0:00:00  0:03:00  a       river v1  rendered  1 2 3
      0:03:00  0:04:00  a       fort v1   failed    1 2
      0:10:00  0:13:00  a       river v2  rendered  1 2 3
      0:15:00  0:16:00  a       fort v1   failed    1
      0:16:00  0:17:00  a       fort v1   rendered  2
      0:17:00  0:20:00  a       river v3  rendered  1 2 3
      """,
    changes: """
      time     shot   change  old     new
      0:10:00  river  revise  0 -> 3  0 -> 3
      0:15:00  river  revise  0 -> 3  0 -> 3
      """,
    holds: """
      shot     from     until    ended by  strikes
      fort v1  0:04:00  0:15:00  release   1 2
      """,
    shots: """
      shot   current  old waste  new waste  old                    new
      river  v3 1-3           6          6  finished               finished
      fort   v1 1-2           3          2  unfinished, 2 lacking  unfinished, 1 lacking (bad: 1)
      """,
    renders: Renders {
      made: (12, 12),
      kept: (3, 4),
      wasted: (9, 8),
      superseded: (6, 6),
      failed: (3, 2),
    },
  })
}
