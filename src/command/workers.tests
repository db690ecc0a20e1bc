// The command, on nights when workers leave.
import server/scenarios
import ../main { play }
import ./expected { Renders, Report, printed }

test "a batch ends on time when another busy worker has left" with scenarios {
  night = """
    0:00 join a 60
    0:00 join b 180
    0:00 join c 120
    0:00 submit s 1-1
    0:00 submit t 1-1
    0:00 submit u 1-1
    0:00:30 leave a
    0:02:30 end
    """

  // Worker c delivers at 0:02, while b is still running.
  batches = """
    started  ended    worker  shot  outcome   frames
    0:00:00  0:00:30  a       s v1  lost      1
    0:00:00  0:02:00  c       u v1  rendered  1
    """
  expect play("--batches", night) == printed(Report {
    old_batches: batches,
    new_batches: batches,
    shots: """
      shot  current  old waste  new waste  old                    new
      s     v1 1-1           0          0  unfinished, 1 lacking  unfinished, 1 lacking
      t     v1 1-1           0          0  unfinished, 1 lacking  unfinished, 1 lacking
      u     v1 1-1           0          0  finished               finished
      """,
    renders: Renders { made: (1, 1), kept: (1, 1) },
  })
}

test "a batch goes to the idle worker that joined first, when another has left" with scenarios {
  night = """
    0:00 join a 60
    0:00 join b 60
    0:00 join c 600
    0:00 submit s 1-1
    0:02 leave a
    0:02 submit t 1-1
    0:05 end
    """

  // Shot t goes to b, and not to c.
  batches = """
    started  ended    worker  shot  outcome   frames
    0:00:00  0:01:00  a       s v1  rendered  1
    0:02:00  0:03:00  b       t v1  rendered  1
    """
  expect play("--batches", night) == printed(Report {
    old_batches: batches,
    new_batches: batches,
    shots: """
      shot  current  old waste  new waste  old       new
      s     v1 1-1           0          0  finished  finished
      t     v1 1-1           0          0  finished  finished
      """,
    renders: Renders { made: (2, 2), kept: (2, 2) },
  })
}

test "busy and idle workers leave, and one comes back, without disturbing the rest" with scenarios {
  night = """
    0:00 join a 60
    0:00 join b 300
    0:00 join c 120
    0:00 join d 240
    0:00 join e 60
    0:00 join f 60
    0:00 submit s 1-4
    0:00:30 leave f
    0:00:30 leave d
    0:00:30 leave a
    0:00:30 join a 30
    0:01 leave e
    """

  // Workers b and c deliver on time, and a is behind e for work when it comes back.
  expect play("--batches --batch-size 1", night) == printed(Report {
    old_batches: """
      started  ended    worker  shot  outcome   frames
      0:00:00  0:00:30  d       s v1  lost      4
      0:00:00  0:00:30  a       s v1  lost      1
      0:00:00  0:02:00  c       s v1  rendered  3
      0:00:00  0:05:00  b       s v1  rendered  2
      0:00:30  0:01:00  a       s v1  rendered  1
      0:00:30  0:01:00  e       s v1  lost      4
      0:01:00  0:01:30  a       s v1  rendered  4
      """,
    new_batches: """
      started  ended    worker  shot  outcome   frames
      0:00:00  0:00:30  d       s v1  lost      4
      0:00:00  0:00:30  a       s v1  lost      1
      0:00:00  0:02:00  c       s v1  rendered  3
      0:00:00  0:05:00  b       s v1  rendered  2
      0:00:30  0:01:00  a       s v1  rendered  4
      0:00:30  0:01:00  e       s v1  lost      1
      0:01:00  0:01:30  a       s v1  rendered  1
      """,
    shots: """
      shot  current  old waste  new waste  old       new
      s     v1 1-4           0          0  finished  finished
      """,
    renders: Renders { made: (4, 4), kept: (4, 4) },
  })
}
