// The command's list of batches.
import server/scenarios { CommandResult }
import ../main { play }
import ./expected { Renders, Report, printed }

test "--batches shows the preview and the splitting" with scenarios {
  night = "0:00 join blade 1\n0:00 submit fort 1-9 bad 8"
  listing = """
    Old batches
    started  ended    worker  shot     outcome   frames
    0:00:00  0:00:05  blade   fort v1  rendered  1 2 3 4 5
    0:00:05  0:00:08  blade   fort v1  failed    6 7 8 9
    0:00:08  0:00:11  blade   fort v1  failed    6 7 8 9
    0:00:11  0:00:14  blade   fort v1  failed    6 7 8 9

    New batches
    started  ended    worker  shot     outcome   frames
    0:00:00  0:00:05  blade   fort v1  rendered  1 3 5 7 9
    0:00:05  0:00:09  blade   fort v1  failed    2 4 6 8
    0:00:09  0:00:11  blade   fort v1  rendered  2 4
    0:00:11  0:00:13  blade   fort v1  failed    6 8
    0:00:13  0:00:14  blade   fort v1  rendered  6
    0:00:14  0:00:15  blade   fort v1  failed    8
    """
  summary = play("--batch-size 5", night).stdout
  expect play("--batch-size 5 --batches", night)
    == CommandResult { stdout: "{listing}\n\n{summary}" }
}

test "--batches lists them by when they started, and not by when they ended" with scenarios {
  night = "0:00 join slow 600\n0:00 submit fort 1-1\n0:01 join fast 1\n0:01 submit diya 1-1"
  rows = """
    0:00:00  0:10:00  slow    fort v1  rendered  1
    0:01:00  0:01:01  fast    diya v1  rendered  1
    """
  expect play("--batches", night).stdout.count(rows) == 2
}

test "--batches gives the revision that each batch was rendered from" with scenarios {
  night = "0:00 join slow 600\n0:00 join fast 1\n0:00 submit fort 1-1\n0:01 revise fort"
  rows = """
    0:00:00  0:10:00  slow    fort v1  rendered  1
    0:01:00  0:01:01  fast    fort v2  rendered  1
    """
  expect play("--batches", night).stdout.count(rows) == 2
}

test "a trim that cuts into a waiting preview has it chosen again" with scenarios {
  night = """
    0:00 submit fort 1-17
    0:01 trim fort 2-10
    0:02 join a 60
    """

  // The new preview is 2 4 6 8 10, which takes two batches.
  expect play("--batches --batch-size 4", night) == printed(Report {
    old_batches: """
      started  ended    worker  shot     outcome   frames
      0:02:00  0:05:00  a       fort v1  rendered  2 3 4
      0:05:00  0:09:00  a       fort v1  rendered  5 6 7 8
      0:09:00  0:11:00  a       fort v1  rendered  9 10
      """,
    new_batches: """
      started  ended    worker  shot     outcome   frames
      0:02:00  0:06:00  a       fort v1  rendered  2 4 6 8
      0:06:00  0:07:00  a       fort v1  rendered  10
      0:07:00  0:11:00  a       fort v1  rendered  3 5 7 9
      """,
    changes: """
      time     shot  change        old      new
      0:01:00  fort  trim to 2-10  17 -> 9  17 -> 9
      """,
    shots: """
      shot  current  old waste  new waste  old       new
      fort  v1 2-10          0          0  finished  finished
      """,
    renders: Renders { made: (9, 9), kept: (9, 9) },
  })
}

test "running frames that are trimmed off and put back go to a second worker" with scenarios {
  night = """
    0:00 join a 100
    0:00 submit fort 1-5
    0:01 trim fort 1-1
    0:01 extend fort 1-4
    0:03 join b 10
    """

  // Worker b delivers them first, so a's are wasted as already rendered, or as trimmed off.
  expect play("--batches", night) == printed(Report {
    old_batches: """
      started  ended    worker  shot     outcome   frames
      0:00:00  0:08:20  a       fort v1  rendered  1 2 3 4 5
      0:03:00  0:03:40  b       fort v1  rendered  1 2 3 4
      """,
    new_batches: """
      started  ended    worker  shot     outcome   frames
      0:00:00  0:08:20  a       fort v1  rendered  1 2 3 4 5
      0:03:00  0:03:30  b       fort v1  rendered  2 3 4
      """,
    changes: """
      time     shot  change         old     new
      0:01:00  fort  trim to 1-1    0 -> 0  0 -> 0
      0:01:00  fort  extend to 1-4  0 -> 4  0 -> 3
      """,
    shots: """
      shot  current  old waste  new waste  old       new
      fort  v1 1-4           5          4  finished  finished
      """,
    renders: Renders {
      made: (9, 8),
      kept: (4, 4),
      wasted: (5, 4),
      trimmed: (1, 1),
      repeated: (4, 3),
    },
  })
}

test "a later shot's preview goes ahead of retries, and those go ahead of the rest" with scenarios {
  night = """
    0:00 join a 60
    0:00 submit fort 1-7
    0:00 submit rain 1-2 bad 2
    0:06 submit diya 1-1
    """

  // The new tracker starts diya at 0:07, then rain's halves, and the rest of fort last.
  expect play("--batches", night) == printed(Report {
    old_batches: """
      started  ended    worker  shot     outcome   frames
      0:00:00  0:07:00  a       fort v1  rendered  1 2 3 4 5 6 7
      0:07:00  0:09:00  a       rain v1  failed    1 2
      0:09:00  0:11:00  a       rain v1  failed    1 2
      0:11:00  0:13:00  a       rain v1  failed    1 2
      0:13:00  0:14:00  a       diya v1  rendered  1
      """,
    new_batches: """
      started  ended    worker  shot     outcome   frames
      0:00:00  0:05:00  a       fort v1  rendered  1 2 4 5 7
      0:05:00  0:07:00  a       rain v1  failed    1 2
      0:07:00  0:08:00  a       diya v1  rendered  1
      0:08:00  0:09:00  a       rain v1  rendered  1
      0:09:00  0:10:00  a       rain v1  failed    2
      0:10:00  0:12:00  a       fort v1  rendered  3 6
      """,
    shots: """
      shot  current  old waste  new waste  old                    new
      fort  v1 1-7           0          0  finished               finished
      rain  v1 1-2           6          3  unfinished, 2 lacking  unfinished, 1 lacking (bad: 2)
      diya  v1 1-1           0          0  finished               finished
      """,
    renders: Renders { made: (14, 12), kept: (8, 9), wasted: (6, 3), failed: (6, 3) },
  })
}
