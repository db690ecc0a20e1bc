// The command, with --hold-after and releases.
import server/scenarios
import ../main { monsoon_night, play }
import ./expected { Renders, Report, printed }

test "a shot that crashes on every frame is held, and the next one is rendered" with scenarios {
  night = """
    0:00 join a 60
    0:00 submit fort 1-9 bad 1 2 3 4 5 6 7 8 9
    0:00 submit rain 1-9
    0:16 end
    """

  // Fort has its third strike at 0:10, and the rest of rain starts then.
  expect play("--hold-after 3 --batches", night) == printed(Report {
    old_batches: """
      started  ended    worker  shot     outcome   frames
      0:00:00  0:01:00  a       fort v1  failed    1 2 3 4 5 6 7 8
      0:01:00  0:02:00  a       fort v1  failed    9
      0:02:00  0:03:00  a       fort v1  failed    1 2 3 4 5 6 7 8
      0:03:00  0:04:00  a       fort v1  failed    9
      0:04:00  0:05:00  a       fort v1  failed    1 2 3 4 5 6 7 8
      0:05:00  0:06:00  a       fort v1  failed    9
      0:06:00  0:14:00  a       rain v1  rendered  1 2 3 4 5 6 7 8
      0:14:00  0:15:00  a       rain v1  rendered  9
      """,
    new_batches: """
      started  ended    worker  shot     outcome   frames
      0:00:00  0:01:00  a       fort v1  failed    1 3 5 7 9
      0:01:00  0:06:00  a       rain v1  rendered  1 3 5 7 9
      0:06:00  0:07:00  a       fort v1  failed    1 3
      0:07:00  0:08:00  a       fort v1  failed    1
      0:08:00  0:09:00  a       fort v1  failed    3
      0:09:00  0:10:00  a       fort v1  failed    5 7 9
      0:10:00  0:14:00  a       rain v1  rendered  2 4 6 8
      """,
    holds: """
      shot     from     until  ended by  strikes
      fort v1  0:10:00  -      -         1 | 3 | 5 7 9
      """,
    shots: """
      shot  current  old waste  new waste  old                    new
      fort  v1 1-9           6          5  unfinished, 9 lacking  held, 9 lacking (bad: 1 3)
      rain  v1 1-9           0          0  finished               finished
      """,
    renders: Renders { made: (15, 14), kept: (9, 9), wasted: (6, 5), failed: (6, 5) },
  })
}

test "an old revision's failure and one bad frame don't add up to a hold" with scenarios {
  night = """
    0:00 join a 60
    0:00 submit s 1-13 bad 1
    0:00:30 revise s bad 8
    """

  // Frame 1 fails after the revision, so frame 8 is the only strike.
  expect play("--hold-after 2", night) == printed(Report {
    changes: """
      time     shot  change  old      new
      0:00:30  s     revise  5 -> 13  8 -> 13
      """,
    holds: "",
    shots: """
      shot  current  old waste  new waste  old                    new
      s     v2 1-13         17          9  unfinished, 8 lacking  unfinished, 1 lacking (bad: 8)
      """,
    renders: Renders { made: (22, 21), kept: (5, 12), wasted: (17, 9), failed: (17, 9) },
  })
}

test "a hold outlasts an extension, and ends with a revision" with scenarios {
  night = """
    0:00 join a 60
    0:00 submit s 1-5 bad 1 2 3 4 5
    0:10 extend s 1-8
    0:20 revise s
    """

  // The added frames wait with the others until 0:20.
  expect play("--hold-after 2", night) == printed(Report {
    changes: """
      time     shot  change         old     new
      0:10:00  s     extend to 1-8  0 -> 8  3 -> 6
      0:20:00  s     revise         0 -> 8  6 -> 8
      """,
    holds: """
      shot  from     until    ended by  strikes
      s v1  0:04:00  0:20:00  revise    1 | 2
      """,
    shots: """
      shot  current  old waste  new waste  old       new
      s     v2 1-8           6          4  finished  finished
      """,
    renders: Renders { made: (14, 12), kept: (8, 8), wasted: (6, 4), failed: (6, 4) },
  })
}

test "a trim that cuts into the strikes ends a hold" with scenarios {
  night = """
    0:00 join a 60
    0:00 join b 60
    0:00 submit s 1-9 bad 8 9
    0:10 trim s 1-7
    """

  // The trim takes a frame from each strike, and the shot is then finished.
  expect play("--hold-after 2", night) == printed(Report {
    changes: """
      time     shot  change       old     new
      0:10:00  s     trim to 1-7  0 -> 0  7 -> 5
      """,
    holds: """
      shot  from     until    ended by  strikes
      s v1  0:05:00  0:10:00  trim      1 3 5 7 9 | 2 4 6 8
      """,
    shots: """
      shot  current  old waste  new waste  old       new
      s     v1 1-7          19          9  finished  finished
      """,
    renders: Renders { made: (26, 16), kept: (7, 7), wasted: (19, 9), failed: (19, 9) },
  })
}

test "a batch that fails during a hold is a strike, so the hold outlasts a trim" with scenarios {
  night = """
    0:00 join a 60
    0:00 join b 60
    0:00 join c 120
    0:00 join d 600
    0:00 join e 180
    0:00 submit s 1-9 bad 1 5 6
    0:05 leave d
    0:10 trim s 2-9
    """

  // The trim removes the strike 1 3, but 6 8 has failed since the hold began.
  expect play("--hold-after 2 --batch-size 2 --batches", night) == printed(Report {
    old_batches: """
      started  ended    worker  shot  outcome   frames
      0:00:00  0:01:00  a       s v1  failed    1 2
      0:00:00  0:02:00  b       s v1  rendered  3 4
      0:00:00  0:02:00  c       s v1  failed    5 6
      0:00:00  0:03:00  e       s v1  rendered  9
      0:00:00  0:05:00  d       s v1  lost      7 8
      0:01:00  0:02:00  a       s v1  failed    1 2
      0:02:00  0:03:00  a       s v1  failed    1 2
      0:02:00  0:03:00  b       s v1  failed    5 6
      0:03:00  0:04:00  a       s v1  failed    5 6
      0:05:00  0:07:00  a       s v1  rendered  7 8
      """,
    new_batches: """
      started  ended    worker  shot  outcome   frames
      0:00:00  0:01:00  a       s v1  failed    1 3
      0:00:00  0:01:00  b       s v1  failed    5 7
      0:00:00  0:02:00  c       s v1  rendered  9
      0:00:00  0:03:00  e       s v1  failed    6 8
      0:00:00  0:05:00  d       s v1  lost      2 4
      """,
    changes: """
      time     shot  change       old     new
      0:10:00  s     trim to 2-9  0 -> 0  8 -> 7
      """,
    holds: """
      shot  from     until  ended by  strikes
      s v1  0:01:00  -      -         1 3 | 5 7
      """,
    shots: """
      shot  current  old waste  new waste  old                    new
      s     v1 2-9           6          3  unfinished, 3 lacking  held, 7 lacking
      """,
    renders: Renders { made: (11, 4), kept: (5, 1), wasted: (6, 3), failed: (6, 3) },
  })
}

test "a release ends a hold or forestalls one, until the next revision" with scenarios {
  night = """
    0:00 join a 60
    0:00 submit s 1-5 bad 1 2
    0:00 submit t 1-5 bad 1 2
    0:00 release t
    0:20 release s
    0:30 revise s bad 1 2
    """

  // Shot s is held again in its next revision, and t is never held.
  expect play("--hold-after 2", night) == printed(Report {
    changes: """
      time     shot  change  old     new
      0:30:00  s     revise  0 -> 5  0 -> 5
      """,
    holds: """
      shot  from     until    ended by  strikes
      s v1  0:05:00  0:20:00  release   1 | 2
      s v2  0:34:00  -        -         1 | 2
      """,
    shots: """
      shot  current  old waste  new waste  old                    new
      s     v2 1-5           6         11  unfinished, 5 lacking  held, 5 lacking (bad: 1 2)
      t     v1 1-5           3          4  unfinished, 5 lacking  unfinished, 2 lacking (bad: 1 2)
      """,
    renders: Renders {
      made: (9, 18),
      kept: (0, 3),
      wasted: (9, 15),
      superseded: (0, 3),
      failed: (9, 12),
    },
  })
}

test "without --hold-after, a release changes nothing" with scenarios {
  night = monsoon_night.replace("2:10 leave", "1:00 release crowd_040\n2:10 leave")
  expect night != monsoon_night
  expect play("--batches", night) == play("--batches monsoon.night")
}

test "holds that begin together go by their workers, and one that ends at once has a row"
    with scenarios {
  night = """
    0:00 join a 30
    0:00 join b 60
    0:00 submit rain 1-1
    0:00 submit fort 1-2 bad 1
    0:00 submit diya 1-2 bad 1
    0:01 release fort
    """
  rows = """
    Holds
    shot     from     until    ended by  strikes
    diya v1  0:01:00  -        -         1 2
    fort v1  0:01:00  0:01:00  release   1 2
    """
  expect play("--hold-after 1", night).stdout.contains("\n\n{rows}\n\nShots\n")
}
