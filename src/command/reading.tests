// Unusual nights that the command accepts. Those that it doesn't are in refusals.tests.
import server/scenarios
import ../main { play }
import ./expected { Renders, Report, printed }

test "lines can end in a carriage return alone, even after a comment" with scenarios {
  night = "# Tuesday night\r0:00 join a 60\r0:00 submit s 1-4\r"
  expect play("", night) == printed(Report {
    shots: """
      shot  current  old waste  new waste  old       new
      s     v1 1-4           0          0  finished  finished
      """,
    renders: Renders { made: (4, 4), kept: (4, 4) },
  })
}

test "among mixed line ends, the event after a comment isn't skipped" with scenarios {
  night = "0:00 join a 60\n0:00 submit s 1-4\r\n# A late note.\r0:10 revise s\n0:11 end\n"
  expect play("", night) == printed(Report {
    changes: """
      time     shot  change  old     new
      0:10:00  s     revise  0 -> 4  0 -> 4
      """,
    shots: """
      shot  current  old waste  new waste  old                    new
      s     v2 1-4           4          4  unfinished, 4 lacking  unfinished, 4 lacking
      """,
    renders: Renders { made: (4, 4), wasted: (4, 4), superseded: (4, 4) },
  })
}

test "joiners tell names apart, and a comment may have invisible characters" with scenarios {
  night = """
    \u{feff}0:00 join क्ष 60
    0:00 join क्\u{200d}ष 60
    0:00 join क्\u{200c}ष 60
    0:00 submit fort 1-3 # pasted\u{200b}\u{2060}\u{ad}\u{feff}
    0:01 end
    """

  // It takes three workers to render three frames in that minute.
  expect play("--batch-size 1", night) == printed(Report {
    shots: """
      shot  current  old waste  new waste  old       new
      fort  v1 1-3           0          0  finished  finished
      """,
    renders: Renders { made: (3, 3), kept: (3, 3) },
  })
}

test "a bad frame outside the range crashes only if that revision is extended to it"
    with scenarios {
  night = """
    0:00 join a 60
    0:00 submit fort 1001-1004 bad 13
    0:00 submit rain 1-2 bad 3
    0:00 submit diya 1-2 bad 3
    0:10 extend rain 1-3
    0:20 revise diya
    0:20 extend diya 1-3
    """

  // Only rain crashes. Fort never reaches its bad frame, and diya is revised first.
  expect play("", night) == printed(Report {
    changes: """
      time     shot  change         old     new
      0:10:00  rain  extend to 1-3  0 -> 3  0 -> 1
      0:20:00  diya  revise         0 -> 2  0 -> 2
      0:20:00  diya  extend to 1-3  2 -> 3  2 -> 3
      """,
    shots: """
      shot  current       old waste  new waste  old                    new
      fort  v1 1001-1004          0          0  finished               finished
      rain  v1 1-3                9          1  unfinished, 1 lacking  unfinished, 1 lacking (bad: 3)
      diya  v2 1-3                2          2  finished               finished
      """,
    renders: Renders {
      made: (20, 12),
      kept: (9, 9),
      wasted: (11, 3),
      superseded: (2, 2),
      failed: (9, 1),
    },
  })
}
