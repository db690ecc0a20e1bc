// These tests run the real main, with the real Go code, on a simulated machine. They're about the
// report, and those in command/ are about the other subjects.
import server/scenarios { CommandResult, run_command }
import ./command/expected { Renders, Report, printed }

const readme: Str = embed "../README.md"
const tuesday_night: Str = embed "../examples/tuesday.night"
pub const monsoon_night: Str = embed "../examples/monsoon.night"
const monsoon_report: Str = embed "../examples/monsoon.report"

// Runs the command with this night as its standard input, in a folder that has the examples.
pub fn play(args: Str, night: Str = "") -> CommandResult {
  var ended = CommandResult {}
  files = [("tuesday.night", tuesday_night.bytes), ("monsoon.night", monsoon_night.bytes)]
  scenarios.run(main, autostart: false, files: files, () => {
    ended = run_command(args, input: night)
  })

  ended
}

test "README.md shows its first night and that night's report as they are" with scenarios {
  expect readme.contains("```\n{tuesday_night}```")
  expect readme.contains("```\n{play("tuesday.night").stdout}```")
}

test "the monsoon night gives the report beside it" with scenarios {
  expect play("monsoon.night") == CommandResult { stdout: monsoon_report }
  expect play("", monsoon_night) == CommandResult { stdout: monsoon_report }
}

test "a slow worker's late result leaves only the old queue with the wrong version" with scenarios {
  expect play("tuesday.night") == printed(Report {
    changes: """
      time     shot  change  old     new
      0:01:00  fort  revise  0 -> 4  0 -> 4
      """,
    shots: """
      shot  current  old waste  new waste  old                                 new
      fort  v2 1-4           8          4  finished, 4 from the WRONG VERSION  finished
      """,
    renders: Renders {
      made: (8, 8),
      kept: (0, 4),
      wasted: (8, 4),
      late: (4, 4),
      overwritten: (4, 0),
    },
  })
}

test "only the old queue takes a late result as finishing a revised shot" with scenarios {
  night = """
    0:00 join a 60
    0:00 submit fort 1-4
    0:01 revise fort
    0:05 end
    """
  expect play("", night) == printed(Report {
    changes: """
      time     shot  change  old     new
      0:01:00  fort  revise  0 -> 4  0 -> 4
      """,
    shots: """
      shot  current  old waste  new waste  old                                 new
      fort  v2 1-4           4          4  finished, 4 from the WRONG VERSION  unfinished, 4 lacking
      """,
    renders: Renders { made: (4, 4), wasted: (4, 4), late: (4, 4) },
    only_old_finished: "fort",
  })
}

test "the old queue can call a shot unfinished that has all its pictures" with scenarios {
  night = """
    0:00 join a 60
    0:00 submit fort 1-5
    0:10 extend fort 1-9
    0:10 trim fort 1-5
    0:10 end
    """
  expect play("", night) == printed(Report {
    changes: """
      time     shot  change         old     new
      0:10:00  fort  extend to 1-9  0 -> 9  0 -> 4
      0:10:00  fort  trim to 1-5    9 -> 5  4 -> 0
      """,
    shots: """
      shot  current  old waste  new waste  old                                 new
      fort  v1 1-5           0          0  unfinished, though none is lacking  finished
      """,
    renders: Renders { made: (5, 5), kept: (5, 5) },
    only_new_finished: "fort",
  })
}

test "a night with no events has no rows, even in the tables that were asked for" with scenarios {
  night = "# Nothing was rendered tonight.\n"
  expect play("--batches --hold-after 1", night)
    == printed(Report { old_batches: "", new_batches: "", holds: "" })
}

test "an empty night, or one with no workers, still has a report" with scenarios {
  expect play("", "").stdout.contains("Shots: none\n")
  expect play("", "0:00 submit fort 1-5").stdout
    .contains("unfinished, 5 lacking  unfinished, 5 lacking\n")
}

test "every shot that only one side calls finished is named" with scenarios {
  night = """
    0:00 join a 90
    0:00 join b 90
    0:00 submit fort 1-1
    0:00 submit diya 1-1
    0:01 revise fort
    0:01 revise diya
    0:02 end
    """
  ending = """
    Only the old queue calls finished: fort diya
    Only the new tracker calls finished: (none)
    """
  expect play("", night).stdout.ends_with("{ending}\n")
}

test "all of a shot's bad frames are named" with scenarios {
  expect play("", "0:00 join blade 1\n0:00 submit fort 1-9 bad 9 2 4").stdout
    .contains("unfinished, 3 lacking (bad: 2 4 9)\n")
}
