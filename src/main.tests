// These tests run the real main, with the real Go code, on a simulated machine.
import server/scenarios { CommandResult, run_command }

pub const monsoon_night: Str = embed "../examples/monsoon.night"
const monsoon_report: Str = embed "../examples/monsoon.report"

fn with_tool(scene: fn()) {
  scenarios.run(main, autostart: false, files: [("monsoon.night", monsoon_night)], scene)
}

// Runs the command with this night as its standard input.
pub fn play(args: Str, night: Str = "") -> CommandResult {
  var ended = CommandResult {}
  with_tool(() => { ended = run_command(args, input: night) })
  ended
}

test "the example night gives the example report" with scenarios {
  with_tool(() => {
    expect run_command("monsoon.night") == CommandResult { stdout: monsoon_report }
    expect run_command("", input: monsoon_night) == CommandResult { stdout: monsoon_report }
  })
}

test "an empty night, or one with no workers, still has a report" with scenarios {
  with_tool(() => {
    expect run_command("", input: "").stdout.contains("Shots: none\n")
    expect run_command("", input: "0:00 submit fort 1-5").stdout
      .contains("unfinished, 5 lacking  unfinished, 5 lacking\n")
  })
}

test "the old queue can call a shot unfinished that has all its pictures" with scenarios {
  input = "0:00 join a 1\n0:00 submit b 1-5\n0:01 extend b 1-9\n0:01 trim b 1-5\n0:01 end"
  with_tool(() => {
    expect run_command("", input: input).stdout
      .contains("unfinished, though none is lacking  finished\n")
  })
}

test "--batches shows the preview and the splitting" with scenarios {
  input = "0:00 join blade 1\n0:00 submit fort 1-9 bad 8"
  listing = """
    Old batches
    started  ended    worker  shot     outcome   frames
    0:00:00  0:00:05  blade   fort v1  rendered  1 2 3 4 5
    0:00:05  0:00:08  blade   fort v1  failed    6 7 8 9
    0:00:08  0:00:11  blade   fort v1  failed    6 7 8 9
    0:00:11  0:00:14  blade   fort v1  failed    6 7 8 9

    New batches
    started  ended    worker  shot     outcome   frames
    0:00:00  0:00:05  blade   fort v1  rendered  1 3 5 7 9
    0:00:05  0:00:09  blade   fort v1  failed    2 4 6 8
    0:00:09  0:00:11  blade   fort v1  rendered  2 4
    0:00:11  0:00:13  blade   fort v1  failed    6 8
    0:00:13  0:00:14  blade   fort v1  rendered  6
    0:00:14  0:00:15  blade   fort v1  failed    8
    """
  with_tool(() => {
    summary = run_command("--batch-size 5", input: input).stdout
    expect run_command("--batch-size 5 --batches", input: input)
      == CommandResult { stdout: "{listing}\n\n{summary}" }
  })
}

test "--batches lists them by when they started, and not by when they ended" with scenarios {
  input = "0:00 join slow 600\n0:00 submit fort 1-1\n0:01 join fast 1\n0:01 submit diya 1-1"
  rows = """
    0:00:00  0:10:00  slow    fort v1  rendered  1
    0:01:00  0:01:01  fast    diya v1  rendered  1
    """
  with_tool(() => {
    expect run_command("--batches", input: input).stdout.count(rows) == 2
  })
}

test "every shot that only one side calls finished is named" with scenarios {
  input = """
    0:00 join a 90
    0:00 join b 90
    0:00 submit fort 1-1
    0:00 submit diya 1-1
    0:01 revise fort
    0:01 revise diya
    0:02 end
    """
  ending = """
    Only the old queue calls finished: fort diya
    Only the new tracker calls finished: (none)
    """
  with_tool(() => {
    expect run_command("", input: input).stdout.ends_with("{ending}\n")
  })
}

test "all of a shot's bad frames are named" with scenarios {
  with_tool(() => {
    expect run_command("", input: "0:00 join blade 1\n0:00 submit fort 1-9 bad 9 2 4").stdout
      .contains("unfinished, 3 lacking (bad: 2 4 9)\n")
  })
}

test "--batches gives the revision that each batch was rendered from" with scenarios {
  input = "0:00 join slow 600\n0:00 join fast 1\n0:00 submit fort 1-1\n0:01 revise fort"
  rows = """
    0:00:00  0:10:00  slow    fort v1  rendered  1
    0:01:00  0:01:01  fast    fort v2  rendered  1
    """
  with_tool(() => {
    expect run_command("--batches", input: input).stdout.count(rows) == 2
  })
}

test "lines can end in a carriage return alone, even after a comment" with scenarios {
  input = "# Tuesday night\r0:00 join a 60\r0:00 submit s 1-4\r"
  expected = """
    Frames waiting before and after each change: none

    Shots
    shot  current  old waste  new waste  old       new
    s     v1 1-4           0          0  finished  finished

    Renders
                                    old  new
    made                              4    4
    kept                              4    4
    wasted                            0    0
      revised after it arrived        0    0
      revised before it arrived       0    0
      overwritten by a late result    0    0
      trimmed off                     0    0
      already rendered                0    0
      in a failed batch               0    0
      lost with a worker              0    0

    Only the old queue calls finished: (none)
    Only the new tracker calls finished: (none)
    """
  with_tool(() => {
    expect run_command("", input: input) == CommandResult { stdout: "{expected}\n" }
  })
}

test "among mixed line ends, the event after a comment isn't skipped" with scenarios {
  input = "0:00 join a 60\n0:00 submit s 1-4\r\n# A late note.\r0:10 revise s\n0:11 end\n"
  expected = """
    Frames waiting before and after each change
    time     shot  change  old     new
    0:10:00  s     revise  0 -> 4  0 -> 4

    Shots
    shot  current  old waste  new waste  old                    new
    s     v2 1-4           4          4  unfinished, 4 lacking  unfinished, 4 lacking

    Renders
                                    old  new
    made                              4    4
    kept                              0    0
    wasted                            4    4
      revised after it arrived        4    4
      revised before it arrived       0    0
      overwritten by a late result    0    0
      trimmed off                     0    0
      already rendered                0    0
      in a failed batch               0    0
      lost with a worker              0    0

    Only the old queue calls finished: (none)
    Only the new tracker calls finished: (none)
    """
  with_tool(() => {
    expect run_command("", input: input) == CommandResult { stdout: "{expected}\n" }
  })
}

test "joiners tell names apart, and a comment may have invisible characters" with scenarios {
  input = """
    \u{feff}0:00 join क्ष 60
    0:00 join क्\u{200d}ष 60
    0:00 join क्\u{200c}ष 60
    0:00 submit fort 1-3 # pasted\u{200b}\u{2060}\u{ad}\u{feff}
    0:01 end
    """
  expected = """
    Frames waiting before and after each change: none

    Shots
    shot  current  old waste  new waste  old       new
    fort  v1 1-3           0          0  finished  finished

    Renders
                                    old  new
    made                              3    3
    kept                              3    3
    wasted                            0    0
      revised after it arrived        0    0
      revised before it arrived       0    0
      overwritten by a late result    0    0
      trimmed off                     0    0
      already rendered                0    0
      in a failed batch               0    0
      lost with a worker              0    0

    Only the old queue calls finished: (none)
    Only the new tracker calls finished: (none)
    """
  with_tool(() => {
    expect run_command("--batch-size 1", input: input) == CommandResult { stdout: "{expected}\n" }
  })
}

test "a bad frame outside the range crashes only if that revision is extended to it"
    with scenarios {
  input = """
    0:00 join a 60
    0:00 submit fort 1001-1004 bad 13
    0:00 submit rain 1-2 bad 3
    0:00 submit diya 1-2 bad 3
    0:10 extend rain 1-3
    0:20 revise diya
    0:20 extend diya 1-3
    """
  expected = """
    Frames waiting before and after each change
    time     shot  change         old     new
    0:10:00  rain  extend to 1-3  0 -> 3  0 -> 1
    0:20:00  diya  revise         0 -> 2  0 -> 2
    0:20:00  diya  extend to 1-3  2 -> 3  2 -> 3

    Shots
    shot  current       old waste  new waste  old                    new
    fort  v1 1001-1004          0          0  finished               finished
    rain  v1 1-3                9          1  unfinished, 1 lacking  unfinished, 1 lacking (bad: 3)
    diya  v2 1-3                2          2  finished               finished

    Renders
                                    old  new
    made                             20   12
    kept                              9    9
    wasted                           11    3
      revised after it arrived        2    2
      revised before it arrived       0    0
      overwritten by a late result    0    0
      trimmed off                     0    0
      already rendered                0    0
      in a failed batch               9    1
      lost with a worker              0    0

    Only the old queue calls finished: (none)
    Only the new tracker calls finished: (none)
    """
  with_tool(() => {
    expect run_command("", input: input) == CommandResult { stdout: "{expected}\n" }
  })
}
