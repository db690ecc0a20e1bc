// These tests run the real main, with the real Go code, on a simulated machine. They're about the
// report, and those in command/ are about the other subjects.
import server/scenarios { CommandResult, run_command }

pub const monsoon_night: Str = embed "../examples/monsoon.night"
const monsoon_report: Str = embed "../examples/monsoon.report"

// Runs the command with this night as its standard input, in a folder that has the example night.
pub fn play(args: Str, night: Str = "") -> CommandResult {
  var ended = CommandResult {}
  scenarios.run(main, autostart: false, files: [("monsoon.night", monsoon_night)], () => {
    ended = run_command(args, input: night)
  })

  ended
}

test "the example night gives the example report" with scenarios {
  expect play("monsoon.night") == CommandResult { stdout: monsoon_report }
  expect play("", monsoon_night) == CommandResult { stdout: monsoon_report }
}

test "an empty night, or one with no workers, still has a report" with scenarios {
  expect play("", "").stdout.contains("Shots: none\n")
  expect play("", "0:00 submit fort 1-5").stdout
    .contains("unfinished, 5 lacking  unfinished, 5 lacking\n")
}

test "the old queue can call a shot unfinished that has all its pictures" with scenarios {
  night = "0:00 join a 1\n0:00 submit b 1-5\n0:01 extend b 1-9\n0:01 trim b 1-5\n0:01 end"
  expect play("", night).stdout.contains("unfinished, though none is lacking  finished\n")
}

test "every shot that only one side calls finished is named" with scenarios {
  night = """
    0:00 join a 90
    0:00 join b 90
    0:00 submit fort 1-1
    0:00 submit diya 1-1
    0:01 revise fort
    0:01 revise diya
    0:02 end
    """
  ending = """
    Only the old queue calls finished: fort diya
    Only the new tracker calls finished: (none)
    """
  expect play("", night).stdout.ends_with("{ending}\n")
}

test "all of a shot's bad frames are named" with scenarios {
  expect play("", "0:00 join blade 1\n0:00 submit fort 1-9 bad 9 2 4").stdout
    .contains("unfinished, 3 lacking (bad: 2 4 9)\n")
}
