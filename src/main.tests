// These tests run the real main, with the real Go code, on a simulated machine.
import server/scenarios { CommandResult, run_command }

const monsoon_night: Str = embed "../examples/monsoon.night"
const monsoon_report: Str = embed "../examples/monsoon.report"

fn with_tool(scene: fn()) {
  scenarios.run(main, autostart: false, files: [("monsoon.night", monsoon_night)], scene)
}

test "the example night gives the example report" with scenarios {
  with_tool(() => {
    expect run_command("monsoon.night") == CommandResult { stdout: monsoon_report }
    expect run_command("", input: monsoon_night) == CommandResult { stdout: monsoon_report }
  })
}

test "an empty night, or one with no workers, still has a report" with scenarios {
  with_tool(() => {
    expect run_command("", input: "").stdout.contains("Shots: none\n")
    expect run_command("", input: "0:00 submit fort 1-5").stdout
      .contains("unfinished, 5 lacking  unfinished, 5 lacking\n")
  })
}

test "the old queue can call a shot unfinished that has all its pictures" with scenarios {
  input = "0:00 join a 1\n0:00 submit b 1-5\n0:01 extend b 1-9\n0:01 trim b 1-5\n0:01 end"
  with_tool(() => {
    expect run_command("", input: input).stdout
      .contains("unfinished, though none is lacking  finished\n")
  })
}

test "mistakes are reported, with their exit codes" with scenarios {
  with_tool(() => {
    expect run_command("", input: "\n0:00 revise fort") == CommandResult {
      exit_code: 1,
      stderr: "wrongframes: line 2: that shot hasn't been submitted\n",
    }

    expect run_command("x")
      == CommandResult { exit_code: 2, stderr: "wrongframes: \"x\": no such file or folder\n" }
    expect run_command("--batch-size 0 monsoon.night").exit_code == 2
  })
}
