// What the command refuses. night.tests has many more mistakes, without their messages.
import server/scenarios { CommandResult }
import ../main { play }

// A run that names this line and its mistake, and plays none of the night.
fn refused(line: Int, message: Str) -> CommandResult {
  CommandResult { exit_code: 1, stderr: "wrongframes: line {line}: {message}\n" }
}

const unknown_shot = "that shot hasn't been submitted"
const after_end = "the night has already ended"
const long_range = "a shot's range can have at most 200000 frames"
const not_printable = "the line isn't printable UTF-8"
const bad_event = "expected join WORKER SECONDS, leave WORKER, submit|trim|extend SHOT RANGE, revise|release|rush SHOT or end"

test "a night with a mistake is refused by its line, and isn't played" with scenarios {
  (night, line, message) = each(
    // An event comes before its shot is submitted.
    ("\n0:00 revise fort", 2, unknown_shot),
    ("0:00 join a 60\n0:00 release s\n0:00 submit s 1-5\n", 2, unknown_shot),
    ("0:00 submit s 1-4\n0:01 rush t\n0:02 submit t 1-4\n", 2, unknown_shot),

    // A rush names two shots.
    ("0:00 submit s 1-4\n0:00 submit t 1-4\n0:01 rush s\n0:02 rush s t\n", 4, bad_event),

    // An event comes after the end, though at the same time.
    (
      "0:00 join a 60\n0:00 submit fort 1-4\n8:00 end\n# Morning.\n8:00 revise fort\n",
      5,
      after_end,
    ),

    // A range is too long.
    ("0:00 join a 60\n0:00 submit s 1001-1048000000\n", 2, long_range),
    ("0:00 join a 60\n0:00 submit s 1001-1048\n0:10 extend s 1000-201000\n", 3, long_range),

    // A line has an invisible character.
    (
      "0:00 join a 60\n0:00 submit fort 1-4\n0:00 submit fort\u{200b} 1-4 bad 2\n",
      3,
      not_printable,
    ),
    ("0:00 join a 60\n0:00 submit fo\u{ad}rt 1-4\n0:10 revise fort\n", 2, not_printable),
    ("0:00 submit fort 1-4\n0:00 join a 60\n0:00 join \u{2060}a 60\n", 3, not_printable),
    ("\u{feff}0:00 join a 60\n0:00 submit \u{feff}fort 1-4\n", 2, not_printable),
    ("\u{feff}\u{feff}0:00 join a 60\n", 1, not_printable),
  )
  expect play(each("", "--hold-after 2"), night) == refused(line, message)
}

test "a message's line number counts every kind of line end once" with scenarios {
  night = "# Tuesday night\r0:00 join a 60\r\n\r0:00 submit s 1-4\n0:05 trim s 1-9\r\n"
  expect play("", night) == refused(5, "a trim can't add frames")
}

test "a missing file is refused" with scenarios {
  expect play("x")
    == CommandResult { exit_code: 2, stderr: "wrongframes: \"x\": no such file or folder\n" }
}

test "--batch-size and --hold-after take only a whole number, of at least 1" with scenarios {
  option = each("--batch-size", "--hold-after")
  value = each("0", "-1", "1.5", "two", "")
  ended = play("monsoon.night {option} {value}")
  expect ended.exit_code == 2 and ended.stdout == ""
  expect ended.stderr.contains(option)
}
