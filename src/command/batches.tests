// The command's list of batches.
import server/scenarios { CommandResult }
import ../main { play }

test "--batches shows the preview and the splitting" with scenarios {
  night = "0:00 join blade 1\n0:00 submit fort 1-9 bad 8"
  listing = """
    Old batches
    started  ended    worker  shot     outcome   frames
    0:00:00  0:00:05  blade   fort v1  rendered  1 2 3 4 5
    0:00:05  0:00:08  blade   fort v1  failed    6 7 8 9
    0:00:08  0:00:11  blade   fort v1  failed    6 7 8 9
    0:00:11  0:00:14  blade   fort v1  failed    6 7 8 9

    New batches
    started  ended    worker  shot     outcome   frames
    0:00:00  0:00:05  blade   fort v1  rendered  1 3 5 7 9
    0:00:05  0:00:09  blade   fort v1  failed    2 4 6 8
    0:00:09  0:00:11  blade   fort v1  rendered  2 4
    0:00:11  0:00:13  blade   fort v1  failed    6 8
    0:00:13  0:00:14  blade   fort v1  rendered  6
    0:00:14  0:00:15  blade   fort v1  failed    8
    """
  summary = play("--batch-size 5", night).stdout
  expect play("--batch-size 5 --batches", night)
    == CommandResult { stdout: "{listing}\n\n{summary}" }
}

test "--batches lists them by when they started, and not by when they ended" with scenarios {
  night = "0:00 join slow 600\n0:00 submit fort 1-1\n0:01 join fast 1\n0:01 submit diya 1-1"
  rows = """
    0:00:00  0:10:00  slow    fort v1  rendered  1
    0:01:00  0:01:01  fast    diya v1  rendered  1
    """
  expect play("--batches", night).stdout.count(rows) == 2
}

test "--batches gives the revision that each batch was rendered from" with scenarios {
  night = "0:00 join slow 600\n0:00 join fast 1\n0:00 submit fort 1-1\n0:01 revise fort"
  rows = """
    0:00:00  0:10:00  slow    fort v1  rendered  1
    0:01:00  0:01:01  fast    fort v2  rendered  1
    """
  expect play("--batches", night).stdout.count(rows) == 2
}
