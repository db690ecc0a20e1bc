// What the command should print, so that a test can check all of it and write out only what it's
// about. The layout is spelled out here, and not taken from report.stet, to catch a slip there.
import server/scenarios { CommandResult }

// The old queue's count, and then the new tracker's.
pub type Counts = (Int, Int)

pub data Renders {
  made: Counts = (0, 0),
  kept: Counts = (0, 0),
  wasted: Counts = (0, 0),
  superseded: Counts = (0, 0),
  late: Counts = (0, 0),
  overwritten: Counts = (0, 0),
  trimmed: Counts = (0, 0),
  repeated: Counts = (0, 0),
  failed: Counts = (0, 0),
  lost: Counts = (0, 0),
}

// Each table is given without its title, and is "" if it has no rows. One that's none isn't
// printed.
pub data Report {
  old_batches: Text? = none,
  new_batches: Text? = none,
  changes: Text = "",
  holds: Text? = none,
  shots: Text = "",
  renders: Renders = Renders {},
  only_old_finished: Text = "(none)",
  only_new_finished: Text = "(none)",
}

// A run that prints just this report, and exits with 0.
pub fn printed(report: Report) -> CommandResult {
  stdout = section("Old batches", report.old_batches)
    + section("New batches", report.new_batches)
    + section("Frames waiting before and after each change", report.changes)
    + section("Holds", report.holds)
    + section("Shots", report.shots)
    + section("Renders", report.renders.rows())
    + "Only the old queue calls finished: {report.only_old_finished}\n"
    + "Only the new tracker calls finished: {report.only_new_finished}\n"
  CommandResult { stdout }
}

fn section(title: Str, rows: Str?) -> Text {
  text = rows else return ""
  if text.is_empty() { "{title}: none\n\n" } else { "{title}\n{text}\n\n" }
}

fn Renders.rows(self) -> Text {
  """
                                    old  new
    made                            {columns(@made)}
    kept                            {columns(@kept)}
    wasted                          {columns(@wasted)}
      revised after it arrived      {columns(@superseded)}
      revised before it arrived     {columns(@late)}
      overwritten by a late result  {columns(@overwritten)}
      trimmed off                   {columns(@trimmed)}
      already rendered              {columns(@repeated)}
      in a failed batch             {columns(@failed)}
      lost with a worker            {columns(@lost)}
    """
}

// The columns have room for three digits.
fn columns(counts: Counts) -> Text { "{counts.0}".pad_start(3) + "{counts.1}".pad_start(5) }
