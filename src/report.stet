// Sets the two runs of a night side by side. Both have the same shots and the same changes.
import unicode
import ./frames { Frame }
import ./ledger { Ledger, Waste }
import ./night { time_text }
import ./replay { Effect, Run, ShotResult }

pub fn comparison(older: Run, newer: Run, shows_holds: Bool) -> Text {
  var sections: List<Text> = [changes(older, newer)]
  if shows_holds { sections.push(holds(newer)) }
  sections += [shots(older, newer), renders(older, newer), disagreements(older, newer)]
  sections.join("\n")
}

pub fn batches(older: Run, newer: Run) -> Text {
  batches_of("Old batches", older) + "\n" + batches_of("New batches", newer) + "\n"
}

fn batches_of(title: Str, run: Run) -> Text {
  var rows = List<List<Text>>()
  for attempt in run.attempts.sorted_by(it => it.started) {
    rows.push([
      time_text(attempt.started),
      time_text(attempt.ended),
      attempt.worker,
      "{attempt.batch.shot} v{attempt.batch.revision}",
      attempt.outcome.name,
      frame_list(attempt.batch.frames),
    ])
  }

  section(title, ["started", "ended", "worker", "shot", "outcome", "frames"], rows)
}

fn section(
  title: Str,
  header: List<Text>,
  rows: List<List<Text>>,
  alignments: [unicode.Align] = [],
) -> Text {
  if rows.is_empty() { return "{title}: none\n" }
  "{title}\n{unicode.format_table([header] + rows, alignments)}"
}

fn changes(older: Run, newer: Run) -> Text {
  var rows = List<List<Text>>()
  for index, effect in older.effects {
    change = match effect.change {
      :submit(_, _) => continue
      :revise(_) => "revise"
      :trim(range) => "trim to {range}"
      :extend(range) => "extend to {range}"
    }

    rows.push([
      time_text(effect.at),
      effect.shot,
      change,
      waiting(effect),
      waiting(newer.effects[index]),
    ])
  }

  section(
    "Frames waiting before and after each change",
    ["time", "shot", "change", "old", "new"],
    rows,
  )
}

fn waiting(effect: Effect) -> Text { "{effect.before} -> {effect.after}" }

fn holds(run: Run) -> Text {
  var rows = List<List<Text>>()
  for hold in run.holds {
    rows.push([
      "{hold.shot} v{hold.revision}",
      time_text(hold.from),
      if hold.end is some(end) { time_text(end.at) } else { "-" },
      if hold.end is some(end) { end.by.name } else { "-" },
      hold.strikes.map(strike => frame_list(strike)).join(" | "),
    ])
  }

  section("Holds", ["shot", "from", "until", "ended by", "strikes"], rows)
}

fn shots(older: Run, newer: Run) -> Text {
  var rows = List<List<Text>>()
  for name, in_older in older.shots {
    in_newer = newer.shots[name]
    rows.push([
      name,
      "v{in_newer.ledger.revision} {in_newer.ledger.range}",
      "{in_older.ledger.wasted()}",
      "{in_newer.ledger.wasted()}",
      verdict(in_older),
      verdict(in_newer),
    ])
  }

  header: List<Text> = ["shot", "current", "old waste", "new waste", "old", "new"]
  section("Shots", header, rows, [:left, :left, :right, :right])
}

// What the scheduler says of a shot, and what the ledger found.
fn verdict(shot: ShotResult) -> Text {
  lacking = shot.ledger.lacking()
  state = if shot.is_held { "held" } else { "unfinished" }
  match (shot.is_called_finished, lacking) {
    (true, 0) => "finished"
    (true, _) => "finished, {lacking} from the WRONG VERSION"
    (false, 0) => "{state}, though none is lacking"
    (false, _) => "{state}, {lacking} lacking{blame(shot)}"
  }
}

fn blame(shot: ShotResult) -> Text {
  if shot.bad_frames.is_empty() { return "" }
  " (bad: {frame_list(shot.bad_frames)})"
}

fn frame_list(frames: [Frame]) -> Text { frames.map(frame => "{frame}").join(" ") }

fn renders(older: Run, newer: Run) -> Text {
  var rows: List<List<Text>> = [
    totals("made", older, newer, it => it.renders),
    totals("kept", older, newer, it => it.kept()),
    totals("wasted", older, newer, it => it.wasted()),
  ]
  for reason in Waste.all {
    rows.push(totals("  {reason.label}", older, newer, it => it.wasted_by(reason)))
  }

  section("Renders", ["", "old", "new"], rows, [:left, :right, :right])
}

fn totals(label: Str, older: Run, newer: Run, count: fn(Ledger) -> Int) -> List<Text> {
  [label, "{total(older, count)}", "{total(newer, count)}"]
}

fn total(run: Run, count: fn(Ledger) -> Int) -> Int {
  run.shots.map((_, shot) => count(shot.ledger)).sum()
}

fn disagreements(older: Run, newer: Run) -> Text {
  "Only the old queue calls finished: {finished_only_in(older, newer)}\n"
    + "Only the new tracker calls finished: {finished_only_in(newer, older)}\n"
}

fn finished_only_in(run: Run, other: Run) -> Text {
  names = run.shots.keys()
    .filter(name => run.shots[name].is_called_finished and not other.shots[name].is_called_finished)
  if names.is_empty() { "(none)" } else { names.join(" ") }
}
