import ./farm { Batch, Outcome }

fn attempt(revision: Revision, frames: List<Frame>, outcome: Outcome = :rendered) -> Attempt {
  batch = Batch { shot: "fort", revision, frames }
  Attempt { batch, worker: "blade", started: 0, ended: 1, outcome, renders: frames.size }
}

fn with_three_rendered() -> Ledger {
  var ledger = Ledger(Range { first: 1, last: 4 })
  ledger.record(attempt(1, [1, 2, 3]), Set.of([1, 2, 3]))
  ledger
}

test "a revision wastes what was kept" {
  var ledger = with_three_rendered()
  expect ledger.kept() == 3 and ledger.lacking() == 1 and ledger.wasted() == 0
  ledger.revise()
  expect ledger.kept() == 0 and ledger.wasted_by(:superseded) == 3
}

test "a late result spoils a current picture only if it's stored" {
  var ledger = Ledger(Range { first: 1, last: 3 })
  ledger.revise()
  ledger.record(attempt(2, [1, 2]), Set.of([1, 2]))
  ledger.record(attempt(1, [1, 2, 3]), Set.of([2, 3]))
  expect ledger.kept() == 1 and ledger.wasted_by(:late) == 3 and ledger.wasted_by(:overwritten) == 1
}

test "a trim wastes the frames outside it, whether they arrive before or after" {
  var ledger = with_three_rendered()
  ledger.set_range(Range { first: 1, last: 2 })
  ledger.record(attempt(1, [4]), Set())
  expect ledger.kept() == 2 and ledger.lacking() == 0 and ledger.wasted_by(:trimmed) == 2
}

test "repeated, failed and lost renders are told apart" {
  (outcome, reason) = each(
    (Outcome.rendered, Waste.repeated),
    (Outcome.failed, Waste.failed),
    (Outcome.lost, Waste.lost),
  )
  var ledger = with_three_rendered()
  ledger.record(attempt(1, [1, 2], outcome), Set())
  expect ledger.renders == 5 and ledger.kept() == 3 and ledger.wasted_by(reason) == 2
}

test "a late result counts as late, even if its frame was trimmed off too" {
  var ledger = Ledger(Range { first: 1, last: 2 })
  ledger.revise()
  ledger.set_range(Range { first: 1, last: 1 })
  ledger.record(attempt(1, [2]), Set())
  expect ledger.wasted() == 1 and ledger.wasted_by(:late) == 1
}
