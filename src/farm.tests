import random
import ./frames { Range }

fn three_frames(revision: Revision = 1) -> Batch {
  Batch { shot: "fort", revision, frames: [1, 2, 3] }
}

test "batches go to workers in the order that they joined, and end by their speeds" {
  var pool = Pool()
  expect not pool.has_idle_worker() and pool.next_end() is none
  pool.join("slow", 100)
  pool.join("fast", 10)
  pool.start(three_frames(1))
  pool.start(three_frames(2))
  expect not pool.has_idle_worker() and pool.next_end() == 30
  expect pool.advance(29).is_empty()
  expect pool.advance(30) == [
    Attempt {
      batch: three_frames(2),
      worker: "fast",
      started: 0,
      ended: 30,
      outcome: :rendered,
      renders: 3,
    },
  ]
  expect pool.has_idle_worker() and pool.next_end() == 300
}

test "a batch stops at its first bad frame, but only in the revision that has it" {
  var pool = Pool()
  pool.join("blade", 10)
  pool.break_frames("fort", 1, [2, each(2, 3)])
  pool.start(three_frames(1))
  expect pool.advance(20) is [Attempt { outcome: :failed, renders: 2, .. }]
  pool.start(three_frames(2))
  expect pool.advance(50) is [Attempt { outcome: :rendered, started: 20, .. }]
}

test "a worker that leaves loses its batch" {
  var pool = Pool()
  pool.join("busy", 10)
  pool.join("idle", 10)
  pool.start(three_frames())
  expect pool.advance(25).is_empty()
  expect pool.leave("idle") is none
  expect pool.leave("busy") is some(Attempt { outcome: :lost, ended: 25, renders: 2, .. })
  expect not pool.has_idle_worker() and pool.next_end() is none
}

test "workers keep their order when one leaves, and one that comes back goes last" {
  var pool = Pool()
  for worker in ["a", "b", "c"] { pool.join(worker, 10) }
  expect pool.leave("a") is none
  pool.join("a", 10)
  for revision in 1..=3 { pool.start(three_frames(revision)) }
  expect pool.advance(30).map(it => "{it.worker} v{it.batch.revision}") == ["b v1", "c v2", "a v3"]
}

test "the idle worker that joined first goes first, though another has been idle for longer" {
  var pool = Pool()
  pool.join("slow", 20)
  pool.join("fast", 10)
  for _ in 0..2 { pool.start(three_frames()) }
  for end in [30, 60] { expect pool.advance(end).size == 1 }
  pool.start(three_frames())
  expect pool.next_end() == 120
}

// A slow, plain model of the pool. Its workers are in the order that they joined.
data PlainPool { bad_frames: List<Frame>, now: Seconds = 0, workers: List<PlainWorker> = [] }
data PlainWorker { name: Text, seconds_per_frame: Seconds, running: Attempt? = none }

fn PlainPool.leave(edit self, position: Int) -> Attempt? {
  worker = @workers.remove(position)
  attempt = try worker.running
  renders = (@now - attempt.started) / worker.seconds_per_frame
  Attempt { ..attempt, ended: @now, outcome: :lost, renders }
}

fn PlainPool.has_idle_worker(self) -> Bool { @workers.any(it => it.running is none) }

fn PlainPool.start(edit self, batch: Batch) {
  edit worker = @workers.first_where(it => it.running is none) else panic("a worker is idle")
  bad_position = batch.frames.find_where(frame => @bad_frames.has(frame))
  renders = (bad_position else batch.frames.size - 1) + 1
  worker.running = Attempt {
    batch,
    worker: worker.name,
    started: @now,
    ended: @now + renders * worker.seconds_per_frame,
    outcome: if bad_position is none { :rendered } else { :failed },
    renders,
  }
}

fn PlainPool.next_end(self) -> Seconds? { @workers.filter_map(it => it.running?.ended).min() }

fn PlainPool.advance(edit self, to: Seconds) -> List<Attempt> {
  @now = to
  var ended = List<Attempt>()
  for edit worker in @workers {
    if worker.running?.ended == to { ended.push(worker.running.take() else panic("it's running")) }
  }

  ended
}

// The Go pool keeps its workers in heaps, and some slips only show in a deep one. So a run has
// about fifteen workers, with spells when most are idle and a spell when most are busy.
test "whoever joins and leaves, batches start and end as with a plain list of workers" (seed: u32) {
  var rng = random.new(seed), pool = Pool(), plain = PlainPool { bad_frames: [7] }
  pool.break_frames("fort", 1, plain.bad_frames)
  for step in 0..150 {
    name = "w{rng.below(30)}"
    if plain.workers.find_where(it => it.name == name) is some(position) {
      expect pool.leave(name) == plain.leave(position)
    } else {
      seconds_per_frame = 1 + rng.below(30)
      pool.join(name, seconds_per_frame)
      plain.workers.push(PlainWorker { name, seconds_per_frame })
    }

    expect pool.has_idle_worker() == plain.has_idle_worker()
    is_busy_spell = step / 50 % 2 == 1
    if plain.has_idle_worker() and (is_busy_spell or rng.below(3) == 0) {
      first = rng.below(9)
      batch = Batch { shot: "fort", revision: 1, frames: Range { first, last: first + 2 }.frames() }
      pool.start(batch)
      plain.start(batch)
    }

    expect pool.next_end() == plain.next_end()
    if plain.next_end() is some(end) {
      to = min(end, plain.now + rng.below(if is_busy_spell { 3 } else { 30 }))
      expect pool.advance(to) == plain.advance(to)
    }
  }
}

// Runs the queue until the workers have nothing to do, and returns the batches as they end.
fn run_out(edit queue: Queue, edit pool: Pool) -> List<List<Frame>> {
  var batches = List<List<Frame>>()
  loop {
    queue.dispatch(edit pool)
    end = pool.next_end() else return batches
    for attempt in pool.advance(end) {
      _ = queue.complete(attempt.batch, attempt.outcome)
      batches.push(attempt.batch.frames)
    }
  }
}

fn one_worker() -> Pool {
  var pool = Pool()
  pool.join("blade", 10)
  pool
}

fn queue_of_five() -> Queue {
  var queue = Queue.open(3)
  queue.submit("fort", 1, 5)
  queue
}

test "the older queue renders consecutive frames, and starts again after an extension" {
  var pool = one_worker(), queue = queue_of_five()
  expect run_out(edit queue, edit pool) == [[1, 2, 3], [4, 5]]
  expect queue.is_finished("fort")
  queue.extend("fort", 1, 6)
  expect queue.waiting("fort") == 6 and not queue.is_finished("fort")
}

test "the older queue keeps the right flags through a trim" {
  var pool = one_worker(), queue = queue_of_five()
  expect queue.complete(three_frames(), :rendered) == [1, 2, 3]
  queue.trim("fort", 3, 4)
  expect run_out(edit queue, edit pool) == [[4]]
  expect queue.is_finished("fort")
}

test "the older queue takes a late result for the current revision's" {
  var pool = one_worker(), queue = queue_of_five()
  queue.dispatch(edit pool)
  queue.revise("fort")
  expect run_out(edit queue, edit pool) == [[1, 2, 3], [4, 5]]
  expect queue.is_finished("fort")
}

test "the older queue tries a failing batch three times, whole" {
  var pool = one_worker(), queue = queue_of_five()
  pool.break_frames("fort", 1, [2])
  expect run_out(edit queue, edit pool) == [[1, 2, 3], [4, 5], [1, 2, 3], [1, 2, 3]]
  expect not queue.is_finished("fort")
}

test "the older queue doesn't count frames that were trimmed off or are done as waiting" {
  var queue = queue_of_five()
  queue.trim("fort", 2, 4)
  expect queue.waiting("fort") == 3
  expect queue.complete(three_frames(), :rendered) == [2, 3]
  expect queue.waiting("fort") == 1
}

test "the older queue counts a frame once, though a late batch has queued it again" {
  var queue = queue_of_five()
  queue.revise("fort")
  expect queue.complete(three_frames(), each(Outcome.failed, Outcome.lost)).is_empty()
  expect queue.waiting("fort") == 5
}

test "the older queue tries dropped frames again after a revision" {
  var pool = one_worker(), queue = queue_of_five()
  pool.break_frames("fort", 1, [2])
  _ = run_out(edit queue, edit pool)
  expect queue.waiting("fort") == 0
  queue.revise("fort")
  expect queue.waiting("fort") == 5
  expect run_out(edit queue, edit pool) == [[1, 2, 3], [4, 5]]
  expect queue.is_finished("fort")
}

test "the older queue gives dropped frames three more tries after an extension, but not a trim" {
  var pool = one_worker(), queue = queue_of_five()
  pool.break_frames("fort", 1, [2])
  _ = run_out(edit queue, edit pool)
  queue.trim("fort", 1, 4)
  expect run_out(edit queue, edit pool).is_empty()
  queue.extend("fort", 1, 6)
  expect run_out(edit queue, edit pool) == [[1, 2, 3], [4, 5, 6], [1, 2, 3], [1, 2, 3]]
}

test "the older queue puts a lost batch last, and never gives up on it" {
  var pool = one_worker(), queue = queue_of_five()
  for _ in 0..7 {
    queue.dispatch(edit pool)
    lost = pool.leave("blade") else panic("the worker was given a batch")
    expect queue.complete(lost.batch, lost.outcome).is_empty() and queue.waiting("fort") == 5
    pool.join("blade", 10)
  }

  expect run_out(edit queue, edit pool) == [[4, 5], [1, 2, 3]]
}

test "the older queue takes shots in the order of first submission, and keeps them apart" {
  var pool = one_worker(), queue = queue_of_five()
  queue.submit("diya", 1, 2)
  queue.revise("fort")
  pool.break_frames("fort", 1, [1])
  expect queue.complete(three_frames(2), :rendered) == [1, 2, 3]
  expect queue.waiting("diya") == 2 and not queue.is_finished("diya")
  expect run_out(edit queue, edit pool) == [[4, 5], [1, 2]]
}

test "a shot that had nothing waiting keeps its place in the older queue" {
  var pool = one_worker(), queue = queue_of_five()
  _ = run_out(edit queue, edit pool)
  queue.submit("diya", 11, 12)
  queue.submit("river", 21, 22)
  queue.revise("fort")
  expect run_out(edit queue, edit pool) == [[1, 2, 3], [4, 5], [11, 12], [21, 22]]
}

test "the older queue counts a late failure against the current revision" {
  var queue = queue_of_five()
  for _ in 0..3 { queue.revise("fort") }
  for revision in 1..=3 { _ = queue.complete(three_frames(revision), :failed) }
  expect queue.waiting("fort") == 2
}

type SmallFrame = Int where 1 <= it <= 5

// The batches that end are late ones, which may have any of the frames.
type Step = revise | resize(last: SmallFrame) | end(frames: Set<SmallFrame>, Outcome)

test "with no workers, the older queue counts each frame that isn't done or dropped as waiting" (
  steps: List<Step>,
) {
  var queue = queue_of_five(), last: Frame = 5
  var results = List<(Frame, Outcome)>()  // Since the shot last started again.
  for step in steps {
    match step {
      :revise => {
        queue.revise("fort")
        results.clear()
      }
      :resize(to) => {
        if to < last {
          queue.trim("fort", 1, to)
        } else {
          queue.extend("fort", 1, to)
          results.clear()
        }

        last = to
      }
      :end(picked, outcome) => {
        frames = picked.map(it => Frame(it))
        _ = queue.complete(Batch { shot: "fort", revision: 1, frames }, outcome)
        for frame in frames { results.push((frame, outcome)) }
      }
    }

    expect queue.waiting("fort") == Range { first: 1, last }.frames().count(frame => {
      not results.has((frame, :rendered)) and results.count(it => it == (frame, :failed)) < 3
    })
  }
}
