fn span(first: Frame, last: Frame) -> Range { Range { first, last } }

// Renders everything that can start, and returns the batches in order.
fn Shot.render_all(edit self, bad: [Frame]) -> List<List<Frame>> {
  var batches = List<List<Frame>>()
  while @next_kind() is not none {
    batch = @next_batch(8)
    if batch.any(frame => bad.has(frame)) {
      @isolate(@revision, batch)
    } else {
      expect @accept(@revision, batch) == batch
    }

    batches.push(batch)
  }

  batches
}

test "a result from before a revision doesn't finish the shot" {
  var shot = Shot(span(1, 3))
  running = shot.next_batch(8)
  shot.revise()
  expect shot.accept(1, running) == [1, 2, 3]
  expect not shot.is_finished()
  expect shot.render_all([]) == [[1, 2, 3]]
  expect shot.is_finished()
}

test "a result that's overtaken isn't stored" {
  var shot = Shot(span(1, 3))
  running = shot.next_batch(8)
  shot.revise()
  _ = shot.render_all([])
  expect shot.accept(1, running).is_empty()
  expect shot.is_finished()
}

test "an extension at both ends queues the added frames, and not those that are running" {
  var shot = Shot(span(3, 5))
  _ = shot.next_batch(8)
  shot.extend(span(1, 6))
  expect shot.render_all([]) == [[1, 2, 6]]
}

test "frames that are trimmed off and put back are rendered again" {
  var shot = Shot(span(1, 4))
  _ = shot.render_all([])
  shot.trim(span(1, 2))
  expect shot.is_finished()
  shot.extend(span(1, 4))
  expect not shot.is_finished()
  expect shot.render_all([]) == [[3, 4]]
}

test "a failed batch is halved until the bad frame is alone" {
  var shot = Shot(span(1, 4))
  expect shot.render_all([3]) == [[1, 2, 3, 4], [1, 2], [3, 4], [3], [4]]
  expect shot.bad_frames.keys() == [3] and not shot.is_finished()
}

test "exactly the bad frames are blamed, and all the others are rendered" (last: u8, picks: [u8]) {
  bad = picks.map(pick => Frame.of(pick) else panic("a byte is a frame number"))
  var shot = Shot(span(0, last))
  _ = shot.render_all(bad)
  for frame in shot.range.frames() {
    expect shot.bad_frames.has(frame) == bad.has(frame)
    expect shot.pictures.revisions.has(frame) != bad.has(frame)
  }
}

test "the one frame that a trim leaves of a failed batch isn't blamed" {
  var shot = Shot(span(1, 2))
  running = shot.next_batch(8)
  shot.trim(span(1, 1))
  shot.isolate(1, running)
  expect shot.render_all([2]) == [[1]]
  expect shot.is_finished() and shot.bad_frames.is_empty()
}

test "a lost batch is queued again whole" {
  var shot = Shot(span(1, 4))
  running = shot.next_batch(8)
  shot.requeue(1, running)
  expect shot.render_all([]) == [[1, 2, 3, 4]]
}

// Frames 1 and 2 are its strikes, and 3 and 4 are waiting.
fn held_shot() -> Shot {
  var shot = Shot(span(1, 4), hold_after: 2)
  expect shot.render_all([1, 2]) == [[1, 2, 3, 4], [1, 2], [1], [2]]
  expect shot.is_held() and shot.backlog.frame_count() == 2
  shot
}

test "one bad frame is one strike, however often it fails" {
  var shot = Shot(span(1, 40), hold_after: 2)
  _ = shot.render_all([each(1, 7, 40)])
  expect not shot.is_held() and shot.pictures.revisions.size == 39
}

test "a revision ends a hold" {
  var shot = held_shot()
  shot.revise()
  expect shot.render_all([]) == [[1, 2, 3, 4]]
}

test "a released shot carries on where it stopped, and can be held in its next revision" {
  var shot = held_shot()
  for _ in 0..each(1, 2) { shot.release() }
  expect shot.render_all([1, 2, 3]) == [[3, 4], [3], [4]]
  shot.revise()
  _ = shot.render_all([1, 2])
  expect shot.is_held()
}

test "a trim ends a hold only if it cuts a strike" {
  var shot = held_shot()
  shot.trim(span(1, 3))
  expect shot.is_held()
  shot.trim(span(2, 3))
  shot.extend(span(1, 3))
  expect shot.strikes.in_order() == [[2]] and not shot.is_held()
}

test "a held shot's added frames wait, even for their preview" {
  var shot = held_shot()
  shot.extend(span(1, 6))
  expect shot.render_all([]).is_empty() and shot.backlog.frame_count() == 4
}

test "a batch is no strike if it's lost, from an old revision or partly trimmed off" {
  var shot = Shot(span(1, 4), hold_after: 1)
  lost = shot.next_batch(8)
  shot.requeue(1, lost)
  expect not shot.is_held()

  late = shot.next_batch(8)
  shot.revise()
  shot.isolate(1, late)
  expect not shot.is_held()

  cut = shot.next_batch(8)
  shot.trim(span(1, 3))
  shot.isolate(2, cut)
  expect not shot.is_held()
}
