test "a late result doesn't replace a newer one" {
  var pictures = Pictures()
  expect pictures.offer(5, 2)
  expect not pictures.offer(5, each(1, 2))
  expect pictures.revisions.get(5) == 2
}

test "one frame that's missing or from an older revision leaves a range incomplete" {
  range = Range { first: 1, last: 3 }
  straggler: Frame = each(1, 2, 3)
  var pictures = Pictures()
  for frame in range.frames() {
    if frame != straggler { expect pictures.offer(frame, 2) }
  }

  expect not pictures.are_complete(range, 2)
  expect pictures.offer(straggler, 1)
  expect not pictures.are_complete(range, 2)
  expect pictures.offer(straggler, 2)
  expect pictures.are_complete(range, 2)
}

test "a trim discards only the pictures outside the range" {
  var pictures = Pictures()
  for frame in 1..=4 { expect pictures.offer(frame, 1) }
  pictures.trim(Range { first: 2, last: 3 })
  expect pictures.revisions.keys() == [2, 3]
}
