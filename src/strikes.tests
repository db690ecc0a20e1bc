fn strikes_after(failures: List<List<Frame>>) -> List<List<Frame>> {
  var strikes = Strikes()
  for batch in failures { strikes.consider(batch) }
  strikes.in_order()
}

test strikes_after {
  [[10, 2], [9, 1]]        => [[1, 9], [2, 10]]
  [[1, 3, 5], [3, 5]]      => [[3, 5]]
  [[1, 3, 5], [3, 5], [1]] => [[1], [3, 5]]
  [[1, 3], [3, 1]]         => [[1, 3]]
  [[1, 3], [3, 4]]         => [[1, 3]]
  [[3], [1, 3]]            => [[3]]
  [[1, 2], [3, 4], [2, 3]] => [[1, 2], [3, 4]]
}

// With few frames and short batches, the steps often overlap.
type FewFrames = Int where 0 <= it <= 5
type ShortBatch = List<FewFrames> where 1 <= it.size <= 3
type Step = failure(ShortBatch) | cut(ShortBatch)

test "the strikes agree with a plain list of them" (steps: List<Step>) {
  var strikes = Strikes(), model = List<List<Frame>>()
  for step in steps {
    match step {
      :failure(drawn) => {
        batch = Set.of(drawn.map(frame => Frame(frame))).keys()
        strikes.consider(batch)
        if model.all(strike => not strike.any(frame => batch.has(frame))) {
          model.push(batch)
        } else if model.find_where(strike => batch.all(frame => strike.has(frame))) is some(at) {
          model[at] = batch
        }
      }
      :cut(drawn) => {
        frames = drawn.map(frame => Frame(frame))
        strikes.remove_touching(frames)
        model.retain(strike => not strike.any(frame => frames.has(frame)))
      }
    }

    expect strikes.in_order() == model.map(strike => strike.sorted()).sorted_by(strike => strike[0])
  }
}
