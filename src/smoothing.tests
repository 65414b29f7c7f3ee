fn smooth_all(scores: [u8], values: [u8], limit: Limit) -> List<u8> {
  smooth(scores, List.filled(scores.size, Support.high), Levels.of(copy values, limit))
}

test "a run takes the highest level that covers all of it" {
  expect smooth_all([38, 41, 39], [28, 33, 38], 8) == [38, 38, 38]
  expect smooth_all([34, 32, 36, 31], [28, 33, 38], 8) == [28, 28, 28, 28]
  expect smooth_all([34, 32, 37, 41], [28, 33, 38], 8) == [28, 28, 33, 33]
}

test "a score with no level within the limit stays" {
  expect smooth_all([35, 2, 35, 50], [33], 8) == [33, 2, 33, 50]
  expect smooth_all([35, 36], [], 8) == [35, 36]
}

test "a kept score stays, and ends a run" {
  judged = [Support.low, :rare, :medium, :conflicting, :nearby, :high]
  expect smooth([36, 35, 30, 35, 35, 36], judged, Levels.of([28, 33], 8))
    == [33, 35, 28, 35, 35, 33]
}

fn chosen_for(scores: [u8], limit: Limit) -> List<u8> {
  var histogram = [0; 256]
  for score in scores { histogram[score] += 1 }
  Levels.choose(histogram, limit).values
}

test "levels start from the commonest scores" {
  scores = List.filled_by(40, i => u8(2 + i)) + List.filled(50, u8(41))
  expect chosen_for(scores, 8) == [3, 8, 13, 18, 23, 28, 33, 38]
  expect chosen_for([], 8) == []
}

test "scores that are already binned keep their own levels" {
  expect chosen_for([37, 37, 37, 23, 12, 2], 8) == [2, 12, 23, 37]
}

test "there are at most eight levels, and each is a score that occurs" (
  scores: List<u8>,
  limit: Limit,
) {
  values = chosen_for(scores, limit)
  expect values.size <= 8 and values.all(level => scores.has(level))
}

type Close = u8 where 20 <= it <= 41

// Tries every level at every position.
fn fewest_runs(scores: [u8], values: [u8], limit: Int) -> Int {
  impossible = 1_000_000
  var ending_on = List.filled(values.size, 1)
  for score in scores {
    after_a_change = (ending_on.min() else impossible) + 1
    for i, level in values {
      fits = 0 <= Int(score) - level <= limit
      ending_on[i] = if fits { min(ending_on[i], after_a_change) } else { impossible }
    }
  }

  ending_on.min() else impossible
}

test "no other choice of these levels has fewer runs" (first: Close, rest: List<Close>) {
  scores = concat([[u8(first)], rest.map(score => u8(score))])
  values: List<u8> = [20, 24, 29, 33, 38]
  expect smooth_all(scores, values, 8).chunks_by(score => score).size
    == fewest_runs(scores, values, 8)
}
