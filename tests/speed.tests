// Large studies that are quick to combine. These run out of time if the work grows with the items
// times the groups.

import consensus { combine }
import random
import ./planted { run }

const item_count = 40_000

test "one run that lumps everything doesn't slow down the rest" {
  runs = List.filled_by(5, at => run(at, item_count, item => if at == 0 { 0 } else { item / 2 }))
  expect combine(runs).groups.size == item_count / 2
}

test "a few large piles don't slow down the rest, whichever runs and items they have" {
  large_piles = each(1, 3)
  is_scattered = each(false, true)
  var rng = random.new(1)

  // Each pair is swept into a large pile in two of the seven runs.
  first_runs = List.filled_by(item_count / 2, _ => if is_scattered { rng.below(7) } else { 0 })
  runs = List.filled_by(7, at => run(at, item_count, item => {
    is_swept = (at - first_runs[item / 2]).floor_mod(7) < 2
    if is_swept { -1 - item / 2 % large_piles } else { item / 2 }
  }))

  expect combine(runs).groups.size == item_count / 2
}
