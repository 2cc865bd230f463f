// Large studies that are quick to combine. These run out of time if the work grows with the items
// times the groups.

import consensus { Sorting, combine }

const item_count = 40_000

fn run(name: Int, label_of: fn(Int) -> Int) -> Sorting<Int> {
  consensus.from_labels("run {name}", List.filled_by(item_count, item => (item, label_of(item))))
}

test "one run that lumps everything doesn't slow down the rest" {
  runs = List.filled_by(5, name => run(name, item => if name == 0 { 0 } else { item / 2 }))
  expect combine(runs).groups.size == item_count / 2
}
