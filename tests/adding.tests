// Demands on top of a limit, which mustn't lead the search away from what the limit alone gives.

import consensus { Demands, Sorting, combine_with }

// Ten sorters make piles of these sizes, numbering the items in order, but four merge two piles.
fn piles_of(sizes: [Size], merged: (Int, Int)) -> List<Sorting<Int>> {
  var view = List<Int>()
  for pile, size in sizes { view.grow_by(size, pile) }
  List.filled_by(10, sorter => {
    labeled = List.filled_by(view.size, item => {
      (item, if sorter < 4 and view[item] == merged.1 { merged.0 } else { view[item] })
    })

    consensus.from_labels("sorter {sorter}", labeled)
  })
}

test "a tie between items that already share a group costs nothing" {
  sortings = piles_of([500, 300, 500, 500, 400, 500, 300], (2, 5))
  found = combine_with(sortings, Demands { max_groups: 5, ties: [[500, 2_700]] })
  expect found.disagreements <= 2_400_000
}

test "keeping two items apart costs no more than moving one of them" {
  sortings = piles_of([90, 120, 150, 150, 120, 30, 90], (2, 3))
  found = combine_with(sortings, Demands { max_groups: 5, apart: [210, 360] })
  expect found.disagreements <= 164_090
}
