// Demands on top of a limit, which mustn't lead the search away from what the limit alone gives.

import consensus { Conflict, Consensus, Demands, GroupLimit, Sorting, combine_with }
import random
import ./model
import ./varied { varied_study }

// Ten sorters make piles of these sizes, numbering the items in order, but four merge two piles.
fn piles_of(sizes: [Size], merged: (Int, Int)) -> List<Sorting<Int>> {
  var view = List<Int>()
  for pile, size in sizes { view.grow_by(size, pile) }
  List.filled_by(10, sorter => {
    labeled = List.filled_by(view.size, item => {
      (item, if sorter < 4 and view[item] == merged.1 { merged.0 } else { view[item] })
    })

    consensus.from_labels("sorter {sorter}", labeled)
  })
}

test "a tie between items that already share a group costs nothing" {
  sortings = piles_of([500, 300, 500, 500, 400, 500, 300], (2, 5))
  found = combine_with(sortings, Demands { max_groups: 5, ties: [[500, 2_700]] })
  expect found.disagreements <= 2_400_000
}

test "keeping two items apart costs no more than moving one of them" {
  sortings = piles_of([90, 120, 150, 150, 120, 30, 90], (2, 3))
  found = combine_with(sortings, Demands { max_groups: 5, apart: [210, 360] })
  expect found.disagreements <= 164_090
}

// How many more disagreements an item has in a group than it has alone.
fn cost_in(group: [Int], item: Int, sortings: [Sorting<Int>]) -> Int {
  others = Set.of(group.filter(other => other != item))
  sortings.sum(sorting => {
    own = sorting.piles.first_where(pile => pile.has(item)) else return 0
    compared = sorting.piles.sum(pile => pile.count(other => others.has(other)))
    compared - 2 * own.count(other => others.has(other))
  })
}

// Expects groups as good as those for the limit alone, or as any move of one of `movable` makes
// those, wherever that obeys.
fn check_added(
  sortings: [Sorting<Int>],
  limited: Consensus<Int>,
  demands: Demands<Int>,
  movable: [Int],
) {
  found = combine_with(sortings, demands) catch Conflict(_) { return }
  for item in movable {
    home = limited.groups.first_where(group => group.has(item)) else panic("it was sorted")
    without = limited.groups.map(group => group.filter(other => other != item)) + [[]]
    for target, group in without {
      var moved = copy without
      moved[target].push(item)
      if not model.obeys(moved, demands) { continue }
      change = cost_in(group, item, sortings) - cost_in(home, item, sortings)
      expect found.disagreements <= limited.disagreements + change
    }
  }
}

type Limit = GroupLimit where it <= 8

test "demands cost no more than any move of one item that obeys them" (seed: Int, limit: Limit?) {
  sortings = varied_study(seed)
  items = model.items_of(sortings)
  var rng = random.stream(seed, 1)
  demands = Demands {
    max_groups: limit,
    ties: List.filled_by(rng.below(3), _ => rng.sample(items, 2 + rng.below(2))),
    apart: rng.sample(items, rng.below(4)),
  }

  check_added(sortings, combine_with(sortings, Demands<Int> { max_groups: limit }), demands, items)
}

// Piles this large use up the search's effort long before it has tried every way to merge them.
test "with large piles, demands cost no more than any move of one item that obeys them" {
  var rng = random.new(each(0..16))
  sizes = List<Size>.filled_by(7 + rng.below(4), _ => 20 * (1 + rng.below(8)))
  sortings = piles_of(sizes, (rng.below(3), 3 + rng.below(4)))
  limit = Demands<Int> { max_groups: 3 + rng.below(3) }
  limited = combine_with(sortings, limit)
  [first, second] = rng.sample(limited.groups, 2) else panic("the limit is used up")
  (a, b, c) = (first[0], first[first.size - 1], second[0])
  for demands in [
    Demands { ..limit, ties: [[a, b]] },
    Demands { ..limit, ties: [[a, c]] },
    Demands { ..limit, apart: [a, b] },
    Demands { ..limit, apart: [a, c] },
    Demands { ..limit, ties: [[b, c]], apart: [a, b] },
  ] {
    check_added(sortings, limited, demands, [a, b, c])
  }
}
