// The studies in README.md's table.

import consensus { Sorting }
import ../tests/planted { Crowd, Plan }

// Makes them one at a time, and passes each with its title and its number of items.
pub fn for_each<E>(visit: fn(Str, Size, [Sorting<Int>]) fails E) {
  plans = [
    Plan { item_count: 100, pile_count: 10, sides: [14, 6], misplaced: 0.1 },
    Plan { item_count: 100, pile_count: 10, sides: [700, 300], misplaced: 0.1 },
    Plan { item_count: 10_000, pile_count: 20, sides: [20], misplaced: 0.05, omitted: 0.2 },
    Plan { item_count: 10_000, pile_count: 20, sides: [14, 6], misplaced: 0.1 },
    Plan { item_count: 100_000, pile_count: 20, sides: [20], misplaced: 0.05, omitted: 0.2 },
    Plan { item_count: 3_000, pile_count: 10, sides: [20], misplaced: 1.0 },
    Plan { item_count: 20_000, pile_count: 5_000, sides: [14, 6], misplaced: 0.1 },
  ]

  for plan in plans {
    visit("{plan.item_count} items, {plan.misplaced} misplaced", plan.item_count, plan.sortings())
  }

  for size in [1_000, 2_000] {
    visit("20 of {size} items", size, Crowd { item_count: size, sorter_count: size }.sortings())
  }
}
