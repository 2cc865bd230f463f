// Times the package on studies of several sizes.

import consensus { Sorting }
import ../tests/planted { Crowd, Plan }

fn main() {
  plans = [
    Plan { item_count: 100, pile_count: 10, sides: [14, 6], misplaced: 0.1 },
    Plan { item_count: 100, pile_count: 10, sides: [700, 300], misplaced: 0.1 },
    Plan { item_count: 10_000, pile_count: 20, sides: [20], misplaced: 0.05, omitted: 0.2 },
    Plan { item_count: 10_000, pile_count: 20, sides: [14, 6], misplaced: 0.1 },
    Plan { item_count: 100_000, pile_count: 20, sides: [20], misplaced: 0.05, omitted: 0.2 },
    Plan { item_count: 3_000, pile_count: 10, sides: [20], misplaced: 1.0 },
    Plan { item_count: 20_000, pile_count: 5_000, sides: [14, 6], misplaced: 0.1 },
  ]

  for plan in plans {
    time("{plan.item_count} items, {plan.misplaced} misplaced", plan.sortings())
  }

  for size in [1_000, 2_000] {
    time("20 of {size} items", Crowd { item_count: size, sorter_count: size }.sortings())
  }
}

fn time(items: Str, sortings: [Sorting<Int>]) {
  start = Clock.monotonic()
  found = consensus.combine(sortings)
  elapsed = Clock.monotonic() - start
  Console.print("{sortings.size} sortings of {items}: {elapsed}")
  Console.print(
    "  groups {found.groups.size}, wavering {found.wavering.size}, camps {found.camps.size}"
  )
}
