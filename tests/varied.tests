// Studies of many shapes, which are larger than the model's rows and have more to find in them.

import consensus { Sorting }
import random

// Has 2 to 24 items, meant for up to 8 piles. Up to four sides each move some items from one view,
// so they range from the same to unrelated. Each side's sorters misplace and omit items too.
pub fn varied_study(seed: Int) -> List<Sorting<Int>> {
  var rng = random.new(seed), sortings = List<Sorting<Int>>()
  item_count = 2 + rng.below(23)
  pile_count = 1 + rng.below(8)
  misplaced = 0.04 * F64(rng.below(3) * rng.below(4))
  omitted = 0.1 * F64(rng.below(2) * rng.below(6))
  common = List.filled_by(item_count, _ => rng.below(pile_count))
  for side in 0..1 + rng.below(4) {
    moved = rng.float()
    view = common.map(pile => if rng.chance(moved) { rng.below(pile_count) } else { pile })
    for number in 0..1 + rng.below(5) {
      var piles = List.filled(pile_count, List<Int>())
      for item, pile in view {
        if rng.chance(omitted) { continue }
        chosen = if rng.chance(misplaced) { rng.below(pile_count) } else { pile }

        // An item is neither its own position nor in the same order, so a mix-up would show.
        piles[chosen].push(50 - 7 * item)
      }

      sortings.push(Sorting { sorter: "{side}.{number}", piles })
    }
  }

  sortings
}
