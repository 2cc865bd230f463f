// Studies of many shapes, which are larger than the model's rows and have more to find in them.

import consensus { Sorting }
import random
import ./planted { Slips }

// Has 2 to 24 items, meant for up to 8 piles. Up to four sides each move some items from one view,
// so they range from the same to unrelated. Each side's sorters misplace and omit items too.
pub fn varied_study(seed: Int) -> List<Sorting<Int>> {
  var rng = random.new(seed), sortings = List<Sorting<Int>>()
  item_count = 2 + rng.below(23)
  pile_count = 1 + rng.below(8)
  misplaced = 0.04 * F64(rng.below(3) * rng.below(4))
  omitted = 0.1 * F64(rng.below(2) * rng.below(6))
  slips = Slips { pile_count, misplaced, omitted }

  // An item is neither its own position nor in the same order, so a mix-up would show.
  common = List.filled_by(item_count, at => (50 - 7 * at, rng.below(pile_count)))
  for side in 0..1 + rng.below(4) {
    view = Slips { pile_count, misplaced: rng.float() }.labeled(common, edit rng)
    for number in 0..1 + rng.below(5) {
      sortings.push(slips.sorting("{side}.{number}", view, edit rng))
    }
  }

  sortings
}
