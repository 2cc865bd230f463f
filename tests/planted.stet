// Makes noisy sortings from known views, for the tests and the benchmark.

import consensus { Sorting }
import random

pub data Plan {
  item_count: Size,
  pile_count: Size,
  sides: List<Size>,  // How many sorters hold each view.
  misplaced: F64,     // The chance that a sorter puts an item in a random pile.
  omitted: F64 = 0.0,
  seed: Int = 0,
}

// The pile that a side has in mind for each item.
pub fn Plan.view(self, side: Int) -> List<Int> {
  var rng = random.stream(@seed, 1 + side)
  var piles = List.filled_by(@item_count, item => item % @pile_count)
  rng.shuffle(edit piles)
  piles
}

pub fn Plan.sorters(self, side: Int) -> List<Text> {
  List.filled_by(@sides[side], number => "{side}.{number}").sorted()
}

pub fn Plan.sortings(self) -> List<Sorting<Int>> {
  var rng = random.stream(@seed, 0), sortings = List<Sorting<Int>>()
  for side in 0..@sides.size {
    view = @view(side)
    for sorter in @sorters(side) {
      var piles = List.filled(@pile_count, List<Int>())
      for item, pile in view {
        if rng.chance(@omitted) { continue }
        chosen = if rng.chance(@misplaced) { rng.below(@pile_count) } else { pile }
        piles[chosen].push(item)
      }

      sortings.push(Sorting { sorter, piles })
    }
  }

  sortings
}

// A deck that's shared out, so that each sorter gets a few of its items at random. An item belongs
// in the pile `item % pile_count`.
pub data Crowd {
  item_count: Size,
  sorter_count: Size,
  hand_size: Size = 20,
  pile_count: Size = 20,
  misplaced: F64 = 0.1,
  seed: Int = 0,
}

pub fn Crowd.sortings(self) -> List<Sorting<Int>> {
  var rng = random.new(@seed)
  deck = List.filled_by(@item_count, item => item)
  List.filled_by(@sorter_count, number => {
    labeled = rng.sample(deck, @hand_size).map(item => {
      (item, if rng.chance(@misplaced) { rng.below(@pile_count) } else { item % @pile_count })
    })

    consensus.from_labels("sorter {number}", labeled)
  })
}
