// Makes sortings from known views, for the tests and the benchmarks.

import consensus { Sorting }
import random

// How careless a sorter is. Some tests' limits rest on the very studies that they draw, so a change
// to what's drawn here, or to its order, can make those tests easier.
pub data Slips {
  pile_count: Size,
  misplaced: F64,        // The chance of putting an item in a random pile.
  omitted: F64? = none,  // The chance of leaving an item out. With none, nothing is drawn for that.
}

// What the sorter makes of a view. Both have each item with the number of its pile.
pub fn Slips.labeled(self, view: [(Int, Int)], edit rng: random.Rng) -> List<(Int, Int)> {
  var labeled = List<(Int, Int)>()
  for (item, pile) in view {
    if @omitted is some(chance) and rng.chance(chance) { continue }
    labeled.push((item, if rng.chance(@misplaced) { rng.below(@pile_count) } else { pile }))
  }

  labeled
}

// The same as a sorting, which keeps any piles that are left empty.
pub fn Slips.sorting(self, sorter: Str, view: [(Int, Int)], edit rng: random.Rng) -> Sorting<Int> {
  var piles = List.filled(@pile_count, List<Int>())
  for (item, pile) in @labeled(view, edit rng) { piles[pile].push(item) }
  Sorting { sorter, piles }
}

// The view in which item i belongs in pile i % pile_count.
pub fn in_turn(item_count: Size, pile_count: Size) -> List<(Int, Int)> {
  List.filled_by(item_count, item => (item, item % pile_count))
}

// Sides of careless sorters, whose views are unrelated.
pub data Plan {
  item_count: Size,
  pile_count: Size,
  sides: List<Size>,  // How many sorters hold each view.
  misplaced: F64,
  omitted: F64 = 0.0,
  seed: Int = 0,
}

// Each item, with the pile that a side has in mind for it.
pub fn Plan.view(self, side: Int) -> List<(Int, Int)> {
  var rng = random.stream(@seed, 1 + side)
  var piles = List.filled_by(@item_count, item => item % @pile_count)
  rng.shuffle(edit piles)
  List.filled_by(@item_count, item => (item, piles[item]))
}

pub fn Plan.sorters(self, side: Int) -> List<Text> {
  List.filled_by(@sides[side], number => "{side}.{number}").sorted()
}

pub fn Plan.sortings(self) -> List<Sorting<Int>> {
  slips = Slips { pile_count: @pile_count, misplaced: @misplaced, omitted: @omitted }
  var rng = random.stream(@seed, 0), sortings = List<Sorting<Int>>()
  for side in 0..@sides.size {
    view = @view(side)
    for sorter in @sorters(side) { sortings.push(slips.sorting(sorter, view, edit rng)) }
  }

  sortings
}

// A deck that's shared out, so that each sorter gets a few of its items at random. An item belongs
// in the pile `item % pile_count`.
pub data Crowd {
  item_count: Size,
  sorter_count: Size,
  hand_size: Size = 20,
  pile_count: Size = 20,
  misplaced: F64 = 0.1,
  seed: Int = 0,
}

pub fn Crowd.sortings(self) -> List<Sorting<Int>> {
  slips = Slips { pile_count: @pile_count, misplaced: @misplaced }
  deck = in_turn(@item_count, @pile_count)
  var rng = random.new(@seed)
  List.filled_by(@sorter_count, number => {
    hand = rng.sample(deck, @hand_size)
    consensus.from_labels("sorter {number}", slips.labeled(hand, edit rng))
  })
}

// A clustering run over the items from 0 up.
pub fn run(number: Int, item_count: Size, label_of: fn(Int) -> Int) -> Sorting<Int> {
  consensus.from_labels("run {number}", List.filled_by(item_count, item => (item, label_of(item))))
}
