// Studies whose camps are beyond doubt. The sorters on a side all sort in the same way, and the
// sides' views are unrelated, so these tests need none of the rules for borderline camps.

import consensus { Options, Sorting, combine }
import random
import ./model

const item_count = 60

type SideSize = Size where 1 <= it <= 6
type PileCount = Size where 2 <= it <= 10
type Side { size: SideSize, pile_count: PileCount }

fn sorters(side: Int, size: Size) -> List<Text> {
  List.filled_by(size, number => "{side}.{number}").sorted()
}

// Deals the items evenly into piles, and returns each item with its pile.
fn dealt(items: [Int], pile_count: PileCount, edit rng: random.Rng) -> List<(Int, Int)> {
  var deck = copy items
  rng.shuffle(edit deck)
  List.filled_by(deck.size, at => (deck[at], at % pile_count))
}

fn study_of(sides: [Side], seed: Int) -> List<Sorting<Int>> {
  var rng = random.new(seed), sortings = List<Sorting<Int>>()
  for at, side in sides {
    view = dealt(List.filled_by(item_count, item => item), side.pile_count, edit rng)
    for sorter in sorters(at, side.size) { sortings.push(consensus.from_labels(sorter, view)) }
  }

  sortings
}

fn camps_of(sortings: [Sorting<Int>]) -> List<List<Text>> {
  combine(sortings, Options { min_camp_percent: 0 }).camps.map(camp => camp.sorters).sorted()
}

test "a camp is one whole side, however many piles each side makes" (sides: [Side; 4], seed: Int) {
  everyone = List.filled_by(sides.size, at => sorters(at, sides[at].size))
  for camp in camps_of(study_of(sides, seed)) { expect everyone.has(camp) }
}

test "each side of two or more is a camp, unless the consensus follows it" (
  sides: [Side; 4],
  seed: Int,
) {
  sortings = study_of(sides, seed)
  found = combine(sortings, Options { min_camp_percent: 0 })
  for at, side in sides {
    theirs = sortings.first_where(sorting => sorting.sorter == "{at}.0") else panic("no sorters")

    // Three moved items can't dispute this many pairs, so the consensus is at least four away.
    if side.size >= 2 and model.disagreements([theirs], found.groups) > 3 * item_count {
      expect found.camps.any(camp => camp.sorters == sorters(at, side.size))
    }
  }
}
