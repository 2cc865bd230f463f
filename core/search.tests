import random
import ./grouping { Pile, groupings_of }
import ./hand { hands_of }

test "the consensus can be better than every sorting" {
  sortings: List<Grouping> = [
    [1, 0, 0, 1, 1, 1],
    [0, 1, 0, 1, 1, 1],
    [0, 0, 0, 0, 1, 1],
    [0, 0, 0, 1, 0, 1],
    [0, 0, 0, 1, 1, 2],
  ]
  best = best_grouping(hands_of(sortings), 6)
  expect grouping.piles(best.grouping) == [[0, 1, 2], [3, 4, 5]]
  expect best.disagreements == 22
}

test "with no sortings, every item is alone" {
  expect grouping.piles(best_grouping([], 2).grouping) == [[0], [1]]
  expect best_grouping([], 0) == Candidate { grouping: [], disagreements: 0 }
}

// Tries every way to group the items after those in `chosen`, counting pair by pair.
fn fewest_possible(sortings: [Grouping], chosen: [Int]) -> Int {
  item = chosen.size
  if item == sortings[0].size { return 0 }

  var fewest = Int.max_value()
  for group in 0..=(chosen.max() else -1) + 1 {
    var cost = 0
    for other, other_group in chosen {
      cost += sortings.count(sorting => {
        sorting[item] is not none
          and sorting[other] is not none
          and (sorting[item] == sorting[other]) != (group == other_group)
      })
    }

    fewest = min(fewest, cost + fewest_possible(sortings, chosen + [group]))
  }

  fewest
}

// Random sortings have no structure to follow, which makes them the hardest to combine.
pub fn random_sortings(seed: Int, item_count: Size) -> List<Grouping> {
  var rng = random.new(seed)
  omitted = 0.2 * F64(rng.below(3))
  List.filled_by(2 + rng.below(12), _ => {
    Grouping.filled_by(item_count, _ => if rng.chance(omitted) { none } else { rng.below(2) })
  })
}

test "small studies get the best grouping that there is" {
  sortings = random_sortings(each(0..500), 7)
  expect best_grouping(hands_of(sortings), 7).disagreements == fewest_possible(sortings, [])
}

test "sortings are ranked by their disagreements, and ties keep their order" (
  rows: List<[Pile?; 6]>,
) {
  sortings = groupings_of(rows)
  everyone = List<Size>.filled_by(sortings.size, s => s)
  hands = hands_of(sortings)
  expect ranked(Panel(hands, 6), hands)
    == everyone.sorted_by(s => scored(hands, sortings[s]).disagreements)
}
