import random
import ./grouping { Grouping }
import ./hand { hands_of }
import ./search { random_sortings }

// Rules for seven or more items, which some grouping obeys.
fn random_rules(seed: Int, item_count: Size) -> Rules {
  var rng = random.stream(seed, 1)
  items = List<Size>.filled_by(item_count, item => item)
  ties = List.filled_by(rng.below(3), _ => rng.sample(items, 2))
  bundles = grouping.piles(Rules { ties }.tied(item_count))
  apart = rng.sample(bundles, rng.below(4)).map(members => members[members.size - 1]).sorted()
  if rng.chance(0.3) { return Rules { ties, apart } }
  Rules { max_groups: max(apart.size, 2 + rng.below(2)), ties, apart }
}

// Tries every way to group the items after those in `chosen`.
fn fewest_possible(hands: [Hand], rules: Rules, chosen: [Size?], group_count: Size) -> Int {
  if chosen.size == hands[0].places.size {
    return if rules.allow(chosen) { scored(hands, chosen).disagreements } else { Int.max_value() }
  }

  var fewest = Int.max_value()
  for group in 0..min(group_count + 1, rules.max_groups else Int.max_value()) {
    longer = chosen + [some(Size(group))]
    fewest = min(fewest, fewest_possible(hands, rules, longer, max(group_count, group + 1)))
  }

  fewest
}

test "small studies get the best grouping that obeys" {
  seed = each(0..500)
  sortings = random_sortings(seed, 7)
  hands = hands_of(sortings)
  rules = random_rules(seed, 7)
  found = best_grouping(hands, rules, search.best_grouping(hands, 7))
  expect rules.allow(found.grouping)
  expect found.disagreements == fewest_possible(hands, rules, [], 0)
}

// Each pile costs most to split, so the best groups are the most even ones that whole piles make.
test "whole piles are exchanged between groups, to even them out" {
  (sizes, limit, each_size) = each(
    ([30, 30, 20, 20, 20].list(), 2, 60),
    ([25, 25, 20, 20, 15, 15, 15].list(), 3, 45),
    ([21, 21, 18, 18, 15, 15, 12, 12, 12].list(), 4, 36),
  )

  var sorting = Grouping()
  for pile, size in sizes { sorting.grow_by(size, pile) }
  sortings: List<Grouping> = [sorting]
  hands = hands_of(sortings)
  found = best_grouping(hands, Rules { max_groups: limit }, scored(hands, sorting))
  expect grouping.piles(found.grouping).all(group => group.size == each_size)
  expect found.disagreements == (limit * each_size.pow(2) - sizes.sum(size => size * size)) / 2
}
