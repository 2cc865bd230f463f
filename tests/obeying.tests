// The rules for demands, on generated studies.

import consensus {
  Conflict, Consensus, Demands, FirmPercent, Options, Sorting, combine, combine_with,
}
import random
import ./cores { check_cores_of }
import ./groups { check_groups }
import ./homes { check_homes_of }
import ./model { CompleteRow, Row, disagreements, obeys, sortings_of }
import ./varied { varied_study }

// These name only sorted items, but may repeat them or conflict.
fn random_demands(sortings: [Sorting<Int>], seed: Int) -> Demands<Int> {
  var rng = random.stream(seed, 1)
  items = model.items_of(sortings)
  Demands {
    max_groups: if rng.chance(0.3) { none } else { 1 + rng.below(6) },
    ties: List.filled_by(rng.below(4), _ => rng.sample(items, rng.below(4))),
    apart: rng.sample(items + items, rng.below(5)),
  }
}

fn check_result(sortings: [Sorting<Int>], demands: Demands<Int>, percent: FirmPercent) {
  options = Options { firm_percent: percent }
  found = combine_with(sortings, demands, options) catch Conflict(_) { return }
  expect obeys(found.groups, demands)
  check_groups(sortings, found)
  check_cores_of(found, sortings, percent)
  check_homes_of(found, sortings)

  usual = combine(sortings, options)
  expect found.usual_disagreements == usual.disagreements and found.camps == usual.camps
  if obeys(usual.groups, demands) { expect found == usual }
  if found.groups.size != demands.max_groups {
    expect found.groups.all(group => model.is_one_part(sortings, group, demands.ties))
  }

  for sorting in sortings {
    if model.items_of([sorting]) == model.items_of(sortings) and obeys(sorting.piles, demands) {
      expect found.disagreements <= disagreements(sortings, sorting.piles)
    }
  }
}

test "the groups obey, and the rest of the result follows the usual rules" (
  rows: List<Row>,
  seed: Int,
  percent: FirmPercent,
) {
  sortings = sortings_of(rows)
  check_result(sortings, random_demands(sortings, seed), percent)
}

test "the groups obey and the usual rules hold where everyone sorted every item" (
  rows: List<CompleteRow>,
  seed: Int,
) {
  sortings = sortings_of(rows.map(row => model.as_row(row)))
  check_result(sortings, random_demands(sortings, seed), 75)
}

test "the groups obey and the usual rules hold in larger studies" (
  seed: Int,
  percent: FirmPercent,
) {
  sortings = varied_study(seed)
  check_result(sortings, random_demands(sortings, seed), percent)
}

fn outcome(sortings: [Sorting<Int>], demands: Demands<Int>) -> (Consensus<Int>?, Conflict?) {
  found = combine_with(sortings, demands) catch Conflict(conflict) { return (none, conflict) }
  (found, none)
}

test "demands are refused only if no grouping could obey them" (row: Row, seed: Int) {
  sortings = sortings_of([row])
  demands = random_demands(sortings, seed)
  is_possible = model.all_groupings(model.items_of(sortings)).any(groups => obeys(groups, demands))
  (found, conflict) = outcome(sortings, demands)
  expect (found is not none) == is_possible
  if conflict is some(:tied_and_apart(a, b)) {
    pair = demands.apart.filter(item => "{item}" == a or "{item}" == b)
    expect Set.of(pair).size == 2
    expect outcome(sortings, Demands { ties: demands.ties, apart: pair }).1 == conflict
  }
}

test "the order of demands and sortings changes nothing, and nor do repeats or empty ties" (
  seed: Int,
) {
  sortings = varied_study(seed)
  demands = random_demands(sortings, seed)
  var rng = random.new(seed)
  var ties =
    (demands.ties + rng.sample(demands.ties, 1) + [[]]).map(tie => tie + rng.sample(tie, 1))
  var apart = demands.apart + rng.sample(demands.apart, 2)
  for edit tie in ties { rng.shuffle(edit tie) }
  rng.shuffle(edit ties)
  rng.shuffle(edit apart)
  expect outcome(sortings.reversed(), Demands { ..demands, ties, apart })
    == outcome(sortings, demands)
}

// The generated tests would pass without checking much, if their demands were idle or all refused.
test "the generated demands are often costly, and sometimes refused" {
  outcomes = List.filled_by(100, seed => {
    sortings = varied_study(seed)
    outcome(sortings, random_demands(sortings, seed))
  })

  costly = outcomes
    .filter_map(each => each.0)
    .filter(found => found.disagreements > found.usual_disagreements)
  expect costly.size >= 40 and costly.count(found => not found.camps.is_empty()) >= 10
  expect outcomes.count(each => each.1 is some(:tied_and_apart(_, _))) >= 3
  expect outcomes.count(each => each.1 is some(:too_many_apart(_, _))) >= 3
}
