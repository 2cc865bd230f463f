// Checks the caller's demands, and numbers their items for the rest of the package.

import ./grouping { Grouping, first_items, is_complete, is_first, share_a_pile }
import ./naming { stands_for }
import ./rules { GroupLimit, Rules, first_sharing }
import ./study { Study }
import ./terms { are_together, is_named, obeys, times_listed }

part proofs/obeying

pub data Demands<Item: Owned> {
  // The most groups that there may be.
  max_groups: GroupLimit? = none,

  // The items of each tie share a group.
  ties: List<List<Item>> = [],

  // No two of these share a group.
  apart: List<Item> = [],
}

// Why no grouping of the sorted items could obey some demands. They're checked in this order.
pub type Conflict =
  | unsorted_item(Text)
  | tied_and_apart(Text, Text)
  | too_many_apart(count: Int, limit: Int)

Conflict is Shown {
  fn text(self) -> Text {
    match self {
      :unsorted_item(item) => "a demand names {item}, which nobody sorted"
      :tied_and_apart(a, b) => "{a} and {b} are kept apart, but are also tied"
      :too_many_apart(count, limit) => "{count} items are kept apart, but the limit is {limit}"
    }
  }
}

// A refusal goes by the items' own order, so that the demands' order can't affect it.
pub fn checked<Item: Owned + Copy + Ordered + Shown>(
  demands: Demands<Item>,
  study: Study<Item>,
) -> Rules fails Conflict {
  proved require study.items.strictly_sorted((a, b) => a < b)
  claim if succeeds { means_the_same(result, demands, study.items) }
  claim if succeeds { result.max_groups == demands.max_groups }
  claim if succeeds and demands.ties.is_empty() and demands.apart.is_empty() {
    identical(result, Rules { max_groups: demands.max_groups })
  }

  claim if fails and every item: Item { study.items.has(item) or not is_named(demands, item) } {
    are_impossible(demands, study.items)
  }

  named = demands.ties.flatten() + demands.apart
  if named.filter(item => study.number_of(item) is none).min() is some(item) {
    fail :unsorted_item("{item}")
  }

  rules = Rules {
    max_groups: demands.max_groups,
    ties: demands.ties.map(tie => numbers(tie, study)),
    apart: numbers(demands.apart, study),
  }

  tied = rules.tied(study.items.size)
  if first_sharing(rules.apart, tied) is some((a, b)) {
    proof tie_forbids(rules, demands, study.items, tied)
    fail :tied_and_apart("{study.items[a]}", "{study.items[b]}")
  }

  if rules.max_groups is some(limit) and rules.apart.size > limit {
    proof limit_forbids(rules, demands, study.items)
    fail :too_many_apart(rules.apart.size, limit)
  }

  proof same_rules(rules, demands, study.items)
  rules
}

// Whether a numbered grouping obeys the rules just when its groups obey the demands.
pub spec fn means_the_same<Item: Owned>(
  rules: Rules,
  demands: Demands<Item>,
  items: [Item],
) -> Bool {
  every places: Grouping {
    every groups: List<List<Item>> {
      if is_complete(places) and stands_for(places, groups, items) {
        (if obeys(groups, demands) { rules.are_obeyed(places) })
          and (if rules.are_obeyed(places) and groups.size == first_items(places).size {
            obeys(groups, demands)
          })
      }
    }
  }
}

// Whether no grouping of these items obeys the demands.
pub spec fn are_impossible<Item: Owned>(demands: Demands<Item>, items: [Item]) -> Bool {
  every groups: List<List<Item>> {
    if every item: Item { times_listed(groups, item) == Int(items.has(item)) } {
      not obeys(groups, demands)
    }
  }
}

// The numbers of some sorted items, in order and once each.
fn numbers<Item: Owned + Ordered>(items: [Item], study: Study<Item>) -> List<Size> {
  claim are_numbers(result, items, study.items)

  var found = items.map(item => study.number_of(item) else panic("unsorted items were refused"))
  found.sort()
  found.dedup()
  found
}
