// Checks the caller's demands, and numbers their items for the rest of the package.

import ./rules { GroupLimit, Rules }
import ./study { Study }

pub data Demands<Item: Owned> {
  // The most groups that there may be.
  max_groups: GroupLimit? = none,

  // The items of each tie share a group.
  ties: List<List<Item>> = [],

  // No two of these share a group.
  apart: List<Item> = [],
}

// Why no grouping of the sorted items could obey some demands. They're checked in this order.
pub type Conflict =
  | unsorted_item(Text)
  | tied_and_apart(Text, Text)
  | too_many_apart(count: Int, limit: Int)

Conflict is Shown {
  fn text(self) -> Text {
    match self {
      :unsorted_item(item) => "a demand names {item}, which nobody sorted"
      :tied_and_apart(a, b) => "{a} and {b} are kept apart, but are also tied"
      :too_many_apart(count, limit) => "{count} items are kept apart, but the limit is {limit}"
    }
  }
}

// A refusal goes by the items' own order, so that the demands' order can't affect it.
pub fn checked<Item: Owned + Copy + Ordered + Shown>(
  demands: Demands<Item>,
  study: Study<Item>,
) -> Rules fails Conflict {
  named = demands.ties.flatten() + demands.apart
  if named.filter(item => study.number_of(item) is none).min() is some(item) {
    fail :unsorted_item("{item}")
  }

  rules = Rules {
    max_groups: demands.max_groups,
    ties: demands.ties.map(tie => numbers(tie, study)),
    apart: numbers(demands.apart, study),
  }

  if tied_and_apart(rules, study.items.size) is some((a, b)) {
    fail :tied_and_apart("{study.items[a]}", "{study.items[b]}")
  }

  if rules.max_groups is some(limit) and rules.apart.size > limit {
    fail :too_many_apart(rules.apart.size, limit)
  }

  rules
}

// The numbers of some sorted items, in order and once each.
fn numbers<Item: Owned + Ordered>(items: [Item], study: Study<Item>) -> List<Size> {
  var found = items.map(item => study.number_of(item) else panic("unsorted items were refused"))
  found.sort()
  found.dedup()
  found
}

fn tied_and_apart(rules: Rules, item_count: Size) -> (Size, Size)? {
  tied = rules.tied(item_count)
  var seen = Map<Size?, Size>()
  for item in rules.apart {
    if seen.put(tied[item], item) is some(earlier) { return (earlier, item) }
  }

  none
}
