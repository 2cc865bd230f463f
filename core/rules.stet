// A caller's demands, in numbered items.

import graph
import ./grouping { Grouping }

pub type GroupLimit = Int where it >= 1

// `apart` is in order, and has no item twice.
pub data Rules {
  max_groups: GroupLimit? = none,
  ties: List<List<Size>> = [],
  apart: List<Size> = [],
}

// Whether a grouping that has every item obeys the rules.
pub fn Rules.allow(self, places: [Size?]) -> Bool {
  if @max_groups is some(limit) and grouping.piles(places).size > limit { return false }
  @ties.all(tie => tie.all(item => places[item] == places[tie[0]]))
    and Set.of(@apart.map(item => places[item])).size == @apart.size
}

// Puts two items together only if they're tied, directly or through others.
pub fn Rules.tied(self, item_count: Size) -> Grouping {
  var sets = graph.UnionFind()
  for tie in @ties {
    for item in tie { _ = sets.union(tie[0], item) }
  }

  sets.labels(item_count).map(root => some(root))
}
