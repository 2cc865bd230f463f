// A caller's demands, in numbered items.

import graph
import ./grouping { Grouping, first_items, is_complete, share_a_pile }

pub type GroupLimit = Int where it >= 1

// `apart` is in order, and has no item twice.
pub data Rules {
  max_groups: GroupLimit? = none,
  ties: List<List<Size>> = [],
  apart: List<Size> = [],
}

pub spec fn Rules.are_obeyed(self, places: [Size?]) -> Bool {
  (if @max_groups is some(limit) { first_items(places).size <= limit } else { true })
    and @keep_ties(places)
    and every i in 0..@apart.size {
      every j in 0..i { not share_a_pile(places, @apart[i], @apart[j]) }
    }
}

pub spec fn Rules.keep_ties(self, places: [Size?]) -> Bool {
  every tie in @ties {
    every a in tie {
      every b in tie { share_a_pile(places, a, b) }
    }
  }
}

// Whether each grouping that keeps the ties also keeps each of these piles together.
pub spec fn Rules.force(self, tied: [Size?]) -> Bool {
  every places: Grouping {
    if @keep_ties(places) {
      every a in 0..tied.size {
        every b in 0..tied.size {
          if tied[a] == tied[b] { places.get(a) == places.get(b) }
        }
      }
    }
  }
}

// Whether a grouping that has every item obeys the rules.
pub fn Rules.allow(self, places: [Size?]) -> Bool {
  claim if is_complete(places) { result == @are_obeyed(places) }

  if @max_groups is some(limit) and grouping.piles(places).size > limit { return false }
  @ties.all(tie => tie.all(item => places[item] == places[tie[0]]))
    and first_sharing(@apart, places) is none
}

// The first of some items to share a pile with an earlier one, and that one before it.
pub fn first_sharing(items: [Size], places: [Size?]) -> (Size, Size)? {
  claim if is_complete(places) {
    (result is none) == every i in 0..items.size {
      every j in 0..i { not share_a_pile(places, items[i], items[j]) }
    }
  }

  var seen = Map<Size?, Size>()
  for at, item in items {
    invariant every j in 0..at { items[j] < places.size and seen.has(places[items[j]]) }
    invariant every place, _ in seen {
      any j in 0..at { places[items[j]] == place }
    }

    if seen.put(places[item], item) is some(earlier) { return (earlier, item) }
  }

  none
}

// Omits each of these items that shares a pile with an earlier one.
pub fn first_of_each_pile(take start: Grouping, items: [Size]) -> Grouping {
  var kept_piles = Set<Size?>()
  for item in items {
    if not kept_piles.add(start[item]) { start[item] = none }
  }

  start
}

// Puts two items together only if they're tied, directly or through others.
pub fn Rules.tied(self, item_count: Size) -> Grouping {
  claim result.size == item_count and is_complete(result) and @force(result)

  var sets = graph.UnionFind()
  for tie in @ties {
    invariant @force_roots(sets)

    for item in tie { _ = sets.union(tie[0], item) }
  }

  sets.labels(item_count).map(root => some(root))
}

spec fn Rules.force_roots(self, sets: graph.UnionFind) -> Bool {
  every places: Grouping {
    if @keep_ties(places) {
      every item: Int { places.get(item) == places.get(sets.smallest_in_set(item)) }
    }
  }
}
