// Groupings of numbered items, and the measure of how much they disagree.

import ./terms { are_together, times_listed }

// For each item, the number of its pile, or none if the item was left out.
pub type Grouping = List<Size?>

// One more than the highest pile number.
fn pile_count(grouping: [Size?]) -> Size {
  var count = 0
  for place in grouping {
    if place is some(pile) { count = max(count, pile + 1) }
  }

  count
}

pub spec fn is_complete(grouping: [Size?]) -> Bool {
  every place in grouping { place is not none }
}

pub spec fn is_placed(grouping: [Size?], item: Int) -> Bool {
  0 <= item < grouping.size and grouping[item] is not none
}

pub spec fn share_a_pile(grouping: [Size?], a: Int, b: Int) -> Bool {
  is_placed(grouping, a) and is_placed(grouping, b) and grouping[a] == grouping[b]
}

// The first item of each pile.
pub spec fn first_items(grouping: [Size?]) -> [Int] {
  range_list(0, grouping.size).filter(item => is_first(grouping, item))
}

pub spec fn is_first(grouping: [Size?], item: Int) -> Bool {
  is_placed(grouping, item) and every earlier in 0..item { grouping[earlier] != grouping[item] }
}

// Gives each omitted item a pile of its own.
pub fn completed(grouping: [Size?]) -> Grouping {
  claim result.size == grouping.size and is_complete(result)
  claim if is_complete(grouping) { result == grouping }

  first_free = pile_count(grouping)
  Grouping.filled_by(grouping.size, item => grouping[item] else (first_free + item))
}

// Lists each pile's items in order. The piles are in the order of their first items.
pub fn piles(grouping: [Size?]) -> List<List<Size>> {
  claim result.size == first_items(grouping).size
  claim every pile in result { pile.size > 0 and pile.all_distinct(item => item) }
  claim every item: Size { times_listed(result, item) == Int(is_placed(grouping, item)) }
  claim every a: Size {
    every b: Size { are_together(result, a, b) == share_a_pile(grouping, a, b) }
  }

  var members = Map<Size, List<Size>>()
  for item, place in grouping {
    invariant members.size == range_list(0, item).count(other => is_first(grouping, other))
    invariant every pile: Size {
      members.has(pile) == any other in 0..item { grouping[other] == pile }
    }

    invariant every _, pile in members {
      pile.size > 0 and pile.all_distinct(other => other) and every other in pile { other < item }
    }

    invariant every other: Size {
      members.entry_list().sum(entry => entry.value.count_of(other))
        == Int(other < item and is_placed(grouping, other))
    }

    invariant every pile: Size {
      every other: Size {
        (members.get(pile) is some(items) and items.has(other))
          == (other < item and grouping[other] == pile)
      }
    }

    if place is some(pile) { members.get_or_insert(pile, []).push(item) }
  }

  members.values()
}

// Numbers the piles from 0, in the order that `piles` lists them.
pub fn renumbered(grouping: [Size?]) -> Grouping {
  var numbers = Map<Size, Size>()
  grouping.map(place => place.map(pile => numbers.get_or_insert(pile, numbers.size)))
}

// Whether both groupings include items i and j, and just one of them puts the two together.
pub spec fn is_disputed(a: [Size?], b: [Size?], i: Int, j: Int) -> Bool {
  is_shared(a, b, i) and is_shared(a, b, j) and (a[i] == a[j]) != (b[i] == b[j])
}

pub spec fn is_shared(a: [Size?], b: [Size?], item: Int) -> Bool {
  0 <= item < a.size and item < b.size and a[item] is not none and b[item] is not none
}

// The number of pairs of items that two groupings disagree about.
pub spec fn disputed_pairs(a: [Size?], b: [Size?]) -> Int {
  range_list(0, a.size).sum(i => range_list(0, i).count(j => is_disputed(a, b, i, j)))
}

// What a consensus tries to keep low.
pub spec fn total_disputed(sortings: [Grouping], grouping: [Size?]) -> Int {
  sortings.sum(sorting => disputed_pairs(sorting, grouping))
}

// The same as `disputed_pairs`, for just the pairs among some items.
pub spec fn disputed_among(a: [Size?], b: [Size?], among: [Size]) -> Int {
  last = among.last() else return 0
  earlier = among[..among.size - 1]
  disputed_among(a, b, earlier) + earlier.count(j => is_disputed(a, b, last, j))
}

// Counts the disputed pairs among some items in one pass, without visiting each pair. It keeps a
// count for each of a's pile numbers, so pass a sorting as `a`.
pub fn disagreements(a: [Size?], b: [Size?], among: [Size]) -> Int {
  require a.size == b.size
  claim result == disputed_among(a, b, among)

  var in_a = List<Int>(), in_b = Map<Size, Int>(), in_both = Map<(Size, Size), Int>()
  var total = 0
  for at, item in among {
    invariant total == disputed_among(a, b, among[..at])
    invariant every p: Size {
      (in_a.get(p) else 0) == among[..at].count(j => is_shared(a, b, j) and a[j] == p)
    }

    invariant every q: Size {
      (in_b.get(q) else 0) == among[..at].count(j => is_shared(a, b, j) and b[j] == q)
    }

    invariant every key: (Size, Size) {
      (in_both.get(key) else 0)
        == among[..at].count(j => is_shared(a, b, j) and a[j] == key.0 and b[j] == key.1)
    }

    pile_a = a[item] else continue
    pile_b = b[item] else continue
    proof disputes_of_item(a, b, item, pile_a, pile_b, among[..at])

    // The item is in dispute with each earlier one that shares just one of its two piles.
    in_a.grow_to(pile_a + 1, 0)
    total += in_a[pile_a]
      + count_in(edit in_b, pile_b)
      - 2 * count_in(edit in_both, (pile_a, pile_b))
    in_a[pile_a] += 1
  }

  total
}

// Adds one to a key's count, and returns what the count was before.
fn count_in<K: Key + Plain>(edit counts: Map<K, Int>, key: K) -> Int {
  edit count = counts.get_or_insert(key, 0)
  count += 1
  count - 1
}

proof fn disputes_of_item(a: [Size?], b: [Size?], item: Int, p: Size, q: Size, others: [Size]) {
  require is_shared(a, b, item), a[item] == p, b[item] == q
  decreases others.size
  claim others.count(j => is_disputed(a, b, item, j))
    == others.count(j => is_shared(a, b, j) and a[j] == p)
      + others.count(j => is_shared(a, b, j) and b[j] == q)
      - 2 * others.count(j => is_shared(a, b, j) and a[j] == p and b[j] == q)

  if others.size > 0 {
    disputes_of_item(a, b, item, p, q, others[..others.size - 1])
  }
}
