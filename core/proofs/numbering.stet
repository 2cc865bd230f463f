// Proves that the numbered sortings have the same disputes as the caller's.

part of study

proof fn same_totals<Item: Owned + Copy + Ordered>(
  sortings: [Sorting<Item>],
  entries: [Entry<Item>],
  study: Study<Item>,
) {
  require every groups: List<List<Item>> {
    entries.sum(entry => disputes(entry.0, groups)) == total_disputes(sortings, groups)
  }

  require every entry in entries { is_drawn_from(entry.0, study.items) }
  require study.items.strictly_sorted((a, b) => a < b)
  require are_numberings(study.sortings, with_pairs(entries), study.items)
  claim study.scores_as(sortings)

  prove every places: Grouping {
    every groups: List<List<Item>> {
      if is_complete(places) and stands_for(places, groups, study.items) {
        total_disputed(study.sortings, places) == entries.sum(entry => disputes(entry.0, groups))
      }
    }
  } by {
    same_total(study.sortings, entries, places, groups, study.items)
  }
}

proof fn every_sorting_counts<Item: Owned + Copy + Ordered>(
  sortings: [Sorting<Item>],
  entries: [Entry<Item>],
  study: Study<Item>,
) {
  require every sorting in sortings {
    any entry in entries { are_alike(entry.0, sorting.piles) }
  }

  require are_numberings(study.sortings, with_pairs(entries), study.items)
  claim every sorting in sortings { study.includes(sorting.piles) }

  filter_is(entries.map(entry => entry.0), piles => items_in(piles).size >= 2)
}

// A sorting that omits nothing is among the numbered ones, unless there's no pair to dispute.
pub proof fn complete_sortings_compete<Item: Owned + Copy + Ordered>(
  sortings: [Sorting<Item>],
  study: Study<Item>,
) {
  require are_valid(sortings), study.scores_as(sortings)
  require every item: Item { study.items.has(item) == was_sorted(sortings, item) }
  require every sorting in sortings { study.includes(sorting.piles) }
  claim if study.items.size < 2 {
    every groups: List<List<Item>> { total_disputes(sortings, groups) == 0 }
  }

  claim every sorting in sortings {
    if study.items.size >= 2 and omits_nothing(sorting, sortings) {
      any places in study.sortings {
        is_complete(places)
          and stands_for(places, sorting.piles, study.items)
          and total_disputed(study.sortings, places) == total_disputes(sortings, sorting.piles)
      }
    }
  }

  if study.items.size < 2 {
    prove every sorting in sortings { items_in(sorting.piles).size < 2 } by {
      pigeonhole(items_in(sorting.piles), item => item, study.items)
    }
  } else {
    prove every sorting in sortings {
      if omits_nothing(sorting, sortings) {
        items_in(sorting.piles).size >= 2
          and every item in study.items { are_together(sorting.piles, item, item) }
      }
    } by {
      pigeonhole(study.items, item => item, items_in(sorting.piles))
    }
  }
}

spec fn is_drawn_from<Item: Exact>(piles: [List<Item>], items: [Item]) -> Bool {
  not has_repeat(piles) and every item in items_in(piles) { items.has(item) }
}

proof fn same_total<Item: Owned + Ordered>(
  sortings: [Grouping],
  entries: [Entry<Item>],
  places: [Size?],
  groups: [List<Item>],
  items: [Item],
) {
  require items.strictly_sorted((a, b) => a < b)
  require every entry in entries { is_drawn_from(entry.0, items) }
  require are_numberings(sortings, with_pairs(entries), items)
  require is_complete(places), stands_for(places, groups, items)
  claim total_disputed(sortings, places) == entries.sum(entry => disputes(entry.0, groups))

  counted = with_pairs(entries)
  prove every s in 0..counted.size {
    disputed_pairs(sortings[s], places) == disputes(counted[s], groups)
  } by {
    same_count(sortings[s], counted[s], places, groups, items)
  }

  prove total_disputed(sortings, places) == counted.sum(piles => disputes(piles, groups))
}

proof fn same_count<Item: Exact + Ordered>(
  sorting: [Size?],
  piles: [List<Item>],
  places: [Size?],
  groups: [List<Item>],
  items: [Item],
) {
  require items.strictly_sorted((a, b) => a < b), is_drawn_from(piles, items)
  require stands_for(sorting, piles, items), stands_for(places, groups, items), is_complete(places)
  claim disputed_pairs(sorting, places) == disputes(piles, groups)

  own = items_in(piles)
  prove items.all_distinct(item => item)
  prove every i in 0..items.size { own.has(items[i]) == (sorting[i] is not none) } by {
    prove are_together(piles, items[i], items[i]) == own.has(items[i])
  }

  pairs_by_position(
    own,
    items,
    (a, b) => b < a and are_together(piles, a, b) != are_together(groups, a, b),
    (i, j) => is_disputed(sorting, places, i, j),
  )
}

// Pairs of some of the items can be counted by their positions among all of them.
proof fn pairs_by_position<T: Exact>(
  own: [T],
  items: [T],
  by_item: fn(T, T) -> Bool,
  by_position: fn(Int, Int) -> Bool,
) {
  require own.all_distinct(x => x), items.all_distinct(x => x), every x in own { items.has(x) }
  require every i, a in items {
    every j, b in items {
      (j < i and by_position(i, j)) == (own.has(a) and own.has(b) and by_item(a, b))
    }
  }

  claim own.sum(a => own.count(b => by_item(a, b)))
    == range_list(0, items.size).sum(i => range_list(0, i).count(j => by_position(i, j)))

  prove every i in 0..items.size {
    range_list(0, i).count(j => by_position(i, j))
      == if own.has(items[i]) { own.count(b => by_item(items[i], b)) } else { 0 }
  } by {
    if own.has(items[i]) {
      a = items[i]
      count_by_position(own, items, i, b => by_item(a, b), j => by_position(i, j))
    }
  }

  sum_by_position(own, items, a => own.count(b => by_item(a, b)))
}

proof fn count_by_position<T: Exact>(
  own: [T],
  items: [T],
  end: Int,
  by_item: fn(T) -> Bool,
  by_position: fn(Int) -> Bool,
) {
  require own.all_distinct(x => x), items.all_distinct(x => x), every x in own { items.has(x) }
  require 0 <= end <= items.size
  require every j, x in items { (j < end and by_position(j)) == (own.has(x) and by_item(x)) }
  claim own.count(by_item) == range_list(0, end).count(by_position)

  sum_by_position(own, items, x => Int(by_item(x)))
  prove own.count(by_item) == own.sum(x => Int(by_item(x)))
  sum_same(
    range_list(0, items.size),
    i => if items.get(i) is some(x) and own.has(x) { Int(by_item(x)) } else { 0 },
    j => Int(j < end and by_position(j)),
  )
  prove every n in end..=items.size {
    range_list(0, n).sum(j => Int(j < end and by_position(j)))
      == range_list(0, end).count(by_position)
  }
}

// A sum over some of the items can go through all of them in order, and skip the others.
proof fn sum_by_position<T: Exact>(own: [T], items: [T], f: fn(T) -> Int) {
  require own.all_distinct(x => x), items.all_distinct(x => x)
  require every x in own { items.has(x) }
  decreases own.size
  claim own.sum(f) == range_list(0, items.size)
    .sum(i => if items.get(i) is some(x) and own.has(x) { f(x) } else { 0 })

  if own.last() is some(last) and items.find_where(x => x == last) is some(at) {
    rest = own[..own.size - 1]
    sum_by_position(rest, items, f)
    sum_differs_at(
      range_list(0, items.size),
      at,
      i => if items.get(i) is some(x) and own.has(x) { f(x) } else { 0 },
      i => if items.get(i) is some(x) and rest.has(x) { f(x) } else { 0 },
    )
  }
}
