// Proves that putting sortings in order doesn't change what they say.

part of study

proof fn nothing_is_lost<Item: Owned + Copy + Ordered>(
  sortings: [Sorting<Item>],
  entries: [Entry<Item>],
) {
  require identical(entries, in_order(sortings))
  claim entries.all_distinct(entry => entry.1) == sortings.all_distinct(sorting => sorting.sorter)
  claim every entry in entries {
    any sorting in sortings { are_alike(entry.0, sorting.piles) }
  }

  claim every sorting in sortings {
    any entry in entries { are_alike(entry.0, sorting.piles) }
  }

  claim every groups: List<List<Item>> {
    entries.sum(entry => disputes(entry.0, groups)) == total_disputes(sortings, groups)
  }

  unordered = sortings.map(sorting => entry_of(sorting))
  prove every s in 0..sortings.size {
    unordered[s].1 == sortings[s].sorter and are_alike(unordered[s].0, sortings[s].piles)
  } by {
    entry_is_alike(sortings[s])
  }

  permutation_distinct(entries, unordered, entry => entry.1)
  permutation_has_same_items(entries, unordered)
  prove every groups: List<List<Item>> {
    entries.sum(entry => disputes(entry.0, groups)) == total_disputes(sortings, groups)
  } by {
    permutation_sum(entries, unordered, entry => disputes(entry.0, groups))
    prove every s in 0..sortings.size {
      disputes(unordered[s].0, groups) == disputes(sortings[s].piles, groups)
    } by {
      same_disputes(unordered[s].0, sortings[s].piles, groups)
    }
  }
}

proof fn entry_is_alike<Item: Owned + Copy + Ordered>(sorting: Sorting<Item>) {
  claim are_alike(entry_of(sorting).0, sorting.piles)

  filled = sorting.piles.filter(pile => not pile.is_empty())
  piles = filled.map(pile => ascending(pile))
  ordered = ascending(piles)
  filter_flat_map(sorting.piles, pile => not pile.is_empty(), pile => pile)
  filter_is(sorting.piles, pile => not pile.is_empty())
  prove are_alike(filled, sorting.piles)
  reordered_items(piles, filled)
  reordered_piles(ordered, piles)
  alike_in_turn(piles, filled, sorting.piles)
  alike_in_turn(ordered, piles, sorting.piles)
}

// Whether two lists of piles only differ in their order, that of their items, and in empty piles.
spec fn are_alike<Item: Owned>(a: [List<Item>], b: [List<Item>]) -> Bool {
  is_permutation(items_in(a), items_in(b)) and every x: Item {
    every y: Item { are_together(a, x, y) == are_together(b, x, y) }
  }
}

proof fn same_disputes<Item: Owned + Ordered>(
  x: [List<Item>],
  y: [List<Item>],
  groups: [List<Item>],
) {
  require are_alike(x, y)
  claim disputes(x, groups) == disputes(y, groups)

  // Each item has the same disputes in both, and the order of a sum doesn't matter.
  prove every a in items_in(x) {
    items_in(x).count(b => b < a and are_together(x, a, b) != are_together(groups, a, b))
      == items_in(y).count(b => b < a and are_together(y, a, b) != are_together(groups, a, b))
  }

  permutation_sum(
    items_in(x),
    items_in(y),
    a => items_in(y).count(b => b < a and are_together(y, a, b) != are_together(groups, a, b)),
  )
}

proof fn reordered_items<Item: Owned>(a: [List<Item>], b: [List<Item>]) {
  require a.size == b.size, every p in 0..a.size { is_permutation(a[p], b[p]) }
  claim are_alike(a, b)

  permutation_flat_map(a, b, pile => pile)
}

proof fn reordered_piles<Item: Owned>(a: [List<Item>], b: [List<Item>]) {
  require is_permutation(a, b)
  claim are_alike(a, b)

  // An item's count is a sum over the piles, whose order doesn't matter.
  prove every x in items_in(a) + items_in(b) {
    items_in(a).count_of(x) == items_in(b).count_of(x)
  } by {
    counted_by_pile(a, x)
    counted_by_pile(b, x)                            // Both counts are sums over the piles.
    permutation_sum(a, b, pile => pile.count_of(x))  // Their order changes no sum.
  }
}

proof fn counted_by_pile<Item: Exact>(piles: [List<Item>], item: Item) {
  claim items_in(piles).count_of(item) == piles.sum(pile => pile.count_of(item))
}

proof fn alike_in_turn<Item: Owned>(a: [List<Item>], b: [List<Item>], c: [List<Item>]) {
  require are_alike(a, b), are_alike(b, c)
  claim are_alike(a, c)
}
