// Laws that compare two calls. This file is only here for its proofs.

import ./consensus { Options, Sorting, combine }
import ./core/grouping { disputed_pairs, is_disputed }
import ./core/study { ascending, entry_of, in_order }

// The order of the sortings never affects the result.
pub proof fn order_is_ignored(a: [Sorting<Text>], b: [Sorting<Text>], options: Options) {
  require is_permutation(a, b)
  claim if combine(a, options) returns first {
    if combine(b, options) returns second { identical(first, second) }
  }

  same_order(a, b)
}

// A pile is only known by its position, and that never affects the result.
pub proof fn pile_order_is_ignored(a: [Sorting<Text>], b: [Sorting<Text>], options: Options) {
  require a.size == b.size
  require every s in 0..a.size {
    a[s].sorter == b[s].sorter and is_permutation(a[s].piles, b[s].piles)
  }

  claim if combine(a, options) returns first {
    if combine(b, options) returns second { identical(first, second) }
  }

  prove every s in 0..a.size { identical(entry_of(a[s]), entry_of(b[s])) } by {
    same_entry(a[s], b[s])
  }

  prove identical(in_order(a), in_order(b))
}

// Wherever a grouping puts the items that a sorting omitted, that sorting is no more or less at
// odds with it.
pub proof fn omissions_are_neutral(sorting: [Size?], a: [Size?], b: [Size?]) {
  require a.size == sorting.size, b.size == sorting.size
  require every item, place in sorting { place is none or a[item] == b[item] }
  claim disputed_pairs(sorting, a) == disputed_pairs(sorting, b)

  prove every i in 0..sorting.size {
    range_list(0, i).count(j => is_disputed(sorting, a, i, j))
      == range_list(0, i).count(j => is_disputed(sorting, b, i, j))
  }
}

proof fn same_order(a: [Sorting<Text>], b: [Sorting<Text>]) {
  require is_permutation(a, b)
  claim identical(in_order(a), in_order(b))

  sorts_alike(a.map(sorting => entry_of(sorting)), b.map(sorting => entry_of(sorting)))
}

proof fn same_entry(a: Sorting<Text>, b: Sorting<Text>) {
  require a.sorter == b.sorter, is_permutation(a.piles, b.piles)
  claim identical(entry_of(a), entry_of(b))

  filled_a = a.piles.filter(pile => not pile.is_empty())
  filled_b = b.piles.filter(pile => not pile.is_empty())
  permutation_filter(a.piles, b.piles, pile => not pile.is_empty())
  permutation_map(filled_a, filled_b, pile => ascending(pile))
  sorts_alike(filled_a.map(pile => ascending(pile)), filled_b.map(pile => ascending(pile)))
}

proof fn sorts_alike<T: Owned + Copy + Ordered>(a: [T], b: [T]) {
  require is_permutation(a, b)
  claim identical(ascending(a), ascending(b))

  second = ascending(b)
  prove every i in 1..second.size {
    second[i - 1] < second[i] or identical(second[i - 1], second[i])
  } by {
    is_total(second[i - 1], second[i])
  }

  // Different values never tie, so there's only one way to sort them.
  permutation_sorted(ascending(a), second, (x, y) => x < y)
}

proof fn is_total<T: Owned + Copy + Ordered>(a: T, b: T) { claim a < b or b < a or identical(a, b) }
