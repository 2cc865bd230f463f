// Laws that compare two calls. This file is only here for its proofs.

import ./consensus {
  Consensus, Demands, NamedSorting, Options, Sorting, combine, combine_with, from_labels,
}
import ./core/demands { checked }
import ./core/grouping { disputed_pairs, is_disputed }
import ./core/labels { is_relabeling }
import ./core/study { ascending, entry_of, in_order }
import ./core/terms { obeys }

// Whether two studies get the very same result or the same refusal, with these demands and without.
spec fn give_the_same<Item: Owned + Copy + Ordered + Key + Shown>(
  a: [Sorting<Item>],
  b: [Sorting<Item>],
  demands: Demands<Item>,
  options: Options,
) -> Bool {
  (if combine(a, options) returns first {
    combine(b, options) returns second and identical(first, second)
  })
    and (if combine(a, options) fails problem { combine(b, options) fails problem })
    and (if combine_with(a, demands, options) returns first {
      combine_with(b, demands, options) returns second and identical(first, second)
    })
    and (if combine_with(a, demands, options) fails problem {
      combine_with(b, demands, options) fails problem
    })
}

// The order of the sortings never affects the result, or the problem that's reported.
pub proof fn order_is_ignored<Item: Owned + Copy + Ordered + Key + Shown>(
  a: [Sorting<Item>],
  b: [Sorting<Item>],
  demands: Demands<Item>,
  options: Options,
) {
  require is_permutation(a, b)
  claim give_the_same(a, b, demands, options)

  same_order(a, b)
}

// Nor does the order of a sorting's piles, which is all that tells them apart.
pub proof fn pile_order_is_ignored<Item: Owned + Copy + Ordered + Key + Shown>(
  a: [Sorting<Item>],
  b: [Sorting<Item>],
  demands: Demands<Item>,
  options: Options,
) {
  require a.size == b.size
  require every s in 0..a.size {
    a[s].sorter == b[s].sorter and is_permutation(a[s].piles, b[s].piles)
  }

  claim give_the_same(a, b, demands, options)

  prove every s in 0..a.size { identical(entry_of(a[s]), entry_of(b[s])) } by {
    same_entry(a[s], b[s])
  }
}

// Nor does the order of the items in a pile.
pub proof fn item_order_is_ignored<Item: Owned + Copy + Ordered + Key + Shown>(
  a: [Sorting<Item>],
  b: [Sorting<Item>],
  demands: Demands<Item>,
  options: Options,
) {
  require a.size == b.size
  require every s in 0..a.size {
    a[s].sorter == b[s].sorter and has_same_piles(a[s].piles, b[s].piles)
  }

  claim give_the_same(a, b, demands, options)

  prove every s in 0..a.size { identical(entry_of(a[s]), entry_of(b[s])) } by {
    same_entry_by_items(a[s], b[s])
  }
}

spec fn has_same_piles<Item: Exact>(a: [List<Item>], b: [List<Item>]) -> Bool {
  a.size == b.size and every p in 0..a.size { is_permutation(a[p], b[p]) }
}

// Demands change neither the usual disagreements nor the camps, and change nothing at all if the
// usual groups obey them.
pub proof fn usual_result_is_kept<Item: Owned + Copy + Ordered + Key + Shown>(
  sortings: [Sorting<Item>],
  demands: Demands<Item>,
  options: Options,
) {
  claim if combine(sortings, options) returns usual
      and combine_with(sortings, demands, options) returns found {
    found.usual_disagreements == usual.disagreements
      and (found.disagreements <= 0 or identical(found.camps, usual.camps))
      and (not obeys(usual.groups, demands) or identical(found, usual))
  }

  if study.of(sortings) returns evidence and checked(demands, evidence) returns rules {
    consensus.same_report(evidence, rules, demands, options)
  }
}

// If the groups for a limit alone obey some more demands, adding those gives groups as good.
pub proof fn idle_demands_cost_nothing<Item: Owned + Copy + Ordered + Key + Shown>(
  sortings: [Sorting<Item>],
  limit: Demands<Item>,
  demands: Demands<Item>,
  options: Options,
) {
  require limit.max_groups == demands.max_groups, limit.ties.is_empty(), limit.apart.is_empty()
  claim if combine_with(sortings, limit, options) returns limited
      and combine_with(sortings, demands, options) returns found
      and obeys(limited.groups, demands) {
    found.disagreements <= limited.disagreements
  }

  if study.of(sortings) returns evidence
      and checked(limit, evidence) returns few
      and checked(demands, evidence) returns more {
    consensus.no_worse_report(evidence, few, more, demands, options)
  }
}

// Renaming the piles, even from Texts to numbers, gives the very same sorting.
pub proof fn labels_are_ignored<Item: Owned + Copy, A: Key + Copy, B: Key + Copy>(
  sorter: Str,
  a: [(Item, A)],
  b: [(Item, B)],
) {
  require is_relabeling(a, b)
  claim identical(from_labels(sorter, a), from_labels(sorter, b))

  labels.same_piles(a, b)
}

// Generic code is only proved for the types that it's used with, so this uses Texts and Ints.
pub fn both_kinds_of_item(
  texts: [Sorting<Text>],
  on_texts: Demands<Text>,
  numbers: [Sorting<Int>],
  on_numbers: Demands<Int>,
  options: Options,
) {
  all_laws(texts, on_texts, options)
  all_laws(numbers, on_numbers, options)
}

pub fn both_kinds_of_named_item(
  of_texts: Consensus<Text>,
  texts: [NamedSorting<Text>],
  of_numbers: Consensus<Int>,
  numbers: [NamedSorting<Int>],
) {
  _ = of_texts.headings(texts)
  _ = of_numbers.headings(numbers)
}

pub fn both_kinds_of_labeled_item(
  a: [(Text, Text)],
  b: [(Text, Int)],
  c: [(Int, Text)],
  d: [(Int, Int)],
) {
  label_law(a, b)
  label_law(c, d)
}

fn label_law<Item: Owned + Copy>(named: [(Item, Text)], numbered: [(Item, Int)]) {
  _ = from_labels("", named)

  // This has the law proved for renaming Texts as Ints, and so from either kind to itself.
  proof if is_relabeling(named, numbered) { labels_are_ignored("", named, numbered) }
}

fn all_laws<Item: Owned + Copy + Ordered + Key + Shown>(
  sortings: [Sorting<Item>],
  demands: Demands<Item>,
  options: Options,
) {
  _ = combine(sortings, options)
  _ = combine_with(sortings, demands, options)

  // These look unneeded, but without them the laws are only proved for Ints.
  proof {
    order_is_ignored(sortings, sortings, demands, options)
    pile_order_is_ignored(sortings, sortings, demands, options)
    item_order_is_ignored(sortings, sortings, demands, options)
    usual_result_is_kept(sortings, demands, options)
    idle_demands_cost_nothing(
      sortings,
      Demands<Item> { max_groups: demands.max_groups },
      demands,
      options,
    )
  }
}

// Wherever a grouping puts the items that a sorting omitted, that sorting is no more or less at
// odds with it. `combine` claims that `disagreements` equals a formula, and would prove that even
// if the formula were wrong. This says that the formula ignores omissions, as the spec asks. It's
// about numbered items, and `Study.scores_as` says that those give the same count as the caller's.
pub proof fn omissions_are_neutral(sorting: [Size?], a: [Size?], b: [Size?]) {
  require a.size == sorting.size, b.size == sorting.size
  require every item, place in sorting { place is none or a[item] == b[item] }
  claim disputed_pairs(sorting, a) == disputed_pairs(sorting, b)

  prove every i in 0..sorting.size {
    range_list(0, i).count(j => is_disputed(sorting, a, i, j))
      == range_list(0, i).count(j => is_disputed(sorting, b, i, j))
  }
}

proof fn same_order<Item: Owned + Copy + Ordered>(a: [Sorting<Item>], b: [Sorting<Item>]) {
  require is_permutation(a, b)
  claim identical(in_order(a), in_order(b))

  sorts_alike(a.map(sorting => entry_of(sorting)), b.map(sorting => entry_of(sorting)))
}

proof fn same_entry<Item: Owned + Copy + Ordered>(a: Sorting<Item>, b: Sorting<Item>) {
  require a.sorter == b.sorter, is_permutation(a.piles, b.piles)
  claim identical(entry_of(a), entry_of(b))

  filled_a = a.piles.filter(pile => not pile.is_empty())
  filled_b = b.piles.filter(pile => not pile.is_empty())
  permutation_filter(a.piles, b.piles, pile => not pile.is_empty())
  permutation_map(filled_a, filled_b, pile => ascending(pile))
  sorts_alike(filled_a.map(pile => ascending(pile)), filled_b.map(pile => ascending(pile)))
}

proof fn same_entry_by_items<Item: Owned + Copy + Ordered>(a: Sorting<Item>, b: Sorting<Item>) {
  require a.sorter == b.sorter, has_same_piles(a.piles, b.piles)
  claim identical(entry_of(a), entry_of(b))

  same_sorted_piles(a.piles, b.piles)
  sorts_alike(
    a.piles.filter(pile => not pile.is_empty()).map(pile => ascending(pile)),
    b.piles.filter(pile => not pile.is_empty()).map(pile => ascending(pile)),
  )
}

proof fn same_sorted_piles<Item: Owned + Copy + Ordered>(a: [List<Item>], b: [List<Item>]) {
  require has_same_piles(a, b)
  decreases a.size
  claim identical(
    a.filter(pile => not pile.is_empty()).map(pile => ascending(pile)),
    b.filter(pile => not pile.is_empty()).map(pile => ascending(pile)),
  )

  if a.size > 0 {
    same_sorted_piles(a[..a.size - 1], b[..b.size - 1])
    sorts_alike(a[a.size - 1], b[b.size - 1])
    permutation_size(a[a.size - 1], b[b.size - 1])
  }
}

proof fn sorts_alike<T: Owned + Copy + Ordered>(a: [T], b: [T]) {
  require is_permutation(a, b)
  claim identical(ascending(a), ascending(b))

  second = ascending(b)
  prove every i in 1..second.size {
    second[i - 1] < second[i] or identical(second[i - 1], second[i])
  } by {
    is_total(second[i - 1], second[i])
  }

  // Different values never tie, so there's only one way to sort them.
  permutation_sorted(ascending(a), second, (x, y) => x < y)
}

proof fn is_total<T: Owned + Copy + Ordered>(a: T, b: T) { claim a < b or b < a or identical(a, b) }
