// Checks the caller's sortings, and numbers their items and piles for the rest of the package.

import ./grouping { Grouping, disputed_pairs, is_complete, is_disputed, total_disputed }
import ./naming { stands_for }
import ./terms {
  are_together, are_valid, disputes, has_repeat, items_in, omits_nothing, total_disputes,
  was_sorted,
}

part proofs/ordering, proofs/numbering

// One sorter's piles, or one clustering run's clusters. An item that's in no pile was omitted.
pub data Sorting<Item: Owned> { sorter: Text, piles: List<List<Item>> }

// If a sorting lists an item twice, a pair could be both together and apart in it. If a sorter has
// two sortings, a camp couldn't say which of them it holds.
pub type Problem = repeated_item(sorter: Text, item: Text) | repeated_sorter(Text)

Problem is Shown {
  fn text(self) -> Text {
    match self {
      :repeated_item(sorter, item) => "{sorter} sorted {item} more than once"
      :repeated_sorter(sorter) => "{sorter} has more than one sorting"
    }
  }
}

// An item's number is its position in `items`, which is sorted. sorters[s] made sortings[s].
pub type Study<Item: Owned> {
  pub readonly items: List<Item>,
  pub readonly sorters: List<Text>,
  pub readonly sortings: List<Grouping>,
}
  claim @items.all_distinct(item => item)
  claim every sorting in @sortings { sorting.size == @items.size }

pub Study is Equal

pub fn Study.number_of<Item: Owned + Ordered>(self, item: Item) -> Size? {
  claim if result is some(number) { number < @items.size and @items[number] == item }
  claim if @items.strictly_sorted((a, b) => a < b) { (result is none) == not @items.has(item) }

  number = @items.partition_point(other => other < item)
  if number < @items.size and @items[number] == item { number } else { none }
}

// Checks and numbers the sortings.
pub fn of<Item: Owned + Copy + Ordered + Key + Shown>(sortings: [Sorting<Item>]) -> Study<Item> {
  claim succeeds == are_valid(sortings)
  claim if succeeds {
    every item: Item { result.items.has(item) == was_sorted(sortings, item) }
  }

  claim if succeeds { result.items.strictly_sorted((a, b) => a < b) }
  claim if succeeds { result.scores_as(sortings) }
  claim if succeeds {
    every sorting in sortings { result.includes(sorting.piles) }
  }

  entries = in_order(sortings)
  proof nothing_is_lost(sortings, entries)
  study = numbered(entries)
  proof {
    same_totals(sortings, entries, study)
    every_sorting_counts(sortings, entries, study)
  }

  study
}

// Refuses the same sortings as `of`, but is much quicker on those that it accepts.
pub fn check<Item: Owned + Copy + Ordered + Key + Shown>(sortings: [Sorting<Item>]) {
  claim succeeds == are_valid(sortings)

  is_valid = are_distinct(sortings.map(sorting => sorting.sorter))
    and sortings.all(sorting => are_distinct(sorting.piles.flatten()))

  // Of several problems, `of` reports the same one whatever their order.
  if not is_valid { _ = of(sortings) }
}

fn are_distinct<T: Copy + Key>(values: [T]) -> Bool { Set.of(values).size == values.size }

// Whether each complete grouping has as many disputes here as its groups do with the sortings.
pub spec fn Study.scores_as<Item: Owned + Ordered>(self, given: [Sorting<Item>]) -> Bool {
  every places: Grouping {
    every groups: List<List<Item>> {
      if is_complete(places) and stands_for(places, groups, @items) {
        total_disputed(@sortings, places) == total_disputes(given, groups)
      }
    }
  }
}

pub spec fn Study.includes<Item: Owned>(self, piles: [List<Item>]) -> Bool {
  items_in(piles).size < 2 or any places in @sortings { stands_for(places, piles, @items) }
}

// A sorting in a form that can be ordered. The piles come first, so that a sorter's name only
// decides between sortings that are the same.
pub type Entry<Item: Owned> = (List<List<Item>>, Text)

// Puts the sortings, their piles and their items in order. Everything else works from this, so
// nothing else can depend on the order that they came in.
pub fn in_order<Item: Owned + Copy + Ordered>(sortings: [Sorting<Item>]) -> List<Entry<Item>> {
  ascending(sortings.map(sorting => entry_of(sorting)))
}

pub fn entry_of<Item: Owned + Copy + Ordered>(sorting: Sorting<Item>) -> Entry<Item> {
  piles = sorting.piles.filter(pile => not pile.is_empty()).map(pile => ascending(pile))
  (ascending(piles), sorting.sorter)
}

// This is `sorted`, under a name that the proofs about order can refer to.
pub fn ascending<T: Owned + Copy + Ordered>(values: [T]) -> List<T> {
  claim is_permutation(result, values) and result.sorted((a, b) => a < b)

  values.sorted()
}

pub fn numbered<Item: Owned + Copy + Ordered + Key + Shown>(entries: [Entry<Item>]) -> Study<Item> {
  claim succeeds
    == (entries.all_distinct(entry => entry.1)
      and every entry in entries { not has_repeat(entry.0) })
  claim if succeeds {
    every item: Item {
      result.items.has(item) == any entry in entries { items_in(entry.0).has(item) }
    }
  }

  claim if succeeds { result.items.strictly_sorted((a, b) => a < b) }
  claim if succeeds {
    are_numberings(result.sortings, with_pairs(entries), result.items)
  }

  items = all_items(entries)
  var seen = Set<Text>(), sorters = List<Text>(), sortings = List<Grouping>()
  for at, (piles, sorter) in entries {
    invariant every name: Text {
      seen.has(name) == any e in 0..at { entries[e].1 == name }
    }

    invariant entries[..at].all_distinct(entry => entry.1)
    invariant every e in 0..at { not has_repeat(entries[e].0) }
    invariant are_numberings(sortings, with_pairs(entries[..at]), items)

    if not seen.add(sorter) { fail Problem.repeated_sorter(sorter) }
    pile_of = pile_numbers(sorter, piles)

    // With fewer than two items, a sorting says nothing about any pair.
    if pile_of.size < 2 { continue }
    sorters.push(sorter)
    places = items.map(item => pile_of.get(item))
    prove stands_for(places, piles, items)
    sortings.push(places)
  }

  Study { items, sorters, sortings }
}

// The piles of each entry that has a pair of items.
spec fn with_pairs<Item: Exact>(entries: [(List<List<Item>>, Text)]) -> [List<List<Item>>] {
  entries.map(entry => entry.0).filter(piles => items_in(piles).size >= 2)
}

spec fn are_numberings<Item: Exact>(
  sortings: [Grouping],
  given: [List<List<Item>>],
  items: [Item],
) -> Bool {
  sortings.size == given.size
    and every s in 0..given.size { stands_for(sortings[s], given[s], items) }
}

fn all_items<Item: Owned + Copy + Ordered + Key>(entries: [Entry<Item>]) -> List<Item> {
  claim result.all_distinct(item => item) and result.strictly_sorted((a, b) => a < b)
  claim every item: Item {
    result.has(item) == any entry in entries { items_in(entry.0).has(item) }
  }

  var known = Set<Item>()
  for at, (piles, _) in entries {
    invariant every item: Item {
      known.has(item) == any e in 0..at { items_in(entries[e].0).has(item) }
    }

    known.extend(piles.flatten())
  }

  ascending(known.keys())
}

fn pile_numbers<Item: Owned + Copy + Key + Shown>(
  sorter: Str,
  piles: [List<Item>],
) -> Map<Item, Size> {
  claim fails == has_repeat(piles)
  claim if succeeds { result.size == items_in(piles).size }
  claim if succeeds {
    every item: Item {
      every p: Size {
        (result.get(item) == p) == (p < piles.size and piles[p].has(item))
      }
    }
  }

  var pile_of = Map<Item, Size>()
  for number, pile in piles {
    invariant pile_of.entry_list().map(entry => entry.key) == items_in(piles[..number])
    invariant every other: Item {
      every p: Size {
        (pile_of.get(other) == p) == (p < number and piles[p].has(other))
      }
    }

    for at, item in pile {
      invariant every other: Item {
        every p: Size {
          (pile_of.get(other) == p)
            == ((p < number and piles[p].has(other)) or (p == number and pile[..at].has(other)))
        }
      }

      invariant pile_of.entry_list().map(entry => entry.key)
        == items_in(piles[..number]) + pile[..at]

      if pile_of.put(item, number) is not none { fail Problem.repeated_item(sorter, "{item}") }
    }
  }

  pile_of
}
