// SPEC.md's terms, in the caller's own items and piles. Only claims use these, and they call none
// of the package's code but `spaces.trim`. What counts as a space is tested, and not proved.

import unicode
import ./demands { Demands }
import ./headings { Heading, NamedSorting, Pile }
import ./spaces
import ./study { Sorting }

pub spec fn items_in<Item: Exact>(piles: [List<Item>]) -> [Item] { piles.flat_map(pile => pile) }

pub spec fn times_listed<Item: Exact>(piles: [List<Item>], item: Item) -> Int {
  piles.sum(pile => pile.count_of(item))
}

pub spec fn has_repeat<Item: Exact>(piles: [List<Item>]) -> Bool {
  not items_in(piles).all_distinct(item => item)
}

pub spec fn are_together<Item: Exact>(piles: [List<Item>], a: Item, b: Item) -> Bool {
  any pile in piles { pile.has(a) and pile.has(b) }
}

// Of the pairs of items that are in the piles, how many the groups treat differently. An item that
// the piles omit is in no pair.
pub spec fn disputes<Item: Exact + Ordered>(piles: [List<Item>], groups: [List<Item>]) -> Int {
  items = items_in(piles)
  items.sum(
    a => items.count(b => b < a and are_together(piles, a, b) != are_together(groups, a, b))
  )
}

// Whether no sorter has two sortings, and no sorting has an item twice.
pub spec fn are_valid<Item: Owned>(sortings: [Sorting<Item>]) -> Bool {
  sortings.all_distinct(sorting => sorting.sorter)
    and every sorting in sortings { not has_repeat(sorting.piles) }
}

pub spec fn was_sorted<Item: Owned>(sortings: [Sorting<Item>], item: Item) -> Bool {
  any sorting in sortings { items_in(sorting.piles).has(item) }
}

// Whether the sorting has every item that any of them has.
pub spec fn omits_nothing<Item: Owned>(sorting: Sorting<Item>, sortings: [Sorting<Item>]) -> Bool {
  every item: Item {
    if was_sorted(sortings, item) { items_in(sorting.piles).has(item) }
  }
}

pub spec fn total_disputes<Item: Owned + Ordered>(
  sortings: [Sorting<Item>],
  groups: [List<Item>],
) -> Int {
  sortings.sum(sorting => disputes(sorting.piles, groups))
}

// Whether some groups are within the limit, keep each tie together and keep the other items apart.
pub spec fn obeys<Item: Owned>(groups: [List<Item>], demands: Demands<Item>) -> Bool {
  (if demands.max_groups is some(limit) {
    groups.count(group => group.size > 0) <= limit
  } else {
    true
  })
    and every tie in demands.ties {
      every a in tie {
        every b in tie { are_together(groups, a, b) }
      }
    }
    and every a in demands.apart {
      every b in demands.apart { a == b or not are_together(groups, a, b) }
    }
}

// Whether each item that anyone sorted is in exactly one of the groups, which have nothing else.
pub spec fn is_grouping<Item: Owned>(groups: [List<Item>], sortings: [Sorting<Item>]) -> Bool {
  every item: Item {
    times_listed(groups, item) == Int(was_sorted(sortings, item))
  }
}

pub spec fn is_named<Item: Owned>(demands: Demands<Item>, item: Item) -> Bool {
  demands.apart.has(item) or any tie in demands.ties { tie.has(item) }
}

pub spec fn shared_items<Item: Owned>(pile: Pile<Item>, group: [Item]) -> Int {
  pile.items.count(item => group.has(item))
}

// Whether one of a sorter's piles has a name, and matches a group.
pub spec fn suggests<Item: Owned>(pile: Pile<Item>, piles: [Pile<Item>], group: [Item]) -> Bool {
  not spaces.trim(pile.name).is_empty()
    and pile.items.size > 0
    and 3 * shared_items(pile, group) >= 2 * pile.items.size
    and 3 * shared_items(pile, group) >= 2 * piles.sum(each => shared_items(each, group))
}

// Names with the same key count as one.
pub spec fn has_key(name: Str, key: Text) -> Bool {
  unicode.name_key(name) returns _ and unicode.name_key(name) == key
}

// Whether a sorter gave a name with this key to a pile that matches the group.
pub spec fn gave<Item: Owned>(sorting: NamedSorting<Item>, key: Text, group: [Item]) -> Bool {
  any pile in sorting.piles {
    suggests(pile, sorting.piles, group) and has_key(spaces.trim(pile.name), key)
  }
}

pub spec fn sorters_giving<Item: Owned>(
  sortings: [NamedSorting<Item>],
  key: Text,
  group: [Item],
) -> Int {
  sortings.count(sorting => gave(sorting, key, group))
}

// Whether each name that was given for the group is listed once, with its number, and no other is.
pub spec fn are_counted<Item: Owned>(
  headings: [Heading],
  sortings: [NamedSorting<Item>],
  group: [Item],
) -> Bool {
  (every heading in headings {
    unicode.name_key(heading.name) returns _
      and heading.sorters == sorters_giving(sortings, unicode.name_key(heading.name), group)
  })
    and every key: Text {
      headings.count(heading => has_key(heading.name, key))
        == Int(sorters_giving(sortings, key, group) > 0)
    }
}

pub spec fn are_ranked(headings: [Heading]) -> Bool {
  every at in 1..headings.size { headings[at - 1].sorters >= headings[at].sorters }
}

pub spec fn are_disjoint<Item: Owned>(groups: [List<Item>]) -> Bool {
  every item: Item { times_listed(groups, item) <= 1 }
}
