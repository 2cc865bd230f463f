// Proves that counting by groups' numbers finds just the piles that match, and one for each sorter.

part of headings

spec fn times_given(names: [Text], key: Text) -> Int { names.count(name => has_key(name, key)) }

// Whether each key of the names has one entry, with all of its spellings.
spec fn are_sorted_out(alike: [MapEntry<Text, List<Text>>], names: [Text]) -> Bool {
  (every entry in alike {
    entry.value.size == times_given(names, entry.key)
      and every name in entry.value { has_key(name, entry.key) }
  })
    and every key: Text {
      alike.count(entry => entry.key == key) == Int(times_given(names, key) > 0)
    }
}

spec fn is_index<Item: Owned + Key>(group_of: Map<Item, Size>, groups: [List<Item>]) -> Bool {
  every item: Item {
    every number: Size {
      (group_of.get(item) == number) == (number < groups.size and groups[number].has(item))
    }
  }
}

spec fn overlap<Item: Owned + Key>(
  pile: Pile<Item>,
  group: Size,
  group_of: Map<Item, Size>,
) -> Int {
  pile.items.count(item => group_of.get(item) == group)
}

// The same as `suggests`, for a pile and a group that are given by their numbers.
spec fn is_match<Item: Owned + Key>(
  piles: [Pile<Item>],
  at: Int,
  group: Size,
  group_of: Map<Item, Size>,
) -> Bool {
  0 <= at < piles.size
    and not spaces.trim(piles[at].name).is_empty()
    and piles[at].items.size > 0
    and 3 * overlap(piles[at], group, group_of) >= 2 * piles[at].items.size
    and 3 * overlap(piles[at], group, group_of)
      >= 2 * piles.sum(pile => overlap(pile, group, group_of))
}

// Whether just the groups that the piles before `end` match have names, each from such a pile.
spec fn are_given<Item: Owned + Key>(
  names: Map<Size, Text>,
  piles: [Pile<Item>],
  end: Int,
  group_of: Map<Item, Size>,
) -> Bool {
  (every group, name in names {
    any at in 0..end {
      is_match(piles, at, group, group_of) and spaces.trim(piles[at].name) == name
    }
  })
    and every group: Size {
      every at in 0..end {
        if is_match(piles, at, group, group_of) { names.has(group) }
      }
    }
}

proof fn one_home_each<Item: Owned>(groups: [List<Item>]) {
  require are_disjoint(groups)
  claim every a in 0..groups.size {
    every b in 0..a {
      every item in groups[a] { not groups[b].has(item) }
    }
  }

  prove every a in 0..groups.size {
    every b in 0..a {
      every item in groups[a] { not groups[b].has(item) }
    }
  } by {
    two_terms(groups, a, b, group => group.count_of(item))
  }
}

proof fn two_terms<T: Exact>(values: [T], a: Int, b: Int, term: fn(T) -> Int) {
  require 0 <= b < a < values.size, every value in values { term(value) >= 0 }
  claim values.sum(term) >= term(values[a]) + term(values[b])
}

proof fn same_homes<Item: Owned + Key>(
  piles: [Pile<Item>],
  homes: [List<Size>],
  group_of: Map<Item, Size>,
) {
  require homes.size == piles.size
  require every at, pile in piles {
    homes[at] == pile.items.filter_map(item => group_of.get(item))
  }

  decreases piles.size
  claim every at, pile in piles {
    every group: Size { homes[at].count_of(group) == overlap(pile, group, group_of) }
  }

  claim every group: Size {
    homes.flat_map(each => each).count_of(group)
      == piles.sum(pile => overlap(pile, group, group_of))
  }

  if piles.size > 0 {
    last = piles.size - 1
    same_homes(piles[..last], homes[..last], group_of)
    same_overlap(piles[last].items, group_of)
  }
}

proof fn same_overlap<Item: Owned + Key>(items: [Item], group_of: Map<Item, Size>) {
  decreases items.size
  claim every group: Size {
    items.filter_map(item => group_of.get(item)).count_of(group)
      == items.count(item => group_of.get(item) == group)
  }

  if items.size > 0 { same_overlap(items[..items.size - 1], group_of) }
}

proof fn same_names<Item: Owned + Key>(
  sorting: NamedSorting<Item>,
  given: Map<Size, Text>,
  number: Size,
  groups: [List<Item>],
  group_of: Map<Item, Size>,
) {
  require is_index(group_of, groups), number < groups.size
  require are_given(given, sorting.piles, sorting.piles.size, group_of)
  claim every key: Text {
    (given.get(number) is some(name) and has_key(name, key)) == gave(sorting, key, groups[number])
  }

  piles = sorting.piles
  prove every pile in piles {
    overlap(pile, number, group_of) == shared_items(pile, groups[number])
  }

  prove piles.sum(pile => overlap(pile, number, group_of))
    == piles.sum(pile => shared_items(pile, groups[number]))

  // Two piles can't both have two thirds of the group, so no name for it was overwritten.
  prove every a in 0..piles.size {
    every b in 0..a {
      not (is_match(piles, a, number, group_of) and is_match(piles, b, number, group_of))
    }
  } by {
    two_terms(piles, a, b, pile => overlap(pile, number, group_of))
  }
}

proof fn same_keys(headings: [Heading], alike: [MapEntry<Text, List<Text>>]) {
  require headings.size == alike.size
  require every at, heading in headings { has_key(heading.name, alike[at].key) }
  decreases headings.size
  claim every key: Text {
    headings.count(heading => has_key(heading.name, key)) == alike.count(entry => entry.key == key)
  }

  if headings.size > 0 {
    same_keys(headings[..headings.size - 1], alike[..alike.size - 1])
  }
}
