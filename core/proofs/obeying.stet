// Proves that the numbered rules ask the same as the caller's demands.

part of demands

// Whether these are the positions in `items` of just the named ones, each of them once.
spec fn are_numbers<Item: Exact>(numbers: [Size], named: [Item], items: [Item]) -> Bool {
  numbers.all_distinct(number => number)
    and every number in numbers { 0 <= number < items.size and named.has(items[number]) }
    and every item in named {
      any number in numbers { items[number] == item }
    }
}

spec fn is_numbering<Item: Owned>(rules: Rules, demands: Demands<Item>, items: [Item]) -> Bool {
  rules.max_groups == demands.max_groups
    and rules.ties.size == demands.ties.size
    and every t in 0..rules.ties.size { are_numbers(rules.ties[t], demands.ties[t], items) }
    and are_numbers(rules.apart, demands.apart, items)
}

proof fn same_rules<Item: Owned>(rules: Rules, demands: Demands<Item>, items: [Item]) {
  require items.all_distinct(item => item), is_numbering(rules, demands, items)
  claim means_the_same(rules, demands, items)

  prove every places: Grouping {
    every groups: List<List<Item>> {
      if is_complete(places) and stands_for(places, groups, items) {
        (if obeys(groups, demands) { rules.are_obeyed(places) })
          and (if rules.are_obeyed(places) and groups.size == first_items(places).size {
            obeys(groups, demands)
          })
      }
    }
  } by {
    same_verdict(rules, demands, places, groups, items)
  }
}

proof fn same_verdict<Item: Owned>(
  rules: Rules,
  demands: Demands<Item>,
  places: [Size?],
  groups: [List<Item>],
  items: [Item],
) {
  require items.all_distinct(item => item), is_numbering(rules, demands, items)
  require stands_for(places, groups, items)
  claim if obeys(groups, demands) { rules.are_obeyed(places) }
  claim if rules.are_obeyed(places) and groups.size == first_items(places).size {
    obeys(groups, demands)
  }

  no_more_piles(places, groups, items)
  same_apart(rules.apart, demands.apart, places, groups, items)
  prove every t in 0..rules.ties.size {
    (every a in rules.ties[t] {
      every b in rules.ties[t] { share_a_pile(places, a, b) }
    })
      == every a in demands.ties[t] {
        every b in demands.ties[t] { are_together(groups, a, b) }
      }
  }
}

proof fn same_apart<Item: Exact>(
  numbers: [Size],
  named: [Item],
  places: [Size?],
  groups: [List<Item>],
  items: [Item],
) {
  require items.all_distinct(item => item)
  require are_numbers(numbers, named, items), stands_for(places, groups, items)
  claim (every i in 0..numbers.size {
    every j in 0..i { not share_a_pile(places, numbers[i], numbers[j]) }
  })
    == every a in named {
      every b in named { a == b or not are_together(groups, a, b) }
    }
}

// The piles' first items are all in different groups.
proof fn no_more_piles<Item: Exact>(places: [Size?], groups: [List<Item>], items: [Item]) {
  require stands_for(places, groups, items)
  claim first_items(places).size <= groups.count(group => group.size > 0)

  a_group_each(first_items(places).map(first => items[first]), groups)
}

// Items that are all in different groups are no more than the groups.
proof fn a_group_each<Item: Exact>(items: [Item], groups: [List<Item>]) {
  require every item in items { are_together(groups, item, item) }
  require every i in 0..items.size {
    every j in 0..i { not are_together(groups, items[i], items[j]) }
  }

  claim items.size <= groups.count(group => group.size > 0)

  filled = groups.filter(group => group.size > 0)
  pigeonhole_in_range(
    items,
    item => filled.find_where(group => group.has(item)) else 0,
    0,
    filled.size,
  )
}

// Each item that's kept apart needs a group of its own.
proof fn limit_forbids<Item: Owned>(rules: Rules, demands: Demands<Item>, items: [Item]) {
  require items.all_distinct(item => item), is_numbering(rules, demands, items)
  require rules.max_groups is some(limit) and rules.apart.size > limit
  claim are_impossible(demands, items)

  prove every groups: List<List<Item>> {
    if (every item: Item { times_listed(groups, item) == Int(items.has(item)) })
        and obeys(groups, demands) {
      false
    }
  } by {
    a_group_each(rules.apart.map(number => items[number]), groups)
  }
}

// Groups that obeyed would have a numbering that keeps the ties, and so joins two that are kept
// apart.
proof fn tie_forbids<Item: Owned>(
  rules: Rules,
  demands: Demands<Item>,
  items: [Item],
  tied: [Size?],
) {
  require items.all_distinct(item => item), is_numbering(rules, demands, items)
  require tied.size == items.size, items.size <= 1 << 48, rules.force(tied)
  require any i in 0..rules.apart.size {
    any j in 0..i { share_a_pile(tied, rules.apart[i], rules.apart[j]) }
  }

  claim are_impossible(demands, items)

  prove every groups: List<List<Item>> {
    if (every item: Item { times_listed(groups, item) == Int(items.has(item)) })
        and obeys(groups, demands) {
      false
    }
  } by {
    can_be_numbered(groups, items)
  }
}

proof fn can_be_numbered<Item: Owned>(groups: List<List<Item>>, items: [Item]) {
  require items.size <= 1 << 48, groups.size <= 1 << 48
  require every item: Item { times_listed(groups, item) == Int(items.has(item)) }
  claim any places: Grouping { is_complete(places) and stands_for(places, groups, items) }

  places = items.map(item => Size.of(groups.find_where(group => group.has(item)) else -1))
  prove every at, item in items {
    every g in 0..groups.size { groups[g].has(item) == (places[at] == g) }
  } by {
    listed_is_held(groups, item)
  }
}

// An item that's listed once is in just one group.
proof fn listed_is_held<Item: Exact>(groups: [List<Item>], item: Item) {
  decreases groups.size
  claim times_listed(groups, item) >= 0
  claim (times_listed(groups, item) > 0) == any group in groups { group.has(item) }
  claim if times_listed(groups, item) <= 1 {
    every g in 0..groups.size {
      every h in 0..g { not (groups[g].has(item) and groups[h].has(item)) }
    }
  }

  if groups.size > 0 { listed_is_held(groups[..groups.size - 1], item) }
}
