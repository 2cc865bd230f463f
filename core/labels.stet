// Turns items that are labeled with the names of their piles into plain piles.

// Each label has one pile, of just the items with that label.
pub fn piles<Item: Owned + Copy, Label: Key + Copy>(labeled: [(Item, Label)]) -> List<List<Item>> {
  claim identical(result, piles_by_label(labeled))

  var members = Map<Label, List<Item>>()
  for at, (item, label) in labeled {
    invariant identical(
      members.entry_list().map(entry => entry.key),
      first_uses(labeled, at).map(i => labeled[i].1),
    )
    invariant every name: Label {
      members.has(name) == any i in 0..at { labeled[i].1 == name }
    }

    invariant every name: Label {
      identical(members.get(name) else [], with_label(labeled[..at], name))
    }

    members.get_or_insert(label, []).push(item)
  }

  members.values()
}

pub spec fn piles_by_label<Item: Exact, Label: Exact>(labeled: [(Item, Label)]) -> [List<Item>] {
  first_uses(labeled, labeled.size).map(i => with_label(labeled, labeled[i].1))
}

// The positions before `end` whose label hasn't been used yet.
spec fn first_uses<Item: Exact, Label: Exact>(labeled: [(Item, Label)], end: Int) -> [Int] {
  require 0 <= end <= labeled.size
  decreases end
  claim every i in result { 0 <= i < end }

  if end == 0 { return [] }
  is_new = every i in 0..end - 1 { labeled[i].1 != labeled[end - 1].1 }
  if is_new { first_uses(labeled, end - 1) + [end - 1] } else { first_uses(labeled, end - 1) }
}

spec fn with_label<Item: Exact, Label: Exact>(labeled: [(Item, Label)], label: Label) -> [Item] {
  labeled.filter(pair => pair.1 == label).map(pair => pair.0)
}

// Whether both list the same items, and the same pairs of those share a label.
pub spec fn is_relabeling<Item: Exact, A: Exact, B: Exact>(a: [(Item, A)], b: [(Item, B)]) -> Bool {
  a.size == b.size and every i in 0..a.size {
    identical(a[i].0, b[i].0) and every j in 0..a.size { (a[i].1 == a[j].1) == (b[i].1 == b[j].1) }
  }
}

pub proof fn same_piles<Item: Exact, A: Exact, B: Exact>(a: [(Item, A)], b: [(Item, B)]) {
  require is_relabeling(a, b)
  claim identical(piles_by_label(a), piles_by_label(b))

  same_firsts(a, b, a.size)
  prove every i in 0..a.size { identical(with_label(a, a[i].1), with_label(b, b[i].1)) } by {
    same_pile(a, b, a[i].1, b[i].1)
  }
}

proof fn same_firsts<Item: Exact, A: Exact, B: Exact>(a: [(Item, A)], b: [(Item, B)], end: Int) {
  require is_relabeling(a, b), 0 <= end <= a.size
  decreases end
  claim first_uses(a, end) == first_uses(b, end)

  if end > 0 { same_firsts(a, b, end - 1) }
}

proof fn same_pile<Item: Exact, A: Exact, B: Exact>(a: [(Item, A)], b: [(Item, B)], x: A, y: B) {
  require a.size == b.size
  require every i in 0..a.size { identical(a[i].0, b[i].0) and (a[i].1 == x) == (b[i].1 == y) }
  decreases a.size
  claim identical(with_label(a, x), with_label(b, y))

  if a.size > 0 { same_pile(a[..a.size - 1], b[..b.size - 1], x, y) }
}
