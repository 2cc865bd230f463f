// Separates the firm cores of a consensus from the items that drift between its groups.

import ./board { Board, Link }
import ./descent
import ./grouping { Grouping }
import ./tally { Tally }

// Items that the sorters kept together. `group` is a position in the consensus's groups.
pub data Core<Item: Owned> { group: Size, items: List<Item> }

// An item that's in no core. Its second home is the other group that it was with for the highest
// share of the time, or none if nobody put it with any item outside its own group.
pub data Wavering<Item: Owned> { item: Item, home: Link, second_home: Link? }

// Returns the cores in the order of their groups, and then of their first items.
pub fn cores(sortings: [Grouping], consensus: [Size?], percent: Int) -> List<Core<Size>> {
  groups = grouping.piles(consensus)
  solitude = times_alone(sortings, consensus.size)
  var board = Board.arranged(sortings, consensus), found = List<Core<Size>>()
  for group, members in groups {
    // An item may be alone because sorters set it apart, or because each put it somewhere else.
    if members is [item] {
      if solitude[item].reaches(percent) { found.push(Core { group, items: members }) }
      continue
    }

    // Items can keep together and still drift as one, so a lesser set also has to stay at home.
    sets = firm_sets(sortings, members, percent)
    for items in sets {
      is_largest = sets.count(other => other.size >= items.size) == 1
      if is_largest or not drifts(edit board, items, percent) { found.push(Core { group, items }) }
    }
  }

  found
}

// Returns the items that are in none of the cores, in order.
pub fn wavering(
  sortings: [Grouping],
  consensus: [Size?],
  firm: [Core<Size>],
) -> List<Wavering<Size>> {
  in_cores = Set.of(firm.flat_map(core => core.items))
  var board = Board.arranged(sortings, consensus), found = List<Wavering<Size>>()
  for item in 0..consensus.size {
    if in_cores.has(item) { continue }
    group = board.group_of[item] else panic("a consensus places every item")
    board.lift(item)
    links = board.links([item])
    board.place(item, group)

    // Only an item that's alone has no link to its own group.
    home = links.first_where(link => link.group == group) else Link { group, tally: Tally {} }
    var others = links.filter(link => link.group != group)
    others.sort_with(is_stronger)
    found.push(Wavering { item, home, second_home: others.first() })
  }

  found
}

// Finds sets of two or more members, in which each one's tally with the rest reaches `percent`.
fn firm_sets(sortings: [Grouping], members: [Size], percent: Int) -> List<List<Size>> {
  within = sortings.map(sorting => grouping.renumbered(members.map(item => sorting[item])))

  // Wearing the whole group down can't split it in the middle, and building it up from nothing can
  // miss a large set whose pairs are only just firm. So both are tried.
  var worn = Board.arranged(within, Grouping.filled(members.size, 0))
  var built = Board(within, members.size)
  descent.settle(edit worn, percent)
  descent.settle(edit built, percent)
  best = if built.inside.merit(percent) > worn.inside.merit(percent) { built } else { worn }

  grouping.piles(best.group_of).filter(set => set.size >= 2).map(set => set.map(at => members[at]))
}

// Whether a set was with another group too often to be firmly apart from it. A smaller group
// doesn't count, since it's that one that comes and goes.
fn drifts(edit board: Board, items: [Size], percent: Int) -> Bool {
  links = board.links(items)
  links.any(link => {
    link.group != board.group_of[items[0]]
      and board.sizes[link.group] >= items.size
      and link.tally.margin(100 - percent) > 0
  })
}

// For each item, how many of the sortings that included it gave it a pile of its own.
fn times_alone(sortings: [Grouping], item_count: Size) -> List<Tally> {
  var tallies = List.filled(item_count, Tally {})
  for sorting in sortings {
    for pile in grouping.piles(sorting) {
      for item in pile { tallies[item].compared += 1 }
      if pile is [item] { tallies[item].together += 1 }
    }
  }

  tallies
}

// Of equal shares, the one with more evidence is stronger, and then the earlier group's.
fn is_stronger(a: Link, b: Link) -> Bool {
  (i128(a.tally.together) * b.tally.compared, a.tally.compared, b.group)
    > (i128(b.tally.together) * a.tally.compared, b.tally.compared, a.group)
}
