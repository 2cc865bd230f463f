// Separates the firm cores of a consensus from the items that drift between its groups.

import ./board { Board, Link }
import ./descent
import ./grouping { Grouping, is_placed }
import ./hand { Hand }
import ./naming
import ./panel { Panel }
import ./tally { Tally }
import ./terms { times_listed }

// Items that the sorters kept together. `group` is a position in the consensus's groups.
pub data Core<Item: Owned> { group: Size, items: List<Item> }

// An item that's in no core. Its second home is the other group that it was with for the highest
// share of the time, where a share counts for less if few sorters saw it. It's none if nobody put
// the item with any other outside its own group.
pub data Wavering<Item: Owned> { item: Item, home: Link, second_home: Link? }

pub spec fn times_firm<Item: Owned>(firm: [Core<Item>], item: Item) -> Int {
  times_listed(firm.map(core => core.items), item)
}

pub spec fn times_wavering<Item: Owned>(drifters: [Wavering<Item>], item: Item) -> Int {
  drifters.map(each => each.item).count_of(item)
}

// Whether a core has items, and they're all in its own group.
pub spec fn is_at_home<Item: Owned>(core: Core<Item>, groups: [List<Item>]) -> Bool {
  core.group < groups.size
    and core.items.size > 0
    and every item in core.items { groups[core.group].has(item) }
}

// Returns the cores and the wavering items, by name.
pub fn divide<Item: Owned + Copy>(
  hands: [Hand],
  consensus: [Size?],
  names: [Item],
  percent: Int,
) -> (List<Core<Item>>, List<Wavering<Item>>) {
  spec fits = consensus.size == names.size and names.all_distinct(name => name)

  claim if fits {
    every item: Item {
      times_firm(result.0, item) + times_wavering(result.1, item) == Int(names.has(item))
    }
  }

  claim if naming.piles(consensus, names) returns groups {
    every core in result.0 { is_at_home(core, groups) }
  }

  firm = cores(hands, consensus, percent)
  drifters = wavering(hands, consensus, firm)
  named_firm = firm.map(core => Core { group: core.group, items: naming.named(core.items, names) })
  named_drifters = drifters.map(each => {
    Wavering { item: names[each.item], home: each.home, second_home: each.second_home }
  })

  proof if fits {
    naming.same_times_listed(
      named_firm.map(core => core.items),
      firm.map(core => core.items),
      names,
    )
    naming.same_counts(
      named_drifters.map(each => each.item),
      drifters.map(each => each.item),
      names,
    )
  }

  (named_firm, named_drifters)
}

// Returns the cores in the order of their groups, and then of their first items.
fn cores(hands: [Hand], consensus: [Size?], percent: Int) -> List<Core<Size>> {
  claim every item: Size { times_firm(result, item) <= Int(is_placed(consensus, item)) }
  claim every core in result { is_at_home(core, grouping.piles(consensus)) }

  groups = grouping.piles(consensus)
  solitude = times_alone(hands, consensus.size)
  panel = Panel(hands, consensus.size)
  var board = Board.arranged(panel, consensus), found = List<Core<Size>>()
  for group, members in groups {
    invariant every item: Size {
      times_firm(found, item) <= times_listed(groups[..group], item)
    }

    invariant every core in found { is_at_home(core, groups) }

    // An item may be alone because sorters set it apart, or because each put it somewhere else.
    // Those who omitted the items that it drifts to had to leave it alone, so that's checked too.
    if members is [item] {
      if solitude[item].reaches(percent) and not drifts(edit board, members, percent) {
        found.push(Core { group, items: members })
      }

      continue
    }

    // Items can keep together and still drift as one, so a lesser set also has to stay at home.
    sets = firm_sets(hands, members, percent)
    for at, items in sets {
      invariant every item: Size {
        times_firm(found, item)
          <= times_listed(groups[..group], item) + times_listed(sets[..at], item)
      }

      is_largest = sets.count(other => other.size >= items.size) == 1
      if is_largest or not drifts(edit board, items, percent) { found.push(Core { group, items }) }
    }
  }

  found
}

// Returns the items that are in none of the cores, in order.
fn wavering(hands: [Hand], consensus: [Size?], firm: [Core<Size>]) -> List<Wavering<Size>> {
  claim every item: Size {
    times_wavering(result, item) == Int(item < consensus.size and times_firm(firm, item) == 0)
  }

  in_cores = Set.of(firm.flat_map(core => core.items))
  panel = Panel(hands, consensus.size)
  var board = Board.arranged(panel, consensus), found = List<Wavering<Size>>()
  for item in 0..consensus.size {
    invariant every other: Size {
      times_wavering(found, other) == Int(other < item and not in_cores.has(other))
    }

    if in_cores.has(item) { continue }
    group = board.group_of[item] else panic("a consensus places every item")
    board.lift(item)
    links = board.links([item])
    home = links.first_where(link => link.group == group) else board.stranger_link([item], group)
    board.place(item, group)

    others = links.filter(link => link.group != group)
    found.push(Wavering { item, home, second_home: heaviest(board, item, others) })
  }

  found
}

// Finds sets of two or more members, in which each one's tally with the rest reaches `percent`.
fn firm_sets(hands: [Hand], members: [Size], percent: Int) -> List<List<Size>> {
  proved require members.all_distinct(item => item)
  claim every item: Size { times_listed(result, item) <= members.count_of(item) }
  claim every set in result {
    set.size >= 2 and every item in set { members.has(item) }
  }

  within = hands.map(hand => grouping.renumbered(members.map(item => hand.places[item])))
  panel = Panel(within.map(places => Hand(places)), members.size)

  // Wearing the whole group down can't split it in the middle, and building it up from nothing can
  // miss a large set whose pairs are only just firm. So both are tried.
  var worn = Board.arranged(panel, Grouping.filled(members.size, 0))
  var built = Board(panel)
  descent.settle(edit worn, percent)
  descent.settle(edit built, percent)
  best = if built.inside.merit(percent) > worn.inside.merit(percent) { built } else { worn }

  sets = naming.piles(best.group_of, members)
  prove best.group_of.size == members.size
  prove every item: Size {
    times_listed(sets.filter(set => set.size >= 2), item) <= times_listed(sets, item)
  } by {
    filter_sum(sets, set => set.size >= 2, set => set.count_of(item))
  }

  sets.filter(set => set.size >= 2)
}

// Whether a set was with another group too often to be firmly apart from it. A smaller group
// doesn't count, since it's that one that comes and goes.
fn drifts(edit board: Board, items: [Size], percent: Int) -> Bool {
  links = board.links(items)
  links.any(link => {
    link.group != board.group_of[items[0]]
      and board.sizes[link.group] >= items.size
      and link.tally.margin(100 - percent) > 0
  })
}

// For each item, how many of the sortings that included it gave it a pile of its own.
fn times_alone(hands: [Hand], item_count: Size) -> List<Tally> {
  var tallies = List.filled(item_count, Tally {})
  for hand in hands {
    for pile in grouping.piles(hand.places) {
      for item in pile { tallies[item].compared += 1 }
      if pile is [item] { tallies[item].together += 1 }
    }
  }

  tallies
}

// A share that this many sortings saw counts for half.
const half_weight_witnesses = 5

// A link's weight is the fraction `above / below`.
type Weighed { link: Link, above: i128, below: i128 }

// Of an item's links, the one with the greatest weight. That's its share times n / (n + 5), where n
// sortings included both the item and some of the group.
fn heaviest(board: Board, item: Size, links: [Link]) -> Link? {
  var best: Weighed? = none
  for link in links {
    n = board.witnesses(item, link.group)
    weighed = Weighed {
      link,
      above: i128(link.tally.together) * n,
      below: i128(link.tally.compared) * (n + half_weight_witnesses),
    }

    if best is some(rival) and not weighed.beats(rival) { continue }
    best = weighed
  }

  best?.link
}

// Of equal weights, the one with more comparisons wins, and then the earlier group's.
fn Weighed.beats(self, other: Weighed) -> Bool {
  (@above * other.below, @link.tally.compared, other.link.group)
    > (other.above * @below, other.link.tally.compared, @link.group)
}
