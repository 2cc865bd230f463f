// The sortings, looked up by item. Work on an item then costs nothing for those that omitted it.

import ./hand { Hand }
import ./tally { Tally }

// Where a sorting put an item. Piles are numbered across all of the sortings. These are a large
// study's bulk, so they're kept narrow.
pub data Vote { sorting: u32, pile: u32 }

pub type Panel {
  pub readonly item_count: Size,
  pub readonly sorting_count: Size,
  pub readonly pile_count: Size,
  pub readonly weights: List<Size>,  // By item, how many of the study's items it stands for.
  votes: List<Vote>,  // By item and then sorting.
  starts: List<Size>,  // Where each item's votes start, and then where the last item's end.
}

pub fn Panel.new(hands: [Hand], item_count: Size) -> Panel {
  var counts = List<Size>.filled(item_count, 0)
  for hand in hands {
    for item in hand.items { counts[item] += 1 }
  }

  var starts: List<Size> = [0]
  for item, count in counts { starts.push(starts[item] + count) }

  var votes = List.filled(starts[item_count], Vote { sorting: 0, pile: 0 })
  var next = copy starts, pile_count = 0
  for s, hand in hands {
    first_pile = pile_count
    for item in hand.items {
      pile = first_pile + (hand.places[item] else panic("a hand lists only what it placed"))
      votes[next[item]] = Vote { sorting: u32(s), pile: u32(pile) }
      next[item] += 1
      pile_count = max(pile_count, pile + 1)
    }
  }

  Panel {
    item_count,
    sorting_count: hands.size,
    pile_count,
    weights: List<Size>.filled(item_count, 1),
    votes,
    starts,
  }
}

// Makes a panel that has one item for each bundle, with the votes of all its members. A search on
// that can only move a bundle as a whole.
pub fn Panel.bundled(self, bundles: [List<Size>]) -> Panel {
  var votes = List<Vote>(), starts: List<Size> = [0]
  for members in bundles {
    for item in members { votes.extend(@votes_on(item)) }
    starts.push(votes.size)
  }

  Panel {
    item_count: bundles.size,
    sorting_count: @sorting_count,
    pile_count: @pile_count,
    weights: bundles.map(members => @weight_of(members)),
    votes,
    starts,
  }
}

pub fn Panel.weight_of(self, items: [Size]) -> Size { items.sum(item => @weights[item]) }

pub fn Panel.votes_on(self, item: Size) -> [Vote] { @votes[@starts[item]..@starts[item + 1]] }

// The tally of every pair that shares one of these piles.
pub fn Panel.inside(self, piles: [List<Size>]) -> Tally {
  var in_pile = List.filled(@pile_count, 0), in_sorting = List.filled(@sorting_count, 0)
  var total = Tally {}
  for members in piles {
    for item in members {
      for vote in @votes_on(item) {
        total.together += in_pile[vote.pile]
        total.compared += in_sorting[vote.sorting]
        in_pile[vote.pile] += 1
        in_sorting[vote.sorting] += 1
      }
    }

    for item in members {
      for vote in @votes_on(item) {
        in_pile[vote.pile] = 0
        in_sorting[vote.sorting] = 0
      }
    }
  }

  total
}
