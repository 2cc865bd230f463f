// Searches under all of the rules at once, in rounds that move items and then larger parts.
//
// Moving single items can break a usual group up, but can't easily carry one to another group,
// since its items hold each other in place. So each round also moves what's left of each one as a
// whole.

import ./board { Board }
import ./bundles { Bundles }
import ./descent
import ./grouping { Grouping }
import ./panel { Panel }
import ./rules { Rules, first_of_each_pile }
import ./search { half }

// How many times the search goes from single items to larger parts and back.
const round_count = 2

// The starts needn't obey the rules.
pub fn run(panel: Panel, rules: Rules, usual: [Size?], starts: [[Size?]]) -> Grouping {
  claim result.size == panel.item_count

  tied = rules.tied(panel.item_count)
  var fitted = move_bundles(panel, rules, tied, starts, 0)
  for round in 1..=round_count {
    coarse = move_bundles(panel, rules, common_parts(fitted, usual, tied), [fitted], round)
    fitted = move_bundles(panel, rules, tied, [coarse], round)
  }

  fitted
}

// Puts items together if both groupings do. Tied items go by the first of them, so that they stay
// together.
fn common_parts(fitted: [Size?], usual: [Size?], tied: [Size?]) -> Grouping {
  var parts = Map<(Size?, Size?), Size>()
  tied.map(root => root.map(item => parts.get_or_insert((fitted[item], usual[item]), parts.size)))
}

// Explores from the starts, moving each pile of `bundling` as one.
fn move_bundles(
  panel: Panel,
  rules: Rules,
  bundling: [Size?],
  starts: [[Size?]],
  seed: Int,
) -> Grouping {
  claim result.size == bundling.size

  bundles = Bundles(panel, rules, bundling)
  bundles.unbundled(search.explore(starts, seed, start => pack(bundles, start)))
}

// Puts each pile of a start where it fits best, and a bundle goes by its first item. The largest
// piles go first, since they cost most to join. Of a pile's items that are kept apart, only the
// first goes.
fn pack(bundles: Bundles, start: [Size?]) -> Board {
  places = bundles.members.map(members => start[members[0]])
  piles = grouping.piles(first_of_each_pile(places, bundles.rules.apart))
  var board = Board(bundles.panel, bundles.rules)
  for pile in piles.sorted_by(pile => -bundles.panel.weight_of(pile)) {
    _ = descent.rehome(edit board, pile, half)
  }

  board
}
