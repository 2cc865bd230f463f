// Makes groups that are within the limit obey the other rules too, with few changes.

import ./board { Board }
import ./bundles { Bundles }
import ./descent
import ./grouping { Grouping }
import ./panel { Panel }
import ./rules { Rules, first_of_each_pile }
import ./search { half }

// Takes out the items that break a rule, and puts them back where they fit best. If moving one item
// would do, the result is at least as good as the best such move.
pub fn mend(panel: Panel, rules: Rules, limited: [Size?]) -> Grouping {
  claim result.size == panel.item_count

  bundles = Bundles(panel, rules, rules.tied(panel.item_count))
  unbroken = bundles.members.map(members => {
    home = limited[members[0]]
    if members.all(item => limited[item] == home) { home } else { none }
  })

  // Of two items that have to part, either may be the one to leave.
  first_stays = first_of_each_pile(unbroken, bundles.rules.apart)
  last_stays = first_of_each_pile(unbroken, bundles.rules.apart.reversed())
  board = search.best_settled([first_stays, last_stays], start => put_back_omitted(bundles, start))
  bundles.unbundled(board)
}

// Lays out a start that obeys the rules, and places what it omits before anything else can move.
fn put_back_omitted(bundles: Bundles, start: [Size?]) -> Board {
  var board = Board.arranged(bundles.panel, start, bundles.rules)
  for bundle, place in start {
    if place is none { _ = descent.rehome(edit board, [bundle], half) }
  }

  board
}
