// Searches for the grouping that disagrees least with the sortings.
//
// Joining a pair saves a disagreement for each sorting that put it together, and costs one for each
// that kept it apart. So the grouping with the fewest disagreements is the one whose inside tally
// is furthest above a half.

import ./board { Board }
import ./candidate { Candidate, best_sorting, scored }
import ./descent
import ./grouping { Grouping, is_complete, total_disputed }
import ./hand { Hand, sortings_of }
import ./panel { Panel }
import ./shaking

pub const half = 50

// How many of the best sortings are used as starting points.
pub const start_count = 4

pub fn best_grouping(hands: [Hand], item_count: Size) -> Candidate {
  spec sortings = sortings_of(hands)

  claim result.is_scored(sortings)
  claim if every sorting in sortings { sorting.size == item_count } {
    result.grouping.size == item_count
  }

  claim every sorting in sortings {
    if is_complete(sorting) { result.disagreements <= total_disputed(sortings, sorting) }
  }

  panel = Panel(hands, item_count)
  var ranking = ranked(panel, hands).map(s => hands[s].places[..])
  ranking.dedup()

  // Omitted items start off the board, since a group for each would slow down every move.
  blank = Grouping.filled(item_count, none)
  starts = [blank[..]] + ranking.first_items(start_count)
  board = explore(starts, seed: 1, board_for: start => Board.arranged(panel, start))
  found = scored(hands, board.group_of)

  // The best sorting competes as it stands. So does each complete one, so that the claims don't
  // depend on the ranking or the search. The search wins a tie, since only its answer is sure to be
  // settled.
  leader = ranking.first().map(places => scored(hands, places))
  found.or_better(leader).or_better(best_sorting(hands))
}

// Settles a board for each start, and then shakes the best outcome.
pub fn explore(starts: [[Size?]], seed: Int, board_for: fn([Size?]) -> Board) -> Board {
  var board = best_settled(starts, board_for)
  shaking.shake(edit board, half, seed)
  descent.settle(edit board, half)
  board
}

// Settles a board for each start, one at a time to save memory. The earliest wins a tie.
pub fn best_settled(starts: [[Size?]], board_for: fn([Size?]) -> Board) -> Board {
  var best: Board? = none
  for start in starts {
    var board = board_for(start)
    descent.settle(edit board, half)
    if best is some(leader) and leader.inside.merit(half) >= board.inside.merit(half) { continue }
    best = board
  }

  best else panic("there's a start")
}

// Orders the sortings by their disagreements with them all, if each item that they omitted is left
// alone. Scoring each one would visit every other, however little the two share.
pub fn ranked(panel: Panel, hands: [Hand]) -> List<Size> {
  margins = hands.map(hand => panel.inside(grouping.piles(hand.places)).margin(half))
  List<Size>.filled_by(hands.size, s => s).sorted_by(s => -margins[s])
}

// A quick guess at the best grouping, which promises nothing.
pub fn rough_grouping(hands: [Hand], item_count: Size) -> Grouping {
  panel = Panel(hands, item_count)
  var board = Board(panel)
  descent.settle(edit board, half)
  board.group_of
}

// Adds the items that a view omits, each where all of the sortings say that it fits best.
pub fn filled_in(hands: [Hand], view: [Size?]) -> Grouping {
  panel = Panel(hands, view.size)
  var board = Board.arranged(panel, view)
  omitted = List<Size>.filled_by(view.size, item => item).filter(item => view[item] is none)
  descent.settle_items(edit board, omitted, half)
  board.group_of
}
