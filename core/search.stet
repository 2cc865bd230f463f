// Searches for the grouping that disagrees least with the sortings.
//
// Joining a pair saves a disagreement for each sorting that put it together, and costs one for each
// that kept it apart. So the grouping with the fewest disagreements is the one whose inside tally
// is furthest above a half.

import ./board { Board }
import ./descent
import ./grouping { Grouping, completed, is_complete, total_disputed }
import ./hand { Hand, sortings_of, total_disagreements }
import ./panel { Panel }
import ./shaking

pub const half = 50

// How many of the best sortings are used as starting points.
pub const start_count = 4

pub data Candidate { grouping: Grouping, disagreements: Int }

pub spec fn Candidate.is_scored(self, sortings: [Grouping]) -> Bool {
  is_complete(@grouping) and @disagreements == total_disputed(sortings, @grouping)
}

pub fn best_grouping(hands: [Hand], item_count: Size) -> Candidate {
  spec sortings = sortings_of(hands)

  claim result.is_scored(sortings)
  claim if every sorting in sortings { sorting.size == item_count } {
    result.grouping.size == item_count
  }

  claim every sorting in sortings {
    if is_complete(sorting) { result.disagreements <= total_disputed(sortings, sorting) }
  }

  panel = Panel(hands, item_count)
  ranking = ranked(panel, hands)
  found = scored(hands, explore(panel, ranking.map(s => hands[s].places[..])))

  // The best sorting competes as it stands. So does each complete one, so that the claims don't
  // depend on the ranking or the search. The search wins a tie, since only its answer is sure to be
  // settled.
  leader = ranking.first() else return found
  var best = scored(hands, hands[leader].places)
  for hand in hands {
    if hand.places.has(none) { continue }
    rival = scored(hands, hand.places)
    if rival.disagreements < best.disagreements { best = rival }
  }

  if best.disagreements < found.disagreements { best } else { found }
}

// Orders the sortings by their disagreements with them all, if each item that they omitted is left
// alone. Scoring each one would visit every other, however little the two share.
pub fn ranked(panel: Panel, hands: [Hand]) -> List<Size> {
  margins = hands.map(hand => panel.inside(grouping.piles(hand.places)).margin(half))
  List<Size>.filled_by(hands.size, s => s).sorted_by(s => -margins[s])
}

// A quick guess at the best grouping, which promises nothing.
pub fn rough_grouping(hands: [Hand], item_count: Size) -> Grouping {
  panel = Panel(hands, item_count)
  var board = Board(panel)
  descent.settle(edit board, half)
  board.group_of
}

// Adds the items that a view omits, each where all of the sortings say that it fits best.
pub fn filled_in(hands: [Hand], view: [Size?]) -> Grouping {
  panel = Panel(hands, view.size)
  var board = Board.arranged(panel, view)
  omitted = List<Size>.filled_by(view.size, item => item).filter(item => view[item] is none)
  descent.settle_items(edit board, omitted, half)
  board.group_of
}

pub fn scored(hands: [Hand], proposal: [Size?]) -> Candidate {
  claim result.is_scored(sortings_of(hands))
  claim result.grouping.size == proposal.size
  claim if is_complete(proposal) { result.grouping == proposal }

  whole = completed(proposal)
  Candidate { disagreements: total_disagreements(hands, whole), grouping: whole }
}

// Settles an empty board and each of the first few starts, and then shakes the best outcome.
fn explore(panel: Panel, take starts: List<[Size?]>) -> Grouping {
  claim result.size == panel.item_count

  var best = Board(panel)
  descent.settle(edit best, half)

  // Omitted items start off the board, since a group for each would slow down every move.
  starts.dedup()
  for start in starts.first_items(start_count) {
    var board = Board.arranged(panel, start)
    descent.settle(edit board, half)
    if board.inside.merit(half) > best.inside.merit(half) { best = board }
  }

  shaking.shake(edit best, half)
  descent.settle(edit best, half)
  best.group_of
}
