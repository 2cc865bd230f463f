// Groupings that compete to be the answer, by their exact counts of disagreements.
//
// The searches promise nothing, so the claims about their answers rest on these comparisons.

import ./grouping { Grouping, completed, is_complete, total_disputed }
import ./hand { Hand, sortings_of, total_disagreements }
import ./rules { Rules }

pub data Candidate { grouping: Grouping, disagreements: Int }

pub spec fn Candidate.is_scored(self, sortings: [Grouping]) -> Bool {
  is_complete(@grouping) and @disagreements == total_disputed(sortings, @grouping)
}

// Each item that the proposal omits is left alone.
pub fn scored(hands: [Hand], proposal: [Size?]) -> Candidate {
  claim result.is_scored(sortings_of(hands))
  claim result.grouping.size == proposal.size
  claim if is_complete(proposal) { result.grouping == proposal }

  whole = completed(proposal)
  Candidate { disagreements: total_disagreements(hands, whole), grouping: whole }
}

// A rival has to be strictly better to win.
pub fn Candidate.or_better(take self, take rival: Candidate?) -> Candidate {
  if rival is some(other) and other.disagreements < @disagreements { other } else { self }
}

// The best of the complete sortings that obey the rules. The earliest wins a tie.
pub fn best_sorting(hands: [Hand], rules: Rules = Rules {}) -> Candidate? {
  spec sortings = sortings_of(hands)

  claim if result is some(best) {
    best.is_scored(sortings) and rules.are_obeyed(best.grouping) and sortings.has(best.grouping)
  }

  claim every sorting in sortings {
    if is_complete(sorting) and rules.are_obeyed(sorting) {
      result is some(best) and best.disagreements <= total_disputed(sortings, sorting)
    }
  }

  var best: Candidate? = none
  for hand in hands {
    if hand.places.has(none) or not rules.allow(hand.places) { continue }
    rival = scored(hands, hand.places)
    if best is some(leader) and leader.disagreements <= rival.disagreements { continue }
    best = rival
  }

  best
}
