// Chooses the grouping that disagrees least with the sortings, among those that obey some rules.
//
// The answers that compete are the usual one, the search in rounds, the best sorting that obeys,
// and the groups for the limit alone, which are mended if need be.

import ./candidate { Candidate, best_sorting, scored }
import ./grouping { is_complete, total_disputed }
import ./hand { Hand, sortings_of }
import ./mending
import ./panel { Panel }
import ./rounds
import ./rules { Rules }
import ./search { ranked, start_count }

// `usual` is the best grouping that was found without the rules. Some grouping has to obey them.
pub fn best_grouping(hands: [Hand], rules: Rules, usual: Candidate) -> Candidate {
  spec sortings = sortings_of(hands)

  proved require usual.is_scored(sortings)
  proved require every sorting in sortings {
    if is_complete(sorting) { usual.disagreements <= total_disputed(sortings, sorting) }
  }

  claim result.is_scored(sortings) and rules.are_obeyed(result.grouping)
  claim if rules.are_obeyed(usual.grouping) { identical(result, usual) }
  claim if every sorting in sortings { sorting.size == usual.grouping.size } {
    result.grouping.size == usual.grouping.size
  }

  claim every sorting in sortings {
    if is_complete(sorting) and rules.are_obeyed(sorting) {
      result.disagreements <= total_disputed(sortings, sorting)
    }
  }

  // Adding rules to a limit gives no worse groups, if those for the limit alone obey them.
  claim if best_of_one_search(
    hands,
    Rules { max_groups: rules.max_groups },
    usual,
  ) returns limited {
    if rules.are_obeyed(limited.grouping) { result.disagreements <= limited.disagreements }
  }

  // That search is the answer for a limit alone.
  claim if best_of_one_search(hands, rules, usual) returns found {
    if rules.ties.is_empty() and rules.apart.is_empty() { identical(result, found) }
  }

  found = best_of_one_search(hands, rules, usual)
  if rules.ties.is_empty() and rules.apart.is_empty() { return found }

  // One more rule can send the search down another path, to groups that are far worse. So those for
  // the limit alone compete too.
  limited = best_of_one_search(hands, Rules { max_groups: rules.max_groups }, usual)
  if rules.allow(limited.grouping) { return found.or_better(limited) }
  mended = mending.mend(Panel(hands, usual.grouping.size), rules, limited.grouping)
  found.or_better(checked(hands, rules, mended))
}

// The usual answer if it obeys, and otherwise the best that a search under these very rules finds.
fn best_of_one_search(hands: [Hand], rules: Rules, usual: Candidate) -> Candidate {
  if rules.allow(usual.grouping) { return usual }

  panel = Panel(hands, usual.grouping.size)
  rival = best_sorting(hands, rules)
  var starts: List<[Size?]> = [usual.grouping]
  if rival is some(sorting) { starts.push(sorting.grouping) }
  for s in ranked(panel, hands).first_items(start_count) { starts.push(hands[s].places) }

  // As in the usual search, the best sorting competes as it stands, and the search wins a tie.
  checked(hands, rules, rounds.run(panel, rules, usual.grouping, starts)).or_better(rival)
}

// Scores what a search proposes. Nothing proves that its steps keep to the rules, so this checks.
fn checked(hands: [Hand], rules: Rules, proposal: [Size?]) -> Candidate {
  found = scored(hands, proposal)
  if not rules.allow(found.grouping) { panic("every step of the search keeps to the rules") }
  found
}
