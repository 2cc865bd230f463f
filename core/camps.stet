// Finds camps of sorters who agree with each other, and not with the rest.
//
// This decides where to look. rally.stet has the rules for every camp, and faint.stet has the extra
// ones for a camp whose bloc doesn't stand apart.

import ./allies { Circles }
import ./blocs { Bloc, Discord }
import ./faint
import ./grouping { Grouping, disputed_pairs, total_disputed }
import ./hand { Hand, sortings_of }
import ./rally { Camp, Opposed, is_majority, rough_view_of }
import ./search
import ./stance { Stance, with_a_say }

// Returns the largest camps first. Nobody is in two.
pub fn find(hands: [Hand], consensus: [Size?], min_percent: Int) -> List<Camp> {
  claim result.is_empty() or total_disputed(sortings_of(hands), consensus) > 0
  claim every camp in result { 2 * camp.members.size <= hands.size }

  min_size = max(2, (hands.size * min_percent).ceil_div(100))
  if 2 * min_size > hands.size { return [] }

  // A view is costly to work out, and a crowd has hundreds of blocs that stand apart by chance. Its
  // sorters' slips are seldom on the same items, so those blocs have too few who could be allies.
  circles = allies.possible_alliances(hands, consensus)
  if circles.largest_among(List<Size>.filled_by(hands.size, s => s)).size < min_size { return [] }

  var found = walk_tree(hands, consensus, circles, min_size)
  proof if found.size > 0 { dissent_is_dispute(sortings_of(hands), consensus, found[0]) }
  if found is [only] and other_half(only, hands, consensus, min_size) is some(rival) {
    found.push(rival)
  }

  found.sorted_by(camp => (-camp.members.size, camp.members[0]))
}

// Tries each bloc for a camp, from the whole study down.
fn walk_tree(hands: [Hand], consensus: [Size?], circles: Circles, min_size: Int) -> List<Camp> {
  proved require min_size >= 2
  claim every camp in result {
    camp.dissents(sortings_of(hands), consensus) and 2 * camp.members.size <= hands.size
  }

  tree = blocs.tree(hands)
  opposed = Opposed { mainstream: consensus, majority: majority_view(tree, hands, consensus) }
  dissent = hands.map(hand => Discord.against(hand, consensus))

  var found = List<Camp>(), taken = Set<Size>(), waiting: List<Size> = [tree.size - 1]
  while waiting.pop() is some(at) {
    bloc = tree[at]
    rest = bloc.members.filter(s => not taken.has(s))
    outcome = if circles.largest_among(rest).size < min_size {
      none
    } else if stands_apart(bloc) {
      rally.camp_among(rest, hands, opposed, min_size)
    } else if faint.is_hinted_by(bloc, tree, dissent) {
      faint.camp_from(rest, taken, hands, opposed, min_size)
    } else {
      none
    }

    if outcome is some(camp) {
      taken.extend(camp.members)
      found.push(camp)
      waiting.push(at)  // Those who are left in the bloc may hold another.
    } else {
      waiting.extend(bloc.halves)
    }
  }

  found
}

// The camp that the others make, if this one is exactly half of the sorters with a say. In an even
// split the consensus may fall to either side, which doesn't make it the mainstream.
fn other_half(camp: Camp, hands: [Hand], consensus: [Size?], min_size: Int) -> Camp? {
  proved require min_size >= 2

  others = with_a_say(hands, camp.view, consensus).filter(s => not camp.members.has(s))
  if others.size != camp.members.size { return none }
  rally.camp_among(others, hands, Opposed { mainstream: camp.view }, min_size)
}

// The view of the most alike majority, if most of those with a say side with it against the
// consensus. They don't if it's only camps that look alike, or a camp and some bystanders.
fn majority_view(tree: [Bloc], hands: [Hand], consensus: [Size?]) -> Grouping? {
  bloc = try tree.first_where(bloc => is_majority(bloc.members, hands))
  view = search.filled_in(hands, rough_view_of(bloc.members.map(s => hands[s])))
  voters = with_a_say(hands, view, consensus)
  supporters = voters.count(s => Stance.of(hands[s], view, consensus).leans_to_view())
  if 2 * supporters > voters.size { view } else { none }
}

// Whether its halves disagree with each other at most three quarters as often as with the rest.
fn stands_apart(bloc: Bloc) -> Bool {
  inner = i128(bloc.inner.disputed) * bloc.outer.compared
  outer = i128(bloc.outer.disputed) * bloc.inner.compared
  outer > 0 and 4 * inner <= 3 * outer
}

proof fn dissent_is_dispute(sortings: [Grouping], consensus: [Size?], camp: Camp) {
  require camp.dissents(sortings, consensus)
  claim total_disputed(sortings, consensus) > 0

  prove disputed_pairs(sortings[camp.members[0]], camp.view) >= 0
}
