// Finds camps of sorters who agree with each other, and not with the rest.
//
// Among many careless sorters, a few always look alike by chance. So a camp has to make the
// sortings shorter to describe, where each is described by the items that it moves from a view.

import ./allies
import ./blocs { Bloc, Discord }
import ./grouping { Grouping, disputed_pairs, is_complete, total_disputed }
import ./hand { Hand, sortings_of }
import ./search
import ./stance { Stance, with_a_say }

// A camp's view is the consensus of its members, and omits what they all did.
pub data Camp { members: List<Size>, view: Grouping }

// Whether a camp has two or more members, who each dispute fewer pairs with its view than `other`.
spec fn Camp.dissents(self, sortings: [Grouping], other: [Size?]) -> Bool {
  @members.size >= 2 and every s in @members {
    s < sortings.size and disputed_pairs(sortings[s], @view) < disputed_pairs(sortings[s], other)
  }
}

// The views that a camp has to differ from.
pub data Opposed {
  // This is the consensus, except for the other half of an even split.
  mainstream: Grouping,

  // A large camp can pull the consensus away from a united majority, and that mustn't make camps of
  // the majority's parts.
  majority: Grouping? = none,
}

pub fn Opposed.views(self) -> List<[Size?]> {
  var views: List<[Size?]> = [@mainstream]
  if @majority is some(view) { views.push(view) }
  views
}

// Returns the largest camps first. Nobody is in two.
pub fn find(hands: [Hand], consensus: [Size?], min_percent: Int) -> List<Camp> {
  claim result.is_empty() or total_disputed(sortings_of(hands), consensus) > 0
  claim every camp in result { 2 * camp.members.size <= hands.size }

  min_size = max(2, (hands.size * min_percent).ceil_div(100))
  if 2 * min_size > hands.size { return [] }

  // A view is costly to work out, and a crowd has hundreds of blocs that stand apart by chance. Its
  // sorters' slips are seldom on the same items, so those blocs have too few who could be allies.
  circles = allies.possible_alliances(hands, consensus)
  if circles.largest_among(List<Size>.filled_by(hands.size, s => s)).size < min_size { return [] }

  tree = blocs.tree(hands)
  opposed = Opposed { mainstream: consensus, majority: majority_view(tree, hands, consensus) }
  dissent = hands.map(hand => Discord.against(hand, consensus))

  // Those who are left in a bloc once it has given up a camp may hold another.
  var found = List<Camp>(), taken = Set<Size>(), waiting: List<Size> = [tree.size - 1]
  while waiting.pop() is some(at) {
    rest = tree[at].members.filter(s => not taken.has(s))
    is_distinct = stands_apart(tree[at])
    is_promising = (is_distinct or dissents_alike(tree[at], tree, dissent))
      and circles.largest_among(rest).size >= min_size
    outcome = if not is_promising {
      none
    } else if is_distinct {
      camp_among(rest, hands, opposed, min_size)
    } else {
      camp_around(rest, taken, hands, opposed, min_size)
    }

    if outcome is some(camp) {
      taken.extend(camp.members)
      found.push(camp)
      waiting.push(at)
    } else {
      waiting.extend(tree[at].halves)
    }
  }

  proof if found.size > 0 { dissent_is_dispute(sortings_of(hands), consensus, found[0]) }

  // In an even split the consensus may fall to either side, which doesn't make it the mainstream.
  if found is [camp] {
    others = with_a_say(hands, camp.view, consensus).filter(s => not camp.members.has(s))
    if others.size == camp.members.size {
      if camp_among(others, hands, Opposed { mainstream: camp.view }, min_size) is some(rival) {
        found.push(rival)
      }
    }
  }

  found.sorted_by(camp => (-camp.members.size, camp.members[0]))
}

// The view of the most alike majority, if most of those with a say side with it against the
// consensus. They don't if it's only camps that look alike, or a camp and some bystanders.
fn majority_view(tree: [Bloc], hands: [Hand], consensus: [Size?]) -> Grouping? {
  bloc = try tree.first_where(bloc => is_majority(bloc.members, hands))
  view = search.filled_in(hands, rough_view_of(bloc.members.map(s => hands[s])))
  voters = with_a_say(hands, view, consensus)
  supporters = voters.count(s => Stance.of(hands[s], view, consensus).leans_to_view())
  if 2 * supporters > voters.size { view } else { none }
}

fn camp_among(candidates: [Size], hands: [Hand], opposed: Opposed, min_size: Int) -> Camp? {
  proved require min_size >= 2
  claim if result is some(camp) {
    every other in opposed.views() { camp.dissents(sortings_of(hands), other) }
  }

  claim if result is some(camp) { 2 * camp.members.size <= hands.size }

  if candidates.size < min_size { return none }

  // Most blocs just share the consensus, and a rough view shows that at far less cost.
  theirs = candidates.map(s => hands[s])
  rough = rough_view_of(theirs)
  if not is_worth_describing(rough, theirs, opposed) { return none }

  // Bystanders look like everyone, and mustn't make a camp pass for a majority.
  voters = with_a_say(theirs, rough, opposed.mainstream).map(at => candidates[at])
  if is_majority(voters, hands) { return none }

  camp = try rally(hands, voters, opposed, min_size)
  loyal = camp.members.map(s => hands[s])
  if is_worth_describing(camp.view, loyal, opposed) { camp } else { none }
}

// Finds a camp from a bloc that doesn't stand apart. Slips hide such a camp from the tree, so
// anyone who isn't taken may be a member. Chance makes many such blocs, so the case has to be a
// plain one.
fn camp_around(
  bloc: [Size],
  taken: Set<Size>,
  hands: [Hand],
  opposed: Opposed,
  min_size: Int,
) -> Camp? {
  proved require min_size >= 2

  rough = rough_view_of(bloc.map(s => hands[s]))
  candidates = List<Size>.filled_by(hands.size, s => s).filter(s => {
    not taken.has(s) and Stance.of(hands[s], rough, opposed.mainstream).holds_view()
  })

  camp = try camp_among(candidates, hands, opposed, min_size)
  if opposed.views().all(other => is_plain(camp, hands, other)) { camp } else { none }
}

// Whether each member is near the view and saves several moves, and they pay for it well over
// twice. Enough sorters also have to hold the other grouping against it, since any coarse view is
// nearer to everyone than a consensus that slips have broken up. The numbers were chosen on made-up
// studies, where looser ones gave more false camps.
fn is_plain(camp: Camp, hands: [Hand], other: [Size?]) -> Bool {
  stances = hands.map(hand => Stance.of(hand, camp.view, other))
  opponents = stances.count(stance => stance.reversed().holds_view())
  camp.members.all(s => stances[s].lead >= 6 and 4 * stances[s].distance <= hands[s].items.size)
    and camp.members.sum(s => stances[s].saving()) > 2 * Hand(camp.view).moves_to(other) + 10
    and opponents >= stances.count(stance => stance.prefers_view())
}

fn is_majority(members: [Size], hands: [Hand]) -> Bool { 2 * members.size > hands.size }

// Whether its halves disagree with each other at most three quarters as often as with the rest.
fn stands_apart(bloc: Bloc) -> Bool {
  inner = i128(bloc.inner.disputed) * bloc.outer.compared
  outer = i128(bloc.outer.disputed) * bloc.inner.compared
  outer > 0 and 4 * inner <= 3 * outer
}

// Whether its halves share more of their dissent with each other than with the rest, by a twentieth
// of the pairs that it disputes with the rest. Slips add to disagreement within a bloc as much as
// without, so they can keep it from standing apart, but sorters seldom share them.
fn dissents_alike(bloc: Bloc, tree: [Bloc], dissent: [Discord]) -> Bool {
  [a, b] = bloc.halves else return false
  if bloc.inner.compared == 0 or bloc.outer.disputed == 0 { return false }
  members = Set.of(bloc.members)
  rest = List<Size>.filled_by(dissent.size, s => s).filter(s => not members.has(s))
  within = shared_dissent(tree[a].members, tree[b].members, bloc.inner, dissent)
  without = shared_dissent(bloc.members, rest, bloc.outer, dissent)
  20.0 * (within - without) >= bloc.outer.rate()
}

// How often one of these sorters and one of those both dispute a pair with the consensus. They
// disagree just where only one of them does. With omissions, this is an estimate.
fn shared_dissent(these: [Size], those: [Size], between: Discord, dissent: [Discord]) -> F64 {
  ours = blocs.total(these.map(s => dissent[s]))
  theirs = blocs.total(those.map(s => dissent[s]))
  (ours.rate() + theirs.rate() - between.rate()) / 2.0
}

// A view costs its own moves to describe, and its members have to save more than that.
fn is_worth_describing(view: Grouping, theirs: [Hand], opposed: Opposed) -> Bool {
  opposed.views().all(other => {
    theirs.sum(hand => Stance.of(hand, view, other).saving()) > Hand(view).moves_to(other)
  })
}

// Drops the members who don't hold their view against each opposed one, or whose part of it is no
// other member's.
fn rally(hands: [Hand], candidates: [Size], opposed: Opposed, min_size: Int) -> Camp? {
  proved require min_size >= 2
  claim if result is some(camp) {
    every other in opposed.views() { camp.dissents(sortings_of(hands), other) }
  }

  claim if result is some(camp) { camp.members.size <= candidates.size }

  var members = copy candidates
  while members.size >= min_size {
    view = view_of(members.map(s => hands[s]))
    loyal = members.filter(s => prefers(hands[s], view, opposed))
    if loyal.size < members.size {
      members = loyal
      continue
    }

    allied = allies.alliances(hands, members, view, opposed.mainstream).largest_among(members)
    if allied.size >= members.size { return Camp { members, view } }
    members = allied
  }

  none
}

fn prefers(hand: Hand, view: [Size?], opposed: Opposed) -> Bool {
  claim if result {
    every other in opposed.views() {
      disputed_pairs(hand.places, view) < disputed_pairs(hand.places, other)
    }
  }

  distance = hand.disagreements(view)
  opposed.views().all(other => {
    distance < hand.disagreements(other) and Stance.of(hand, view, other).holds_view()
  })
}

fn view_of(theirs: [Hand]) -> Grouping {
  claim every sorting in sortings_of(theirs) {
    if is_complete(sorting) {
      total_disputed(sortings_of(theirs), result) <= total_disputed(sortings_of(theirs), sorting)
    }
  }

  seen_part(search.best_grouping(theirs, theirs[0].places.size).grouping, theirs)
}

fn rough_view_of(theirs: [Hand]) -> Grouping {
  seen_part(search.rough_grouping(theirs, theirs[0].places.size), theirs)
}

// Omits the items that all of these sortings did.
fn seen_part(view: [Size?], theirs: [Hand]) -> Grouping {
  require theirs.all(hand => hand.places.size == view.size)
  claim if any sorting in sortings_of(theirs) { is_complete(sorting) } { result == view }

  var part = Grouping.filled(view.size, none)
  for hand in theirs {
    for item in hand.items { part[item] = view[item] }
  }

  part
}

proof fn dissent_is_dispute(sortings: [Grouping], consensus: [Size?], camp: Camp) {
  require camp.dissents(sortings, consensus)
  claim total_disputed(sortings, consensus) > 0

  prove disputed_pairs(sortings[camp.members[0]], camp.view) >= 0
}
