// Makes a camp out of some likely sorters, by the rules that every camp has to meet.
//
// Among many careless sorters, a few always look alike by chance. So a camp has to make the
// sortings shorter to describe, where each is described by the items that it moves from a view.

import ./allies
import ./grouping { Grouping, disputed_pairs, is_complete, total_disputed }
import ./hand { Hand, sortings_of }
import ./search
import ./stance { Stance, with_a_say }

// A camp's view is the consensus of its members, and omits what they all did.
pub data Camp { members: List<Size>, view: Grouping }

// Whether a camp has two or more members, who each dispute fewer pairs with its view than `other`.
pub spec fn Camp.dissents(self, sortings: [Grouping], other: [Size?]) -> Bool {
  @members.size >= 2 and every s in @members {
    s < sortings.size and disputed_pairs(sortings[s], @view) < disputed_pairs(sortings[s], other)
  }
}

// The views that a camp has to differ from.
pub data Opposed {
  // This is the consensus, except for the other half of an even split.
  mainstream: Grouping,

  // A large camp can pull the consensus away from a united majority, and that mustn't make camps of
  // the majority's parts.
  majority: Grouping? = none,
}

pub fn Opposed.views(self) -> List<[Size?]> {
  var views: List<[Size?]> = [@mainstream]
  if @majority is some(view) { views.push(view) }
  views
}

// The camp that some or all of the candidates make, if there is one.
pub fn camp_among(candidates: [Size], hands: [Hand], opposed: Opposed, min_size: Int) -> Camp? {
  proved require min_size >= 2
  claim if result is some(camp) {
    every other in opposed.views() { camp.dissents(sortings_of(hands), other) }
  }

  claim if result is some(camp) { 2 * camp.members.size <= hands.size }

  if candidates.size < min_size { return none }

  // Most blocs just share the consensus, and a rough view shows that at far less cost.
  theirs = candidates.map(s => hands[s])
  rough = rough_view_of(theirs)
  if not is_worth_describing(rough, theirs, opposed) { return none }

  // Bystanders look like everyone, and mustn't make a camp pass for a majority.
  voters = with_a_say(theirs, rough, opposed.mainstream).map(at => candidates[at])
  if is_majority(voters, hands) { return none }

  camp = try loyal_part(hands, voters, opposed, min_size)
  loyal = camp.members.map(s => hands[s])
  if is_worth_describing(camp.view, loyal, opposed) { camp } else { none }
}

pub fn is_majority(members: [Size], hands: [Hand]) -> Bool { 2 * members.size > hands.size }

// A view costs its own moves to describe, and its members have to save more than that.
fn is_worth_describing(view: Grouping, theirs: [Hand], opposed: Opposed) -> Bool {
  opposed.views().all(other => {
    theirs.sum(hand => Stance.of(hand, view, other).saving()) > Hand(view).moves_to(other)
  })
}

// Drops the members who don't hold their view against each opposed one, or whose part of it is no
// other member's.
fn loyal_part(hands: [Hand], candidates: [Size], opposed: Opposed, min_size: Int) -> Camp? {
  proved require min_size >= 2
  claim if result is some(camp) {
    every other in opposed.views() { camp.dissents(sortings_of(hands), other) }
  }

  claim if result is some(camp) { camp.members.size <= candidates.size }

  var members = copy candidates
  while members.size >= min_size {
    view = view_of(members.map(s => hands[s]))
    loyal = members.filter(s => prefers(hands[s], view, opposed))
    if loyal.size < members.size {
      members = loyal
      continue
    }

    allied = allies.alliances(hands, members, view, opposed.mainstream).largest_among(members)
    if allied.size >= members.size { return Camp { members, view } }
    members = allied
  }

  none
}

fn prefers(hand: Hand, view: [Size?], opposed: Opposed) -> Bool {
  claim if result {
    every other in opposed.views() {
      disputed_pairs(hand.places, view) < disputed_pairs(hand.places, other)
    }
  }

  distance = hand.disagreements(view)
  opposed.views().all(other => {
    distance < hand.disagreements(other) and Stance.of(hand, view, other).holds_view()
  })
}

fn view_of(theirs: [Hand]) -> Grouping {
  claim every sorting in sortings_of(theirs) {
    if is_complete(sorting) {
      total_disputed(sortings_of(theirs), result) <= total_disputed(sortings_of(theirs), sorting)
    }
  }

  seen_part(search.best_grouping(theirs, theirs[0].places.size).grouping, theirs)
}

pub fn rough_view_of(theirs: [Hand]) -> Grouping {
  seen_part(search.rough_grouping(theirs, theirs[0].places.size), theirs)
}

// Omits the items that all of these sortings did.
fn seen_part(view: [Size?], theirs: [Hand]) -> Grouping {
  require theirs.all(hand => hand.places.size == view.size)
  claim if any sorting in sortings_of(theirs) { is_complete(sorting) } { result == view }

  var part = Grouping.filled(view.size, none)
  for hand in theirs {
    for item in hand.items { part[item] = view[item] }
  }

  part
}
