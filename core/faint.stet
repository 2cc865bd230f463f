// Finds faint camps, which differ from the rest by less than careless sorters do anyway.
//
// Slips keep such a camp's bloc from standing apart, and may scatter its members over the tree.
// Chance makes many blocs that look the same, so a faint camp has to meet the usual rules and more.

import ./blocs { Bloc, Discord }
import ./hand { Hand }
import ./rally { Camp, Opposed, rough_view_of }
import ./stance { Stance }

// These were chosen on made-up studies, where looser ones gave more false camps.
const hint_divisor = 20.0  // A hint is a twentieth of a bloc's disagreement with the rest.
const min_member_lead = 6  // Each member is at least this many moves nearer to the view.
const items_per_slip = 4   // Each member differs from the view in at most a quarter of their items.
const cost_multiple = 2    // The members save the view's cost this many times over.
const spare_saving = 10    // They save more than this many moves on top of that.

// Whether a bloc's halves share enough more of their dissent with each other than with the rest.
// Slips add to disagreement within a bloc as much as without, but sorters seldom share them.
// `dissent` has each sorter's discord with the consensus.
pub fn is_hinted_by(bloc: Bloc, tree: [Bloc], dissent: [Discord]) -> Bool {
  [a, b] = bloc.halves else return false
  if bloc.inner.compared == 0 or bloc.outer.disputed == 0 { return false }
  members = Set.of(bloc.members)
  rest = List<Size>.filled_by(dissent.size, s => s).filter(s => not members.has(s))
  within = shared_dissent(tree[a].members, tree[b].members, bloc.inner, dissent)
  without = shared_dissent(bloc.members, rest, bloc.outer, dissent)
  hint_divisor * (within - without) >= bloc.outer.rate()
}

// How often one of these sorters and one of those both dispute a pair with the consensus. They
// disagree just where only one of them does. With omissions, this is an estimate.
fn shared_dissent(these: [Size], those: [Size], between: Discord, dissent: [Discord]) -> F64 {
  ours = blocs.total(these.map(s => dissent[s]))
  theirs = blocs.total(those.map(s => dissent[s]))
  (ours.rate() + theirs.rate() - between.rate()) / 2.0
}

// The faint camp that holds the view of the sorters who hinted at it, if there is one. Anyone who
// isn't taken may be a member.
pub fn camp_from(
  hinting: [Size],
  taken: Set<Size>,
  hands: [Hand],
  opposed: Opposed,
  min_size: Int,
) -> Camp? {
  proved require min_size >= 2

  rough = rough_view_of(hinting.map(s => hands[s]))
  candidates = List<Size>.filled_by(hands.size, s => s).filter(s => {
    not taken.has(s) and Stance.of(hands[s], rough, opposed.mainstream).holds_view()
  })

  camp = try rally.camp_among(candidates, hands, opposed, min_size)
  if opposed.views().all(other => is_beyond_chance(camp, hands, other)) { camp } else { none }
}

fn is_beyond_chance(camp: Camp, hands: [Hand], other: [Size?]) -> Bool {
  stances = hands.map(hand => Stance.of(hand, camp.view, other))
  cost = Hand(camp.view).moves_to(other)
  camp.members.all(s => is_clear_member(stances[s], hands[s]))
    and camp.members.sum(s => stances[s].saving()) > cost_multiple * cost + spare_saving
    and is_contested(stances)
}

fn is_clear_member(stance: Stance, hand: Hand) -> Bool {
  stance.lead >= min_member_lead and items_per_slip * stance.distance <= hand.items.size
}

// Whether as many sorters hold the other grouping as prefer the view. Without this, any coarse view
// would do, since it's nearer to everyone than a consensus that slips have broken up.
fn is_contested(stances: [Stance]) -> Bool {
  stances.count(stance => stance.reversed().holds_view())
    >= stances.count(stance => stance.prefers_view())
}
