// Which side a sorter takes when a view differs from another grouping, and whether they take one.

import ./hand { Hand }
import ./moves

// A sorter who's only one move nearer to a view differs over one item, which just wavers.
const min_lead = 2

// Where a sorting stands between a view and another grouping, on the items that it included.
pub type Stance {
  hand: read Hand,
  view: [Size?],
  other: [Size?],
  pub readonly distance: Int,  // The moves between it and the view.
  pub readonly lead: Int,      // How many moves nearer it is to the view than to the other.
}

pub fn Stance.of(hand: Hand, view: [Size?], other: [Size?]) -> Stance {
  distance = hand.moves_to(view)
  Stance { hand, view, other, distance, lead: hand.moves_to(other) - distance }
}

// The same sorting's stance with the two groupings swapped.
pub fn Stance.reversed(self) -> Stance {
  Stance { hand: @hand, view: @other, other: @view, distance: @distance + @lead, lead: -@lead }
}

// What's saved by describing the sorting from the view, or 0 if it's better left as it is. Naming a
// member costs one move, so a difference over a single item never pays, however many share it.
pub fn Stance.saving(self) -> Int { max(@lead - 1, 0) }

pub fn Stance.prefers_view(self) -> Bool { @lead >= min_lead }

// Being nearer isn't enough, since unrelated sortings are near if their piles are of a like size.
pub fn Stance.holds_view(self) -> Bool { @prefers_view() and 2 * @lead > @gap() }

// This forgives one slip, which takes two moves off a lead and would decide a small gap. So it also
// limits the distance, or an unrelated sorting could pass.
pub fn Stance.leans_to_view(self) -> Bool {
  3 * @distance <= @hand.items.size and 2 * (@lead + 2) > @gap()
}

// The moves between the two groupings.
fn Stance.gap(self) -> Int { moves.between(@view, @other, @hand.items) }

// The sorters who saw enough of how two groupings differ to take a side. The rest are bystanders,
// who omitted the items in question. A higher bar would catch those who just omit a lot at random.
pub fn with_a_say(hands: [Hand], view: [Size?], other: [Size?]) -> List<Size> {
  gaps = hands.map(hand => moves.between(view, other, hand.items))
  widest = gaps.max() else 0
  List<Size>.filled_by(hands.size, s => s).filter(s => 10 * gaps[s] > widest)
}
