// Which side a sorter takes when a view differs from another grouping, and whether they take one.

import ./hand { Hand }
import ./moves

// Where a sorting stands between a view and another grouping, on the items that it included.
pub type Stance {
  item_count: Int,
  gap: Int,       // The moves between the two.
  distance: Int,  // The moves between it and the view.
  lead: Int,      // How many moves nearer it is to the view than to the other.
}

pub fn Stance.of(hand: Hand, view: [Size?], other: [Size?]) -> Stance {
  distance = hand.moves_to(view)
  Stance {
    item_count: hand.items.size,
    gap: moves.between(view, other, hand.items),
    distance,
    lead: hand.moves_to(other) - distance,
  }
}

// Being nearer isn't enough, since unrelated sortings are near if their piles are of a like size.
pub fn Stance.holds_view(self) -> Bool { @lead >= 2 and 2 * @lead > @gap }

// This forgives one slip, which takes two moves off a lead and would decide a small gap. So it also
// limits the distance, or an unrelated sorting could pass.
pub fn Stance.leans_to_view(self) -> Bool {
  2 * (@lead + 2) > @gap and 3 * @distance <= @item_count
}

// The sorters who saw enough of how two groupings differ to take a side. The rest are bystanders,
// who omitted the items in question. A higher bar would catch those who just omit a lot at random.
pub fn with_a_say(hands: [Hand], view: [Size?], other: [Size?]) -> List<Size> {
  gaps = hands.map(hand => moves.between(view, other, hand.items))
  widest = gaps.max() else 0
  List<Size>.filled_by(hands.size, s => s).filter(s => 10 * gaps[s] > widest)
}
