// Which side a sorter takes when a view differs from another grouping, and whether they take one.

import ./grouping { Grouping }
import ./moves

// Where a sorting stands between a view and another grouping, on the items that it included.
pub type Stance {
  item_count: Int,
  gap: Int,       // The moves between the two.
  distance: Int,  // The moves between it and the view.
  lead: Int,      // How many moves nearer it is to the view than to the other.
}

pub fn Stance.of(sorting: [Size?], view: [Size?], other: [Size?]) -> Stance {
  distance = moves.between(sorting, view)
  Stance {
    item_count: sorting.count(place => place is not none),
    gap: gap_for(sorting, view, other),
    distance,
    lead: moves.between(sorting, other) - distance,
  }
}

// Being nearer isn't enough, since unrelated sortings are near if their piles are of a like size.
pub fn Stance.holds_view(self) -> Bool { @lead >= 2 and 2 * @lead > @gap }

// This forgives one slip, which takes two moves off a lead and would decide a small gap. So it also
// limits the distance, or an unrelated sorting could pass.
pub fn Stance.leans_to_view(self) -> Bool {
  2 * (@lead + 2) > @gap and 3 * @distance <= @item_count
}

// The sorters who saw enough of how two groupings differ to take a side. The rest are bystanders,
// who omitted the items in question. A higher bar would catch those who just omit a lot at random.
pub fn with_a_say(sortings: [Grouping], view: [Size?], other: [Size?]) -> List<Size> {
  gaps = sortings.map(sorting => gap_for(sorting, view, other))
  widest = gaps.max() else 0
  List<Size>.filled_by(sortings.size, s => s).filter(s => 10 * gaps[s] > widest)
}

fn gap_for(sorting: [Size?], view: [Size?], other: [Size?]) -> Int {
  moves.between(seen_by(sorting, view), other)
}

// Omits the items that this sorting did.
pub fn seen_by(sorting: [Size?], view: [Size?]) -> Grouping {
  Grouping.filled_by(view.size, item => if sorting[item] is none { none } else { view[item] })
}
