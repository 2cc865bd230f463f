// A sorting with a list of the items that it included, so that those it omitted cost nothing.

import ./grouping {
  Grouping, disputed_among, disputed_pairs, is_disputed, is_placed, total_disputed,
}
import ./moves

pub type Hand { pub readonly places: read Grouping, pub readonly items: List<Size> }
  claim @items == placed_before(@places, @places.size)

pub fn Hand.new(places: Grouping) -> Hand {
  claim result.places == places

  var items = List<Size>()
  for item, place in places {
    if place is not none { items.push(item) }
  }

  Hand { places, items }
}

pub spec fn sortings_of(hands: [Hand]) -> [Grouping] { hands.map(hand => hand.places) }

// The items that both included.
pub fn Hand.shared_with(self, other: Hand) -> List<Size> {
  other.items.filter(item => @places[item] is not none)
}

pub fn Hand.moves_to(self, view: [Size?]) -> Int { moves.between(@places, view, @items) }

pub fn Hand.disagreements(self, view: [Size?]) -> Int {
  claim result == disputed_pairs(@places, view)

  proof omissions_add_nothing(@places, view, @places.size)
  grouping.disagreements(@places, view, @items)
}

pub fn total_disagreements(hands: [Hand], view: [Size?]) -> Int {
  claim result == total_disputed(sortings_of(hands), view)

  var total = 0
  for hand in hands { total += hand.disagreements(view) }
  total
}

// The items below `end` that a sorting included, in order.
spec fn placed_before(places: [Size?], end: Int) -> [Size] {
  decreases end
  claim every item: Size { result.has(item) == (item < end and is_placed(places, item)) }

  if end <= 0 { return [] }
  earlier = placed_before(places, end - 1)
  if is_placed(places, end - 1) and Size.of(end - 1) is some(item) {
    earlier + [item]
  } else {
    earlier
  }
}

// The disputes among a sorting's own items are all of its disputes.
proof fn omissions_add_nothing(a: [Size?], b: [Size?], end: Size) {
  decreases end
  claim disputed_among(a, b, placed_before(a, end))
    == range_list(0, end).sum(i => range_list(0, i).count(j => is_disputed(a, b, i, j)))

  if end > 0 {
    omissions_add_nothing(a, b, end - 1)
    same_count(a, b, end - 1, end - 1)
  }
}

proof fn same_count(a: [Size?], b: [Size?], item: Size, end: Size) {
  decreases end
  claim placed_before(a, end).count(j => is_disputed(a, b, item, j))
    == range_list(0, end).count(j => is_disputed(a, b, item, j))

  if end > 0 { same_count(a, b, item, end - 1) }
}
