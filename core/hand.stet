// A sorting with a list of the items that it included, so that those it omitted cost nothing.

import ./grouping { Grouping, disputed_pairs, is_placed, total_disputed }
import ./moves

pub type Hand { pub readonly places: read Grouping, pub readonly items: List<Size> }
  claim @items.strictly_sorted((a, b) => a < b)
  claim every item: Size { @items.has(item) == is_placed(@places, item) }

pub fn Hand.new(places: Grouping) -> Hand {
  claim result.places == places

  var items = List<Size>()
  for item, place in places {
    if place is not none { items.push(item) }
  }

  Hand { places, items }
}

pub spec fn sortings_of(hands: [Hand]) -> [Grouping] { hands.map(hand => hand.places) }

// The items that both included.
pub fn Hand.shared_with(self, other: Hand) -> List<Size> {
  other.items.filter(item => @places[item] is not none)
}

pub fn Hand.moves_to(self, view: [Size?]) -> Int { moves.between(@places, view, @items) }

pub fn Hand.disagreements(self, view: [Size?]) -> Int {
  claim result == disputed_pairs(@places, view)

  grouping.disagreements(@places, view, @items)
}

pub fn total_disagreements(hands: [Hand], view: [Size?]) -> Int {
  claim result == total_disputed(sortings_of(hands), view)

  var total = 0
  for hand in hands { total += hand.disagreements(view) }
  total
}
