import random

fn all_moves(a: [Size?], b: [Size?]) -> Int {
  between(a, b, List<Size>.filled_by(a.size, item => item))
}

test "moves are counted over the items that both groupings include" {
  expect all_moves([0, 0, 1, 1], [5, 5, 2, 2]) == 0
  expect all_moves([0, 0, 0, 1, 1], [0, 0, 1, 1, 1]) == 1
  expect all_moves([0, 0, 0, 0, 0], [0, 0, 0, 1, 1]) == 2
  expect all_moves([0, 0, 0, 0, none], [0, 0, 0, 1, 1]) == 1
}

test "moves are counted only among the given items" {
  expect between([0, 0, 0, 0, 0], [0, 0, 0, 1, 1], [0, 1, 3]) == 1
}

test "the largest overlap isn't always the one to keep" {
  expect all_moves([0, 0, 0, 0, 0, 1, 1], [0, 0, 0, 1, 1, 0, 0]) == 3
}

const pile_limit = 5

type Pile = Size where it < pile_limit

// Tries each partner that's still free for the next of a's piles.
fn most_staying(places: [(Pile?, Pile?)], partners: [Int]) -> Int {
  pile = partners.size
  var most = 0
  for partner in 0..pile_limit {
    if partners.has(partner) { continue }
    staying = places.count(place => place.0 == pile and place.1 == partner)
    most = max(most, staying + most_staying(places, partners + [partner]))
  }

  most
}

test "no way of matching the piles takes fewer moves" (places: [(Pile?, Pile?); 24]) {
  shared = places.count(place => place.0 is not none and place.1 is not none)
  expect all_moves(places.map(place => place.0), places.map(place => place.1))
    == shared - most_staying(places, [])
}

// Nearly every overlap ties, which takes minutes if ties are searched in the wrong order.
test "25,000 small piles are matched with unrelated ones" {
  ordered = List<Size?>.filled_by(100_000, item => item / 4)
  var shuffled = copy ordered, rng = random.new(1)
  rng.shuffle(edit shuffled)

  // Piles of one size can all be matched, and only a few of these share a second item.
  expect 74_950 <= all_moves(ordered, shuffled) <= 75_000
}
