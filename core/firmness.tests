import ./hand { hands_of }

test "an item's home counts its comparisons, even if it was never with that group" {
  sortings: List<Grouping> = [[0, 0, 1], [0, 0, 1], [0, none, 1]]
  (_, drifters) = divide(hands_of(sortings), [0, 0, 0], [0, 1, 2], 75)
  expect drifters.map(each => (each.item, each.home.tally)) == [(2, Tally { compared: 5 })]
}
