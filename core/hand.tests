pub fn hands_of(sortings: [Grouping]) -> List<Hand> { sortings.map(sorting => Hand(sorting)) }

test "a hand lists the items that its sorting included" {
  sortings: List<Grouping> = [[0, none, 1, 0, none], [none, 0, 0, 0, 1]]
  [a, b] = hands_of(sortings) else panic("there are two")
  expect a.items == [0, 2, 3] and a.shared_with(b) == [2, 3]
}

test "each sorting adds its own disagreements" {
  sortings: List<Grouping> = [[0, 0, 1], [0, 0, 1], [0, 1, none]]
  expect total_disagreements(hands_of(sortings), [0, 0, 0]) == 5
}
