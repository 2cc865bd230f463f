test "a grouping has to obey each rule" {
  places: Grouping = [7, 7, 3, 9]
  expect Rules {}.allow(places)
  expect Rules { max_groups: 3, ties: [[1, 0], [], [2]], apart: [0, 2, 3] }.allow(places)
  expect not Rules { max_groups: 2 }.allow(places)
  expect not Rules { ties: [[0, 1], [0, 1, 2]] }.allow(places)
  expect not Rules { apart: [0, 1, 3] }.allow(places)
}

test "ties with an item in common join up" {
  rules = Rules { ties: [[5, 1], [], [2, 3], [0, 5, 0]] }
  expect grouping.piles(rules.tied(6)) == [[0, 1, 5], [2, 3], [4]]
}
