import ./grouping { Grouping }
import ./hand { hands_of }
import ./panel { Panel }
import ./rules { Rules }

fn settled(
  sortings: [Grouping],
  start: [Size?],
  percent: Int = 50,
  rules: Rules = Rules {},
) -> List<List<Size>> {
  panel = Panel(hands_of(sortings), start.size)
  var board = Board.arranged(panel, start, rules)
  settle(edit board, percent)
  grouping.piles(board.group_of)
}

test "a misplaced item moves, and one that's off the board is placed" {
  expect settled([[0, 0, 0, 1, 1]], [0, 0, 1, 1, none]) == [[0, 1, 2], [3, 4]]
}

test "two groups merge, though no single item would move" {
  sortings: List<Grouping> = [[0, 0, 0, 0], [0, 0, 0, 0], [0, 0, 1, 1]]
  expect settled(sortings, [0, 0, 1, 1]) == [[0, 1, 2, 3]]
  expect settled(sortings, [0, 0, 1, 1], percent: 67) == [[0, 1], [2, 3]]
}

test "an item that's split evenly joins a group, and stays in the one it has" {
  sortings: List<Grouping> = [[0, 0, 1], [0, 1, 1]]
  expect settled(sortings, [0, 1, 2]) == [[0, 1], [2]]
  expect settled(sortings, [0, 1, 1]) == [[0], [1, 2]]
}

test "parts of a group that nobody compared are split" {
  expect settled([[0, 0, none, none], [none, none, 0, 0]], [0, 0, 0, 0]) == [[0, 1], [2, 3]]
}

test "a chain in which each move sets off the next is settled to its end" {
  sortings = [0, 0, 3].map(shift => Grouping.filled_by(500, item => (item + shift) / 5))
  expect settled(sortings, sortings[2]) == grouping.piles(sortings[0])
}

test "under a limit, an item joins the group that costs least, even one that it was never with" {
  sortings: List<Grouping> = [[0, 0, 0, 1, 2], [0, 0, 0, 1, 2], [0, 0, 0, 1, 0]]
  expect settled(sortings, [0, 0, 0, 1, none], rules: Rules { max_groups: 2 })
    == [[0, 1, 2, 4], [3]]
  expect settled(sortings + [sortings[0]], [0, 0, 0, 1, 0], rules: Rules { max_groups: 2 })
    == [[0, 1, 2], [3, 4]]
}

test "parts that nobody compared take what room there is" {
  sortings = List.filled_by(3, pair => Grouping.filled_by(6, item => if item / 2 == pair {
    0
  } else {
    none
  }))

  limit = each(1, 2, 3, 4)
  groups = settled(sortings, [0, 0, 0, 0, 0, 0], rules: Rules { max_groups: limit })
  expect groups.size == min(limit, 3)
  expect [0, 2, 4].all(item => groups.any(group => group.has(item) and group.has(item + 1)))
}

test "items that are kept apart neither move nor merge into one group" {
  expect settled([[0, 0, 0, 0]], [0, 0, 0, 1], rules: Rules { apart: [0, 3] }) == [[0, 1, 2], [3]]
}

test "of two items that are kept apart, the one that fits better gets the group" {
  sortings: List<Grouping> = [[0, 0, 0, 0], [0, 0, 0, 0], [1, 0, 0, 0]]
  rules = Rules { max_groups: each(none, 2), apart: [0, 3] }
  expect settled(sortings, [0, 0, 0, 1], rules: rules) == [[0], [1, 2, 3]]
}
