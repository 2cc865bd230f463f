import ./grouping { Grouping }
import ./hand { hands_of }
import ./panel { Panel }

fn settled(sortings: [Grouping], start: [Size?], percent: Int = 50) -> List<List<Size>> {
  panel = Panel(hands_of(sortings), start.size)
  var board = Board.arranged(panel, start)
  settle(edit board, percent)
  grouping.piles(board.group_of)
}

test "a misplaced item moves, and one that's off the board is placed" {
  expect settled([[0, 0, 0, 1, 1]], [0, 0, 1, 1, none]) == [[0, 1, 2], [3, 4]]
}

test "two groups merge, though no single item would move" {
  sortings: List<Grouping> = [[0, 0, 0, 0], [0, 0, 0, 0], [0, 0, 1, 1]]
  expect settled(sortings, [0, 0, 1, 1]) == [[0, 1, 2, 3]]
  expect settled(sortings, [0, 0, 1, 1], percent: 67) == [[0, 1], [2, 3]]
}

test "an item that's split evenly joins a group, and stays in the one it has" {
  sortings: List<Grouping> = [[0, 0, 1], [0, 1, 1]]
  expect settled(sortings, [0, 1, 2]) == [[0, 1], [2]]
  expect settled(sortings, [0, 1, 1]) == [[0], [1, 2]]
}

test "parts of a group that nobody compared are split" {
  expect settled([[0, 0, none, none], [none, none, 0, 0]], [0, 0, 0, 0]) == [[0, 1], [2, 3]]
}
