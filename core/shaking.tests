import ./grouping { Pile, groupings_of }
import ./hand { hands_of }
import ./panel { Panel }
import ./rules { Rules }

type Limit = Int where 3 <= it <= 7

test "shaking keeps to the rules, and never makes a board worse" (
  rows: List<[Pile?; 6]>,
  limit: Limit,
) {
  panel = Panel(hands_of(groupings_of(rows)), 6)
  rules = Rules { max_groups: limit, apart: [0, 2, 5] }
  var board = Board(panel, rules)
  descent.settle(edit board, 50)
  before = board.inside.merit(50)
  shake(edit board, 50)
  expect not board.group_of.has(none) and rules.allow(board.group_of)
  expect board.inside.merit(50) >= before
  for group, keeper in board.keepers {
    expect keeper == rules.apart.first_where(item => board.group_of[item] == group)
  }
}
