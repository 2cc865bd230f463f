// A generated sorting is a row with each item's pile. With only three, they often overlap.
pub type Pile = Size where it < 3

pub fn grouping_of(row: [Pile?]) -> Grouping { Grouping.filled_by(row.size, item => row[item]) }

pub fn groupings_of<n>(rows: [[Pile?; n]]) -> List<Grouping> { rows.map(row => grouping_of(row)) }

fn disputes(a: [Size?], b: [Size?]) -> Int {
  disagreements(a, b, List<Size>.filled_by(a.size, item => item))
}

test "a pair is disputed when just one grouping puts it together" {
  expect disputes([0, 0, 1, 1], [7, 7, 3, 3]) == 0
  expect disputes([0, 0, 1, 1], [0, 0, 0, 1]) == 3
  expect disputes([0, 0, 0, 0], [0, 1, 2, 3]) == 6
  expect disputes([], []) == 0
}

test "omitted items are in no dispute, and don't form a pile" {
  expect disputes([0, 0, none], [0, 0, 0]) == 0
  expect disputes([none, none, 0], [0, 1, 2]) == 0
  expect disputes([0, 0, 0, none], [none, 0, 1, 1]) == 1
}

test "only the pairs among the given items are counted" {
  expect disagreements([0, 0, 0, 0], [0, 1, 2, 3], [0, 2, 3]) == 3
}

test "a grouping can be completed, listed and renumbered" {
  sparse: Grouping = [4, none, 1, 4, none]
  expect piles(sparse) == [[0, 3], [2]]
  expect piles(completed(sparse)) == [[0, 3], [1], [2], [4]]
  expect renumbered(sparse) == [0, none, 1, 0, none]
}
