test "the consensus can be better than every sorting" {
  sortings: List<Grouping> = [
    [1, 0, 0, 1, 1, 1],
    [0, 1, 0, 1, 1, 1],
    [0, 0, 0, 0, 1, 1],
    [0, 0, 0, 1, 0, 1],
    [0, 0, 0, 1, 1, 2],
  ]
  best = best_grouping(sortings, 6)
  expect grouping.piles(best.grouping) == [[0, 1, 2], [3, 4, 5]]
  expect best.disagreements == 22
}

test "with no sortings, every item is alone" {
  expect grouping.piles(best_grouping([], 2).grouping) == [[0], [1]]
  expect best_grouping([], 0) == Candidate { grouping: [], disagreements: 0 }
}
