import ./grouping { Grouping, Pile, grouping_of, groupings_of }
import ./hand { hands_of }

test "only those who dispute the consensus on items that both sorted could be allies" {
  sortings: List<Grouping> = [
    [0, 1, 1, none],
    [0, 1, none, 1],
    [none, none, 0, 1],
    [0, 0, 1, 1],
    [0, none, 1, 0],
  ]
  circles = possible_alliances(hands_of(sortings), [0, 0, 1, 1])
  expect circles.largest_among([0, 1, 2, 3]) == [0, 1]
  expect circles.largest_among([2, 3, 4]) == [2, 4]
  expect circles.largest_among([0, 2, 3]).size == 1
}

const item_count = 6

type Row = [Pile?; item_count]

// The search for camps skips a bloc that has no large circle, so this is what keeps it from missing
// one.
test "whatever the view, allies are in one circle" (rows: [Row; 5], view: Row, other: Row) {
  sortings = groupings_of(rows)
  hands = hands_of(sortings)
  everyone = List<Size>.filled_by(hands.size, s => s)
  circles = possible_alliances(hands, grouping_of(other))

  // A sorter's own piles are the view that's likeliest to have allies.
  for proposal in sortings + [grouping_of(view)] {
    actual = alliances(hands, everyone, proposal, grouping_of(other))
    for _, allies in everyone.group_by(s => actual.labels[s]) {
      expect circles.largest_among(allies) == allies
    }
  }
}
