import ./study { Sorting }

fn rules_for(demands: Demands<Text>) -> Rules {
  checked(demands, study.of([Sorting<Text> { sorter: "Ann", piles: [["a", "b", "c"], ["d"]] }]))
}

test "each demand's items are numbered in order, and once each" {
  expect rules_for(Demands { max_groups: 2, ties: [["c", "a", "c"], []], apart: ["d", "a", "d"] })
    == Rules { max_groups: 2, ties: [[0, 2], []], apart: [0, 3] }
}

test "an unsorted item is refused first, then a tie that's kept apart, and then the limit" {
  crowded = Demands<Text> { max_groups: 2, apart: ["d", "c", "a", "a"] }
  tied = Demands { ..crowded, ties: [["c", "b"], ["b", "a"]] }
  expect rules_for(Demands { ..tied, ties: tied.ties + [["z"]] }) fails :unsorted_item("z")
  expect rules_for(tied) fails :tied_and_apart("a", "c")
  expect rules_for(crowded) fails :too_many_apart(3, 2)
}

test "a refusal names the first items that it could" {
  expect rules_for(Demands { ties: [["z", "a"]], apart: ["y", "x"] }) fails :unsorted_item("x")
  expect rules_for(Demands {
    ties: [["d", "a"], ["c", "b"]],
    apart: ["d", "c", "b", "a"],
  }) fails :tied_and_apart("b", "c")
}

test "each refusal can be shown" {
  expect "{Conflict.unsorted_item("z")}" == "a demand names z, which nobody sorted"
  expect "{Conflict.tied_and_apart("a", "c")}" == "a and c are kept apart, but are also tied"
  expect "{Conflict.too_many_apart(3, 2)}" == "3 items are kept apart, but the limit is 2"
}
