fn study_of(sortings: [Sorting<Text>]) -> Study<Text> { of(sortings) }

test "items and piles are numbered in order, and an omitted item has no pile" {
  study = study_of([
    Sorting { sorter: "Ann", piles: [["pear"], [], ["leek", "kale"]] },
    Sorting { sorter: "Bo", piles: [["kale"], ["pear", "fig"]] },
  ])

  expect study.items == ["fig", "kale", "leek", "pear"]
  expect study.sorters == ["Bo", "Ann"]
  expect study.sortings == [[0, 1, none, 0], [none, 0, 0, 1]]
}

test "a sorting with no pair adds only its item" {
  study =
    study_of([Sorting { sorter: "Ann", piles: [["fig"]] }, Sorting { sorter: "Bo", piles: [] }])
  expect study.items == ["fig"] and study.sortings.is_empty() and study.sorters.is_empty()
}

test "an item can't be sorted twice, in one pile or in two" {
  repeated = Problem.repeated_item("Ann", "fig")
  expect study_of([Sorting { sorter: "Ann", piles: [["fig", "fig"]] }]) fails repeated
  expect study_of([Sorting { sorter: "Ann", piles: [["fig"], ["kale", "fig"]] }]) fails repeated
  expect "{repeated}" == "Ann sorted fig more than once"
}

test "a sorter can't have two sortings" {
  sorting = Sorting<Text> { sorter: "Ann", piles: [] }
  expect study_of([sorting, sorting]) fails :repeated_sorter("Ann")
  expect "{Problem.repeated_sorter("Ann")}" == "Ann has more than one sorting"
}
