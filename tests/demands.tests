// Examples of a limit, ties and items that are kept apart.

import consensus {
  Camp, Conflict, Consensus, Demands, GroupLimit, Link, Problem, Sorting, Tally, Wavering, combine,
  combine_with,
}
import random
import ./planted { Slips, in_turn }
import ./shorthand { core_items, link, piles, study }

fn costs(found: Consensus<Text>) -> (Int, Int) { (found.disagreements, found.usual_disagreements) }

fn two_sides() -> List<Sorting<Text>> { study(["abc|de|fg"].repeat(6) + ["abcde|fg"].repeat(4)) }

test "a limit merges groups, and leaves the camps as they were" {
  found = combine_with(two_sides(), Demands<Text> { max_groups: 2 })
  expect found.groups == piles("abcde|fg") and costs(found) == (36, 24)
  expect core_items(found) == piles("abc|de|fg")
  expect found.camps == [Camp { sorters: ["G", "H", "I", "J"], groups: piles("abcde|fg") }]
}

test "a limit that the usual groups obey changes nothing" {
  found = combine_with(two_sides(), Demands<Text> { max_groups: each(3, 10, Int.max_value()) })
  expect found == combine(two_sides()) and costs(found) == (24, 24)
}

test "the least limit is 1, which gives one group" {
  found = combine_with(two_sides(), Demands<Text> { max_groups: 1 })
  expect found.groups == piles("abcdefg") and costs(found) == (136, 24)
  expect GroupLimit.of(each(0, -1)) is none
}

test "a limit can break a usual group up" {
  sortings = study(["ab|cd|xy"].repeat(3) + ["abx|cdy"].repeat(2))
  found = combine_with(sortings, Demands<Text> { max_groups: 2 })
  expect found.groups == piles("abx|cdy") and costs(found) == (15, 10)
}

test "groups that nobody mixed can be merged, but aren't one core" {
  found = combine_with(study(["ab|cd|efg"].repeat(6)), Demands<Text> { max_groups: 2 })
  expect found.groups == piles("abcd|efg") and costs(found) == (24, 0)
  expect core_items(found) == piles("ab|cd|efg") and found.camps.is_empty()
  expect found.pair("a", "c") == Tally { together: 0, compared: 6 }
}

test "a tie makes nothing firm" {
  found = combine_with(study(["abc|def"].repeat(4) + ["ab|cdef"]), Demands { ties: piles("cd") })
  expect found.groups == piles("ab|cdef") and costs(found) == (20, 5)
  expect core_items(found) == piles("ab|def")
  expect found.wavering
    == [Wavering { item: "c", home: link(1, 3, 15), second_home: link(0, 8, 10) }]
}

test "a second home can be a group that the item is barred from" {
  sortings = study(["abc|de"].repeat(4) + ["ab|c|de"])
  found = combine_with(sortings, Demands { apart: ["a", "c"] })
  expect found.groups == piles("ab|c|de") and costs(found) == (8, 2)
  expect found.wavering
    == [Wavering { item: "c", home: link(1, 0, 0), second_home: link(0, 8, 10) }]

  limited = combine_with(sortings, Demands { max_groups: 2, apart: ["a", "c"] })
  expect limited.groups == piles("ab|cde") and costs(limited) == (18, 2)
  expect limited.wavering
    == [Wavering { item: "c", home: link(1, 0, 10), second_home: link(0, 8, 10) }]
}

test "parts that nobody compared share a group only if they're tied or there's no room" {
  sortings = study(["ab|cd", "ab|ef"].repeat(2))
  limited = combine_with(sortings, Demands<Text> { max_groups: 2 })
  for found in [limited, combine_with(sortings, Demands { ties: piles("de") })] {
    expect found.groups == piles("ab|cdef") and found.disagreements == 0
    expect core_items(found) == piles("ab|cd|ef")
  }

  roomy = combine_with(sortings, Demands { max_groups: 4, apart: ["a", "b"] })
  expect roomy.groups == piles("a|b|cd|ef") and roomy.disagreements == 4
}

test "an item that everyone left alone wavers once a demand puts it with others" {
  found = combine_with(study(["ab|x"].repeat(3)), Demands<Text> { max_groups: 1 })
  expect found.wavering == [Wavering { item: "x", home: link(0, 0, 6), second_home: none }]
}

test "demands that can't be obeyed are refused" {
  expect combine_with(two_sides(), Demands { ties: piles("az") }) fails Conflict.unsorted_item("z")
  expect combine_with(two_sides(), Demands {
    ties: piles("ab|bc"),
    apart: ["a", "c"],
  }) fails Conflict.tied_and_apart("a", "c")

  expect combine_with(two_sides(), Demands {
    max_groups: 2,
    apart: ["a", "d", "f"],
  }) fails Conflict.too_many_apart(3, 2)
}

test "a fault in the sortings is reported first" {
  expect combine_with(study(["aa"]), Demands { ties: piles("az") }) fails Problem.repeated_item(
    "A",
    "a",
  )
}

test "repeated items and empty ties are ignored" {
  demands = Demands { max_groups: 3, ties: piles("ab|bc|"), apart: ["a", "d", "f", "a"] }
  expect combine_with(two_sides(), demands) == combine(two_sides())
}

test "demands apply to items that were sorted but never compared, and to no items at all" {
  found = combine_with(study(["a", "b", "c"]), Demands {
    max_groups: 2,
    apart: ["a", "c"],
    ties: piles("bc"),
  })

  expect found.groups == piles("a|bc") and found.cores.is_empty()
  expect combine_with(study([]), Demands<Text> { max_groups: 1 }).groups.is_empty()
}

test "items and the limit can be as large or as small as an Int" {
  (smallest, largest) = (Int.min_value(), Int.max_value())
  given: List<List<Int>> = [[smallest, largest], [0]]
  sortings = ["A", "B"].map(sorter => Sorting { sorter, piles: given })
  found = combine_with(sortings, Demands { max_groups: largest, apart: [0, smallest] })
  expect found.groups == given and found.disagreements == 0
  expect core_items(found) == given
}

// Item i belongs in pile i % 6, but four times in ten a sorter picks a pile at random.
fn noisy_study(seed: Int) -> List<Sorting<Int>> {
  slips = Slips { pile_count: 6, misplaced: 0.4 }
  var rng = random.new(seed)
  List.filled_by(30, number => slips.sorting("sorter {number}", in_turn(48, 6), edit rng))
}

test "a limit of six recovers six piles from noisy sortings" {
  set_time_limit(120s)
  true_piles = List.filled_by(6, pile => List.filled_by(8, at => pile + 6 * at))
  expect combine(noisy_study(0)).groups.size >= 15
  results =
    List.filled_by(30, seed => combine_with(noisy_study(seed), Demands<Int> { max_groups: 6 }))
  expect results.count(found => found.groups == true_piles) >= 28
}

// This wouldn't compile if `combine` had gained a failure, or `Problem` a case.
test "a caller who makes no demands has only the same two failures to handle" {
  _ = combine(study(["aa"])) catch problem {
    match problem {
      :repeated_item(sorter, item) => expect (sorter, item) == ("A", "a")
      :repeated_sorter(_) => panic("there's only one sorter")
    }

    return
  }

  panic("the sorting has an item twice")
}
