import consensus { Consensus, Sorting, Tally, combine }
import random
import ./model { CompleteRow, Row, sortings_of }
import ./planted { Plan }
import ./shorthand { core_items, piles, study }
import ./varied { varied_study }

test "the majority decides each pair" {
  found = combine(study(["ab|cd", "abc|d", "ab|cd"]))
  expect found.groups == piles("ab|cd")
  expect found.disagreements == 3
  expect found.pair("c", "d") == Tally { together: 2, compared: 3 }
  expect found.pair("c", "z") is none
}

test "a pair is judged only by those who sorted both items" {
  found = combine(study(["abx|c", "ab|c", "ab|c", "ab|cy"]))
  expect found.groups == piles("abx|cy") and found.disagreements == 0
  expect found.pair("a", "x")?.share() == 1.0
  expect found.pair("x", "y") == Tally { together: 0, compared: 0 }
  expect found.pair("x", "y")?.share() is none
}

test "sortings of different items aren't joined" {
  expect combine(study(["ab", "cd", "e"])).groups == piles("ab|cd|e")
}

test "nothing sorted gives no groups" {
  expect combine(study([])).groups.is_empty()
  expect combine(study(["", "|"])).groups.is_empty()
}

test "items are compared exactly, and the empty text is one" {
  given: List<List<Text>> = [["Fig", ""], ["fig"]]
  found = combine(["A", "B"].map(sorter => Sorting { sorter, piles: given }))
  expect found.groups == [["", "Fig"], ["fig"]] and found.disagreements == 0
  expect core_items(found) == found.groups
}

test "the same problem is reported whatever the order" {
  sortings = study(["b|b", "aa"])
  expect combine(sortings) fails :repeated_item("B", "a")
  expect combine(sortings.reversed()) fails :repeated_item("B", "a")
}

test "items with the same label share a pile" {
  expect consensus.from_labels("run", [(1, "x"), (2, "y"), (3, "x")]).piles == [[1, 3], [2]]
}

test "every item is in one group, and the counts are the model's" (rows: List<Row>) {
  sortings = sortings_of(rows)
  check_groups(sortings, combine(sortings))
}

test "groups and counts are right in larger studies" (seed: Int) {
  sortings = varied_study(seed)
  check_groups(sortings, combine(sortings))
}

pub fn check_groups(sortings: [Sorting<Int>], found: Consensus<Int>) {
  items = model.items_of(sortings)
  expect found.groups.flatten().sorted() == items
  expect found.groups.is_sorted()
    and found.groups.all(group => group.size > 0 and group.is_sorted())
  expect found.disagreements == model.disagreements(sortings, found.groups)
  for a in items {
    for b in items {
      if a != b { expect found.pair(a, b) == model.tally(sortings, [a], [b]) }
    }
  }
}

test "no complete sorting beats the consensus" (rows: List<CompleteRow>) {
  sortings = sortings_of(rows.map(row => model.as_row(row)))
  achieved = model.disagreements(sortings, combine(sortings).groups)
  for sorting in sortings {
    expect achieved <= model.disagreements(sortings, sorting.piles)
  }
}

test "moving one item or merging two groups wouldn't help" (rows: List<Row>) {
  sortings = sortings_of(rows)
  found = combine(sortings)
  for home in found.groups {
    for block in home.map(item => [item].list()) + [home] {
      others = found.groups.map(group => group.filter(item => not block.has(item))) + [[]]
      for target in 0..others.size {
        var moved = copy others
        moved[target].extend(block)
        expect found.disagreements <= model.disagreements(sortings, moved)
      }
    }
  }
}

test "every group is held together by pairs that someone put together" (rows: List<Row>) {
  sortings = sortings_of(rows)
  for group in combine(sortings).groups { expect model.is_one_part(sortings, group) }
}

test "pile names and order change nothing" (rows: List<Row>, seed: Int) {
  var rng = random.new(seed)
  sortings = sortings_of(rows)
  var disguised = sortings.map(sorting => {
    names = rng.sample(["fruit", "other", "", "Other"], sorting.piles.size)
    var labeled = List<(Int, Str)>()
    for at, pile in sorting.piles { labeled.extend(pile.map(item => (item, names[at]))) }
    rng.shuffle(edit labeled)
    consensus.from_labels(sorting.sorter, labeled)
  })

  rng.shuffle(edit disguised)
  expect combine(disguised) == combine(sortings)
}

test "a sorter who omits everything, or all but one item, changes nothing" (rows: List<Row>) {
  sortings = sortings_of(rows)
  idle = Sorting {
    sorter: "idle",
    piles: [model.items_of(sortings).first_items(each(0, 1)).list()],
  }

  expect combine(sortings + [idle]) == combine(sortings)
}

test "twenty noisy runs on samples of 2,000 items recover the clusters" {
  plan = Plan { item_count: 2_000, pile_count: 10, sides: [20], misplaced: 0.05, omitted: 0.2 }
  view = plan.view(0)
  clusters = List.filled_by(view.size, item => item).group_by(item => view[item].1).values()
  expect combine(plan.sortings()).groups == clusters
}
