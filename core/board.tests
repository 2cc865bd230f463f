import random
import ./grouping { Pile, groupings_of }
import ./hand { hands_of }

const item_count = 5

type Number = Size where it < item_count
type Move { item: Number, group: Number? }

fn plain_tally(sortings: [Grouping], is_counted: fn(Int, Int) -> Bool) -> Tally {
  var total = Tally {}
  for sorting in sortings {
    for i, a in sorting {
      for j, b in sorting {
        if a is none or b is none or not is_counted(i, j) { continue }
        total.compared += 1
        total.together += Int(a == b)
      }
    }
  }

  total
}

test "the board's tallies match a count of every pair" (
  rows: List<[Pile?; item_count]>,
  moves: List<Move>,
) {
  sortings = groupings_of(rows)
  panel = Panel(hands_of(sortings), item_count)
  var board = Board(panel), model = Grouping.filled(item_count, none)
  for move in moves {
    board.lift(move.item)
    if move.group is some(group) { board.place(move.item, group) }
    model[move.item] = move.group
    expect board.group_of == model
    expect board.inside
      == plain_tally(sortings, (i, j) => i < j and model[i] is not none and model[i] == model[j])

    lifted = List<Size>.filled_by(item_count, item => item).filter(item => model[item] is none)
    expected = List.filled_by(item_count, group => {
      Link { group, tally: plain_tally(sortings, (i, j) => model[i] is none and model[j] == group) }
    })

    expect board.links(lifted).sorted_by(link => link.group)
      == expected.filter(link => link.tally.together > 0)
    for link in expected {
      if link.tally.together > 0 or board.is_vacant(link.group) { continue }
      expect board.stranger_link(lifted, link.group) == link
    }

    if not lifted.is_empty() { expect not model.has(board.vacant_group()) }
  }
}

type Percent = Int where 50 <= it <= 100

test "skipping wide piles loses no link that reaches the percentage, and changes no tally" (
  rows: List<[Pile?; item_count]>,
  groups: [Number?; item_count],
  percent: Percent,
) {
  sortings = groupings_of(rows)
  panel = Panel(hands_of(sortings), item_count)
  var board = Board.arranged(panel, Grouping.filled_by(item_count, item => groups[item]))
  lifted = List<Size>.filled_by(item_count, item => item).filter(item => groups[item] is none)
  all = board.links(lifted)
  kept = board.links(lifted, percent, wide: each(0, 1))
  expect kept.all(link => all.has(link))
  expect all.all(link => kept.has(link) or not link.tally.reaches(percent))
}

test "a bundle has the links of its members, whatever piles are skipped" (
  rows: List<[Pile?; item_count]>,
  groups: [Pile; 3],
  percent: Percent,
) {
  sortings = groupings_of(rows)
  panel = Panel(hands_of(sortings), item_count)
  bundled = panel.bundled([[0, 3], [1], [2, 4]])
  var plain = Board.arranged(panel, [groups[0], groups[1], groups[2], groups[0], groups[2]])
  var board = Board.arranged(bundled, [groups[0], groups[1], groups[2]])
  expect board.inside == plain.inside

  for item in [0, 3] { plain.lift(item) }
  board.lift(0)
  expected = plain.links([0, 3]).filter(link => link.tally.reaches(percent))
  found = board.links([0], percent, wide: each(0, 64)).filter(link => link.tally.reaches(percent))
  expect found.sorted_by(link => link.group) == expected.sorted_by(link => link.group)
}

// This has enough groups that it often pays to look among just those that were omitted.
test "skipping wide piles loses no link where a few items were omitted, as items move" {
  var rng = random.new(each(0..200))
  var sortings = List.filled_by(2 + rng.below(5), _ => {
    pile_count = 1 + rng.below(2) * 20
    Grouping.filled_by(24, _ => rng.below(pile_count))
  })

  for _ in 0..rng.below(12) { sortings[rng.below(sortings.size)][rng.below(6)] = none }
  bundles = grouping.piles(Grouping.filled_by(24, item => item - Int(item == 1 or item == 9)))
  panel = Panel(hands_of(sortings), 24).bundled(bundles)
  percent = 50 + 5 * rng.below(2) * rng.below(11)
  var board = Board.arranged(panel, Grouping.filled_by(bundles.size, item => item))
  for _ in 0..20 {
    block = rng.sample(List<Size>.filled_by(bundles.size, item => item), 1 + rng.below(2))
    for item in block { board.lift(item) }
    all = board.links(block)
    kept = board.links(block, percent, wide: 0)
    expect kept.all(link => all.has(link))
      and Set.of(kept.map(link => link.group)).size == kept.size
    expect all.all(link => kept.has(link) or not link.tally.reaches(percent))
    for item in block { board.place(item, rng.below(bundles.size)) }
  }
}
