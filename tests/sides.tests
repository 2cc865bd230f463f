// Studies whose camps are beyond doubt. The sorters on a side share one view, and the sides' views
// are unrelated, so these tests need none of the rules for borderline camps.

import consensus { Options, Sorting, combine }
import random
import ./model
import ./planted { Slips }

const item_count = 60

type SideSize = Size where 1 <= it <= 12
type PileCount = Size where 2 <= it <= 10
type Side { size: SideSize, pile_count: PileCount }

fn sorters(side: Int, size: Size) -> List<Text> {
  List.filled_by(size, number => "{side}.{number}").sorted()
}

// Deals the items evenly into piles, and returns each item with its pile.
fn dealt(items: [Int], pile_count: PileCount, edit rng: random.Rng) -> List<(Int, Int)> {
  var shuffled = copy items
  rng.shuffle(edit shuffled)
  List.filled_by(shuffled.size, at => (shuffled[at], at % pile_count))
}

fn study_of(sides: [Side], seed: Int) -> List<Sorting<Int>> {
  var rng = random.new(seed), sortings = List<Sorting<Int>>()
  for at, side in sides {
    view = dealt(List.filled_by(item_count, item => item), side.pile_count, edit rng)
    for sorter in sorters(at, side.size) { sortings.push(consensus.from_labels(sorter, view)) }
  }

  sortings
}

fn camps_of(sortings: [Sorting<Int>]) -> List<List<Text>> {
  combine(sortings, Options { min_camp_percent: 0 }).camps.map(camp => camp.sorters).sorted()
}

test "a camp is one whole side, however many piles each side makes" (sides: [Side; 4], seed: Int) {
  everyone = List.filled_by(sides.size, at => sorters(at, sides[at].size))
  for camp in camps_of(study_of(sides, seed)) { expect everyone.has(camp) }
}

test "unrelated sides aren't one camp, though both are nearer to one's view than to the consensus" {
  sides = [(2, 2), (1, 2), (4, 3), (1, 2)].map(((size, pile_count)) => Side { size, pile_count })
  expect camps_of(study_of(sides, 4)).has(sorters(0, 2))
}

test "each side of two or more is a camp, unless the consensus or a majority follows it" (
  sides: [Side; 4],
  seed: Int,
) {
  sortings = study_of(sides, seed)
  found = combine(sortings, Options { min_camp_percent: 0 })
  for at, side in sides {
    theirs = sortings.first_where(sorting => sorting.sorter == "{at}.0") else panic("no sorters")
    if side.size < 2 or found.camps.any(camp => camp.sorters == sorters(at, side.size)) { continue }

    // Three moved items can't dispute more pairs than this. Two views may also be near by chance.
    expect model.disagreements([theirs], found.groups) <= 3 * item_count
      or 2 * sortings.count(other => 3 * model.moves(other.piles, theirs.piles) <= item_count)
        > sortings.size
  }
}

// Puts about a fifth of the items in a random pile.
fn careless(sorting: Sorting<Int>, edit rng: random.Rng) -> Sorting<Int> {
  var view = List<(Int, Int)>()
  for number, pile in sorting.piles { view.extend(pile.map(item => (item, number))) }
  Slips { pile_count: sorting.piles.size, misplaced: 0.2 }.sorting(sorting.sorter, view, edit rng)
}

// A few careless sorters are sometimes alike by chance, so this asks for 19 studies in 20.
test "a careless majority is rarely in a camp, however many piles the rest make" {
  var studies = 0, misread = 0
  for majority_piles in [3, 4, 6] {
    for other_piles in [2, 4, 8, 10] {
      for seed in 0..5 {
        minority = Side { size: 4, pile_count: other_piles }
        exact = study_of([Side { size: 12, pile_count: majority_piles }, minority, minority], seed)
        var rng = random.new(seed)
        camps = camps_of(exact.map(sorting => careless(sorting, edit rng)))
        studies += 1
        misread += Int(camps.flatten().any(sorter => sorters(0, 12).has(sorter)))
      }
    }
  }

  expect misread <= studies / 20
}

// Everyone sorts the common items, and in the same way.
const common = List.filled_by(12, item => item)
const deck = List.filled_by(48, item => 100 + item)
const other_deck = List.filled_by(48, item => 200 + item)

// A side that has its own view of some items.
fn side_with(side: Int, size: Size, items: [Int], edit rng: random.Rng) -> List<Sorting<Int>> {
  view = common.map(item => (item, item % 4)) + dealt(items, 4, edit rng)
  sorters(side, size).map(sorter => consensus.from_labels(sorter, view))
}

type Bystanders = Size where it <= 20

test "sorters who omitted the items in question change no camp" (
  sizes: [SideSize; 2],
  bystanders: Bystanders,
  seed: Int,
) {
  var rng = random.new(seed)
  sortings = side_with(0, sizes[0], deck, edit rng) + side_with(1, sizes[1], deck, edit rng)
  expect camps_of(sortings + side_with(2, bystanders, [], edit rng)) == camps_of(sortings)
}

test "sorters who omitted the items in question hide no camp, though an item of theirs wavers" (
  bystanders: Bystanders,
  seed: Int,
) {
  var rng = random.new(seed)
  var sortings = side_with(0, 7, deck, edit rng)
    + side_with(1, 4, deck, edit rng)
    + side_with(2, bystanders, [], edit rng)
  for edit sorting in sortings { sorting.piles[rng.below(2)].push(-1) }
  expect camps_of(sortings) == [sorters(1, 4)]
}

type Minority = Size where 1 <= it <= 4

test "sides that were given different decks are never one camp" (
  minorities: [(Minority, Bool); 3],
  seed: Int,
) {
  var rng = random.new(seed), expected = List<List<Text>>()
  var sortings = side_with(3, 13, deck + other_deck, edit rng)
  for at, (size, has_first) in minorities {
    sortings.extend(side_with(at, size, if has_first { deck } else { other_deck }, edit rng))
    if size >= 2 { expected.push(sorters(at, size)) }
  }

  expect camps_of(sortings) == expected
}
