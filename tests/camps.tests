import consensus { Camp, CampPercent, Options, Sorting, combine }
import random
import ./model { Row, disagreements, moves, sortings_of }
import ./planted { Plan }
import ./shorthand { piles, study }
import ./varied { varied_study }

const usual = "abc|def"
const crosswise = "ad|be|cf"

// No pair of items is together in more than one of these.
const halves = "abcdef|ghijkl"
const pairs = "ag|bh|ci|dj|ek|fl"
const other_pairs = "ah|bi|cj|dk|el|fg"

test "a minority with its own view is a camp" {
  found = combine(study([usual, crosswise, usual, crosswise, usual]))
  expect found.groups == piles(usual)
  expect found.camps == [Camp { sorters: ["B", "D"], groups: piles(crosswise) }]
}

test "both sides of an even split are camps" {
  found = combine(study([usual, crosswise, usual, crosswise]))
  expect found.camps.map(camp => camp.sorters) == [["A", "C"], ["B", "D"]]
}

test "with two even splits, the sides that the consensus follows aren't camps" {
  found = combine(study([usual, crosswise, "ghi|jkl", "gj|hk|il"].flat_map(row => [row].repeat(5))))
  expect found.groups == piles("abc|def|ghi|jkl") and found.disagreements == 90
  expect found.camps == [
    Camp { sorters: ["F", "G", "H", "I", "J"], groups: piles(crosswise) },
    Camp { sorters: ["P", "Q", "R", "S", "T"], groups: piles("gj|hk|il") },
  ]
}

test "if a camp needs half of the sorters, only an even split has any" {
  options = Options { min_camp_percent: 50 }
  rows = [usual].repeat(3) + [crosswise].repeat(3)
  expect combine(study(rows), options).camps.map(camp => camp.sorters)
    == [["A", "B", "C"], ["D", "E", "F"]]
  expect combine(study(rows + [usual]), options).camps.is_empty()
}

test "one dissenter isn't a camp, and nor is a difference over one item" {
  expect combine(study([usual, usual, usual, crosswise])).camps.is_empty()
  expect combine(study([usual].repeat(12) + ["ab|cdef"].repeat(8))).camps.is_empty()
}

test "a sorter who's only one moved item nearer to a camp isn't in it" {
  // J is one move from the camp, and two from the consensus.
  found = combine(study(["ad|be|c"].repeat(6) + ["ade|bc"].repeat(3) + ["a|bc|de"]))
  expect found.camps == [Camp { sorters: ["G", "H", "I"], groups: piles("ade|bc") }]
}

test "making piles of the same size isn't sharing a view" {
  found = combine(study([halves].repeat(5) + [pairs].repeat(3) + [other_pairs]))
  expect found.camps == [Camp { sorters: ["F", "G", "H"], groups: piles(pairs) }]
}

test "a camp has to save more moves than its view costs" {
  // These views are two moves apart, so each member saves one.
  expect combine(study(["adefg"].repeat(3) + ["ade|fg"].repeat(2))).camps.is_empty()
  expect combine(study(["adefg"].repeat(4) + ["ade|fg"].repeat(3))).camps.size == 1
}

test "a camp still has to pay for its view once its disloyal members have left" {
  // Only the first two stay loyal. They save two moves, and their view costs two.
  rows = ["abcef|d", "abcef|d", "abf|cde", "abf|cde", "abce|df", "ab|cdef", "ab|cdef"]
  expect combine(study(rows)).camps.is_empty()
}

test "a camp can be too small" {
  sortings = study([usual].repeat(18) + [crosswise].repeat(2))
  expect combine(sortings).camps.size == 1
  expect combine(sortings, Options { min_camp_percent: 11 }).camps.is_empty()
}

test "omitting the items in question joins no camp, and a camp's view omits what it did" {
  found = combine(study(["abc|def|w|xy"].repeat(4) + ["ad|be|cf|xy|z"].repeat(2) + ["xy|z"]))
  expect found.camps == [Camp { sorters: ["E", "F"], groups: piles("ad|be|cf|xy|z") }]
}

test "sorters who omitted the items in question don't hide a camp" {
  found =
    combine(study(["ad|be|cf|wx|yz"].repeat(5) + ["abc|def|wx|yz"].repeat(3) + ["wx|yz"].repeat(6)))
  expect found.camps.map(camp => camp.sorters) == [["F", "G", "H"]]
}

test "a majority that omitted the items in question doesn't hide a camp" {
  found = combine(
    study(["abc|def|vyz|wx"].repeat(6) + ["ad|be|cf|vyz|wx"].repeat(3) + ["vwx|yz"].repeat(11))
  )
  expect found.camps.map(camp => camp.sorters) == [["G", "H", "I"]]
}

test "a majority that omitted a camp's items and differs on another doesn't hide the camp" {
  majority = ["vwx|yz", "vw|x|yz"].repeat(4)
  found = combine(study(["abc|def|vyz|wx"].repeat(4) + ["ad|be|cf|vyz|wx"].repeat(3) + majority))
  expect found.camps.map(camp => camp.sorters) == [["E", "F", "G"]]
}

test "sorters who omitted the items in question don't settle an even split" {
  found = combine(study(["abc|def|xy", "ad|be|cf|xy"].repeat(2) + ["xy"]))
  expect found.camps.map(camp => camp.sorters) == [["A", "C"], ["B", "D"]]
}

test "sorters who dissent about different items aren't in one camp" {
  majority = ["abc|def|ghi|jkl|xy"].repeat(8)
  first = ["ad|be|cf|xy"].repeat(3)
  expect combine(study(majority + first + ["gj|hk|il|xy"])).camps
    == [Camp { sorters: ["I", "J", "K"], groups: piles("ad|be|cf|xy") }]
  expect combine(study(majority + first + ["gj|hk|il|xy"].repeat(2))).camps
      .map(camp => camp.sorters)
    == [["I", "J", "K"], ["L", "M"]]
}

test "sorters who were given different items aren't camps" {
  expect combine(study([usual].repeat(3) + ["uvw|xyz"].repeat(each(2, 3)))).camps.is_empty()
}

test "sorters who lump or split everything don't hide a camp" {
  found = combine(study([crosswise].repeat(3) + [usual].repeat(6) + ["abcdef", "a|b|c|d|e|f"]))
  expect found.camps.map(camp => camp.sorters) == [["A", "B", "C"]]
}

test "a camp doesn't hide a smaller one" {
  found = combine(study([halves].repeat(8) + [pairs].repeat(4) + [other_pairs].repeat(3)))
  expect found.camps.map(camp => camp.groups) == [piles(pairs), piles(other_pairs)]
}

test "two camps aren't a majority, though together they'd have one" {
  found = combine(study([halves].repeat(5) + [pairs].repeat(4) + [other_pairs].repeat(3)))
  expect found.camps.map(camp => camp.groups) == [piles(halves), piles(pairs), piles(other_pairs)]
}

test "part of a careless majority isn't a camp" {
  // Each of these is one moved item from "abc|def|gh".
  majority = ["abc|de|fgh", "abc|df|egh", "abc|df|egh", "ab|cdef|gh"]
  bystanders = ["ab"].repeat(each(0, 2))
  found = combine(study(majority + ["ae|bf|cg|dh"].repeat(3) + bystanders))
  expect found.camps.map(camp => camp.sorters) == [["E", "F", "G"]]
}

fn card_sort(sides: [Size], seed: Int) -> Plan {
  Plan { item_count: 40, pile_count: 5, sides, misplaced: 0.1, seed }
}

test "sorters who are only careless have no camps" {
  plan = Plan { ..card_sort([each(4, 6, 20)], each(0..5)), omitted: each(0.0, 0.3, 0.6) }
  expect combine(plan.sortings()).camps.is_empty()
}

test "careless sorters' camps are found, and a majority isn't one" {
  splits: List<List<Size>> = [[14, 6], [18, 2], [11, 9], [10, 10], [8, 7, 5], [4, 4, 4, 4, 4]]
  plan = card_sort(each(splits), each(0..5))
  var expected = List<List<Text>>()
  for side, size in plan.sides {
    if size <= 10 { expected.push(plan.sorters(side)) }
  }

  expect combine(plan.sortings()).camps.map(camp => camp.sorters).sorted() == expected
}

// Rows are repeated, since camps are rare among unrelated ones.
type Copies = Size where 1 <= it <= 4

fn repeated(views: [(Row, Copies)]) -> List<Sorting<Int>> {
  sortings_of(views.flat_map(((row, copies)) => [row].repeat(copies)))
}

test "nobody is in two camps, or in one whose view they don't share" (views: [(Row, Copies); 4]) {
  check_camps(repeated(views), 10)
}

test "camps keep their rules in larger studies" (seed: Int, percent: CampPercent) {
  check_camps(varied_study(seed), percent)
}

// The generated tests would pass without checking much, if their studies had no camps.
test "camps are common in the larger studies" {
  studies = List.filled_by(100, seed => varied_study(seed))
  expect studies.count(sortings => not combine(sortings).camps.is_empty()) >= 25
  for sortings in studies { check_camps(sortings, 10) }
}

fn check_camps(given: [Sorting<Int>], percent: CampPercent) {
  found = combine(given, Options { min_camp_percent: percent })
  sortings = given.filter(sorting => sorting.piles.flatten().size >= 2)
  members = found.camps.flat_map(camp => camp.sorters)
  expect Set.of(members).size == members.size
  expect found.camps.map(camp => -camp.sorters.size).is_sorted()

  var dissenting = 0
  for at, camp in found.camps {
    theirs = sortings.filter(sorting => camp.sorters.has(sorting.sorter))
    expect theirs.map(sorting => sorting.sorter).sorted() == camp.sorters
    expect 2 <= theirs.size <= sortings.size / 2 and 100 * theirs.size >= percent * sortings.size
    expect camp.groups.flatten().sorted() == model.items_of(theirs)
    for sorting in theirs {
      if model.items_of([sorting]) == model.items_of(theirs) {
        expect disagreements(theirs, camp.groups) <= disagreements(theirs, sorting.piles)
      }
    }

    if holds_view(theirs, camp.groups, found.groups) {
      dissenting += 1
    } else {
      expect found.camps.size == 2 and is_half(found.camps[1 - at], sortings, found.groups)
      expect holds_view(theirs, camp.groups, found.camps[1 - at].groups)
    }
  }

  expect found.camps.is_empty() or dissenting > 0
}

// Whether each sorting disputes fewer pairs with `view` than with `other` and is at least two moved
// items nearer to it, and by over half of the moves between the two on its own items. Those
// savings, less one each, also have to exceed all of the moves between the two.
fn holds_view(theirs: [Sorting<Int>], view: [List<Int>], other: [List<Int>]) -> Bool {
  savings = theirs.map(sorting => moves(sorting.piles, other) - moves(sorting.piles, view))
  theirs.all(sorting => disagreements([sorting], view) < disagreements([sorting], other))
    and savings.all(saved => saved >= 2)
    and every at in 0..theirs.size { 2 * savings[at] > gap(theirs[at], view, other) }
    and savings.sum() - theirs.size > moves(view, other)
}

// Whether a camp has as many members as there are others who sorted the items in question.
fn is_half(camp: Camp<Int>, sortings: [Sorting<Int>], groups: [List<Int>]) -> Bool {
  widest = sortings.map(sorting => gap(sorting, camp.groups, groups)).max() else 0
  camp.sorters.size == sortings.count(sorting => {
    not camp.sorters.has(sorting.sorter) and 10 * gap(sorting, camp.groups, groups) > widest
  })
}

// The moves between two groupings, on just the items that a sorting included.
fn gap(sorting: Sorting<Int>, a: [List<Int>], b: [List<Int>]) -> Int {
  included = sorting.piles.flatten()
  moves(a.map(group => group.filter(item => included.has(item))), b)
}

test "sorters' names decide nothing" (views: [(Row, Copies); 4]) {
  sortings = repeated(views)
  alias = Map.of_pairs(
    List.filled_by(
      sortings.size,
      at => (sortings[at].sorter, sortings[sortings.size - 1 - at].sorter),
    )
  )
  found = combine(sortings)
  renamed = combine(sortings.map(sorting => Sorting { ..sorting, sorter: alias[sorting.sorter] }))
  expect (renamed.groups, renamed.cores, renamed.wavering)
    == (found.groups, found.cores, found.wavering)
  expect renamed.camps == found.camps.map(camp => Camp {
    ..camp,
    sorters: camp.sorters.map(name => alias[name]).sorted(),
  })
}

test "the order of the sortings doesn't change the camps" (views: [(Row, Copies); 4], seed: Int) {
  var shuffled = repeated(views), rng = random.new(seed)
  rng.shuffle(edit shuffled)
  expect combine(shuffled) == combine(repeated(views))
}

test "sorters who agree have no camps or disagreements, whatever they omit" (seed: Int) {
  plan = Plan { item_count: 12, pile_count: 3, sides: [8], misplaced: 0.0, omitted: 0.5, seed }
  found = combine(plan.sortings())
  expect found.camps.is_empty() and found.disagreements == 0
}
