// Generated inputs, and SPEC.md's terms worked out pair by pair, with none of the package's
// code.

import consensus { Demands, Heading, NamedSorting, Sorting, Tally }

const item_count = 7

// A generated sorting has the name of each item's pile, or none if it's omitted.
pub type PileName = Int where 0 <= it < 4
pub type CompleteRow = [PileName; item_count]
pub type Row = [PileName?; item_count]

pub fn as_row(complete: CompleteRow) -> Row {
  var row: Row = [none; item_count]
  for item, name in complete { row[item] = name }
  row
}

pub fn sortings_of(rows: [Row]) -> List<Sorting<Int>> {
  List.filled_by(rows.size, at => {
    var members = List.filled(4, List<Int>())
    for item, place in rows[at] {
      if place is some(name) { members[name].push(item) }
    }

    Sorting { sorter: "sorter {at}", piles: members }
  })
}

pub fn items_of(sortings: [Sorting<Int>]) -> List<Int> {
  Set.of(sortings.flat_map(sorting => sorting.piles.flatten())).keys().sorted()
}

// This is none unless the piles include both items.
fn are_together(groups: [List<Int>], a: Int, b: Int) -> Bool? {
  (try groups.find_where(group => group.has(a))) == (try groups.find_where(group => group.has(b)))
}

// Covers each pair of one of `these` with a different item in `those`.
pub fn tally(sortings: [Sorting<Int>], these: [Int], those: [Int]) -> Tally {
  var total = Tally {}
  for sorting in sortings {
    for a in these {
      for b in those {
        if a != b and are_together(sorting.piles, a, b) is some(is_together) {
          total.compared += 1
          total.together += Int(is_together)
        }
      }
    }
  }

  total
}

// Whether some items are all held together, by ties and by pairs that someone put together.
pub fn is_one_part(sortings: [Sorting<Int>], items: [Int], ties: [List<Int>] = []) -> Bool {
  links = sortings.flat_map(sorting => sorting.piles) + ties
  var reached: List<Int> = [items[0]]
  for _ in items {
    touched = links.filter(link => link.any(item => reached.has(item))).flatten()
    reached = items.filter(item => reached.has(item) or touched.has(item))
  }

  reached == items
}

// The groups have to have every item that's named.
pub fn obeys(groups: [List<Int>], demands: Demands<Int>) -> Bool {
  groups.count(group => not group.is_empty()) <= (demands.max_groups else groups.size)
    and demands.ties.all(tie => tie.all(a => tie.all(b => are_together(groups, a, b) == true)))
    and demands.apart.all(a => demands.apart.all(b => are_together(groups, a, b) == (a == b)))
}

// Every way to put some items in groups.
pub fn all_groupings(items: [Int]) -> List<List<List<Int>>> {
  item = items.last() else return [[]]
  all_groupings(items[..items.size - 1]).flat_map(groups => {
    List.filled_by(groups.size + 1, target => {
      var longer = copy groups
      longer.grow_to(target + 1, [])
      longer[target].push(item)
      longer
    })
  })
}

// How many sortings included both an item and at least one member of a group.
pub fn witnesses(sortings: [Sorting<Int>], item: Int, group: [Int]) -> Int {
  sortings.count(sorting => {
    included = sorting.piles.flatten()
    included.has(item) and group.any(member => included.has(member))
  })
}

// How often an item had a pile to itself, among the sortings that had it and any other.
pub fn solitude(sortings: [Sorting<Int>], item: Int) -> Tally {
  counted = sortings.filter(sorting => items_of([sorting]).size >= 2)
  Tally {
    together: counted.count(sorting => sorting.piles.any(pile => pile == [item])),
    compared: counted.count(sorting => items_of([sorting]).has(item)),
  }
}

pub fn disagreements(sortings: [Sorting<Int>], groups: [List<Int>]) -> Int {
  items = groups.flatten()
  sortings.sum(sorting => items.sum(a => items.count(b => {
    a < b and are_together(sorting.piles, a, b) is some(said) and are_together(groups, a, b) != said
  })))
}

// The fewest of the items in both groupings that have to change piles, to turn one into the other.
// It tries every way to match their piles.
pub fn moves(a: [List<Int>], b: [List<Int>]) -> Int {
  // For each choice of b's piles that have been matched so far, the most items that can stay.
  var most = Map<List<Int>, Int>(), shared = 0
  most[List<Int>()] = 0
  for pile in a {
    earlier = copy most
    for at, other in b {
      overlap = pile.count(item => other.has(item))
      shared += overlap
      for matched, staying in earlier {
        if overlap == 0 or matched.has(at) { continue }
        edit best = most.get_or_insert((matched + [at]).sorted(), 0)
        best = max(best, staying + overlap)
      }
    }
  }

  shared - (most.values().max() else 0)
}

// A group's suggested headings. The names' letters have to be ASCII or é, typed in either way.
pub fn headings(sortings: [NamedSorting<Int>], group: [Int]) -> List<Heading> {
  typed = sortings.flat_map(sorting => matching_names(sorting, group))
  names = Set.of(typed.map(given => name_of(given))).keys()
  found = names.map(name => {
    Heading {
      name: shown(typed.filter(given => name_of(given) == name)),
      sorters: sortings.count(sorting => {
        matching_names(sorting, group).any(given => name_of(given) == name)
      }),
    }
  })

  found.sorted_by(heading => (-heading.sorters, name_of(heading.name)))
}

fn spelling_of(typed: Str) -> Text { typed.replace("e\u{301}", "\u{e9}") }

fn name_of(typed: Str) -> Text { spelling_of(typed).lower_ascii() }

// The commonest spelling, as it's most often typed. Ties go to the first in character order.
fn shown(typed: [Text]) -> Text {
  spellings = typed.map(given => spelling_of(given))
  typed_ways = typed.filter(given => spelling_of(given) == commonest(spellings))
  commonest(typed_ways)
}

fn commonest(texts: [Text]) -> Text { texts.sorted_by(a => (-texts.count(b => a == b), a[..]))[0] }

pub const spaces = " \t\u{a0}\u{200b}\u{200e}\u{200f}\u{2060}\u{feff}".char_list()

fn without_spaces(name: Str) -> Text {
  var chars = name.char_list()
  for _ in 0..2 {
    while chars.last() is some(last) and spaces.has(last) { _ = chars.pop() }
    chars.reverse()
  }

  chars.map(char => "{char}").join("")
}

fn matching_names(sorting: NamedSorting<Int>, group: [Int]) -> List<Text> {
  sorted = group.count(item => sorting.piles.any(pile => pile.items.has(item)))
  matching = sorting.piles.filter(pile => {
    shared = group.count(item => pile.items.has(item))
    not pile.items.is_empty() and 3 * shared >= 2 * max(pile.items.size, sorted)
  })

  matching.map(pile => without_spaces(pile.name)).filter(name => name != "")
}
