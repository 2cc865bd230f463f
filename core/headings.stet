// Suggests headings for groups, from the names that sorters gave their piles.

import unicode

// A pile whose name is blank is unnamed.
pub data Pile<Item: Owned> { name: Text = "", items: List<Item> }

// This is a type of its own so that a Sorting has no names, and they can't affect a consensus.
pub data NamedSorting<Item: Owned> { sorter: Text, piles: List<Pile<Item>> }

// A name, and how many sorters gave it to a pile that matches the group.
pub data Heading { name: Text, sorters: Int }

// Each group's headings. No item may be in two groups, or twice in a sorting.
pub fn suggest<Item: Owned + Copy + Key>(
  sortings: [NamedSorting<Item>],
  groups: [List<Item>],
) -> List<List<Heading>> {
  group_of = group_numbers(groups)
  var names = List.filled(groups.size, List<Text>())
  for sorting in sortings {
    for group, name in names_given(sorting.piles, group_of) { names[group].push(name) }
  }

  names.map(given => ranked(given))
}

fn group_numbers<Item: Owned + Copy + Key>(groups: [List<Item>]) -> Map<Item, Size> {
  var group_of = Map<Item, Size>()
  for number, group in groups {
    for item in group { group_of[item] = number }
  }

  group_of
}

// One sorter's name for each group that a named pile of theirs matches. Two piles can't both have
// two thirds of a group, so there's only one.
fn names_given<Item: Owned + Copy + Key>(
  piles: [Pile<Item>],
  group_of: Map<Item, Size>,
) -> Map<Size, Text> {
  homes = piles.map(pile => pile.items.filter_map(item => group_of.get(item)))
  sorted = counts(homes.flatten())
  var names = Map<Size, Text>()
  for at, pile in piles {
    name = unicode.trim(pile.name)
    if name.is_empty() { continue }
    for group, shared in counts(homes[at]) {
      whole = sorted.get(group) else panic("the sorter sorted each item of their pile")
      if 3 * shared >= 2 * pile.items.size and 3 * shared >= 2 * whole { names[group] = name }
    }
  }

  names
}

// How many times each group is listed, if it is at all.
fn counts(groups: [Size]) -> Map<Size, Int> {
  var times = Map<Size, Int>()
  for group in groups { times.get_or_insert(group, 0) += 1 }
  times
}

// Ties go by the names themselves, so that the order of the sortings can't affect them.
fn ranked(names: [Text]) -> List<Heading> {
  var alike = names.group_by(name => unicode.name_key(name)).entry_list()
  alike.sort_by(entry => (-entry.value.size, entry.key[..]))
  alike.map(entry => Heading { name: commonest(entry.value), sorters: entry.value.size })
}

fn commonest(spellings: [Text]) -> Text {
  in_order = spellings.sorted()
  runs = in_order.chunks_by(spelling => spelling[..])
  longest = runs.max_by(run => run.size) else panic("each name has a spelling")
  longest[0]
}
