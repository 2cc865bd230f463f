// Suggests headings for groups, from the names that sorters gave their piles.

import unicode
import ./spaces
import ./terms {
  are_counted, are_disjoint, are_ranked, gave, has_key, shared_items, sorters_giving, suggests,
  times_listed,
}

part proofs/suggesting

// A pile whose name is blank is unnamed.
pub data Pile<Item: Owned> { name: Text = "", items: List<Item> }

// This is a type of its own so that a Sorting has no names, and they can't affect a consensus.
pub data NamedSorting<Item: Owned> { sorter: Text, piles: List<Pile<Item>> }

// A name, and how many sorters gave it to a pile that matches the group.
pub data Heading { name: Text, sorters: Int }

// Each group's headings. No item may be in two groups, or twice in a sorting.
pub fn suggest<Item: Owned + Copy + Key>(
  sortings: [NamedSorting<Item>],
  groups: [List<Item>],
) -> List<List<Heading>> {
  proved require are_disjoint(groups)
  claim result.size == groups.size
  claim every number, group in groups { are_counted(result[number], sortings, group) }
  claim every listed in result { are_ranked(listed) }

  group_of = group_numbers(groups)
  var names = List.filled(groups.size, List<Text>())
  for at, sorting in sortings {
    invariant names.size == groups.size
    invariant every number, group in groups {
      every key: Text {
        times_given(names[number], key) == sorters_giving(sortings[..at], key, group)
      }
    }

    given = names_given(sorting.piles, group_of)
    spec before = names
    for group, name in given {
      invariant names.size == groups.size
      invariant every number in 0..groups.size {
        names[number]
          == if given.get(number) is some(added) and not _rest.has(number) {
            before[number] + [added]
          } else {
            before[number]
          }
      }

      names[group].push(name)
    }

    prove every number, group in groups {
      every key: Text {
        (given.get(number) is some(name) and has_key(name, key)) == gave(sorting, key, group)
      }
    } by {
      same_names(sorting, given, number, groups, group_of)
    }
  }

  names.map(each => ranked(each))
}

fn group_numbers<Item: Owned + Copy + Key>(groups: [List<Item>]) -> Map<Item, Size> {
  proved require are_disjoint(groups)
  claim is_index(result, groups)

  var group_of = Map<Item, Size>()
  for number, group in groups {
    invariant every other, home in group_of { home < groups.size and groups[home].has(other) }
    invariant every earlier in 0..number {
      every other in groups[earlier] { group_of.has(other) }
    }

    for item in group { group_of[item] = number }
  }

  proof one_home_each(groups)

  group_of
}

// One sorter's name for each group that a named pile of theirs matches. Two piles can't both have
// two thirds of a group, so there's only one.
fn names_given<Item: Owned + Copy + Key>(
  piles: [Pile<Item>],
  group_of: Map<Item, Size>,
) -> Map<Size, Text> {
  claim are_given(result, piles, piles.size, group_of)

  homes = piles.map(pile => pile.items.filter_map(item => group_of.get(item)))
  sorted = counts(homes.flatten())
  proof same_homes(piles, homes, group_of)
  var names = Map<Size, Text>()
  for at, pile in piles {
    invariant are_given(names, piles, at, group_of)

    name = spaces.trim(pile.name)
    if name.is_empty() { continue }
    overlaps = counts(homes[at])
    for group, shared in overlaps {
      invariant every other, given in names {
        any p in 0..=at {
          is_match(piles, p, other, group_of) and spaces.trim(piles[p].name) == given
        }
      }

      invariant every other: Size {
        every p in 0..=at {
          if is_match(piles, p, other, group_of) and (p < at or not _rest.has(other)) {
            names.has(other)
          }
        }
      }

      whole = sorted.get(group) else panic("the sorter sorted each item of their pile")
      if 3 * shared >= 2 * pile.items.size and 3 * shared >= 2 * whole { names[group] = name }
    }
  }

  names
}

// How many times each group is listed, if it is at all.
fn counts(groups: [Size]) -> Map<Size, Int> {
  claim every group: Size {
    (result.get(group) else 0) == groups.count_of(group) and result.has(group) == groups.has(group)
  }

  var times = Map<Size, Int>()
  for group in groups { times.get_or_insert(group, 0) += 1 }
  times
}

// Ties go by the names themselves, so that the order of the sortings can't affect them.
fn ranked(names: [Text]) -> List<Heading> {
  claim are_ranked(result)
  claim every heading in result {
    unicode.name_key(heading.name) returns _
      and heading.sorters == times_given(names, unicode.name_key(heading.name))
  }

  claim every key: Text {
    result.count(heading => has_key(heading.name, key)) == Int(times_given(names, key) > 0)
  }

  var by_key = Map<Text, List<Text>>()
  for at, name in names {
    invariant are_sorted_out(by_key.entry_list(), names[..at])

    by_key.get_or_insert(unicode.name_key(name), []).push(name)
  }

  var alike = by_key.entry_list()
  alike.sort_by(entry => (-entry.value.size, entry.key[..]))
  prove are_sorted_out(alike, names)
  headings =
    alike.map(entry => Heading { name: shown_spelling(entry.value), sorters: entry.value.size })
  proof same_keys(headings, alike)
  headings
}

// The commonest spelling of a name, as it's most often typed. A spelling is the same whether its
// accented letters are typed as one character or two.
fn shown_spelling(typed: [Text]) -> Text {
  claim typed.has(result)

  // Most names are typed in only one way, and there may be millions, so this saves grouping them.
  if typed.all(each => each == typed[0]) { return typed[0] }
  spelled_alike = commonest_by(typed.map(each => each[..]), each => unicode.nfc(each))
  commonest_by(spelled_alike, each => each)[0]
}

// The texts that have the commonest key. Of equally common keys, the first in character order wins.
fn commonest_by(texts: [Str], key_of: fn(Str) -> Text) -> List<Str> {
  claim result.size > 0 and every text in result { texts.has(text) }

  alike = texts.group_by(key_of).entry_list()
  best = alike.min_by(entry => (-entry.value.size, entry.key[..])) else panic("there's a text")
  best.value
}
