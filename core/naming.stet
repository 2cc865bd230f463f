// Turns numbers back into what they stand for. A number is a position in a list of names.

import ./grouping { is_complete, share_a_pile }
import ./terms { are_together, times_listed }

pub fn named<Name: Owned + Copy>(numbers: [Size], names: [Name]) -> List<Name> {
  claim is_naming(result, numbers, names)

  numbers.map(number => names[number])
}

// Lists a grouping's piles by their items' names.
pub fn piles<Name: Owned + Copy>(places: [Size?], names: [Name]) -> List<List<Name>> {
  spec fits = places.size == names.size and names.all_distinct(name => name)

  claim are_namings(result, grouping.piles(places), names)
  claim every pile in result { pile.size > 0 }
  claim if fits {
    every name: Name { times_listed(result, name) <= Int(names.has(name)) }
  }

  claim if fits and is_complete(places) {
    every name: Name { times_listed(result, name) == Int(names.has(name)) }
  }

  claim if fits { stands_for(places, result, names) }

  numbered = grouping.piles(places)
  listed = numbered.map(pile => named(pile, names))
  proof if fits {
    same_times_listed(listed, numbered, names)
    same_pairs(listed, numbered, names)
  }

  listed
}

// Whether a grouping includes the same items as some piles, and puts the same ones together.
pub spec fn stands_for<Name: Exact>(places: [Size?], piles: [List<Name>], names: [Name]) -> Bool {
  places.size == names.size and every a in 0..names.size {
    every b in 0..names.size {
      share_a_pile(places, a, b) == are_together(piles, names[a], names[b])
    }
  }
}

pub spec fn is_naming<Name: Exact>(listed: [Name], numbers: [Size], names: [Name]) -> Bool {
  listed.size == numbers.size and every at, number in numbers {
    0 <= number < names.size and identical(listed[at], names[number])
  }
}

pub spec fn are_namings<Name: Exact>(
  piles: [List<Name>],
  numbered: [List<Size>],
  names: [Name],
) -> Bool {
  piles.size == numbered.size
    and every p in 0..piles.size { is_naming(piles[p], numbered[p], names) }
}

pub proof fn same_times_listed<Name: Owned>(
  piles: [List<Name>],
  numbered: [List<Size>],
  names: [Name],
) {
  require names.all_distinct(name => name), are_namings(piles, numbered, names)
  decreases piles.size
  claim every number, name in names {
    times_listed(piles, name) == times_listed(numbered, Size(number))
  }

  claim every name: Name { names.has(name) or times_listed(piles, name) == 0 }

  if piles.size > 0 {
    last = piles.size - 1
    same_times_listed(piles[..last], numbered[..last], names)
    same_counts(piles[last], numbered[last], names)
  }
}

proof fn same_pairs<Name: Owned>(piles: [List<Name>], numbered: [List<Size>], names: [Name]) {
  require names.all_distinct(name => name), are_namings(piles, numbered, names)
  claim every a in 0..names.size {
    every b in 0..names.size {
      are_together(piles, names[a], names[b]) == are_together(numbered, Size(a), Size(b))
    }
  }
}

pub proof fn same_counts<Name: Owned>(listed: [Name], numbers: [Size], names: [Name]) {
  require names.all_distinct(name => name), is_naming(listed, numbers, names)
  decreases listed.size
  claim every number, name in names { listed.count_of(name) == numbers.count_of(Size(number)) }
  claim every name: Name { names.has(name) or listed.count_of(name) == 0 }

  if listed.size > 0 {
    same_counts(listed[..listed.size - 1], numbers[..numbers.size - 1], names)
  }
}
