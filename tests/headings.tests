// Piles with names, and the headings that they suggest.

import consensus {
  Consensus, Demands, Heading, NamedSorting, Pile, Sorting, combine, combine_with, without_names,
}
import random
import ./model { Row, sortings_of }
import ./shorthand { study }
import ./varied { varied_study }

// Writes sortings briefly. In "Fruit=ab|=cd", the pile of a and b is named Fruit, and the other has
// no name. The sorters are A, B, C and so on.
fn named_study(rows: [Str]) -> List<NamedSorting<Text>> {
  List.filled_by(rows.size, at => {
    NamedSorting { sorter: "{Char(u8(65 + at))}", piles: rows[at].split('|').map(pile_of) }
  })
}

fn pile_of(text: Str) -> Pile<Text> {
  (name, letters) = text.cut('=')
  Pile { name, items: (letters else panic("each pile has an =")).char_list().map(c => "{c}") }
}

// Writes each group with its headings, as in "ab: Fruit 3, Sweet 2".
fn described(found: Consensus<Text>, sortings: [NamedSorting<Text>]) -> List<Text> {
  headings = found.headings(sortings)
  expect headings.size == found.groups.size
  List.filled_by(headings.size, group => {
    listed = headings[group].map(heading => " {heading.name} {heading.sorters}")
    "{found.groups[group].join("")}:{listed.join(",")}"
  })
}

fn suggested(rows: [Str]) -> List<Text> {
  sortings = named_study(rows)
  described(combine(without_names(sortings)), sortings)
}

test "dropping the names keeps each sorter and each pile, named or not" {
  sortings = named_study(["Fruit=ab|=cd", "Misc=c|Misc=ba|Empty="])
  expect without_names(sortings) == study(["ab|cd", "c|ba|"])
}

test "the name that most sorters gave comes first" {
  expect suggested(["Fruit=abc|Veg=def"].repeat(3) + ["Sweet=abc|Veg=def"].repeat(2))
    == ["abc: Fruit 3, Sweet 2", "def: Veg 5"]
  expect suggested(["Fruit=ab"].repeat(2) + ["Sweet=ab"].repeat(3)) == ["ab: Sweet 3, Fruit 2"]
}

test "capitals and spaces at either end don't make another name" {
  expect suggested(["Fruit=ab|Veg=cd"].repeat(3) + ["fruit=ab|Veg=cd", " FRUIT =ab|Veg=cd"])
    == ["ab: Fruit 5", "cd: Veg 5"]
}

test "a pile only matches a group if they share two thirds of the pile" {
  expect suggested(["Fruit=abc|Veg=def"].repeat(4) + ["Food=abcdef", "Sweet=ab|Savory=cdef"])
    == ["abc: Fruit 4, Sweet 1", "def: Veg 4, Savory 1"]
  expect suggested(["=ab|=cde"].repeat(4) + ["Just enough=abc", "Too few=abcde"])
    == ["ab: Just enough 1", "cde:"]
}

test "a pile only matches a group if it has two thirds of what its sorter sorted of the group" {
  rows = ["Fruit=abcd|Veg=ef"].repeat(3) + ["Sweet=ab|Veg=ef", "Red=ab|Green=cd|Veg=ef"]
  expect suggested(rows) == ["abcd: Fruit 3, Sweet 1", "ef: Veg 5"]

  // Items in an unnamed pile were still sorted.
  expect suggested(["=abcd"].repeat(3) + ["Red=ab|=cd"]) == ["abcd:"]
}

test "a pile with no name, or a blank one, suggests nothing" {
  expect suggested(["Fruit=ab|=cd", "Fruit=ab|=cd", "Fruit=ab|  =cd"]) == ["ab: Fruit 3", "cd:"]
  expect Pile { items: ["a"] } == pile_of("=a")
}

test "one name may be suggested for several groups" {
  expect suggested(["Pets=ab|Misc=cd"].repeat(3) + ["Misc=ab|Tools=cd"].repeat(2))
    == ["ab: Pets 3, Misc 2", "cd: Misc 3, Tools 2"]
  expect suggested(["Misc=ab|Misc=cd"]) == ["ab: Misc 1", "cd: Misc 1"]
}

test "with demands, the headings are for the groups that obey" {
  rows = ["Fruit=abc|Veg=de|Dairy=fg"].repeat(6) + ["Produce=abcde|Dairy=fg"].repeat(4)
  expect suggested(rows) == ["abc: Fruit 6", "de: Veg 6", "fg: Dairy 10"]

  sortings = named_study(rows)
  found = combine_with(without_names(sortings), Demands<Text> { max_groups: 2 })
  expect described(found, sortings) == ["abcde: Produce 4", "fg: Dairy 10"]
}

test "an empty pile matches nothing, even if its sorter omitted the whole group" {
  expect suggested(["=ab|=cd", "Empty=|Fruit=ab", "Empty="]) == ["ab: Fruit 1", "cd:"]
  expect suggested(["Empty="]).is_empty() and suggested([]).is_empty()
}

test "a sorter who sorted one item can suggest a heading" {
  expect suggested(["Fruit=abc", "Fruit=a", "Soap=z"]) == ["abc: Fruit 2", "z: Soap 1"]
}

test "spellings are counted without their spaces, and in each group by itself" {
  rows = ["Misc=ab|misc=cd", "Misc=ab|misc=cd", " misc=ab", "misc =ab", "misc=ab", "MISC=ef"]
  expect suggested(rows) == ["ab: misc 5", "cd: misc 2", "ef: MISC 1"]
}

test "ties go by the names, whatever order the sortings are in" {
  var rows: List<Str> = ["fruit=ab", "Fruit=ab", "Sweet=ab", "apples=ab"]
  if each(false, true) { rows.reverse() }
  expect suggested(rows) == ["ab: Fruit 2, apples 1, Sweet 1"]
}

test "capitals and spaces needn't be ASCII, and accents and inner spaces still count" {
  rows = ["Épices=a", "\u{a0}Épices\t=a", "épices=a", "e\u{301}pices=a", "Epices=a", "\u{3000}=a"]
  expect suggested(rows) == ["a: Épices 4, Epices 1"]
  expect suggested(["Straße=a", "STRASSE=a"]) == ["a: STRASSE 2"]
  expect suggested(["Ice cream=a", "Icecream=a"]) == ["a: Ice cream 1, Icecream 1"]
}

test "capitals follow Unicode's rules, whatever the language" {
  expect suggested(["Maße=ab", "Masse=ab"]) == ["ab: Masse 2"]
  expect suggested(["IŞIK=ab", "Işık=ab", "ışık=ab"]) == ["ab: IŞIK 1, Işık 1, ışık 1"]
}

test "characters that can't be seen are spaces at a name's ends" {
  rows = ["Fruit=ab", "\u{feff}Fruit=ab", "Fruit\u{200b}=ab", "\u{200b}=ab", " \u{200b} =ab"]
  expect suggested(rows) == ["ab: Fruit 3"]
}

test "characters that can't be seen count inside a name, and those that join letters always do" {
  expect suggested(["ab=a", "a\u{200b}b=a", "ab\u{200d}=a"])
    == ["a: ab 1, ab\u{200d} 1, a\u{200b}b 1"]
}

test "the two ways to type an accent are one spelling" {
  rows = ["Caf\u{e9}=ab"].repeat(3) + ["Cafe\u{301}=ab"].repeat(2) + ["caf\u{e9}=ab"].repeat(4)
  expect suggested(rows) == ["ab: Caf\u{e9} 9"]
}

test "a tie between spellings doesn't depend on how they're typed" {
  capital = each("\u{c9}cole", "E\u{301}cole")
  expect suggested(["{capital}=a", "{each("\u{e9}", "e\u{301}")}cole=a"]) == ["a: {capital} 2"]
}

test "a spelling is shown as it's most often typed, and of equal ways, as the first" {
  expect suggested(["Cafe\u{301}=a"].repeat(each(1, 2)) + ["Caf\u{e9}=a"])[0].starts_with("a: Cafe")
}

test "an item that's in no group counts toward its pile's size" {
  found = combine(study(["ab|cd"]))
  expect described(found, named_study(["Fruit=abx|Veg=cdyz"])) == ["ab: Fruit 1", "cd:"]
}

test "a repeated sorter or item is refused, and not counted twice" {
  found = combine(study(["ab"]))
  once = named_study(["Fruit=ab"])
  expect found.headings(once) == [[Heading { name: "Fruit", sorters: 1 }]]
  expect found.headings(once + once) fails :repeated_sorter("A")
  expect found.headings(named_study(["Fruit=ab|=a"])) fails :repeated_item("A", "a")
}

const names: List<Text> = ["", "  ", "Fruit", "fruit", " fruit", "FRUIT ", "Veg", "veg", "misc"]

// These are spelled in three ways and typed in six, and the last is another name.
const accented: List<Text> = [
  "Caf\u{e9}",
  "Cafe\u{301}",
  "caf\u{e9}",
  "cafe\u{301}",
  "CAf\u{e9}",
  "CAfe\u{301}",
  "Ca\u{200b}f\u{e9}",
]

fn named_at_random(sortings: [Sorting<Int>], seed: Int) -> List<NamedSorting<Int>> {
  var rng = random.stream(seed, 1)
  choices = if rng.chance(0.5) { names } else { accented }
  sortings.map(sorting => {
    piles = sorting.piles.map(items => {
      Pile { name: padding(edit rng) + choices[rng.below(choices.size)] + padding(edit rng), items }
    })

    NamedSorting { sorter: sorting.sorter, piles }
  })
}

fn padding(edit rng: random.Rng) -> Text {
  rng.sample(model.spaces, rng.below(2) * rng.below(4)).map(space => "{space}").join("")
}

fn shuffled(take sortings: List<NamedSorting<Int>>, seed: Int) -> List<NamedSorting<Int>> {
  var rng = random.stream(seed, 2), mixed = sortings
  rng.shuffle(edit mixed)
  for edit sorting in mixed {
    rng.shuffle(edit sorting.piles)
    for edit pile in sorting.piles { rng.shuffle(edit pile.items) }
  }

  mixed
}

fn check_headings(sortings: [Sorting<Int>], seed: Int) {
  named = named_at_random(sortings, seed)
  expect without_names(named) == sortings
  for found in [combine(sortings), combine_with(sortings, Demands<Int> { max_groups: 2 })] {
    headings = found.headings(named)
    expect headings == found.groups.map(group => model.headings(named, group))
    expect found.headings(shuffled(named, seed)) == headings
  }
}

test "the headings are the model's, in whatever order they're given" (rows: List<Row>, seed: Int) {
  check_headings(sortings_of(rows), seed)
}

test "the headings are the model's in larger studies" (seed: Int) {
  check_headings(varied_study(seed), seed)
}

test "faulty sortings get the refusal that combine gives, in any order" (seed: Int) {
  sortings = varied_study(seed)
  found = combine(sortings)
  var faulty = named_at_random(sortings, seed)
  for edit sorting in faulty { sorting.piles.push(Pile { items: [1, 2, 2, 1] }) }
  if each(false, true) { faulty += named_at_random(sortings, seed) }
  _ = combine(without_names(faulty)) catch problem {
    expect found.headings(shuffled(faulty, seed)) fails problem
    return
  }

  panic("each sorting has an item twice")
}
