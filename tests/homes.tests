// Which of the other groups is a wavering item's second home.

import consensus { Consensus, FirmPercent, Link, Options, Sorting, Tally, combine }
import ./model { CompleteRow, Row, sortings_of }
import ./planted { Crowd }
import ./shorthand { link, piles, study }
import ./varied { varied_study }

// Here x wavers at home with h. It was with a 1 time in 2, which weighs 1/2 × 2/7 = 1/7.
fn with_one_slip(rows: [Str]) -> Consensus<Text> {
  combine(study(["hx"].repeat(3) + ["h|x"].repeat(2) + ["ax", "a|x", "a|h"] + rows))
}

fn second_home_of_x(found: Consensus<Text>) -> Link? {
  found.wavering.first_where(drifter => drifter.item == "x")?.second_home
}

test "for a second home, 9 times in 20 outweighs 1 time in 2" {
  found = with_one_slip(["bx"].repeat(9) + ["b|x"].repeat(11))
  expect found.groups == piles("a|b|hx") and second_home_of_x(found) == link(1, 9, 20)
}

test "for a second home, 1 time in 20 doesn't outweigh 1 time in 2" {
  found = with_one_slip(["bx"] + ["b|x"].repeat(19))
  expect found.groups == piles("a|b|hx") and second_home_of_x(found) == link(0, 1, 2)
}

test "of equal weights, the one with more comparisons wins" {
  expect second_home_of_x(with_one_slip(["bx"].repeat(2) + ["b|x"].repeat(7))) == link(1, 2, 9)
  expect second_home_of_x(with_one_slip(["bx"].repeat(2) + ["b|x"].repeat(8))) == link(0, 1, 2)
}

test "a sorting counts once for a group, and only if it included the item" {
  found = with_one_slip(["bcdx"] + ["bcd|x"].repeat(2) + ["bcd|h"].repeat(each(0, 50)))
  expect found.groups == piles("a|bcd|hx") and second_home_of_x(found) == link(0, 1, 2)
}

test "a large group doesn't outweigh a small one by having more pairs" {
  found = combine(study(["ax|bcdef"].repeat(4) + ["a|bcdefx"].repeat(3) + ["a|bcdef|x"].repeat(3)))
  expect found.groups == piles("a|bcdef|x") and second_home_of_x(found) == link(0, 4, 10)
}

test "a second home is the other group with the greatest weight" (rows: List<Row>) {
  check_homes(sortings_of(rows), 75)
}

test "second homes keep their rules in larger studies" (seed: Int, percent: FirmPercent) {
  check_homes(varied_study(seed), percent)
}

// Its groups are seen with an item by very different numbers of sorters.
fn small_crowd(seed: Int) -> List<Sorting<Int>> {
  Crowd {
    item_count: 16,
    sorter_count: 30,
    hand_size: 5,
    pile_count: 6,
    misplaced: 0.3,
    seed,
  }.sortings()
}

test "second homes keep their rules where each sorter sees only a few items" (
  seed: Int,
  percent: FirmPercent,
) {
  check_homes(small_crowd(seed), percent)
}

fn check_homes(sortings: [Sorting<Int>], percent: FirmPercent) {
  check_homes_of(combine(sortings, Options { firm_percent: percent }), sortings)
}

pub fn check_homes_of(found: Consensus<Int>, sortings: [Sorting<Int>]) {
  for drifter in found.wavering {
    expect found.groups[drifter.home.group].has(drifter.item)
    expect drifter.home.tally
      == model.tally(sortings, [drifter.item], found.groups[drifter.home.group])

    // These fractions are small enough that equal ones, and only those, give the same float.
    expect drifter.second_home == links_away(sortings, drifter.item, found.groups).max_by(other => {
      n = model.witnesses(sortings, drifter.item, found.groups[other.group])
      weight = F64(other.tally.together * n) / F64(other.tally.compared * (n + 5))
      (weight, other.tally.compared, -other.group)
    })
  }
}

// An item's links to each other group that anyone put it with.
fn links_away(sortings: [Sorting<Int>], item: Int, groups: [List<Int>]) -> List<Link> {
  links = List.filled_by(groups.size, group => {
    Link { group, tally: model.tally(sortings, [item], groups[group]) }
  })

  links.filter(other => not groups[other.group].has(item) and other.tally.together > 0)
}

fn highest_share(links: [Link]) -> Link? {
  links.max_by(other => (other.tally.share() else 0.0, other.tally.compared, -other.group))
}

test "when everyone sorted every item, the highest share wins" (rows: List<CompleteRow>) {
  sortings = sortings_of(rows.map(row => model.as_row(row)))
  found = combine(sortings)
  for drifter in found.wavering {
    expect drifter.second_home == highest_share(links_away(sortings, drifter.item, found.groups))
  }
}

test "sorters who omitted an item, or every other group, don't change its second home" (seed: Int) {
  sortings = small_crowd(seed)
  found = combine(sortings)
  for drifter in found.wavering.first_items(3) {
    without_item = found.groups.map(group => group.filter(item => item != drifter.item))
    home = drifter.home.group
    for extra in [without_item, [without_item[home], [drifter.item]]] {
      again = combine(sortings + [Sorting { sorter: "extra", piles: extra }])
      after = again.wavering.first_where(other => other.item == drifter.item) else continue
      if again.groups == found.groups { expect after.second_home == drifter.second_home }
    }
  }
}

// The generated tests would pass without weighing anything, if the highest share always won.
test "the small crowds have second homes that aren't the highest share" {
  outweighed = List.filled_by(30, seed => small_crowd(seed)).count(sortings => {
    found = combine(sortings)
    found.wavering.any(drifter => {
      drifter.second_home != highest_share(links_away(sortings, drifter.item, found.groups))
    })
  })

  expect outweighed >= 10
}
