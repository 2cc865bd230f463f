// Which of the other groups is a wavering item's second home.

import consensus { Consensus, Link, Tally, combine }
import ./model { piles, study }

// Here x wavers at home with h. It was with a 1 time in 2, which weighs 1/2 × 2/7 = 1/7.
fn with_one_slip(rows: [Str]) -> Consensus<Text> {
  combine(study(["hx"].repeat(3) + ["h|x"].repeat(2) + ["ax", "a|x", "a|h"] + rows))
}

fn second_home_of_x(found: Consensus<Text>) -> Link? {
  found.wavering.first_where(drifter => drifter.item == "x")?.second_home
}

fn link(group: Size, together: Int, compared: Int) -> Link {
  Link { group, tally: Tally { together, compared } }
}

test "9 times in 20 outweighs 1 time in 2" {
  found = with_one_slip(["bx"].repeat(9) + ["b|x"].repeat(11))
  expect found.groups == piles("a|b|hx") and second_home_of_x(found) == link(1, 9, 20)
}

test "1 time in 20 doesn't" {
  found = with_one_slip(["bx"] + ["b|x"].repeat(19))
  expect found.groups == piles("a|b|hx") and second_home_of_x(found) == link(0, 1, 2)
}

test "of equal weights, the one with more comparisons wins" {
  expect second_home_of_x(with_one_slip(["bx"].repeat(2) + ["b|x"].repeat(7))) == link(1, 2, 9)
  expect second_home_of_x(with_one_slip(["bx"].repeat(2) + ["b|x"].repeat(8))) == link(0, 1, 2)
}

test "a sorting counts once for a group, and only if it included the item" {
  found = with_one_slip(["bcdx"] + ["bcd|x"].repeat(2) + ["bcd|h"].repeat(each(0, 50)))
  expect found.groups == piles("a|bcd|hx") and second_home_of_x(found) == link(0, 1, 2)
}

test "a large group doesn't outweigh a small one by having more pairs" {
  found = combine(study(["ax|bcdef"].repeat(4) + ["a|bcdefx"].repeat(3) + ["a|bcdef|x"].repeat(3)))
  expect found.groups == piles("a|bcdef|x") and second_home_of_x(found) == link(0, 4, 10)
}
