import consensus { Consensus, FirmPercent, Link, Options, Sorting, Tally, Wavering, combine }
import ./model { Row, sortings_of }
import ./shorthand { core_items, link, piles, study }
import ./varied { varied_study }

test "an item that drifts has a second home" {
  found = combine(study(["abx|cd", "abx|cd", "abx|cd", "ab|cdx", "ab|cdx"]))
  expect found.groups == piles("abx|cd") and core_items(found) == piles("ab|cd")
  expect found.wavering
    == [Wavering { item: "x", home: link(0, 6, 10), second_home: link(1, 4, 10) }]
}

test "exactly the firm percentage is firm" {
  sortings = study(["abx|cd", "abx|cd", "abx|cd", "ab|cdx"])
  expect core_items(combine(sortings)) == piles("abx|cd")
  expect core_items(combine(sortings, Options { firm_percent: each(76, 100) })) == piles("ab|cd")
}

test "being omitted doesn't make an item waver" {
  expect combine(study(["abx|cd", "ab|cd", "ab|cd", "ab|cd"])).wavering.is_empty()
}

test "with omissions, a core can hold two items that were never together" {
  found = combine(study(["ab"].repeat(3) + ["bc"].repeat(3) + ["a|c"]))
  expect core_items(found) == piles("abc")
  expect found.pair("a", "c") == Tally { together: 0, compared: 1 }
}

test "a core can rest on one sorter's one pair" {
  found = combine(study(["abc"].repeat(20) + ["def"].repeat(20) + ["ad"]))
  expect found.groups == piles("abcdef") and found.disagreements == 0
  expect core_items(found) == piles("abcdef")
  expect found.pair("a", "d") == Tally { together: 1, compared: 1 }
  expect found.pair("b", "e") == Tally { together: 0, compared: 0 }
}

test "a pair that's together half of the time is a group, but is only firm at 50 percent" {
  sortings = study(["ab", "a|b"])
  found = combine(sortings)
  expect found.groups == piles("ab") and found.disagreements == 1 and found.cores.is_empty()
  expect found.wavering == [
    Wavering { item: "a", home: link(0, 1, 2), second_home: none },
    Wavering { item: "b", home: link(0, 1, 2), second_home: none },
  ]

  lenient = combine(sortings, Options { firm_percent: 50 })
  expect core_items(lenient) == piles("ab") and lenient.wavering.is_empty()
}

test "an item that's set apart is firm, and one that's scattered isn't" {
  found = combine(study(["abx|cd|ef|z", "ab|cdx|ef|z", "ab|cd|efx|z"]))
  expect found.groups == piles("ab|cd|ef|x|z") and core_items(found) == piles("ab|cd|ef|z")
  expect found.wavering == [Wavering { item: "x", home: link(3, 0, 0), second_home: link(0, 2, 6) }]
}

test "omitting the items that one drifts to doesn't make it firm" {
  found = combine(study(["abx|cd|z", "ab|cdx|z"].repeat(2) + ["ab|cd|x|z"] + ["x|z"].repeat(11)))
  expect found.groups == piles("ab|cd|x|z") and core_items(found) == piles("ab|cd|z")
}

test "an item that was never compared isn't firm" {
  expect combine(study(["ab", "x"])).wavering
    == [Wavering { item: "x", home: link(1, 0, 0), second_home: none }]
}

test "a group that's often split in two has two cores" {
  found = combine(study(["abcde|yz", "abcde|yz", "abcde|yz", "abc|de|yz", "abc|de|yz"]))
  expect found.groups == piles("abcde|yz") and core_items(found) == piles("abc|de|yz")
}

test "a pair that drifts together still wavers" {
  found = combine(study(["abde|yz", "abde|yz", "abde|yz", "ab|deyz", "ab|deyz"]))
  expect found.groups == piles("abde|yz") and core_items(found) == piles("ab|yz")
  expect found.wavering.map(each => each.second_home?.group) == [1, 1]
}

test "a pair that's elsewhere for exactly the rest of the time doesn't drift" {
  // Each half of the group was with e and f in 2 of its 8 pairs.
  found = combine(study(["abcd|ef", "abe|cdf"]))
  expect found.groups == piles("abcd|ef") and core_items(found) == piles("ab|cd")
}

test "a group is split in the middle, though no one item would leave it" {
  expect core_items(combine(study(["abcd", "abcd", "ab|cd"]))) == piles("ab|cd")
}

test "a large core is found, though most of its pairs are only just firm" {
  found = combine(study(["abde|cfg", "abefg|cd", "abefg|cd", "acdefg|b"]))
  expect core_items(found) == piles("aefg|cd")
}

test "a lone visitor doesn't make a core waver" {
  found = combine(study(["abcde|x", "abcde|x", "abcde|x", "abc|dex", "abc|dex"]))
  expect core_items(found) == piles("abc|de")
}

test "when everyone agrees, every group is a core" (row: Row, percent: FirmPercent) {
  found = combine(sortings_of([row, row]), Options { firm_percent: percent })
  if found.groups.flatten().size >= 2 { expect core_items(found) == found.groups }
}

test "each item wavers or is in one core, which it really kept to" (
  rows: List<Row>,
  percent: FirmPercent,
) {
  check_cores(sortings_of(rows), percent)
}

test "cores keep their rules in larger studies" (seed: Int, percent: FirmPercent) {
  check_cores(varied_study(seed), percent)
}

fn check_cores(sortings: [Sorting<Int>], percent: FirmPercent) {
  found = combine(sortings, Options { firm_percent: percent })
  expect found.groups.all(members => model.is_one_part(sortings, members))
  check_cores_of(found, sortings, percent)
}

pub fn check_cores_of(found: Consensus<Int>, sortings: [Sorting<Int>], percent: FirmPercent) {
  drifters = found.wavering.map(each => each.item)
  expect (found.cores.flat_map(core => core.items) + drifters).sorted() == model.items_of(sortings)
  expect drifters.is_sorted() and found.cores.map(core => (core.group, core.items)).is_sorted()

  for core in found.cores {
    expect core.items.size >= 2 or core.items == found.groups[core.group]
    expect core.items.is_sorted() and model.is_one_part(sortings, core.items)
    for item in core.items {
      kept = model.tally(sortings, [item], core.items)
      expect found.groups[core.group].has(item)
      expect 100 * kept.together >= percent * kept.compared
      expect kept.together > 0 or core.items.size == 1
    }

    // Only a group's one largest core may drift as a whole, and a lone item never may.
    peers = found.cores.filter(other => other.group == core.group and other != core)
    if core.items.size == 1 or peers.any(other => other.items.size >= core.items.size) {
      expect not drifts(sortings, core.items, found.groups, percent)
    }
  }

  // These say what has to be firm, or else calling every item wavering would pass.
  for members in found.groups {
    if members is [item] {
      is_apart = reaches(model.solitude(sortings, item), percent)
      expect drifters.has(item)
        == (not is_apart or drifts(sortings, members, found.groups, percent))
    } else if members.all(item => reaches(model.tally(sortings, [item], members), 100)) {
      expect found.cores.any(core => core.items == members) == model.is_one_part(sortings, members)
    }
  }
}

// Whether some items were too often with another group of at least their size.
fn drifts(sortings: [Sorting<Int>], items: [Int], groups: [List<Int>], percent: Int) -> Bool {
  groups.any(members => {
    away = model.tally(sortings, items, members)
    not members.has(items[0])
      and members.size >= items.size
      and 100 * away.together > (100 - percent) * away.compared
  })
}

fn reaches(tally: Tally, percent: Int) -> Bool {
  tally.compared > 0 and 100 * tally.together >= percent * tally.compared
}

// The generated tests would pass without checking much, if their studies were dull.
test "the larger studies have split groups, lone cores and second homes" {
  results = List.filled_by(100, seed => combine(varied_study(seed)))
  expect results.count(found => found.cores.chunks_by(core => core.group).any(run => run.size > 1))
    >= 5
  expect results.count(found => found.cores.any(core => core.items.size == 1)) >= 5
  expect results.count(found => found.wavering.any(each => each.second_home is not none)) >= 20
}
