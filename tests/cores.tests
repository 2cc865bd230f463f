import consensus { Consensus, FirmPercent, Link, Options, Tally, Wavering, combine }
import ./model { Row, piles, sortings_of, study }

fn core_items(found: Consensus<Text>) -> List<List<Text>> { found.cores.map(core => core.items) }

fn link(group: Size, together: Int, compared: Int) -> Link {
  Link { group, tally: Tally { together, compared } }
}

test "an item that drifts has a second home" {
  found = combine(study(["abx|cd", "abx|cd", "abx|cd", "ab|cdx", "ab|cdx"]))
  expect found.groups == piles("abx|cd") and core_items(found) == piles("ab|cd")
  expect found.wavering
    == [Wavering { item: "x", home: link(0, 6, 10), second_home: link(1, 4, 10) }]
}

test "exactly the firm percentage is firm" {
  sortings = study(["abx|cd", "abx|cd", "abx|cd", "ab|cdx"])
  expect core_items(combine(sortings)) == piles("abx|cd")
  expect core_items(combine(sortings, Options { firm_percent: each(76, 100) })) == piles("ab|cd")
}

test "being omitted doesn't make an item waver" {
  expect combine(study(["abx|cd", "ab|cd", "ab|cd", "ab|cd"])).wavering.is_empty()
}

test "an item that's set apart is firm, and one that's scattered isn't" {
  found = combine(study(["abx|cd|ef|z", "ab|cdx|ef|z", "ab|cd|efx|z"]))
  expect found.groups == piles("ab|cd|ef|x|z") and core_items(found) == piles("ab|cd|ef|z")
  expect found.wavering == [Wavering { item: "x", home: link(3, 0, 0), second_home: link(0, 2, 6) }]
}

test "an item that was never compared isn't firm" {
  expect combine(study(["ab", "x"])).wavering
    == [Wavering { item: "x", home: link(1, 0, 0), second_home: none }]
}

test "a group that's often split in two has two cores" {
  found = combine(study(["abcde|yz", "abcde|yz", "abcde|yz", "abc|de|yz", "abc|de|yz"]))
  expect found.groups == piles("abcde|yz") and core_items(found) == piles("abc|de|yz")
}

test "a pair that drifts together still wavers" {
  found = combine(study(["abde|yz", "abde|yz", "abde|yz", "ab|deyz", "ab|deyz"]))
  expect found.groups == piles("abde|yz") and core_items(found) == piles("ab|yz")
  expect found.wavering.map(each => each.second_home?.group) == [1, 1]
}

test "a lone visitor doesn't make a core waver" {
  found = combine(study(["abcde|x", "abcde|x", "abcde|x", "abc|dex", "abc|dex"]))
  expect core_items(found) == piles("abc|de")
}

test "when everyone agrees, every group is a core" (row: Row, percent: FirmPercent) {
  found = combine(sortings_of([row, row]), Options { firm_percent: percent })
  if found.groups.flatten().size >= 2 { expect found.cores.map(core => core.items) == found.groups }
}

test "each item wavers or is in one core, which it really kept to" (
  rows: List<Row>,
  percent: FirmPercent,
) {
  sortings = sortings_of(rows)
  found = combine(sortings, Options { firm_percent: percent })
  listed = found.cores.flat_map(core => core.items) + found.wavering.map(each => each.item)
  expect listed.sorted() == model.items_of(sortings)

  for core in found.cores {
    expect core.items.size >= 2 or core.items == found.groups[core.group]
    for item in core.items {
      kept = model.tally(sortings, [item], core.items)
      expect found.groups[core.group].has(item)
      expect 100 * kept.together >= percent * kept.compared
      expect kept.together > 0 or core.items.size == 1
    }
  }
}

test "a second home is the other group with the highest share" (rows: List<Row>) {
  sortings = sortings_of(rows)
  found = combine(sortings)
  for drifter in found.wavering {
    tallies = found.groups.map(group => model.tally(sortings, [drifter.item], group))
    expect found.groups[drifter.home.group].has(drifter.item)
    expect drifter.home.tally == tallies[drifter.home.group]
    if drifter.second_home is some(second) {
      expect second.group != drifter.home.group
      expect second.tally == tallies[second.group] and second.tally.together > 0
    }

    highest = drifter.second_home?.tally.share() else 0.0
    for group, tally in tallies {
      if group != drifter.home.group { expect (tally.share() else 0.0) <= highest }
    }
  }
}
