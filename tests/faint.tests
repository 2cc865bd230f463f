// Camps that differ from the rest on one or two piles, by less than careless sorters do anyway.

import consensus { Sorting, combine }
import random

// Twenty sorters put item i in pile i % 6, but one time in ten they pick a pile at random. The
// first few then merge their first two piles.
fn merging(item_count: Size, camp_size: Size, seed: Int) -> List<Sorting<Int>> {
  var rng = random.new(seed)
  List.filled_by(20, sorter => {
    labeled = List.filled_by(item_count, item => {
      pile = if rng.chance(0.1) { rng.below(6) } else { item % 6 }
      (item, if sorter < camp_size { max(pile, 1) } else { pile })
    })

    consensus.from_labels(sorter.zero_pad(2), labeled)
  })
}

fn first_sorters(count: Size) -> List<Text> { List.filled_by(count, sorter => sorter.zero_pad(2)) }

fn camps_of(sortings: [Sorting<Int>]) -> List<List<Text>> {
  combine(sortings).camps.map(camp => camp.sorters)
}

test "six sorters in twenty who merge two piles of a large deck are a camp" {
  set_time_limit(120s)
  draws = List.filled_by(20, seed => camps_of(merging(2_000, 6, seed)))
  expect draws.count(camps => camps == [first_sorters(6)]) >= 19
}

test "if nobody merges them, there's no camp" {
  expect camps_of(merging(2_000, 0, each(0..20))).is_empty()
}
