// Camps that differ from the rest on one or two piles, by less than careless sorters do anyway.

import consensus { Sorting, combine }
import random
import ./planted { Slips, in_turn }

type Change = merge | split | move_half

// Twenty sorters put item i in pile i % pile_count, unless they pick one at random. The first few
// then change their second pile.
type Draw {
  item_count: Size,
  pile_count: Size = 6,
  camp_size: Size = 6,
  change: Change = :merge,
  misplaced: F64 = 0.1,
  omitted: F64 = 0.0,
}

fn Draw.camps(self, seed: Int) -> List<List<Text>> {
  var rng = random.new(seed)
  sortings = List.filled_by(20, sorter => @sorting(sorter, edit rng))
  combine(sortings).camps.map(camp => camp.sorters)
}

fn Draw.sorting(self, sorter: Int, edit rng: random.Rng) -> Sorting<Int> {
  slips = Slips { pile_count: @pile_count, misplaced: @misplaced, omitted: @omitted }
  labeled = slips.labeled(in_turn(@item_count, @pile_count), edit rng).map(((item, pile)) => {
    is_moved = sorter < @camp_size and pile == 1 and (@change == :merge or 2 * item < @item_count)
    (item, if not is_moved { pile } else if @change == :split { -1 } else { 0 })
  })

  consensus.from_labels(sorter.zero_pad(2), labeled)
}

// In how many of some draws the planted camp is found whole, and no other is.
fn Draw.times_found(self, draws: Size) -> Int {
  planted = List.filled_by(@camp_size, sorter => sorter.zero_pad(2))
  List.filled_by(draws, seed => @camps(seed)).count(camps => camps == [planted])
}

test "six sorters in twenty who merge two piles of a large deck are a camp" {
  set_time_limit(120s)
  expect Draw { item_count: 2_000 }.times_found(20) >= 19
}

test "twenty careless sorters who share one view of a large deck have no camp" {
  expect Draw { item_count: 2_000, camp_size: 0 }.camps(each(0..20)).is_empty()
}

test "a camp that changes a pile is found, however it does that" {
  draw = Draw {
    item_count: 1_000,
    pile_count: each(4, 6),
    camp_size: each(5, 7),
    change: each(Change.all),
    omitted: each(0.0, 0.2),
  }

  expect draw.times_found(1) == 1
}

test "a camp that merges two piles is usually found whole on a small deck" {
  set_time_limit(120s)
  expect Draw { item_count: 60 }.times_found(100) >= 80
}

// Such a majority can lose the consensus, since slips make a whole pile look less firm than halves.
test "no part of a narrow majority is a camp, where the rest split a pile" {
  camps = Draw { item_count: 500, camp_size: 9, change: :split }.camps(each(0..10))
  expect camps.flatten().all(sorter => sorter < "09")
}

// These are chosen to be hard. The limit is what the rules give without faint camps, so that
// looking for those may add no false ones.
test "very careless sorters who share one view get a false camp in at most 27 of 162 studies" {
  set_time_limit(120s)
  var misread = 0
  for item_count in [24, 60, 100] {
    for pile_count in [2, 3, 6] {
      for misplaced in [0.2, 0.35, 0.5] {
        for omitted in [0.0, 0.4] {
          draw = Draw { item_count, pile_count, camp_size: 0, misplaced, omitted }
          for seed in 0..3 { misread += Int(not draw.camps(seed).is_empty()) }
        }
      }
    }
  }

  expect misread <= 27
}
