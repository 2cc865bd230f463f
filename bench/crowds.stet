// Fails if a study in which each sorter sees only a few items is slow. test/crowds.sh runs it.

import consensus { Options, Sorting }
import ../tests/planted { Crowd }
import ./timing { timed_combine }

fn alike(side: Str, size: Size, piles: List<List<Int>>) -> List<Sorting<Int>> {
  List.filled_by(size, number => Sorting { sorter: "{side} {number}", piles })
}

fn main() {
  smaller = Crowd { item_count: 1_000, sorter_count: 1_000 }
  _ = timed_combine("1,000 sorters", 5s, smaller.sortings())
  _ = timed_combine(
    "2,000 sorters",
    20s,
    Crowd { item_count: 2_000, sorter_count: 2_000 }.sortings(),
  )

  // The speed mustn't come from giving up on camps, whether they're small or of the usual size.
  find_camp(smaller, 5, 3, 20s, Options { min_camp_percent: 0 })
  find_camp(smaller, 200, 150, 5s, Options {})

  // These sorters do no more work than the smaller study's, so they get no more time.
  for item_count in [200, 2_000, 20_000] {
    for pile_count in [3, 20, 100] {
      for misplaced in [0.0, 0.2] {
        crowd = Crowd {
          ..smaller,
          item_count,
          pile_count,
          misplaced,
          seed: item_count + pile_count,
        }

        _ = timed_combine("{crowd}", 5s, crowd.sortings())
      }
    }
  }
}

// Adds two sides that sort six new items, and expects the second to be the only camp.
fn find_camp(crowd: Crowd, usual_size: Size, camp_size: Size, limit: Duration, options: Options) {
  camp = alike("camp", camp_size, [[-1, -2, -3], [-4, -5, -6]])
  sortings = crowd.sortings() + alike("usual", usual_size, [[-1, -4], [-2, -5], [-3, -6]]) + camp
  found = timed_combine("a camp of {camp_size}", limit, sortings, options)
  if found.camps.map(each => each.sorters) != [camp.map(sorting => sorting.sorter).sorted()] {
    panic("the camp wasn't found, or wasn't the only one")
  }
}
