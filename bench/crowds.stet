// Fails if a study in which each sorter sees only a few items is slow. test/crowds.sh runs it.

import consensus { Consensus, Options, Sorting }
import ../tests/planted { Crowd }

fn timed(
  title: Str,
  limit: Duration,
  sortings: [Sorting<Int>],
  options: Options = Options {},
) -> Consensus<Int> {
  start = Clock.monotonic()
  found = consensus.combine(sortings, options)
  elapsed = Clock.monotonic() - start
  Console.print("{title}: {elapsed}")
  if elapsed >= limit {
    panic("{title} took {elapsed}, and should take under {limit}")
  }

  found
}

fn alike(side: Str, size: Size, piles: List<List<Int>>) -> List<Sorting<Int>> {
  List.filled_by(size, number => Sorting { sorter: "{side} {number}", piles })
}

fn main() {
  smaller = Crowd { item_count: 1_000, sorter_count: 1_000 }.sortings()
  _ = timed("1,000 sorters", 5s, smaller)
  _ = timed("2,000 sorters", 20s, Crowd { item_count: 2_000, sorter_count: 2_000 }.sortings())

  // The speed mustn't come from giving up on camps.
  with_camp = smaller
    + alike("usual", 5, [[-1, -4], [-2, -5], [-3, -6]])
    + alike("camp", 3, [[-1, -2, -3], [-4, -5, -6]])
  found = timed("1,000 sorters and a camp", 20s, with_camp, Options { min_camp_percent: 0 })
  if found.camps.map(camp => camp.sorters) != [["camp 0", "camp 1", "camp 2"]] {
    panic("the camp wasn't found, or wasn't the only one")
  }
}
