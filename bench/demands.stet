// Fails if a study in README.md's table is slow with demands. slow/demands.sh runs it.

import consensus { Demands, Sorting }
import random
import ./studies
import ./timing { timed }

const time_limit = 30s

fn main() {
  studies.for_each((title, item_count, sortings) => {
    Console.print("{sortings.size} sortings of {title}")
    time("a limit of 10", sortings, Demands { max_groups: 10 })
    time("100 ties and 10 apart", sortings, ties_and_apart(item_count))
    time("all three", sortings, Demands { ..ties_and_apart(item_count), max_groups: 10 })
  })
}

// No tie has an item that's kept apart, so that these can be obeyed.
fn ties_and_apart(item_count: Size) -> Demands<Int> {
  var rng = random.new(1)
  others = List.filled_by(item_count - 10, item => 10 + item)
  Demands {
    ties: List.filled_by(100, _ => rng.sample(others, 2)),
    apart: List.filled_by(10, item => item),
  }
}

fn time(title: Str, sortings: [Sorting<Int>], demands: Demands<Int>) {
  found = timed("  {title}", time_limit, () => consensus.combine_with(sortings, demands)) catch e {
    panic("{title} was refused: {e}")
  }

  counts = "{found.disagreements} against {found.usual_disagreements}"
  Console.print("    groups {found.groups.size}, disagreements {counts}")
}
