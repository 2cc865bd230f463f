// Combines several groupings of the same items into one consensus, and separates its firm cores
// from the items that drift between groups.
//
// An item is usually a Text or an Int. Every list of items in a result is sorted.

pub module

import ./core/search
import ./core/study { Entry, Study }
import ./core/tally

pub type Sorting<Item: Owned> = study.Sorting<Item>
pub type Problem = study.Problem
pub type Tally = tally.Tally

pub type Consensus<Item: Owned> {
  // Each item that anyone sorted is in one group. The groups are in the order of their first items.
  pub readonly groups: List<List<Item>>,

  // Each sorting adds one for each pair that it included and didn't treat as `groups` does.
  pub readonly disagreements: Int,

  evidence: Study<Item>,
}

Consensus is Equal

// Makes a sorting from pairs of an item and the name of its pile. The names aren't kept.
pub fn from_labels<Item: Owned + Copy, Label: Key + Copy>(
  sorter: Str,
  labeled: [(Item, Label)],
) -> Sorting<Item> {
  piles = labeled.group_by(pair => pair.1).map((_, pairs) => pairs.map(pair => pair.0))
  Sorting { sorter, piles }
}

// Searches for the grouping that disagrees least with the sortings, which may omit items.
pub fn combine<Item: Owned + Copy + Ordered + Key + Shown>(
  sortings: [Sorting<Item>],
) -> Consensus<Item> fails Problem {
  combine_in_order(study.in_order(sortings))
}

fn combine_in_order<Item: Owned + Copy + Ordered + Key + Shown>(
  entries: [Entry<Item>],
) -> Consensus<Item> {
  evidence = study.numbered(entries)
  best = search.best_grouping(evidence.sortings, evidence.items.size)
  Consensus { groups: evidence.piles(best.grouping), disagreements: best.disagreements, evidence }
}

// How often two items were placed together, among the sortings that included both. It's none if
// nobody sorted one of them.
pub fn Consensus.pair<Item: Owned + Ordered>(self, a: Item, b: Item) -> Tally? {
  tally.of_pair(@evidence.sortings, try @evidence.number_of(a), try @evidence.number_of(b))
}
