// Combines several groupings of the same items into one consensus, and separates its firm cores
// from the items that drift between groups.
//
// An item is usually a Text or an Int. Every list of items in a result is sorted.

pub module

import ./core/board
import ./core/camps
import ./core/demands
import ./core/firmness { is_at_home, times_firm, times_wavering }
import ./core/fitting
import ./core/grouping { Grouping, first_items, is_complete, total_disputed }
import ./core/hand { Hand, sortings_of }
import ./core/headings
import ./core/labels
import ./core/naming { stands_for }
import ./core/rules { Rules }
import ./core/search
import ./core/study { Study }
import ./core/tally
import ./core/terms {
  are_counted, are_disjoint, are_ranked, are_valid, is_grouping, is_named, obeys, omits_nothing,
  times_listed, total_disputes, was_sorted,
}

part core/proofs/reporting

pub type Sorting<Item: Owned> = study.Sorting<Item>
pub type Problem = study.Problem
pub type Demands<Item: Owned> = demands.Demands<Item>
pub type GroupLimit = rules.GroupLimit
pub type Conflict = demands.Conflict
pub type Tally = tally.Tally
pub type Core<Item: Owned> = firmness.Core<Item>
pub type Wavering<Item: Owned> = firmness.Wavering<Item>
pub type Link = board.Link
pub type Pile<Item: Owned> = headings.Pile<Item>
pub type NamedSorting<Item: Owned> = headings.NamedSorting<Item>
pub type Heading = headings.Heading

// Below a half, items that were usually apart would count as firmly together.
pub type FirmPercent = Int where 50 <= it <= 100

// A camp has at most half of the sorters.
pub type CampPercent = Int where 0 <= it <= 50

pub data Options {
  // Each item of a core was with the core's other items at least this much of the time.
  firm_percent: FirmPercent = 75,

  // A camp has at least this much of the sorters, and at least two.
  min_camp_percent: CampPercent = 10,
}

// Sorters who agree with each other and not with the rest. `groups` is their own consensus.
pub data Camp<Item: Owned> { sorters: List<Text>, groups: List<List<Item>> }

pub type Consensus<Item: Owned> {
  // Each item that anyone sorted is in one group. The groups are in the order of their first items.
  pub readonly groups: List<List<Item>>,

  // Each sorting adds one for each pair that it included and didn't treat as `groups` does.
  pub readonly disagreements: Int,

  // What `disagreements` is for the same call without any demands.
  pub readonly usual_disagreements: Int,

  // Each item is either in one core or wavering. A group usually has one core, but may have several
  // or none.
  pub readonly cores: List<Core<Item>>,
  pub readonly wavering: List<Wavering<Item>>,

  // The largest come first. Nobody is in two, and most sorters are usually in none.
  pub readonly camps: List<Camp<Item>>,

  evidence: Study<Item>,
}
  claim are_disjoint(@groups)

  // No complete sorting disagrees with the sortings less than the usual groups do.
  claim every sorting in @evidence.sortings {
    if is_complete(sorting) {
      @usual_disagreements <= total_disputed(@evidence.sortings, sorting)
    }
  }

Consensus is Equal

// Makes a sorting from pairs of an item and the name of its pile. The names aren't kept.
pub fn from_labels<Item: Owned + Copy, Label: Key + Copy>(
  sorter: Str,
  labeled: [(Item, Label)],
) -> Sorting<Item> {
  claim result.sorter == sorter and identical(result.piles, labels.piles_by_label(labeled))

  Sorting { sorter, piles: labels.piles(labeled) }
}

// The same sorters and piles, as `combine` and `combine_with` take them.
pub fn without_names<Item: Owned + Copy>(sortings: [NamedSorting<Item>]) -> List<Sorting<Item>> {
  claim result.size == sortings.size and every at, named in sortings {
    result[at].sorter == named.sorter
      and identical(result[at].piles, named.piles.map(pile => pile.items))
  }

  sortings.map(sorting => {
    Sorting { sorter: sorting.sorter, piles: sorting.piles.map(pile => pile.items) }
  })
}

// Searches for the grouping that disagrees least with the sortings, which may omit items.
pub fn combine<Item: Owned + Copy + Ordered + Key + Shown>(
  sortings: [Sorting<Item>],
  options: Options = Options {},
) -> Consensus<Item> fails Problem {
  // It only refuses a repeated sorter or item.
  claim succeeds == are_valid(sortings)

  // Each item that anyone sorted is in exactly one group, and the groups have nothing else.
  claim if succeeds {
    every item: Item {
      times_listed(result.groups, item) == Int(was_sorted(sortings, item))
    }
  }

  claim if succeeds {
    every group in result.groups { group.size > 0 }
  }

  // It's also in exactly one core, or else is listed once as wavering.
  claim if succeeds {
    every item: Item {
      times_firm(result.cores, item) + times_wavering(result.wavering, item)
        == Int(was_sorted(sortings, item))
    }
  }

  claim if succeeds {
    every core in result.cores { is_at_home(core, result.groups) }
  }

  // `disagreements` is the count for these groups and the caller's sortings, pair by pair.
  claim if succeeds {
    result.disagreements == total_disputes(sortings, result.groups)
  }

  // No sorting that has every item disagrees with the sortings less than these groups do.
  claim if succeeds {
    every sorting in sortings {
      if omits_nothing(sorting, sortings) {
        total_disputes(sortings, result.groups) <= total_disputes(sortings, sorting.piles)
      }
    }
  }

  // If nobody disagrees with the groups, there are no camps.
  claim if succeeds and result.disagreements == 0 { result.camps.is_empty() }

  evidence = study.of(sortings)
  proof study.complete_sortings_compete(sortings, evidence)
  report(evidence, Rules {}, options)
}

// Like `combine`, but searches only among the groupings that obey the demands. The camps are still
// those that `combine` finds.
//
// It's a function of its own so that `combine`'s callers have no new failure to handle.
pub fn combine_with<Item: Owned + Copy + Ordered + Key + Shown>(
  sortings: [Sorting<Item>],
  demanded: Demands<Item>,
  options: Options = Options {},
) -> Consensus<Item> fails Problem | Conflict {
  // A fault in the sortings is reported first.
  claim (fails Problem(_)) == not are_valid(sortings)

  // Demands on sorted items are refused only if no grouping could obey them.
  claim if fails Conflict(_)
      and every item: Item { was_sorted(sortings, item) or not is_named(demanded, item) } {
    every groups: List<List<Item>> {
      if is_grouping(groups, sortings) { not obeys(groups, demanded) }
    }
  }

  // The groups obey every demand.
  claim if succeeds { obeys(result.groups, demanded) }

  // No sorting that has every item and obeys the demands disagrees with the sortings less.
  claim if succeeds {
    every sorting in sortings {
      if omits_nothing(sorting, sortings) and obeys(sorting.piles, demanded) {
        total_disputes(sortings, result.groups) <= total_disputes(sortings, sorting.piles)
      }
    }
  }

  // The rest are the same as `combine`'s.
  claim if succeeds {
    every item: Item {
      times_listed(result.groups, item) == Int(was_sorted(sortings, item))
        and times_firm(result.cores, item) + times_wavering(result.wavering, item)
          == Int(was_sorted(sortings, item))
    }
  }

  claim if succeeds {
    every group in result.groups { group.size > 0 }
  }

  claim if succeeds {
    every core in result.cores { is_at_home(core, result.groups) }
  }

  claim if succeeds {
    result.disagreements == total_disputes(sortings, result.groups)
  }

  claim if succeeds and result.disagreements == 0 { result.camps.is_empty() }

  evidence = study.of(sortings)
  obeyed = demands.checked(demanded, evidence)
  proof study.complete_sortings_compete(sortings, evidence)
  report(evidence, obeyed, options)
}

fn report<Item: Owned + Copy>(
  take evidence: Study<Item>,
  obeyed: Rules,
  options: Options,
) -> Consensus<Item> {
  claim every item: Item {
    times_listed(result.groups, item) == Int(evidence.items.has(item))
  }

  claim every group in result.groups { group.size > 0 }
  claim every item: Item {
    times_firm(result.cores, item) + times_wavering(result.wavering, item)
      == Int(evidence.items.has(item))
  }

  claim every core in result.cores { is_at_home(core, result.groups) }
  claim result.disagreements > 0 or result.camps.is_empty()
  claim identical(result.evidence, evidence)
  claim any places: Grouping {
    is_complete(places)
      and stands_for(places, result.groups, evidence.items)
      and result.disagreements == total_disputed(evidence.sortings, places)
      and result.groups.size == first_items(places).size
      and obeyed.are_obeyed(places)
  }

  claim every sorting in evidence.sortings {
    if is_complete(sorting) and obeyed.are_obeyed(sorting) {
      result.disagreements <= total_disputed(evidence.sortings, sorting)
    }
  }

  hands = evidence.sortings.map(sorting => Hand(sorting))
  prove identical(sortings_of(hands), evidence.sortings)
  usual = search.best_grouping(hands, evidence.items.size)
  best = fitting.best_grouping(hands, obeyed, usual)
  (cores, wavering) = firmness.divide(hands, best.grouping, evidence.items, options.firm_percent)
  var dissenters = camps.find(hands, usual.grouping, options.min_camp_percent)

  // Sorters who all agree have no camps, even if only the search with demands found that they do.
  if best.disagreements <= 0 { dissenters.clear() }

  Consensus {
    groups: naming.piles(best.grouping, evidence.items),
    disagreements: best.disagreements,
    usual_disagreements: usual.disagreements,
    cores,
    wavering,
    camps: dissenters.map(camp => {
      sorters = camp.members.map(member => evidence.sorters[member])
      Camp { sorters: sorters.sorted(), groups: naming.piles(camp.view, evidence.items) }
    }),
    evidence,
  }
}

// How often two items were placed together, among the sortings that included both. It's none if
// nobody sorted one of them.
pub fn Consensus.pair<Item: Owned + Ordered>(self, a: Item, b: Item) -> Tally? {
  tally.of_pair(@evidence.sortings, try @evidence.number_of(a), try @evidence.number_of(b))
}

// The suggested headings for each of `groups`, with the one that most sorters gave first. A pile
// suggests its name for a group if the items that they share are at least two thirds of the pile,
// and two thirds of the group's items that its sorter sorted.
pub fn Consensus.headings<Item: Owned + Copy + Ordered + Key + Shown>(
  self,
  sortings: [NamedSorting<Item>],
) -> List<List<Heading>> fails Problem {
  claim succeeds == are_valid(without_names(sortings))

  // Each name that was given to a matching pile is listed once, with exactly its number of sorters.
  claim if succeeds {
    result.size == @groups.size
      and every number, group in @groups { are_counted(result[number], sortings, group) }
  }

  claim if succeeds {
    every listed in result { are_ranked(listed) }
  }

  // A sorter or an item that's repeated would be counted twice, so it's refused as in `combine`.
  study.check(without_names(sortings))
  headings.suggest(sortings, @groups)
}
