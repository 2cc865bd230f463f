// Searches for the grouping that disagrees least with the sortings, among those that obey some
// rules.

import ./board { Board }
import ./candidate { Candidate, best_sorting, scored }
import ./descent
import ./grouping { Grouping, is_complete, total_disputed }
import ./hand { Hand, sortings_of }
import ./panel { Panel }
import ./rules { Rules }
import ./search { half, ranked, start_count }

// How many times the search goes from single items to larger parts and back.
const round_count = 2

// `usual` is the best grouping that was found without the rules. Some grouping has to obey them.
pub fn best_grouping(hands: [Hand], rules: Rules, usual: Candidate) -> Candidate {
  spec sortings = sortings_of(hands)

  proved require usual.is_scored(sortings)
  proved require every sorting in sortings {
    if is_complete(sorting) { usual.disagreements <= total_disputed(sortings, sorting) }
  }

  claim result.is_scored(sortings) and rules.are_obeyed(result.grouping)
  claim if rules.are_obeyed(usual.grouping) { identical(result, usual) }
  claim if every sorting in sortings { sorting.size == usual.grouping.size } {
    result.grouping.size == usual.grouping.size
  }

  claim every sorting in sortings {
    if is_complete(sorting) and rules.are_obeyed(sorting) {
      result.disagreements <= total_disputed(sortings, sorting)
    }
  }

  // Adding rules to a limit gives no worse groups, if those for the limit alone obey them.
  claim if searched(hands, Rules { max_groups: rules.max_groups }, usual) returns limited {
    if rules.are_obeyed(limited.grouping) { result.disagreements <= limited.disagreements }
  }

  // That search is the answer for a limit alone.
  claim if searched(hands, rules, usual) returns found {
    if rules.ties.is_empty() and rules.apart.is_empty() { identical(result, found) }
  }

  if rules.allow(usual.grouping) { return usual }
  found = searched(hands, rules, usual)
  if rules.ties.is_empty() and rules.apart.is_empty() { return found }

  // One more rule can send the search down another path, to groups that are far worse. So those for
  // the limit alone compete too.
  limited = searched(hands, Rules { max_groups: rules.max_groups }, usual)
  rival = if rules.allow(limited.grouping) {
    limited
  } else {
    scored(hands, mended(Panel(hands, usual.grouping.size), rules, limited.grouping))
  }

  if not rules.allow(rival.grouping) { panic("every step of the search keeps to the rules") }
  found.or_better(rival)
}

// Searches under all of the rules at once.
fn searched(hands: [Hand], rules: Rules, usual: Candidate) -> Candidate {
  if rules.allow(usual.grouping) { return usual }

  panel = Panel(hands, usual.grouping.size)
  rival = best_sorting(hands, rules)
  var starts: List<[Size?]> = [usual.grouping]
  if rival is some(sorting) { starts.push(sorting.grouping) }
  for s in ranked(panel, hands).first_items(start_count) { starts.push(hands[s].places) }

  found = scored(hands, explore_in_rounds(panel, rules, usual.grouping, starts))
  if not rules.allow(found.grouping) { panic("every step of the search keeps to the rules") }

  // As in the usual search, the best sorting competes as it stands, and the search wins a tie.
  found.or_better(rival)
}

// Moving single items can break a usual group up, but can't easily carry one to another group,
// since its items hold each other in place. So each round also moves what's left of each one as a
// whole.
fn explore_in_rounds(panel: Panel, rules: Rules, usual: [Size?], starts: [[Size?]]) -> Grouping {
  claim result.size == panel.item_count

  tied = rules.tied(panel.item_count)
  var fitted = explore(panel, rules, tied, starts, 0)
  for round in 1..=round_count {
    coarse = explore(panel, rules, common_parts(fitted, usual, tied), [fitted], round)
    fitted = explore(panel, rules, tied, [coarse], round)
  }

  fitted
}

// Puts items together if both groupings do. Tied items go by the first of them, so that they stay
// together.
fn common_parts(fitted: [Size?], usual: [Size?], tied: [Size?]) -> Grouping {
  var parts = Map<(Size?, Size?), Size>()
  tied.map(root => root.map(item => parts.get_or_insert((fitted[item], usual[item]), parts.size)))
}

// A panel and rules in which each item stands for a bundle of the study's items.
type Bundles { members: List<List<Size>>, bundle_of: List<Size>, panel: Panel, rules: Rules }

// Each pile of `bundling` moves as one, so each tie has to be within a pile, and no pile can have
// two items that are kept apart.
fn Bundles.new(panel: Panel, rules: Rules, bundling: [Size?]) -> Bundles {
  members = grouping.piles(bundling)
  bundle_of = grouping.renumbered(bundling).map(place => place else panic("each item is bundled"))
  apart = rules.apart.map(item => bundle_of[item]).sorted()
  Bundles {
    panel: panel.bundled(members),
    rules: Rules { max_groups: rules.max_groups, apart },
    members,
    bundle_of,
  }
}

// Settles each start, and then shakes the best outcome. Each pile of `bundling` moves as one.
fn explore(
  panel: Panel,
  rules: Rules,
  bundling: [Size?],
  starts: [[Size?]],
  seed: Int,
) -> Grouping {
  claim result.size == bundling.size

  bundles = Bundles(panel, rules, bundling)
  board = search.explore(starts, seed, start => {
    packed(bundles, bundles.members.map(members => start[members[0]]))
  })

  bundles.bundle_of.map(bundle => board.group_of[bundle])
}

// Makes groups that are within the limit obey the other rules too. If moving one item would do
// that, the result is at least as good as the best such move.
fn mended(panel: Panel, rules: Rules, limited: [Size?]) -> Grouping {
  claim result.size == panel.item_count

  bundles = Bundles(panel, rules, rules.tied(panel.item_count))
  unbroken = bundles.members.map(members => {
    home = limited[members[0]]
    if members.all(item => limited[item] == home) { home } else { none }
  })

  // Of two items that have to part, either may be the one to leave.
  apart = bundles.rules.apart
  first_stays = first_of_each_pile(unbroken, apart)
  last_stays = first_of_each_pile(unbroken, apart.reversed())
  board = search.best_settled([first_stays, last_stays], start => refilled(bundles, start))
  bundles.bundle_of.map(bundle => board.group_of[bundle])
}

// Lays out a start that obeys the rules. What it omits is placed before anything else can move.
fn refilled(bundles: Bundles, start: [Size?]) -> Board {
  var board = Board.arranged(bundles.panel, start, bundles.rules)
  for item, place in start {
    if place is none { _ = descent.rehome(edit board, [item], half) }
  }

  board
}

// Puts each pile of a start where it fits best, so that the start needn't obey the rules. The
// largest go first, since they cost most to join. Of a pile's items that are kept apart, only the
// first goes.
fn packed(bundles: Bundles, start: Grouping) -> Board {
  var board = Board(bundles.panel, bundles.rules)
  piles = grouping.piles(first_of_each_pile(start, bundles.rules.apart))
  for pile in piles.sorted_by(pile => -bundles.panel.weight_of(pile)) {
    _ = descent.rehome(edit board, pile, half)
  }

  board
}

// Omits each of these items that shares a pile with an earlier one.
fn first_of_each_pile(take start: Grouping, items: [Size]) -> Grouping {
  var kept_piles = Set<Size?>()
  for item in items {
    if not kept_piles.add(start[item]) { start[item] = none }
  }

  start
}
