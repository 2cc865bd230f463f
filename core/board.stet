// A grouping that's being rearranged.
//
// A table of all pairs would grow with the square of the items. The board keeps how many items each
// pile shares with each group instead, which gives the same tallies.

import ./absences { Absences, level_to_reach }
import ./counts { Counts }
import ./grouping { Grouping }
import ./panel { Panel, Vote }
import ./rules { Rules }
import ./tally { Tally }

// The tally of every pair that has one of some items and one member of a group.
pub data Link { group: Size, tally: Tally }

// There's a group number for each item, though most of the groups are usually empty. Under a limit,
// there are only as many as it allows.
pub type Board {
  pub readonly panel: read Panel,
  pub readonly rules: Rules,
  pub readonly group_of: Grouping,  // An item that's off the board has none.
  pub readonly inside: Tally,       // This covers every pair that shares a group.
  pub readonly sizes: List<Int>,
  pub readonly keepers: List<Size?>,  // By group, its one member that's kept apart.
  is_apart: List<Bool>,               // By item.
  overlaps: List<Map<Size, Int>>,     // By pile and group, with no zeros.

  // By group and then sorting, the members that the sorting included. It ends at the last group
  // that has been used.
  included: List<u32>,

  absences: Absences,
  vacancy: Size,  // Where the last empty group was found.

  // These are only here to save making them for each call of `links`, and are clear between calls.
  together: Counts,     // By group.
  block_votes: Counts,  // By sorting.
}

// Makes a board with all of its items off it. To keep to ties, bundle them in the panel.
pub fn Board.new(panel: Panel, take rules: Rules = Rules {}) -> Board {
  require rules.ties.is_empty()

  group_count = min(rules.max_groups else panel.item_count, panel.item_count)
  var is_apart = List.filled(panel.item_count, false)
  for item in rules.apart { is_apart[item] = true }

  Board {
    panel,
    rules,
    group_of: List<Size?>.filled(panel.item_count, none),
    inside: Tally {},
    sizes: List.filled(group_count, 0),
    keepers: List<Size?>.filled(group_count, none),
    is_apart,
    overlaps: List.filled(panel.pile_count, Map<Size, Int>()),
    included: [],
    absences: Absences(group_count),
    vacancy: 0,
    together: Counts(group_count),
    block_votes: Counts(panel.sorting_count),
  }
}

// Makes a board whose groups are the piles of `start`, renumbered. What that omits stays off it.
// The piles have to obey the rules.
pub fn Board.arranged(panel: Panel, start: [Size?], take rules: Rules = Rules {}) -> Board {
  from panel
  require start.size == panel.item_count
  claim result.group_of.size == panel.item_count

  var board = Board(panel, rules)
  for item, place in grouping.renumbered(start) {
    if place is some(group) { board.place(item, group) }
  }

  board
}

pub fn Board.place(edit self, item: Size, group: Size) {
  require @group_of[item] is none

  @included.grow_to((group + 1) * @panel.sorting_count, 0)
  for vote in @panel.votes_on(item) {
    edit overlap = @overlaps[vote.pile].get_or_insert(group, 0)
    edit included = @included[group * @panel.sorting_count + vote.sorting]
    @inside.together += overlap
    @inside.compared += included
    overlap += 1
    included += 1
  }

  @sizes[group] += 1
  @count_absences(item, group, 1)
  @group_of[item] = group
  if @is_apart[item] { @keepers[group] = item }
}

// Takes an item off the board, if it's on it.
pub fn Board.lift(edit self, item: Size) {
  group = @group_of[item].take() else return
  for vote in @panel.votes_on(item) {
    edit overlap = @overlaps[vote.pile].get(group) else panic("a placed item is in its overlaps")
    edit included = @included[group * @panel.sorting_count + vote.sorting]
    overlap -= 1
    included -= 1
    @inside.together -= overlap
    @inside.compared -= included
    if overlap == 0 { _ = @overlaps[vote.pile].swap_remove(group) }
  }

  @sizes[group] -= 1
  @count_absences(item, group, -1)

  // While items are put back one at a time, another may already have taken its place.
  if @keepers[group] == item { @keepers[group] = none }
}

// An item that's in no sorting adds to no tally, so it's left out.
fn Board.count_absences(edit self, item: Size, group: Size, sign: Int) {
  votes = @panel.votes_on(item).size
  if votes == 0 { return }
  members = @panel.weights[item]
  @absences.add(group, sign * members, sign * (members * @panel.sorting_count - votes))
}

// Whether a block has an item that's kept apart, which bars it from each group that has a keeper.
pub fn Board.keeps_apart(self, block: [Size]) -> Bool { block.any(item => @is_apart[item]) }

pub fn Board.is_vacant(self, group: Size) -> Bool { @sizes[group] == 0 }

// Finds an empty group. While an item is off the board, only a limit can leave none.
pub fn Board.vacant_group(edit self) -> Size? {
  for _ in 0..@sizes.size {
    if @is_vacant(@vacancy) { return @vacancy }
    @vacancy = (@vacancy + 1) % @sizes.size
  }

  none
}

// Links a block of items to each group that any of them ever shared a pile with. The link to a
// group that holds some of the block would pair those with themselves, so lift them or ignore it.
//
// It may leave out a link that doesn't reach `percent`. That spares it from visiting every group in
// the odd pile that spans more than `wide` of them, such as one that has everything.
pub fn Board.links(edit self, block: [Size], percent: Int = 0, wide: Size = 64) -> List<Link> {
  if @count_narrow_piles(block, percent, wide) is some(skipped) { @count_skipped_piles(skipped) }
  var links = @together.drain((group, together) => Link { group, tally: Tally { together } })
  if percent > 0 { @drop_hopeless(block, percent, edit links) }
  @count_comparisons(block, edit links)
  links
}

// Piles that are still to be counted. A group that shares no other pile with the block can't reach
// the percentage, unless its level of absences is at least `level`.
type Skipped { piles: List<Size>, level: Size }

// Counts how often a block was together with each group, but skips the wide piles where that pays.
fn Board.count_narrow_piles(edit self, block: [Size], percent: Int, wide: Size) -> Skipped? {
  var piles = List<Size>(), lowest: Size? = none
  for item in block {
    votes = @panel.votes_on(item)
    var skips = 0
    for vote in votes {
      span = @overlaps[vote.pile].size
      if span > wide
          and level_to_reach(percent, skips + 1, votes.size, @panel.weights[item]) is some(level)
          and @absences.from_level(level).sum(groups => groups.size) < span {
        piles.push(vote.pile)
        lowest = min(level, lowest else level)
        skips += 1
      } else {
        @together.add_all(@overlaps[vote.pile])
      }
    }
  }

  Skipped { piles, level: try lowest }
}

// Counts the skipped piles for the groups that matter: those that other piles found, and those that
// were omitted so often that these piles alone may be enough.
fn Board.count_skipped_piles(edit self, skipped: Skipped) {
  for pile in skipped.piles { @together.add_to_listed(@overlaps[pile]) }
  for groups in @absences.from_level(skipped.level) {
    for group in groups {
      if @together.count_of(group) > 0 { continue }
      shared = skipped.piles.sum(pile => @overlaps[pile].get(group) else 0)
      if shared > 0 { @together.add(group, shared) }
    }
  }
}

// Counting a link's comparisons takes a pass over the block's sortings, and a bound on them rules
// out most links for less.
fn Board.drop_hopeless(self, block: [Size], percent: Int, edit links: List<Link>) {
  votes = block.sum(item => @panel.votes_on(item).size)
  weight = @panel.weight_of(block)
  links.retain(link => {
    100 * link.tally.together >= percent * @absences.fewest_compared(link.group, votes, weight)
  })
}

// Fills in the links' comparisons. If a block stands for several items, it pays to add up each
// sorting's votes on them first.
fn Board.count_comparisons(edit self, block: [Size], edit links: [Link]) {
  if block is [item] and @panel.weights[item] == 1 {
    votes = @panel.votes_on(item)
    for edit link in links {
      link.tally.compared = comparisons(votes, @included_in(link.group))
    }

    return
  }

  for item in block {
    for vote in @panel.votes_on(item) { @block_votes.add(vote.sorting, 1) }
  }

  for edit link in links {
    included = @included_in(link.group)
    link.tally.compared = @block_votes.numbers.sum(s => @block_votes.count_of(s) * included[s])
  }

  @block_votes.clear()
}

// Each vote on an item compares it with each member that the same sorting included.
fn comparisons(votes: [Vote], included: [u32]) -> Int {
  votes.sum(vote => Int(included[vote.sorting]))
}

// By sorting, how many of a group's members it included.
fn Board.included_in(self, group: Size) -> [u32] { @included[group * @panel.sorting_count..] }

// The link from a block that's off the board to a group that `links` didn't find, since the two
// never shared a pile.
pub fn Board.stranger_link(self, block: [Size], group: Size) -> Link {
  included = @included_in(group)
  compared = block.sum(item => comparisons(@panel.votes_on(item), included))
  Link { group, tally: Tally { compared } }
}

// How many sortings included both an item and some member of a group that it's linked to.
pub fn Board.witnesses(self, item: Size, group: Size) -> Int {
  included = @included_in(group)
  @panel.votes_on(item).count(vote => included[vote.sorting] > 0)
}
