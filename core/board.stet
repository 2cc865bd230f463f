// A grouping that's being rearranged.
//
// A table of all pairs would grow with the square of the items. The board keeps how many items each
// pile shares with each group instead, which gives the same tallies.

import ./absences { Absences }
import ./grouping { Grouping }
import ./panel { Panel }
import ./rules { Rules }
import ./tally { Tally }

// The tally of every pair that has one of some items and one member of a group.
pub data Link { group: Size, tally: Tally }

// There's a group number for each item, though most of the groups are usually empty. Under a limit,
// there are only as many as it allows.
pub type Board {
  pub readonly panel: read Panel,
  pub readonly rules: Rules,
  pub readonly group_of: Grouping,  // An item that's off the board has none.
  pub readonly inside: Tally,       // This covers every pair that shares a group.
  pub readonly sizes: List<Int>,
  pub readonly keepers: List<Size?>,  // By group, its one member that's kept apart.
  is_apart: List<Bool>,               // By item.
  overlaps: List<Map<Size, Int>>,     // By pile and group, with no zeros.

  // By group and then sorting, the members that the sorting included. It ends at the last group
  // that has been used.
  included: List<u32>,

  absences: Absences,
  vacancy: Size,              // Where the last empty group was found.
  scratch: List<Int>,         // By group, and all zeros between calls.
  block_included: List<Int>,  // By sorting, and all zeros between calls.
}

// Makes a board with all of its items off it. To keep to ties, bundle them in the panel.
pub fn Board.new(panel: Panel, take rules: Rules = Rules {}) -> Board {
  require rules.ties.is_empty()

  group_count = min(rules.max_groups else panel.item_count, panel.item_count)
  var is_apart = List.filled(panel.item_count, false)
  for item in rules.apart { is_apart[item] = true }

  Board {
    panel,
    rules,
    group_of: List<Size?>.filled(panel.item_count, none),
    inside: Tally {},
    sizes: List.filled(group_count, 0),
    keepers: List<Size?>.filled(group_count, none),
    is_apart,
    overlaps: List.filled(panel.pile_count, Map<Size, Int>()),
    included: [],
    absences: Absences(group_count),
    vacancy: 0,
    scratch: List.filled(group_count, 0),
    block_included: List.filled(panel.sorting_count, 0),
  }
}

// Makes a board whose groups are the piles of `start`, renumbered. What that omits stays off it.
// The piles have to obey the rules.
pub fn Board.arranged(panel: Panel, start: [Size?], take rules: Rules = Rules {}) -> Board {
  from panel
  require start.size == panel.item_count
  claim result.group_of.size == panel.item_count

  var board = Board(panel, rules)
  for item, place in grouping.renumbered(start) {
    if place is some(group) { board.place(item, group) }
  }

  board
}

pub fn Board.place(edit self, item: Size, group: Size) {
  require @group_of[item] is none

  @included.grow_to((group + 1) * @panel.sorting_count, 0)
  for vote in @panel.votes_on(item) {
    edit overlap = @overlaps[vote.pile].get_or_insert(group, 0)
    edit included = @included[group * @panel.sorting_count + vote.sorting]
    @inside.together += overlap
    @inside.compared += included
    overlap += 1
    included += 1
  }

  @sizes[group] += 1
  @count_absences(item, group, 1)
  @group_of[item] = group
  if @is_apart[item] { @keepers[group] = item }
}

// Takes an item off the board, if it's on it.
pub fn Board.lift(edit self, item: Size) {
  group = @group_of[item].take() else return
  for vote in @panel.votes_on(item) {
    edit overlap = @overlaps[vote.pile].get(group) else panic("a placed item is in its overlaps")
    edit included = @included[group * @panel.sorting_count + vote.sorting]
    overlap -= 1
    included -= 1
    @inside.together -= overlap
    @inside.compared -= included
    if overlap == 0 { _ = @overlaps[vote.pile].swap_remove(group) }
  }

  @sizes[group] -= 1
  @count_absences(item, group, -1)

  // While items are put back one at a time, another may already have taken its place.
  if @keepers[group] == item { @keepers[group] = none }
}

// An item that's in no sorting adds to no tally, so it's left out.
fn Board.count_absences(edit self, item: Size, group: Size, sign: Int) {
  votes = @panel.votes_on(item).size
  if votes == 0 { return }
  members = @panel.weights[item]
  @absences.add(group, sign * members, sign * (members * @panel.sorting_count - votes))
}

// Whether a block has an item that's kept apart, which bars it from each group that has a keeper.
pub fn Board.keeps_apart(self, block: [Size]) -> Bool { block.any(item => @is_apart[item]) }

pub fn Board.is_vacant(self, group: Size) -> Bool { @sizes[group] == 0 }

// Finds an empty group. While an item is off the board, only a limit can leave none.
pub fn Board.vacant_group(edit self) -> Size? {
  for _ in 0..@sizes.size {
    if @is_vacant(@vacancy) { return @vacancy }
    @vacancy = (@vacancy + 1) % @sizes.size
  }

  none
}

// Links a block of items to each group that any of them ever shared a pile with. The link to a
// group that holds some of the block would pair those with themselves, so lift them or ignore it.
//
// It may leave out a link that doesn't reach `percent`. That spares it from visiting every group in
// the odd pile that spans more than `wide` of them, such as one that has everything. A group that
// shares no other pile with the block needs often omitted members to reach the percentage, so it
// visits just those groups instead.
pub fn Board.links(edit self, block: [Size], percent: Int = 0, wide: Size = 64) -> List<Link> {
  var links = List<Link>(), voters = List<Size>(), skipped = List<Size>()
  var lowest_level: Size? = none
  voters.reserve(min(block.sum(item => @panel.votes_on(item).size), @panel.sorting_count))
  for item in block {
    var skips = 0
    for vote in @panel.votes_on(item) {
      if @block_included[vote.sorting] == 0 { voters.push(vote.sorting) }
      @block_included[vote.sorting] += 1
      if @overlaps[vote.pile].size > wide
          and @level_to_reach(item, skips + 1, percent) is some(level)
          and @absences.from_level(level).sum(groups => groups.size) < @overlaps[vote.pile].size {
        lowest_level = min(level, lowest_level else level)
        skipped.push(vote.pile)
        skips += 1
        continue
      }

      for group, overlap in @overlaps[vote.pile] {
        if @scratch[group] == 0 { links.push(Link { group, tally: Tally {} }) }
        @scratch[group] += overlap
      }
    }
  }

  for pile in skipped { @add_overlaps(pile, links) }
  if lowest_level is some(level) { @add_often_omitted(level, skipped, edit links) }
  for edit link in links { link.tally.together = replace(edit @scratch[link.group], 0) }

  // Even one member is compared this often, which rules out most links before they're counted.
  fewest_compared = block.sum(item => @panel.fewest_compared(item))
  links.retain(link => 100 * link.tally.together >= percent * fewest_compared)
  for edit link in links {
    included = @included[link.group * @panel.sorting_count..]
    link.tally.compared = voters.sum(s => @block_included[s] * included[s])
  }

  for s in voters { @block_included[s] = 0 }
  links
}

// The link from a block that's off the board to a group that `links` didn't find, since the two
// never shared a pile.
pub fn Board.stranger_link(self, block: [Size], group: Size) -> Link {
  included = @included[group * @panel.sorting_count..]
  compared = block.sum(item => @panel.votes_on(item).sum(vote => Int(included[vote.sorting])))
  Link { group, tally: Tally { compared } }
}

// How many sortings included both an item and some member of a group that it's linked to.
pub fn Board.witnesses(self, item: Size, group: Size) -> Int {
  included = @included[group * @panel.sorting_count..]
  @panel.votes_on(item).count(vote => included[vote.sorting] > 0)
}

// The lowest level of absences at which a group could reach `percent` with an item, if they only
// shared so many of its piles. It's none if a group that was never omitted could.
fn Board.level_to_reach(self, item: Size, pile_count: Int, percent: Int) -> Size? {
  shortfall = percent * @panel.votes_on(item).size - 100 * pile_count
  if shortfall <= 0 { none } else { shortfall / (percent * @panel.weights[item]) }
}

// Links the groups from a level of absences up that only these piles would have found.
fn Board.add_often_omitted(edit self, level: Size, piles: [Size], edit links: List<Link>) {
  for groups in @absences.from_level(level) {
    for group in groups {
      if @scratch[group] > 0 { continue }
      @scratch[group] = piles.sum(pile => @overlaps[pile].get(group) else 0)
      if @scratch[group] > 0 { links.push(Link { group, tally: Tally {} }) }
    }
  }
}

// Adds a pile's overlaps to the scratch counts of these links, going through whichever are fewer.
fn Board.add_overlaps(edit self, pile: Size, links: [Link]) {
  if links.size < @overlaps[pile].size {
    for link in links {
      @scratch[link.group] += @overlaps[pile].get(link.group) else 0
    }
  } else {
    for group, overlap in @overlaps[pile] {
      if @scratch[group] > 0 { @scratch[group] += overlap }
    }
  }
}
