// A grouping that's being rearranged.
//
// A table of all pairs would grow with the square of the items. The board keeps how many items each
// pile shares with each group instead, which gives the same tallies.

import ./grouping { Grouping }
import ./tally { Tally }

// The tally of every pair that has one of some items and one member of a group.
pub data Link { group: Size, tally: Tally }

// There's a group number for each item, though most of the groups are usually empty.
pub type Board {
  pub readonly sortings: [Grouping],
  pub readonly group_of: Grouping,  // An item that's off the board has none.
  pub readonly inside: Tally,       // This covers every pair that shares a group.
  pub readonly sizes: List<Int>,
  overlaps: List<List<Map<Size, Int>>>,  // By sorting, pile and group, with no zeros.
  included: List<Int>,  // By group and then sorting, the members that the sorting included.
  most_omitted: Int,  // The most sortings that omit one item, of the items that any includes.
  vacancy: Size,  // Where the last empty group was found.
  scratch: List<Int>,  // By group, and all zeros between calls.
}

// Makes a board with all of its items off it.
pub fn Board.new(sortings: [Grouping], item_count: Size) -> Board {
  Board {
    sortings,
    group_of: List<Size?>.filled(item_count, none),
    inside: Tally {},
    sizes: List.filled(item_count, 0),
    overlaps: sortings.map(sorting => List.filled(grouping.pile_count(sorting), Map<Size, Int>())),
    included: List.filled(item_count * sortings.size, 0),
    most_omitted: most_omitted(sortings, item_count),
    vacancy: 0,
    scratch: List.filled(item_count, 0),
  }
}

fn most_omitted(sortings: [Grouping], item_count: Size) -> Int {
  omissions = List.filled_by(item_count, item => sortings.count(sorting => sorting[item] is none))
  omissions.filter(count => count < sortings.size).max() else 0
}

// Makes a board whose groups are the piles of `start`, renumbered. What that omits stays off it.
pub fn Board.arranged(sortings: [Grouping], start: [Size?]) -> Board {
  from sortings

  var board = Board(sortings, start.size)
  for item, place in grouping.renumbered(start) {
    if place is some(group) { board.place(item, group) }
  }

  board
}

pub fn Board.place(edit self, item: Size, group: Size) {
  require @group_of[item] is none

  for s, sorting in @sortings {
    pile = sorting[item] else continue
    edit overlap = @overlaps[s][pile].get_or_insert(group, 0)
    edit included = @included[group * @sortings.size + s]
    @inside.together += overlap
    @inside.compared += included
    overlap += 1
    included += 1
  }

  @sizes[group] += 1
  @group_of[item] = group
}

// Takes an item off the board, if it's on it.
pub fn Board.lift(edit self, item: Size) {
  group = @group_of[item].take() else return
  for s, sorting in @sortings {
    pile = sorting[item] else continue
    edit overlap = @overlaps[s][pile].get(group) else panic("a placed item is in its overlaps")
    edit included = @included[group * @sortings.size + s]
    overlap -= 1
    included -= 1
    @inside.together -= overlap
    @inside.compared -= included
    if overlap == 0 { _ = @overlaps[s][pile].swap_remove(group) }
  }

  @sizes[group] -= 1
}

pub fn Board.is_vacant(self, group: Size) -> Bool { @sizes[group] == 0 }

// Finds an empty group. There's always one while an item is off the board.
pub fn Board.vacant_group(edit self) -> Size {
  for _ in 0..@sizes.size {
    if @is_vacant(@vacancy) { return @vacancy }
    @vacancy = (@vacancy + 1) % @sizes.size
  }

  panic("a new group is only wanted for an item that's off the board")
}

// Links a block of items to each group that any of them ever shared a pile with. The link to a
// group that holds some of the block would pair those with themselves, so lift them or ignore it.
//
// It may leave out a link that doesn't reach `percent`. That spares it from visiting every group in
// the odd pile that spans more than `wide` of them, such as one that has everything.
pub fn Board.links(edit self, block: [Size], percent: Int = 0, wide: Size = 64) -> List<Link> {
  var links = List<Link>(), block_included = List.filled(@sortings.size, 0)
  var skipped = List<(Size, Size)>()
  for item in block {
    var skips = 0
    for s, sorting in @sortings {
      pile = sorting[item] else continue
      block_included[s] += 1
      if @overlaps[s][pile].size > wide and @can_skip(item, skips + 1, percent) {
        skipped.push((s, pile))
        skips += 1
        continue
      }

      for group, overlap in @overlaps[s][pile] {
        if @scratch[group] == 0 { links.push(Link { group, tally: Tally {} }) }
        @scratch[group] += overlap
      }
    }
  }

  for (s, pile) in skipped { @add_overlaps(s, pile, links) }
  for edit link in links {
    included = @included[link.group * @sortings.size..]
    var compared = 0
    for s, count in block_included { compared += count * included[s] }
    link.tally = Tally { together: replace(edit @scratch[link.group], 0), compared }
  }

  links
}

// How many sortings included both an item and some member of a group that it isn't in.
pub fn Board.witnesses(self, item: Size, group: Size) -> Int {
  included = @included[group * @sortings.size..]
  var count = 0
  for s, sorting in @sortings { count += Int(sorting[item] is not none and included[s] > 0) }
  count
}

// Whether a pair with this item falls short of `percent`, if it only shared so many piles. A group
// can't reach the percentage unless one of its pairs does, so one of the other piles will find it.
fn Board.can_skip(self, item: Size, pile_count: Int, percent: Int) -> Bool {
  fewest_compared = @sortings.count(sorting => sorting[item] is not none) - @most_omitted
  100 * pile_count < percent * fewest_compared
}

// Adds a pile's overlaps to the scratch counts of these links, going through whichever are fewer.
fn Board.add_overlaps(edit self, s: Size, pile: Size, links: [Link]) {
  if links.size < @overlaps[s][pile].size {
    for link in links {
      @scratch[link.group] += @overlaps[s][pile].get(link.group) else 0
    }
  } else {
    for group, overlap in @overlaps[s][pile] {
      if @scratch[group] > 0 { @scratch[group] += overlap }
    }
  }
}
