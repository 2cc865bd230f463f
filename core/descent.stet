// Improves a board by small steps, until none is left.
//
// Items belong together if their tally reaches `percent`. Each step raises the merit of the board's
// inside tally, or keeps it and adds a group, so the loops here end. No step breaks the board's
// rules.

import graph
import ./board { Board, Link }
import ./grouping
import ./neighbors { Neighbors }

// Most boards settle within this many passes, and then it doesn't pay to look up neighbors.
const plain_passes = 20

// Afterward every item is on the board, and it wouldn't help to move one or to merge two groups.
pub fn settle(edit board: Board, percent: Int) {
  claim board.group_of.size == old board.group_of.size

  items = List<Size>.filled_by(board.group_of.size, item => item)
  loop {
    settle_items(edit board, items, percent)
    has_changed = merge_groups(edit board, percent)
      or trade_places(edit board, percent)
      or split_strangers(edit board, percent)
    if not has_changed { return }
  }
}

// Moves these items one at a time, until each is in its best group or the passes run out.
pub fn settle_items(
  edit board: Board,
  items: [Size],
  percent: Int,
  max_passes: Int = Int.max_value(),
) {
  for pass in 0..max_passes {
    moved = sweep(edit board, items, percent)
    if moved.is_empty() { return }
    if pass >= plain_passes { follow(edit board, items, moved, percent) }
  }
}

// Moves each of these items to its best group, and returns those that weren't there already.
fn sweep(edit board: Board, items: [Size], percent: Int) -> List<Size> {
  var moved = List<Size>()
  for item in items {
    if rehome(edit board, [item], percent) { moved.push(item) }
  }

  moved
}

// Where small piles overlap in a chain, each move may only set off the next, and a pass over all of
// the items for each would take minutes. So this sweeps just those that are near the latest moves.
// The next full pass finds any that it misses.
fn follow(edit board: Board, items: [Size], first_moved: [Size], percent: Int) {
  neighbors = Neighbors(board.panel, items)
  var moved = copy first_moved
  while not moved.is_empty() {
    // A move changes two groups, and so affects their members and whatever would join those.
    moved = sweep(edit board, neighbors.around(neighbors.around(moved)), percent)
  }
}

fn merge_groups(edit board: Board, percent: Int) -> Bool {
  var grown = Set<Size?>()
  for members in grouping.piles(board.group_of) {
    // A group that has just grown has more members than these.
    if grown.has(board.group_of[members[0]]) { continue }
    if rehome(edit board, members, percent) { grown.add(board.group_of[members[0]]) }
  }

  not grown.is_empty()
}

// Moves items that share a group, or are all off the board, to where they fit best. It says whether
// that's somewhere else.
pub fn rehome(edit board: Board, block: [Size], percent: Int) -> Bool {
  home = board.group_of[block[0]]
  for item in block { board.lift(item) }

  links = board.links(block, percent)
  best = best_allowed(board, block, home, links, percent)
  target = if best is some(link) and link.tally.reaches(percent) {
    link.group
  } else if home is some(group) and board.is_vacant(group) {
    group
  } else {
    board.vacant_group() else least_unfit(edit board, block, home, percent)
  }

  for item in block { board.place(item, target) }
  target != home
}

// Of the links to groups that a block isn't barred from, the best. Its home wins a tie.
fn best_allowed(
  board: Board,
  block: [Size],
  home: Size?,
  take links: List<Link>,
  percent: Int,
) -> Link? {
  if board.keeps_apart(block) { links.retain(link => board.keepers[link.group] is none) }
  links.max_by(link => (link.tally.merit(percent), link.group == home))
}

// Finds the best group for a block that would rather be alone, when the limit leaves no room. That
// may be one that it never shared a pile with.
fn least_unfit(edit board: Board, block: [Size], home: Size?, percent: Int) -> Size {
  var links = List.filled_by(board.sizes.size, group => board.stranger_link(block, group))
  for link in board.links(block) { links[link.group] = link }
  best_allowed(board, block, home, links, percent)?.group
    else panic("no more items are kept apart than there are groups")
}

// Lets each item that's kept apart take the best group that it's barred from, if that helps once
// the keeper has moved out. Otherwise whichever came first would hold a group for good.
fn trade_places(edit board: Board, percent: Int) -> Bool {
  var has_traded = false
  for item in copy board.rules.apart {
    before = board.inside.merit(percent)
    home = board.group_of[item] else panic("every item is on the board")
    board.lift(item)
    barred = board.links([item]).filter(link => board.keepers[link.group] is not none)
    if barred.max_by(link => link.tally.merit(percent))?.group is some(group)
        and board.keepers[group] is some(keeper) {
      board.lift(keeper)
      board.place(item, group)
      _ = rehome(edit board, [keeper], percent)
      if board.inside.merit(percent) > before {
        has_traded = true
        continue
      }

      board.lift(item)
      board.lift(keeper)
      board.place(keeper, group)
    }

    board.place(item, home)
  }

  has_traded
}

// Splits each group into parts that nobody ever mixed, and says whether any moved. If nobody
// compared two parts it costs nothing to leave them joined, but that would show an omission as
// agreement.
fn split_strangers(edit board: Board, percent: Int) -> Bool {
  // The groups take turns, so a pile's latest item is from this group if any is.
  var parts = graph.UnionFind(), latest = List<Size?>.filled(board.panel.pile_count, none)
  for members in grouping.piles(board.group_of) {
    for item in members {
      for vote in board.panel.votes_on(item) {
        other = replace(edit latest[vote.pile], item) else continue
        if board.group_of[other] == board.group_of[item] { _ = parts.union(other, item) }
      }
    }
  }

  split = grouping.renumbered(parts.labels(board.group_of.size).map(root => some(root)))
  if split == grouping.renumbered(board.group_of) { return false }
  blocks = grouping.piles(split)
  if blocks.size <= board.sizes.size {
    board = Board.arranged(board.panel, split, board.rules)
    return true
  }

  // They can't all have a group, so they take what room there is.
  var has_moved = false
  for block in blocks {
    if rehome(edit board, block, percent) { has_moved = true }
  }

  has_moved
}
