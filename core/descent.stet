// Improves a board by small steps, until none is left.
//
// Items belong together if their tally reaches `percent`. Each step raises the merit of the board's
// inside tally, or keeps it and adds a group, so the loops here end.

import graph
import ./board { Board }
import ./grouping

// Afterward every item is on the board, and it wouldn't help to move one or to merge two groups.
pub fn settle(edit board: Board, percent: Int) {
  claim board.group_of.size == old board.group_of.size

  items = List<Size>.filled_by(board.group_of.size, item => item)
  loop {
    settle_items(edit board, items, percent)
    if not merge_groups(edit board, percent) and not split_strangers(edit board) { return }
  }
}

// Moves these items one at a time, until each is in its best group.
pub fn settle_items(edit board: Board, items: [Size], percent: Int) {
  loop {
    var has_moved = false
    for item in items {
      if rehome(edit board, [item], percent) { has_moved = true }
    }

    if not has_moved { return }
  }
}

fn merge_groups(edit board: Board, percent: Int) -> Bool {
  var grown = Set<Size?>()
  for members in grouping.piles(board.group_of) {
    // A group that has just grown has more members than these.
    if grown.has(board.group_of[members[0]]) { continue }
    if rehome(edit board, members, percent) { grown.add(board.group_of[members[0]]) }
  }

  not grown.is_empty()
}

// Moves items that share a group to where they fit best, and says whether that's somewhere else.
fn rehome(edit board: Board, block: [Size], percent: Int) -> Bool {
  home = board.group_of[block[0]]
  for item in block { board.lift(item) }

  links = board.links(block, percent)
  best = links.max_by(link => (link.tally.merit(percent), link.group == home))
  target = if best is some(link) and link.tally.reaches(percent) {
    link.group
  } else if home is some(group) and board.is_vacant(group) {
    group
  } else {
    board.vacant_group()
  }

  for item in block { board.place(item, target) }
  target != home
}

// Splits each group into parts that nobody ever mixed, and says whether there were any. If nobody
// compared two parts it costs nothing to leave them joined, but that would show an omission as
// agreement.
fn split_strangers(edit board: Board) -> Bool {
  // The groups take turns, so a pile's latest item is from this group if any is.
  var parts = graph.UnionFind(), latest = List<Size?>.filled(board.panel.pile_count, none)
  for members in grouping.piles(board.group_of) {
    for item in members {
      for vote in board.panel.votes_on(item) {
        other = replace(edit latest[vote.pile], item) else continue
        if board.group_of[other] == board.group_of[item] { _ = parts.union(other, item) }
      }
    }
  }

  split = grouping.renumbered(parts.labels(board.group_of.size).map(root => some(root)))
  if split == grouping.renumbered(board.group_of) { return false }
  board = Board.arranged(board.panel, split)
  true
}
