// Gets a board out of a dead end, where it would take several moves at once to improve it.

import random
import ./board { Board }
import ./descent

// Shaking stops once it has disturbed this many items for each one on the board, or the most that's
// allowed. These only bound the effort, so that it adds little to the time for a large input.
const effort_per_item = 50
const max_effort = 5_000

// Under a limit, each move has to wait for another to make room, so a large region can take
// hundreds of passes to settle. One that needs more than this seldom ends up better than it was.
const max_limited_passes = 10

// Never lowers the board's merit, but may leave it unsettled. Every item has to be on the board.
// The same board and seed are always shaken in the same way.
pub fn shake(edit board: Board, percent: Int, seed: Int = 1) {
  var rng = random.new(seed)
  var effort = min(effort_per_item * board.panel.weights.sum(), max_effort)
  while effort > 0 {
    region = pick_region(edit board, edit rng)
    rebuild(edit board, region, percent, edit rng)
    effort -= board.panel.weight_of(region)
  }
}

// Returns the members of a random item's group and of a group that it's linked to, shuffled. Under
// a limit, groups compete for room whether or not they're linked, so it adds any third one.
fn pick_region(edit board: Board, edit rng: random.Rng) -> List<Size> {
  item: Size = rng.below(board.group_of.size)
  neighbor = rng.choice(board.links([item]))?.group
  rival = if board.rules.max_groups is none {
    none
  } else {
    board.group_of[rng.below(board.group_of.size)]
  }

  var region = List<Size>()
  for other, group in board.group_of {
    if group == board.group_of[item] or group == neighbor or group == rival { region.push(other) }
  }

  rng.shuffle(edit region)
  region
}

// Deals a region into one to three new groups and settles it, but undoes that if it's worse.
fn rebuild(edit board: Board, region: [Size], percent: Int, edit rng: random.Rng) {
  merit_before = board.inside.merit(percent)
  homes = region.map(item => board.group_of[item] else panic("every item is on the board"))

  for item in region { board.lift(item) }
  for hand in region.chunks(region.size.ceil_div(1 + rng.below(3))) {
    // What the rules leave no place for stays off the board until it's settled.
    group = board.vacant_group() else break
    for item in hand {
      if board.keepers[group] is none or not board.keeps_apart([item]) { board.place(item, group) }
    }
  }

  max_passes = if board.rules.max_groups is none { Int.max_value() } else { max_limited_passes }
  descent.settle_items(edit board, region, percent, max_passes)
  if board.inside.merit(percent) >= merit_before { return }

  for at, item in region {
    board.lift(item)
    board.place(item, homes[at])
  }
}
