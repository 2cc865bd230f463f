// Which of some items are near each other, in that they share small piles.

import ./panel { Panel }

// How many times the size of an item's middle pile another of its piles may be.
const max_size_ratio = 4

pub type Neighbors {
  panel: read Panel,
  members: Map<u32, List<Size>>,  // By pile.
}

pub fn Neighbors.new(panel: Panel, items: [Size]) -> Neighbors {
  from panel

  var members = Map<u32, List<Size>>()
  for item in items {
    for vote in panel.votes_on(item) { members.get_or_insert(vote.pile, []).push(item) }
  }

  Neighbors { panel, members }
}

// The members of these items' piles. It leaves out a pile that's far larger than an item's middle
// one, or a sorting that lumps everything would make all items neighbors.
pub fn Neighbors.around(self, items: [Size]) -> List<Size> {
  var piles = Set<u32>(), near = Set<Size>()
  for item in items {
    votes = @panel.votes_on(item)
    sizes = votes.map(vote => @members[vote.pile].size)
    middle = sizes.sorted().get(sizes.size / 2) else continue
    for at, vote in votes {
      if sizes[at] > max_size_ratio * middle { continue }
      if piles.add(vote.pile) { near.extend(@members[vote.pile]) }
    }
  }

  near.keys()
}
