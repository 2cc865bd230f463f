// Arranges sortings in a tree of ever larger blocs, by joining the most alike first.

import ./grouping
import ./hand { Hand }

// Of the pairs of items that two sortings both included, how many they disagree about. Adding these
// up, and not averaging their rates, gives little say to sortings that barely overlap.
pub data Discord { disputed: Int = 0, compared: Int = 0 }

pub fn Discord.between(a: Hand, b: Hand) -> Discord {
  shared = a.shared_with(b)
  Discord {
    disputed: grouping.disagreements(a.places, b.places, shared),
    compared: shared.size * (shared.size - 1) / 2,
  }
}

// Between a sorting and a grouping that has every item.
pub fn Discord.against(hand: Hand, whole: [Size?]) -> Discord {
  size = hand.items.size
  Discord { disputed: hand.disagreements(whole), compared: size * (size - 1) / 2 }
}

// Some pair has to have been compared.
pub fn Discord.rate(self) -> F64 { F64(@disputed) / F64(@compared) }

fn Discord.plus(self, other: Discord) -> Discord {
  Discord { disputed: @disputed + other.disputed, compared: @compared + other.compared }
}

// Sortings that share no pair show no likeness, so they come after all others.
fn Discord.is_below(self, other: Discord) -> Bool {
  if @compared == 0 or other.compared == 0 { return @compared > 0 }
  i128(@disputed) * other.compared < i128(other.disputed) * @compared
}

pub data Bloc {
  members: List<Size>,
  halves: List<Size>,  // The two blocs that it joins, or none if its sortings are all the same.
  inner: Discord,      // Between those halves, or else between its sorting and itself.
  outer: Discord,      // Between its members and everyone else.
}

// Returns each bloc after its halves, so the last one has everyone. Equal sortings are never
// parted.
pub fn tree(hands: [Hand]) -> List<Bloc> {
  alike = List<Size>.filled_by(hands.size, s => s).group_by(s => hands[s].places).values()
  var gaps = gaps_between(hands, alike)
  var blocs = List.filled_by(alike.size, at => {
    hand = hands[alike[at][0]]
    Bloc {
      members: alike[at],
      halves: [],
      inner: Discord.between(hand, hand),
      outer: total(gaps[at]),
    }
  })

  // For each row of `gaps` that's still in use, this has the bloc that it stands for.
  var open = Map<Size, Size>(), chain = List<Size>()
  for row in 0..alike.size { open[row] = row }

  while open.size > 1 {
    (a, b) = mutually_nearest(gaps, open.keys(), edit chain)
    inner = gaps[a][b]
    fold_into(edit gaps, a, b)
    members = blocs[open[a]].members + blocs[open[b]].members
    blocs.push(Bloc {
      members: members.sorted(),
      halves: [open[a], open[b]],
      inner,
      outer: total(gaps[a]),
    })

    open[a] = blocs.size - 1
    _ = open.swap_remove(b)
  }

  blocs
}

fn gaps_between(hands: [Hand], alike: [List<Size>]) -> List<List<Discord>> {
  var gaps = List.filled(alike.size, List.filled(alike.size, Discord {}))
  for a in 0..alike.size {
    for b in 0..a {
      once = Discord.between(hands[alike[a][0]], hands[alike[b][0]])
      times = alike[a].size * alike[b].size
      gaps[a][b] = Discord { disputed: once.disputed * times, compared: once.compared * times }
      gaps[b][a] = gaps[a][b]
    }
  }

  gaps
}

pub fn total(row: [Discord]) -> Discord {
  Discord { disputed: row.sum(gap => gap.disputed), compared: row.sum(gap => gap.compared) }
}

// Follows nearest neighbors until two rows are each other's, and takes those off the chain. Joining
// them brings them no nearer to any other row, so the rest of the chain holds for the next call.
fn mutually_nearest(gaps: [List<Discord>], rows: [Size], edit chain: List<Size>) -> (Size, Size) {
  var here = chain.pop() else rows[0]
  loop {
    // The way back wins a tie, or the chain could go round in a circle.
    back = chain.last()
    var nearest = back else (if rows[0] == here { rows[1] } else { rows[0] })
    for row in rows {
      if row != here and gaps[here][row].is_below(gaps[here][nearest]) { nearest = row }
    }

    if nearest == back {
      _ = chain.pop()
      return (nearest, here)
    }

    chain.push(here)
    here = nearest
  }
}

// Adds row and column b to a's, and empties them.
fn fold_into(edit gaps: [List<Discord>], a: Size, b: Size) {
  for other in 0..gaps.size {
    if other != a {
      gaps[a][other] = gaps[a][other].plus(gaps[b][other])
      gaps[other][a] = gaps[a][other]
    }

    gaps[b][other] = Discord {}
    gaps[other][b] = Discord {}
  }
}
