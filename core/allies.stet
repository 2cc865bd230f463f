// Which sorters are linked by dissent that they share.
//
// A view takes in whatever only some members sorted, so each may hold it for a different reason.
// Two are allies if both prefer it on the items that both sorted, and an alliance is a chain of
// those.

import graph
import ./grouping { disagreements }
import ./hand { Hand }

// Sorters with the same label are linked.
pub type Circles { labels: List<Size> }

// The most of these sorters who are all linked.
pub fn Circles.largest_among(self, members: [Size]) -> List<Size> {
  members.group_by(s => @labels[s]).values().max_by(circle => circle.size) else []
}

// The alliances among some members, for `view` and against `other`.
pub fn alliances(hands: [Hand], members: [Size], view: [Size?], other: [Size?]) -> Circles {
  linked(hands, members, (places, shared) => {
    disagreements(places, view, shared) < disagreements(places, other, shared)
  })
}

// Whatever the view, an alliance against `other` lies within one of these circles. That's because
// nobody can prefer a view on some items, unless they dispute `other` on those items.
pub fn possible_alliances(hands: [Hand], other: [Size?]) -> Circles {
  everyone = List<Size>.filled_by(hands.size, s => s)
  dissenters = everyone.filter(s => hands[s].disagreements(other) > 0)
  linked(hands, dissenters, (places, shared) => disagreements(places, other, shared) > 0)
}

// Links two members if each one's sorting dissents on the items that both sorted.
fn linked(hands: [Hand], members: [Size], dissents: fn([Size?], [Size]) -> Bool) -> Circles {
  var circles = graph.UnionFind()
  for at, a in members {
    for b in members[..at] {
      if circles.find(a) == circles.find(b) { continue }
      shared = hands[a].shared_with(hands[b])
      if dissents(hands[a].places, shared) and dissents(hands[b].places, shared) {
        _ = circles.union(a, b)
      }
    }
  }

  Circles { labels: circles.labels(hands.size) }
}
