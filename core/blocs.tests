import ./grouping { Grouping, Pile, groupings_of }
import ./hand { hands_of }

const item_count = 5

fn pooled(sortings: [Grouping], these: [Size], those: [Size]) -> Discord {
  total(these.flat_map(a => those.map(b => Discord.between(Hand(sortings[a]), Hand(sortings[b])))))
}

test "discord is counted over the pairs that both sortings included" {
  expect Discord.between(Hand([0, 0, 1, 1, none]), Hand([none, 0, 0, 0, 0]))
    == Discord { disputed: 2, compared: 3 }
}

test "the most alike are joined first, and those with nothing in common last" {
  sortings: List<Grouping> = [
    [0, 0, 1, 1],
    [0, none, none, none],
    [0, 1, 0, 1],
    [0, 0, 1, 2],
    [0, 0, 1, 1],
  ]
  expect tree(hands_of(sortings)).map(bloc => bloc.members)
    == [[0, 4], [1], [2], [3], [0, 3, 4], [0, 2, 3, 4], [0, 1, 2, 3, 4]]
}

test "each bloc joins two that were each other's nearest" (rows: List<[Pile?; item_count]>) {
  sortings = groupings_of(rows)
  everyone = List<Size>.filled_by(sortings.size, s => s)
  blocs = tree(hands_of(sortings))
  expect (blocs.last()?.members else []) == everyone

  var open = List<Size>()
  for at, bloc in blocs {
    expect bloc.outer
      == pooled(sortings, bloc.members, everyone.filter(s => not bloc.members.has(s)))
    if bloc.halves is [a, b] {
      expect open.has(a) and open.has(b)
      expect bloc.members == (blocs[a].members + blocs[b].members).sorted()
      expect bloc.inner == pooled(sortings, blocs[a].members, blocs[b].members)
    }

    open.retain(other => not bloc.halves.has(other))
    for half in bloc.halves {
      for other in open {
        expect not pooled(sortings, blocs[half].members, blocs[other].members).is_below(bloc.inner)
      }
    }

    open.push(at)
  }
}
