// Fails if the headings for 20 sortings of 100,000 items are slow. test/headings.sh runs it.

import consensus { NamedSorting, Pile, Sorting, combine, without_names }
import random
import ../tests/planted { Plan }
import ./timing { timed }

const time_limit = 5s

fn main() {
  var rng = random.new(1)
  for pile_count in [1, 20, 10_000, 100_000] {
    plan = Plan { item_count: 100_000, pile_count, sides: [20], misplaced: 0.0 }
    sortings = plan.sortings().map(sorting => named(sorting, edit rng))

    // The sorters agree, so one of them gives the same groups, and sooner.
    found = combine(without_names(sortings[..1]))
    headings = timed("headings for {pile_count} groups", time_limit, () => found.headings(sortings))
    if headings.count(each => each.size == 20) != pile_count { panic("some are missing") }
  }
}

// This is the most work: items are texts in no order, and no two names are alike or plain ASCII.
fn named(sorting: Sorting<Int>, edit rng: random.Rng) -> NamedSorting<Text> {
  var piles = List<Pile<Text>>()
  for at, pile in sorting.piles {
    var items = pile.map(item => "grocery item {item}")
    rng.shuffle(edit items)
    piles.push(Pile { name: " Épicerie {at} de {sorting.sorter} ", items })
  }

  rng.shuffle(edit piles)
  NamedSorting { sorter: sorting.sorter, piles }
}
