// Short ways to write an example's sortings and the results that it expects.

import consensus { Consensus, Link, Sorting, Tally }

// Writes sortings briefly. In "ab|c", a and b share a pile. The sorters are A, B, C and so on.
pub fn study(rows: [Str]) -> List<Sorting<Text>> {
  List.filled_by(rows.size, at => Sorting { sorter: "{Char(u8(65 + at))}", piles: piles(rows[at]) })
}

pub fn piles(row: Str) -> List<List<Text>> {
  row.split('|').map(pile => pile.char_list().map(letter => "{letter}"))
}

pub fn link(group: Size, together: Int, compared: Int) -> Link {
  Link { group, tally: Tally { together, compared } }
}

pub fn core_items<Item: Owned + Copy>(found: Consensus<Item>) -> List<List<Item>> {
  found.cores.map(core => core.items)
}
