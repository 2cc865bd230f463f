// Piles with names, and the headings that they suggest.

import consensus { NamedSorting, Pile, without_names }
import ./model { study }

// Writes sortings briefly. In "Fruit=ab|=cd", the pile of a and b is named Fruit, and the other has
// no name. The sorters are A, B, C and so on.
fn named_study(rows: [Str]) -> List<NamedSorting<Text>> {
  List.filled_by(rows.size, at => {
    NamedSorting { sorter: "{Char(u8(65 + at))}", piles: rows[at].split('|').map(pile_of) }
  })
}

fn pile_of(text: Str) -> Pile<Text> {
  (name, letters) = text.cut('=')
  Pile { name, items: (letters else panic("each pile has an =")).char_list().map(c => "{c}") }
}

test "dropping the names keeps each sorter and each pile, named or not" {
  sortings = named_study(["Fruit=ab|=cd", "Misc=c|Misc=ba|Empty="])
  expect without_names(sortings) == study(["ab|cd", "c|ba|"])
}
