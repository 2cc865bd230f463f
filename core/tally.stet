// Counts of how often items were placed together.

import ./grouping { Grouping }

// Each sorting that included both items of a pair adds one to `compared`, and one to `together` if
// it put them in the same pile. A tally may cover one pair or many.
pub data Tally { together: Int = 0, compared: Int = 0 }

pub Tally is Shown {
  fn text(self) -> Text { "{@together} of {@compared}" }
}

pub fn of_pair(sortings: [Grouping], a: Size, b: Size) -> Tally {
  Tally {
    together: sortings.count(sorting => sorting[a] is not none and sorting[a] == sorting[b]),
    compared: sortings.count(sorting => sorting[a] is not none and sorting[b] is not none),
  }
}

// The fraction from 0 to 1, or none if nothing was compared.
pub fn Tally.share(self) -> F64? {
  if @compared == 0 { none } else { F64(@together) / F64(@compared) }
}

// How far the tally is above a percentage, in hundredths of a pair.
internal fn Tally.margin(self, percent: Int) -> Int { 100 * @together - percent * @compared }

// Items that were never compared reach no percentage, since an omission isn't agreement.
internal fn Tally.reaches(self, percent: Int) -> Bool { @compared > 0 and @margin(percent) >= 0 }

// What the search tries to raise. Of two equal margins it prefers the one that joins more, so an
// item that's split evenly between two groups is given one of them.
internal fn Tally.merit(self, percent: Int) -> (Int, Int) { (@margin(percent), @together) }
