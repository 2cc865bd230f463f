// Suggests headings for groups, from the names that sorters gave their piles.

// A pile whose name is blank is unnamed.
pub data Pile<Item: Owned> { name: Text = "", items: List<Item> }

// This is a type of its own so that a Sorting has no names, and they can't affect a consensus.
pub data NamedSorting<Item: Owned> { sorter: Text, piles: List<Pile<Item>> }
