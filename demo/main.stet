// Twelve shoppers sort groceries. Most go by the kind of food, but two go by when they eat it.

import consensus { Sorting }

// Each line is a sorter and their piles. Some skipped a card or two.
const card_sort = """
  Ada: apple pear fig tomato | leek kale onion | milk yogurt cheese | soap
  Ben: apple pear fig | leek kale onion tomato | milk yogurt cheese | soap
  Cai: apple pear | leek kale onion tomato | milk yogurt cheese | soap
  Dee: apple pear fig tomato | leek onion | milk yogurt cheese | soap
  Eli: apple pear fig | leek kale onion tomato | milk yogurt cheese soap
  Fay: apple pear fig tomato | leek kale onion | milk yogurt cheese | soap
  Gus: apple pear fig | leek kale onion tomato | milk yogurt | cheese | soap
  Hal: apple pear fig | leek kale onion tomato | milk yogurt cheese
  Ida: apple pear fig tomato | leek kale onion | milk yogurt cheese | soap
  Jo: apple pear fig cheese | leek kale onion tomato | milk yogurt | soap
  Kit: apple pear fig milk yogurt | leek kale onion tomato cheese | soap
  Lou: apple pear fig milk yogurt | leek kale onion tomato cheese | soap
  """

fn sorting_on(line: Str) -> Sorting<Text> {
  (sorter, rest) = line.cut(':')
  piles = rest else panic("each line of the card sort has a colon")
  Sorting { sorter, piles: piles.split('|').map(pile => pile.words().map(card => copy card)) }
}

fn main() {
  found = consensus.combine(card_sort.lines().map(line => sorting_on(line)))

  Console.print("Groups, with {found.disagreements} disagreements")
  for number, group in found.groups { Console.print("  {number}: {group.join(" ")}") }

  Console.print("Firm cores")
  for core in found.cores { Console.print("  {core.group}: {core.items.join(" ")}") }

  Console.print("Wavering")
  for drifter in found.wavering {
    Console.print("  {drifter.item} is in group {drifter.home.group} ({drifter.home.tally} pairs)")
    if drifter.second_home is some(second) {
      Console.print("    and its second home is group {second.group} ({second.tally})")
    }
  }

  Console.print("Camps")
  for camp in found.camps {
    view = camp.groups.map(group => group.join(" ")).join(" | ")
    Console.print("  {camp.sorters.join(", ")}: {view}")
  }
}
