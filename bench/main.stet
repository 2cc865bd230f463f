// Times the package on studies of several sizes.

import consensus { Sorting }
import ./studies

fn main() {
  studies.for_each((items, _, sortings) => time(items, sortings))
}

fn time(items: Str, sortings: [Sorting<Int>]) {
  start = Clock.monotonic()
  found = consensus.combine(sortings)
  elapsed = Clock.monotonic() - start
  Console.print("{sortings.size} sortings of {items}: {elapsed}")
  Console.print(
    "  groups {found.groups.size}, wavering {found.wavering.size}, camps {found.camps.size}"
  )
}
