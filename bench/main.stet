// Times the package on studies of several sizes.

import ./studies
import ./timing { timed_combine }

fn main() {
  studies.for_each((title, _, sortings) => {
    found = timed_combine("{sortings.size} sortings of {title}", none, sortings)
    Console.print(
      "  groups {found.groups.size}, wavering {found.wavering.size}, camps {found.camps.size}"
    )
  })
}
