// Keeps a board's groups in order of how often their members were omitted.
//
// A pair that few sortings compared needs few of them to put it together. So these are the groups
// that one loose pile may be enough to attract an item to.

type Total { members: Int = 0, omissions: Int = 0 }

// How many sortings omitted a member on average, rounded down, or none if no member was omitted.
fn Total.level(self) -> Size? {
  if @omissions == 0 { none } else { @omissions / @members }
}

pub type Absences {
  totals: List<Total>,      // By group.
  levels: List<Set<Size>>,  // By level, its groups.
}

pub fn Absences.new(group_count: Size) -> Absences {
  Absences { totals: List.filled(group_count, Total {}), levels: [] }
}

// Counts some members into a group, or out of it if the numbers are negative.
pub fn Absences.add(edit self, group: Size, members: Int, omissions: Int) {
  edit total = @totals[group]
  before = total.level()
  total.members += members
  total.omissions += omissions
  after = total.level()
  if after == before { return }
  if before is some(level) { _ = @levels[level].swap_remove(group) }
  if after is some(level) {
    @levels.grow_to(level + 1, Set())
    @levels[level].add(group)
  }
}

// The groups of this level and of each higher one.
pub fn Absences.from_level(self, level: Size) -> [Set<Size>] { @levels[min(level, @levels.size)..] }
