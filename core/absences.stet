// Keeps track of how often the members of a board's groups were omitted.
//
// A pair that few sortings compared needs few of them to put it together. So absences are all that
// can let a group reach a percentage with items that it seldom shared a pile with. One bound says
// by how much. `fewest_compared` applies it to a group that has been found, and `level_to_reach`
// turns it around, to find the groups that could pass without visiting the others.

type Total { members: Int = 0, omissions: Int = 0 }

// How many sortings omitted a member on average, rounded down, or none if no member was omitted.
fn Total.level(self) -> Size? {
  if @omissions == 0 { none } else { @omissions / @members }
}

// The bound, for some items that have so many votes, and stand for `weight` of the study's items.
// With no omissions, each vote would be a comparison with each member. A member's omission from a
// sorting takes one away for each of that sorting's votes, and it has at most `weight` of them.
fn Total.fewest_compared(self, votes: Int, weight: Int) -> Int {
  votes * @members - weight * @omissions
}

pub type Absences {
  totals: List<Total>,      // By group.
  levels: List<Set<Size>>,  // By level, its groups.
}

pub fn Absences.new(group_count: Size) -> Absences {
  Absences { totals: List.filled(group_count, Total {}), levels: [] }
}

// Counts some members into a group, or out of it if the numbers are negative.
pub fn Absences.add(edit self, group: Size, members: Int, omissions: Int) {
  edit total = @totals[group]
  before = total.level()
  total.members += members
  total.omissions += omissions
  after = total.level()
  if after == before { return }
  if before is some(level) { _ = @levels[level].swap_remove(group) }
  if after is some(level) {
    @levels.grow_to(level + 1, Set())
    @levels[level].add(group)
  }
}

// The groups of this level and of each higher one.
pub fn Absences.from_level(self, level: Size) -> [Set<Size>] { @levels[min(level, @levels.size)..] }

pub fn Absences.fewest_compared(self, group: Size, votes: Int, weight: Int) -> Int {
  @totals[group].fewest_compared(votes, weight)
}

// The lowest level at which a group could reach `percent` with an item, if it's in the piles of
// only `shared` of the item's votes. It's none if a group that was never omitted could.
//
// At best, each of those piles has all of the group's members. So to reach the percentage, it needs
//
//     100 × shared × members ≥ percent × (votes × members − weight × omissions)
//
// which comes to
//
//     omissions / members ≥ (percent × votes − 100 × shared) / (percent × weight)
//
// The left side, rounded down, is the group's level. So the right is rounded down too.
pub fn level_to_reach(percent: Int, shared: Int, votes: Int, weight: Int) -> Size? {
  shortfall = percent * votes - 100 * shared
  if shortfall <= 0 { none } else { shortfall / (percent * weight) }
}

// A group that meets the first of those conditions is never below the level.
pub proof fn level_misses_no_group(
  percent: Int,
  shared: Int,
  votes: Int,
  weight: Int,
  members: Int,
  omissions: Int,
) {
  require percent > 0, weight > 0, members > 0
  require 100 * shared * members >= percent * (votes * members - weight * omissions)
  claim if level_to_reach(percent, shared, votes, weight) returns some(level) {
    omissions > 0 and omissions / members >= level
  }

  if level_to_reach(percent, shared, votes, weight) returns some(level) {
    // The level was rounded down, which still shows once it's multiplied by the members.
    prove level * (percent * weight) * members <= (percent * votes - 100 * shared) * members
  }
}
