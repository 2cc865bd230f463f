// Times the benchmarks' calls.

import consensus { Consensus, Options, Sorting }

// Prints how long some work takes, and panics if that isn't under the limit.
pub fn timed<T, E>(title: Str, limit: Duration?, work: fn() -> T fails E) -> T fails E {
  start = Clock.monotonic()
  outcome = work()
  elapsed = Clock.monotonic() - start
  Console.print("{title}: {elapsed}")
  if limit is some(most) and elapsed >= most {
    panic("{title} took {elapsed}, and should take under {most}")
  }

  outcome
}

pub fn timed_combine(
  title: Str,
  limit: Duration?,
  sortings: [Sorting<Int>],
  options: Options = Options {},
) -> Consensus<Int> {
  timed(title, limit, () => consensus.combine(sortings, options))
}
