// Fails if clustering runs with small piles are slow to combine. test/runs.sh runs it.

import consensus { Sorting }
import random
import ../tests/planted { run }
import ./timing { timed_combine }

// Each run cuts a line into segments of one length, with its cuts shifted by so many items.
fn segments(item_count: Size, length: Int, shifts: [Int]) -> List<Sorting<Int>> {
  List.filled_by(shifts.size, at => run(at, item_count, item => (item + shifts[at]) / length))
}

fn find_first_run(title: Str, limit: Duration, runs: [Sorting<Int>], disagreements: Int) {
  found = timed_combine(title, limit, runs)
  if found.groups != runs[0].piles or found.disagreements != disagreements {
    panic("{title} should give the first run's piles, with {disagreements} disagreements")
  }
}

// Numbers the items forward, backward or at random, so that no order of visiting them suits all.
fn renumbered(runs: [Sorting<Int>], item_count: Size, edit rng: random.Rng) -> List<Sorting<Int>> {
  var numbers = List.filled_by(item_count, item => item)
  if rng.chance(0.5) { numbers.reverse() }
  if rng.chance(0.4) { rng.shuffle(edit numbers) }
  runs.map(each => Sorting {
    ..each,
    piles: each.piles.map(pile => pile.map(item => numbers[item])),
  })
}

// However a line is cut, 30,000 items should be as quick as 100,000 are for three runs.
fn drawn_chains() {
  var rng = random.new(1)
  for length in 4..=8 {
    for shift in 1..length {
      others = List.filled_by(3 + rng.below(4), _ => rng.below(length))
      for shifts in [[0, 0, shift].list(), others] {
        var runs = segments(30_000, length, shifts)
        if rng.chance(0.2) {
          runs += [run(-1, 30_000, item => item / 2_000), run(-2, 30_000, item => item / length)]
        }

        _ = timed_combine("segments of {length}, {shifts}", 5s, renumbered(runs, 30_000, edit rng))
      }
    }
  }
}

// Nineteen runs make piles of four, and the first has one more item. The last makes large piles.
fn one_extra(large_size: Int) -> List<Sorting<Int>> {
  fine = List.filled_by(19, at => run(at, 100_000 + Int(at == 0), item => item % 100_000 / 4))
  fine + [run(19, 100_000, item => item / large_size)]
}

// However a few items come to be missing from some runs, large piles should stay cheap.
fn drawn_omissions() {
  var rng = random.new(2)
  for (run_count, loose_count) in [(3, 1), (4, 1), (5, 2), (8, 3), (20, 1)] {
    for rare_count in [1, 10, 100] {
      large_size = if rng.chance(0.5) { 50_000 } else { 20_000 }
      runs = List.filled_by(run_count, at => {
        run(at, 50_000, item => item / (if at < loose_count { large_size } else { 4 }))
      })

      gapped = with_rare_items(runs, List.filled_by(rare_count, _ => rng.below(50_000)), edit rng)
      _ = timed_combine(
        "{loose_count} loose of {run_count} runs, {rare_count} rare items",
        5s,
        gapped,
      )
    }
  }
}

// Omits each of these items from one or more of the runs, but not from all.
fn with_rare_items(runs: [Sorting<Int>], items: [Int], edit rng: random.Rng) -> List<Sorting<Int>> {
  var gapped = copy runs
  for item in items {
    for at in rng.sample(List.filled_by(runs.size, at => at), 1 + rng.below(runs.size - 1)) {
      for edit pile in gapped[at].piles { pile.retain(other => other != item) }
    }
  }

  gapped
}

fn main() {
  find_first_run("a chain of three runs", 5s, segments(100_000, 5, [0, 0, 3]), 239_994)

  shifts = [0, 1, 2, 2, 3, 4, 4, 4, 4, 5, 6, 6, 6, 7, 7, 8, 8, 8, 9, 9]
  found = timed_combine("a chain of twenty runs", 15s, segments(50_000, 10, shifts))
  if found.disagreements > 3_000_000 { panic("{found.disagreements} disagreements are too many") }
  drawn_chains()

  one_short = [
    run(0, 100_000, item => item / 4),
    run(1, 99_999, item => item / 4),
    run(2, 100_000, _ => 0),
  ]

  find_first_run("a large pile and an omitted item", 5s, one_short, 4_999_800_000)
  find_first_run("a large pile and an extra item", 10s, one_extra(100_000), 4_999_800_000)
  find_first_run("five large piles and an extra item", 10s, one_extra(20_000), 999_800_000)
  drawn_omissions()
}
