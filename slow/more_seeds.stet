// Grows the boxes of many kinds with more seeds than the tests have time for. It takes about three
// minutes: `stet build slow/more_seeds.stet -o tmp/more_seeds && tmp/more_seeds`.

import circuits { Options, Site, Supports }
import ../tests/boxes { box_of_41_kinds, box_of_81_kinds, grown }

fn main() -> u8 {
  failures = List.filled_by(20, seed => seed).flat_map(seed => failures_with(seed))
  for failure in failures { Console.print(failure) }
  if failures.is_empty() { 0 } else { 1 }
}

fn failures_with(seed: Int) -> List<Text> {
  (any_mix, mixed) = (Options { seed }, Options { seed, bend_percent: 40 })
  held_up = Site { supports: Supports { blocks: 1_000 } }
  (size, bends) = grown(box_of_81_kinds(), Options { ..mixed, longest_run: 4 })
  checks: List<(Str, Bool)> = [
    ("41 kinds", grown(box_of_41_kinds(), any_mix).0 >= 175),
    ("41 kinds on supports", grown(box_of_41_kinds(), any_mix, held_up).0 >= 175),
    ("41 kinds at 40%", is_near(grown(box_of_41_kinds(), mixed), 125, 38, 43)),
    ("81 kinds at 40%", is_near(grown(box_of_81_kinds(), mixed), 240, 39, 41)),
    ("81 kinds at 40% in runs of 4", (100 * bends - 40 * size).abs() <= 200),
  ]

  checks.filter(((_, passed)) => not passed).map(((name, _)) => "{name} failed with seed {seed}")
}

// Says whether a circuit has at least `least` pieces, of which `low` to `high` percent are bends.
fn is_near(counts: (Int, Int), least: Int, low: Int, high: Int) -> Bool {
  (size, bends) = counts
  size >= least and low * size <= 100 * bends <= high * size
}
