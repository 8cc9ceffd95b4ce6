// Grows the boxes of many kinds with more seeds than the tests have time for. It takes about three
// minutes: `stet build slow/more_seeds.stet -o tmp/more_seeds && tmp/more_seeds`.

import ../tests/trials { Trial }

fn main() -> u8 {
  var has_failed = false
  for seed in 0..20 {
    for trial in Trial.all {
      counts = trial.run(seed)
      if trial.accepts(counts) { continue }
      Console.print("{trial.name} gave {counts.0} pieces and {counts.1} bends with seed {seed}")
      has_failed = true
    }
  }

  if has_failed { 1 } else { 0 }
}
