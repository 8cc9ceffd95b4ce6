// What the boxes of many kinds have to give. They're slow to grow, so the tests try each with two
// seeds, and slow/more_seeds.stet with twenty.

import circuits { Options }
import ./boxes { box_of_41_kinds, box_of_81_kinds, grown, held_up, is_near_mix }

pub type Trial =
  | kinds_41
  | kinds_41_on_supports
  | kinds_41_in_a_mix
  | kinds_81_in_a_mix
  | kinds_81_in_short_runs

// Returns how many pieces the circuit has, and how many of them are bends.
pub fn Trial.run(self, seed: Int) -> (Int, Int) {
  (any_mix, mixed) = (Options { seed }, Options { seed, bend_percent: 40 })
  match self {
    :kinds_41 => grown(box_of_41_kinds(), any_mix)
    :kinds_41_on_supports => grown(box_of_41_kinds(), any_mix, held_up(1_000))
    :kinds_41_in_a_mix => grown(box_of_41_kinds(), mixed)
    :kinds_81_in_a_mix => grown(box_of_81_kinds(), mixed)
    :kinds_81_in_short_runs => grown(box_of_81_kinds(), Options { ..mixed, longest_run: 4 })
  }
}

pub fn Trial.accepts(self, counts: (Int, Int)) -> Bool {
  (size, bends) = counts
  match self {
    :kinds_41 | :kinds_41_on_supports => size >= 175
    :kinds_41_in_a_mix => size >= 125 and 38 * size <= 100 * bends <= 43 * size
    :kinds_81_in_a_mix => size >= 240 and 39 * size <= 100 * bends <= 41 * size
    :kinds_81_in_short_runs => is_near_mix(counts, 40)
  }
}
