// Tests which pieces stay in the box for the sake of the mix, when no size is given.

import circuits { Options }
import ./boxes { box_of_81_kinds, grown }

// slow/more_seeds.stet has the other seeds.
test "a box of 81 kinds keeps its mix, even if its runs are too short to add a bend" {
  set_time_limit(120s)
  options = Options { seed: each(1, 2), bend_percent: 40, longest_run: 4 }
  (size, bends) = grown(box_of_81_kinds(), options)
  expect (100 * bends - 40 * size).abs() <= 200
}
