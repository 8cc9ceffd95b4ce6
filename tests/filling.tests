// Tests that growth doesn't leave bends in the box that it could have laid. The boxes of many
// kinds are slow to grow in a test, so slow/more_seeds.stet has the rest of their seeds.

import circuits { Options, Site, Supports }
import ./boxes { box_of_41_kinds, box_of_81_kinds, grown }

test "a box of 41 kinds is nearly emptied" {
  expect grown(box_of_41_kinds(), Options { seed: each(0..2) }).0 >= 175
}

test "a box of 41 kinds is nearly emptied on supports" {
  site = Site { supports: Supports { blocks: 1_000 } }
  expect grown(box_of_41_kinds(), Options { seed: each(0..2) }, site).0 >= 175
}

test "a box of 41 kinds gives nearly all that 40% bends allows" {
  set_time_limit(120s)
  (size, bends) = grown(box_of_41_kinds(), Options { seed: each(0..2), bend_percent: 40 })
  expect size >= 125 and 38 * size <= 100 * bends <= 43 * size
}

test "a box of 81 kinds gives nearly all that 40% bends allows" {
  set_time_limit(120s)
  (size, bends) = grown(box_of_81_kinds(), Options { seed: each(0..2), bend_percent: 40 })
  expect size >= 240 and 39 * size <= 100 * bends <= 41 * size
}
