// Tests that growth doesn't leave bends in the box that it could have laid.

import circuits { Options }
import ./boxes { bend, box_of_41_kinds, grown, straight, straights, table_of }
import ./ranges { UpTo4 }
import ./trials { Trial }

test "a box of 41 kinds is nearly emptied" {
  trial = Trial.kinds_41
  expect trial.accepts(trial.run(each(0..2)))
}

test "a box of 41 kinds is nearly emptied on supports" {
  trial = Trial.kinds_41_on_supports
  expect trial.accepts(trial.run(each(0..2)))
}

test "a box of 41 kinds gives nearly all that 40% bends allows" {
  set_time_limit(120s)
  trial = Trial.kinds_41_in_a_mix
  expect trial.accepts(trial.run(each(0..2)))
}

test "a box of 81 kinds gives nearly all that 40% bends allows" {
  set_time_limit(120s)
  trial = Trial.kinds_81_in_a_mix
  expect trial.accepts(trial.run(each(0..2)))
}

test "a size that straights alone could fill still gets bends from a box of 41 kinds" {
  (size, bends) = grown(box_of_41_kinds(), Options { seed: each(0..2), size: 60 })
  expect size == 60 and bends >= 24
}

test "bends that were laid first aren't taken out again before the straights catch up" {
  pieces = straights(List.filled_by(12, n => 6 + 7 * n), [0, 1, 3, 7]) + [bend(36, arm: 5)]
  expect grown(pieces, Options { seed: 2, bend_percent: 50, patience: 4 }) == (72, 36)
}

test "bends that took more straights to lay than their mix allows still grow on" {
  pieces = straights(List.filled_by(9, n => 5 + 3 * n), [0, 1]) + [bend(60, arm: 4)]
  options = Options { seed: 59, bend_percent: 75, longest_run: 4, patience: 2 }
  expect grown(pieces, options).1 > 4
}

test "wide bends on a narrow table give more than a plain oval" {
  options = Options { seed: each(0..20), size: each(none, some(54)) }
  expect grown([straight(24), bend(30, arm: 4)], options, table_of(48, 17)).0 >= 40
}

// What a user may ask for, on a site with no edges.
type Request = whole_box | size_that_needs_bends | as_many_bends_as_straights

test "on an open site, more kinds of straight or ramp keep no bends in the box" (
  arm: UpTo4,
  shortest: UpTo4,
  spacing: UpTo4,
  more_lengths: UpTo4,
  request: Request,
  seed: Int,
) {
  set_time_limit(120s)
  lengths = List.filled_by(12 + more_lengths, n => 4 + shortest + n * (4 + spacing))
  pieces = straights(lengths, [0, 1, 3, 7]) + [bend(36, arm: 1 + arm)]
  options = Options { seed, patience: 4 }

  // These bends can all be laid with no other piece, four or eight at a time.
  match request {
    :whole_box => expect grown(pieces, options).1 >= 32
    :size_that_needs_bends => {
      expect grown(pieces, Options { ..options, size: 8 * lengths.size + 32 }).1 >= 32
    }
    :as_many_bends_as_straights => {
      expect grown(pieces, Options { ..options, bend_percent: 50 }).1 >= 32
    }
  }
}

test "on a table, taking any mix doesn't give a far smaller circuit than asking for bends" (
  arm: UpTo4,
  spare_width: UpTo4,
  more_straights: UpTo4,
  seed: Int,
) {
  (reach, options) = (3 + arm % 3, Options { seed, patience: 10 })
  pieces = [straight(24 + 2 * more_straights), bend(30, arm: reach)]
  site = table_of(12 * reach, 4 * reach + spare_width)
  with_bends = grown(pieces, Options { ..options, bend_percent: 55 }, site).0
  expect 4 * grown(pieces, options, site).0 >= 3 * with_bends
}

test "a track of bends that's wedged across the table still takes its straights" {
  options = Options { seed: 1, patience: 10 }
  expect grown([straight(24), bend(30, arm: 3)], options, table_of(36, 13)).0 >= 40
}
