// Tests which pieces stay in the box for the sake of the mix, when no size is given.

import circuits { Options, Piece }
import ./boxes { bend, floor, grown, is_near_mix, readme_box, straight, straights }
import ./ranges { Middling, UpTo4 }
import ./trials { Trial }

test "a box of 81 kinds keeps its mix, even if its runs are too short to add a bend" {
  set_time_limit(120s)
  trial = Trial.kinds_81_in_short_runs
  expect trial.accepts(trial.run(each(1, 2)))
}

test "a smaller circuit that keeps the mix is preferred to one whose spare bends are stuck" {
  pieces = straights([5, 8, 11, 14, 17], [0, 1]) + [bend(60, arm: 4)]
  options = Options { seed: 129, bend_percent: 28, longest_run: 4 }
  expect is_near_mix(grown(pieces, options), 28)
}

test "at an extreme mix, a large circuit isn't given up for a few spare bends" {
  pieces = [straight(100), straight(100, length: 2), straight(20, length: 2, rise: 1), bend(300)]
  expect grown(pieces, Options { seed: each(0..2), bend_percent: 2 }).0 == 224
}

// Why one kind of piece runs out, though the box has plenty.
type Shortage = runs_are_short | bends_only_climb | straights_only_climb

test "on an open site, pieces that would only spoil the mix stay in the box" (
  arm: UpTo4,
  spacing: UpTo4,
  more_lengths: UpTo4,
  shortage: Shortage,
  bend_percent: Middling,
  seed: Int,
) {
  lengths = List.filled_by(1 + 2 * more_lengths, n => 5 + n * (1 + spacing))
  var pieces = straights(lengths, [0, 1]), options = Options { seed, bend_percent, patience: 2 }
  match shortage {
    :runs_are_short => {
      pieces.push(bend(60, arm: 1 + arm))
      options.longest_run = 4
    }
    :bends_only_climb => pieces.extend([bend(4, arm: 1 + arm), climbing(bend(60))])
    :straights_only_climb => pieces.extend([bend(60, arm: 1 + arm), climbing(straight(60))])
  }

  (size, bends) = grown(pieces, options)
  surplus = 100 * bends - bend_percent * size

  // Four bends are the fewest that a loop has, whatever the mix.
  expect surplus >= -200 and (surplus <= 200 or bends == 4)
}

// No circuit can come down again from one of these.
fn climbing(piece: Piece) -> Piece {
  Piece { ..piece, name: "climb", rise: 1_000, is_reversible: false }
}

test "forty bends are all laid at 99% bends, as at 100%, and stay a circle at 40%" {
  (bend_percent, size) = each((99, 40), (100, 40), (40, 4))
  expect grown([bend(40)], Options { seed: each(0..20), bend_percent }).0 == size
}

test "straights that can't be laid don't cost the bends that are within a piece of the mix" {
  (bend_percent, size) = each((99, 96), (96, 24))
  pieces = [bend(200), climbing(straight(each(0, 1, 150)))]
  expect grown(pieces, Options { bend_percent }).0 == size
}

test "the README's box rounds its bends down, and one that's short of straights rounds them up" {
  seed = each(0..20)
  expect grown(readme_box().pieces, Options { seed, bend_percent: 45 }, floor) == (54, 24)
  expect grown([straight(2), bend(40)], Options { seed, bend_percent: 90 }) == (28, 26)
}

test "bends that are rounded up don't hide a surplus" {
  pieces = straights(List.filled_by(7, n => 5 + n), [0, 1]) + [bend(60, arm: 3)]
  options = Options { seed: 99, bend_percent: 26, longest_run: 4, patience: 2 }
  expect is_near_mix(grown(pieces, options), 26)
}
