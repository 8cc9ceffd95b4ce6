import ./kit { Kit }
import ./piece { Connector, Piece, Step }
import ./samples { cell, circle, left, sample_kit }

test "a handful has the smallest straights and ramps that can be laid in pairs" {
  (long, exit) = ([cell(0, 0), cell(1, 0)], Connector { cell: cell(1, 0) })
  others: List<Piece> = [
    Piece { name: "single", quantity: 1 },
    Piece { name: "steep", quantity: 2, rise: 2 },
    Piece { name: "long", quantity: 2, footprint: long, exit },
  ]

  // The booster, at position 4, is a one-way straight.
  start = Track(Kit(sample_kit(2, 4, 2, 2).pieces + others), circle)
  expect beyond_handful(start, 1) == Set.of([4, 5, 6, 7])
  expect beyond_handful(start, 2) == Set.of([4, 5])
  expect beyond_handful(start, 4).is_empty()

  half: List<Step> = [Step { piece: 4 }, left, left]
  expect beyond_handful(Track(start.kit, half + half), 1) == Set.of([5, 6, 7])
}
