import ./samples { booster, cell, circle, down, figure_eight, left, sample_kit, straight, up }
import ./site { Span }

test "a loop is laid in order, and the rest stays in the box" {
  track = Track(sample_kit(3, 5), circle, start: Pose { cell: cell(7, 7), heading: :north })
  cells = track.placements.flat_map(placement => placement.cells)
  expect cells == [cell(7, 7), cell(6, 7), cell(6, 6), cell(7, 6)]
  expect track.leftover == [3, 1, 0, 0, 0]
}

test "a loop has to close in position, in heading and in height" {
  (misplaced, turned, raised) =
    (Pose { cell: cell(1, 0) }, Pose { heading: :south }, Pose { height: 1 })
  kit = sample_kit(9, 9, 9)
  expect Track(kit, circle + [straight]) fails :does_not_close(misplaced)
  expect Track(kit, [straight, left, left, left]) fails :does_not_close(turned)
  expect Track(kit, [up, left, left, straight, left, left]) fails :does_not_close(raised)
}

test "a loop has to be made of pieces that are in the box" {
  kit = sample_kit(9, 3, 9, 9)
  expect Track(kit, []) fails :no_pieces
  expect Track(kit, circle) fails :out_of_stock("bend")
  bad = each(Step { piece: 5 }, booster.reversed())
  expect Track(kit, [bad]) fails :bad_step(bad)
}

test "a loop has to stay on the site" {
  (kit, hump) = (sample_kit(9, 9, 9), [up, left, left, down, left, left])
  snug = Site {
    x: Span { low: -1, high: 1 },
    y: Span { low: 0, high: 1 },
    height: Span { low: 0, high: 1 },
  }

  expect Track(kit, hump, snug).placements.size == 6

  span = each(Span { low: 1 }, Span { high: 0 })
  expect Track(
    kit,
    hump,
    each(Site { x: span }, Site { y: span }, Site { height: span }),
  ) fails :out_of_bounds
  expect Track(kit, hump, start: Pose { height: Int.max_value() }) fails :out_of_bounds
}

test "track may only cross track with the clearance" {
  kit = sample_kit(20, 20, 2)
  expect Track(kit, each(figure_eight(up, down), figure_eight(down, up))).placements.size == 16
  expect Track(kit, figure_eight(up, down), Site { clearance: 2 }) fails :overlap(cell(0, 0))
  expect Track(kit, figure_eight(straight, straight)) fails :overlap(cell(0, 0))
  expect Track(kit, circle + circle) fails :overlap(cell(0, 0))
}
