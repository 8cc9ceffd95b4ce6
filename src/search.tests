import ./model
import ./samples {
  all_runs, booster, circle, down, left, right, sample_kit, straight, up, wide_left,
}
import ./site { Span }

test "two straights can be swapped for a booster, a hump or a dip" {
  run = [straight, each(straight, straight.reversed())]
  found = interchangeable(sample_kit(9, 9, 9, 9), run, 3, 1)
  expect found == [[booster], [up, down], [down, up]]
  expect interchangeable(sample_kit(9, 9, 1, 0), run, 3, 1).is_empty()
}

test "a run that can't be laid is refused" {
  expect interchangeable(sample_kit(9, 9), [], 3, 1) fails :no_pieces
  expect interchangeable(sample_kit(9, 9), [Step { piece: 5 }], 3, 1) fails :bad_step(_)
}

test "the runs that are found are those that trying every sequence finds" {
  (kit, clearance) = (sample_kit(2, 4, 3, 1), each(1, 2))
  wanted: List<List<Step>> = [
    [left, left],
    [wide_left],
    [straight, up, booster],
    [up, up, right],
    circle,
  ]
  ends = wanted.map(run => model.lay(kit.pieces, run, origin).last()?.exit)
  var expected = List.filled(wanted.size, List<List<Step>>())
  for run in all_runs(
    [straight, left, right, up, down, wide_left, wide_left.reversed(), booster],
    5,
  ) {
    laid = model.lay(kit.pieces, run, origin)
    at = ends.find(laid.last()?.exit) else continue
    if run != wanted[at] and model.can_build(kit.pieces, Site { clearance }, laid) {
      expected[at].push(run)
    }
  }

  expect expected.sum(runs => runs.size) > 20
  expect wanted.map(run => interchangeable(kit, run, 5, clearance)) == expected
}

test "the smallest loop is made from what's in the box" {
  expect smallest_loop(sample_kit(9, 9), Site {}, origin, 8)?.steps() == circle
  expect smallest_loop(sample_kit(9, 9), Site {}, origin, 3) is none
  expect smallest_loop(sample_kit(9, 3, 9), Site {}, origin, 8) is none
  expect smallest_loop(Kit([]), Site {}, origin, 8) is none

  // A wide bend among three tight ones takes two straights to make up for it.
  lopsided = try smallest_loop(sample_kit(2, 3, others: 1), Site {}, origin, 8)
  expect lopsided.leftover == [0, 0, 0, 0, 1]
  model.expect_sound(lopsided)
}

test "the smallest loop stays on the site" {
  kit = sample_kit(9, 9)
  expect (try smallest_loop(kit, Site { y: Span { high: 0 } }, origin, 8)).steps() == [right; 4]
  expect smallest_loop(kit, Site { y: Span { low: 0, high: 0 } }, origin, 8) is none
  expect smallest_loop(kit, Site {}, Pose { height: Int.max_value() }, 8) is none
}
