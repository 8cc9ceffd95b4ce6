test "each refusal is shown with what it's about" {
  expect "{Refusal.no_pieces}" == "a run needs at least one piece"
  expect "{Refusal.no_such_run}" == "the track has no such run"
  expect "{Refusal.out_of_bounds}" == "the track would leave the site"
  expect "{Refusal.too_few_blocks}" == "there aren't enough blocks for the pillars"

  (step, name, cell) = (Step { piece: 7 }, "ramp", Cell { x: 3, y: -4 })
  expect "{Refusal.bad_step(step)}" == "the kit has no piece 7 that can be laid that way"
  expect "{Refusal.out_of_stock(name)}" == "there aren't enough of ramp"
  expect "{Refusal.overlap(cell)}" == "track would overlap without clearance at (3, -4)"
  expect "{Refusal.span_too_long(cell)}" == "too many pieces would hang in a row at (3, -4)"
}
