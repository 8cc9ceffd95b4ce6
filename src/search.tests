import ../circuits
import ../tests/ranges { UpTo8 }
import ./grid { Heading }
import ./model
import ./piece { Connector, Piece }
import ./samples {
  Odd, Small, all_runs, booster, cell, circle, down, left, right, sample_kit, straight, up,
  wide_left,
}
import ./site { Span, Supports }

test "two straights can be swapped for a booster, a hump or a dip" {
  run = [straight, each(straight, straight.reversed())]
  found = interchangeable(sample_kit(9, 9, 9, 9), run, 3, 1)
  expect found == [[booster], [up, down], [down, up]]
  expect interchangeable(sample_kit(9, 9, 1, 0), run, 3, 1).is_empty()
}

test "a run that can't be laid is refused" {
  expect interchangeable(sample_kit(9, 9), [], 3, 1) fails :no_pieces
  expect interchangeable(sample_kit(9, 9), [Step { piece: 5 }], 3, 1) fails :bad_step(_)
}

test "the runs that are found are those that trying every sequence finds" {
  (kit, clearance) = (sample_kit(2, 4, 3, 1), each(1, 2))
  wanted: List<List<Step>> = [
    [left, left],
    [wide_left],
    [straight, up, booster],
    [up, up, right],
    circle,
  ]
  ends = wanted.map(run => model.lay(kit.pieces, run, origin).last()?.exit)
  var expected = List.filled(wanted.size, List<List<Step>>())
  for run in all_runs(
    [straight, left, right, up, down, wide_left, wide_left.reversed(), booster],
    5,
  ) {
    laid = model.lay(kit.pieces, run, origin)
    at = ends.find(laid.last()?.exit) else continue
    if run != wanted[at] and model.can_build(kit.pieces, Site { clearance }, laid) {
      expected[at].push(run)
    }
  }

  expect expected.sum(runs => runs.size) > 20
  expect wanted.map(run => interchangeable(kit, run, 5, clearance)) == expected
}

test "the smallest loop is made from what's in the box" {
  expect smallest_loop(sample_kit(9, 9), Site {}, origin, 8)?.steps() == circle
  expect smallest_loop(sample_kit(9, 9), Site {}, origin, 3) is none
  expect smallest_loop(sample_kit(9, 3, 9), Site {}, origin, 8) is none
  expect smallest_loop(Kit([]), Site {}, origin, 8) is none

  // A wide bend among three tight ones takes two straights to make up for it.
  lopsided = try smallest_loop(sample_kit(2, 3, others: 1), Site {}, origin, 8)
  expect lopsided.leftover == [0, 0, 0, 0, 1]
  model.expect_sound(lopsided)
}

test "the smallest loop stays on the site" {
  kit = sample_kit(9, 9)
  expect (try smallest_loop(kit, Site { y: Span { high: 0 } }, origin, 8)).steps() == [right; 4]
  expect smallest_loop(kit, Site { y: Span { low: 0, high: 0 } }, origin, 8) is none
  expect smallest_loop(kit, Site {}, Pose { height: Int.max_value() }, 8) is none
}

test "a straight that bulges to one side is given both ways, unless it's one-way" {
  bulge = Piece { name: "bulge", quantity: 1, footprint: [cell(0, 0), cell(0, 1)] }
  step = Step { piece: 0 }
  expect interchangeable(Kit([bulge]), [step], 1, 1) == [[step.reversed()]]
  expect interchangeable(Kit([bulge]), [step.reversed()], 1, 1) == [[step]]
  expect interchangeable(Kit([Piece { ..bulge, is_reversible: false }]), [step], 1, 1).is_empty()
}

test "a loop may have as few as two pieces, or one" {
  exit = Connector { cell: cell(0, 1), heading: :west }
  hairpin = Piece { name: "hairpin", quantity: 2, footprint: [cell(0, 0), cell(0, 1)], exit }
  ring = Piece {
    name: "ring",
    quantity: 1,
    footprint: [cell(0, 0), cell(0, 1), cell(-1, 1), cell(-1, 0)],
    exit: Connector { cell: cell(-1, 0) },
  }

  (extra, size) = each((hairpin, 2), (ring, 1))
  kit = Kit(sample_kit(9, 9).pieces + [extra])
  expect smallest_loop(kit, Site {}, origin, 8)?.placements.size == size
}

// Returns each way to lay a piece that the model can tell from the others.
fn distinct_steps(kit: Kit) -> List<Step> {
  var steps = List<Step>()
  for piece in 0..kit.pieces.size {
    forward = model.lay(kit.pieces, [Step { piece }], origin)[0]
    backward = model.lay(kit.pieces, [Step { piece, is_reversed: true }], origin)[0]
    steps.push(forward.step)
    if forward.exit != backward.exit or forward.cells.any(spot => not backward.cells.has(spot)) {
      steps.push(backward.step)
    }
  }

  steps
}

// Tries every sequence of up to four pieces on the model.
fn all_routes(kit: Kit, site: Site, from: Pose, to: Pose) -> List<List<Step>> {
  all_runs(distinct_steps(kit), 4).filter(run => {
    laid = model.lay(kit.pieces, run, from)
    laid.last()?.exit == to and model.can_build(kit.pieces, site, laid) and model.stands(site, laid)
  })
}

// Has too few bends for a circle, so that any loop needs an odd piece.
fn odd_kit(a: Odd, b: Odd) -> Kit {
  Kit(sample_kit(2, 3).pieces[..2] + [a.piece("a"), b.piece("b")])
}

test "no interchangeable run is missed, whatever the pieces" (a: Odd, b: Odd, is_tall: Bool) {
  (kit, clearance) = (odd_kit(a, b), if is_tall { 2 } else { 1 })
  run: List<Step> = [Step { piece: 2 }, left]
  end = model.lay(kit.pieces, run, origin)[1].exit
  expected = all_routes(kit, Site { clearance }, origin, end).filter(other => other != run)
  expect interchangeable(kit, run, 4, clearance) == expected
}

test "no smaller loop is missed, whatever the pieces and wherever it starts" (
  a: Odd,
  b: Odd,
  place: (Small, Small, Small),
  heading: Heading,
) {
  (kit, span) = (odd_kit(a, b), Span { low: -4, high: 4 })
  site = Site { x: span, y: span, height: span }
  start = Pose { cell: cell(place.0, place.1), heading, height: place.2 }
  expected = all_routes(kit, site, start, start).first()?.size
  expect smallest_loop(kit, site, start, 4)?.placements.size == expected
}

// One side of a small site, which is near 0 or straddles an end of the 32-bit numbers.
data Side { low: Small, slack: Small, far: Small }

fn Side.span(self) -> Span {
  low = @low - 1 + @far / 2 * (1 << 31)
  Span { low, high: low + 3 + @slack }
}

// Tries every pose of a small site on the model.
fn all_starts(kit: Kit, site: Site, steps: [Step]) -> List<Pose> {
  var starts = List<Pose>()
  for x in site.x.low..=site.x.high {
    for y in site.y.low..=site.y.high {
      for height in site.height.low..=site.height.high {
        if [x, y, height].any(number => i32.of(number) is none) { continue }
        starts.extend(Heading.all.map(heading => Pose { cell: cell(x, y), heading, height }))
      }
    }
  }

  starts.filter(start => {
    laid = model.lay(kit.pieces, steps, start)
    model.can_build(kit.pieces, site, laid) and model.stands(site, laid)
  })
}

test "with no start, a loop is as small as any on the site, and as near height 0 as it can be" (
  a: Odd,
  sides: (Side, Side, Side),
) {
  // The second piece undoes the first one's rise, so that many of the loops climb.
  kit = odd_kit(a, Odd { ..a, rise: -a.rise })
  site = Site { x: sides.0.span(), y: sides.1.span(), height: sides.2.span() }
  loops = all_routes(kit, Site {}, origin, origin)
  size = loops.first_where(steps => not all_starts(kit, site, steps).is_empty())?.size
  found = circuits.smallest_loop(kit, site, longest: 4)
  expect found?.placements.size == size

  track = found else return
  model.expect_sound(track)
  if smallest_loop(kit, site, origin, 4) is some(usual) and usual.placements.size == size {
    expect track.placements == usual.placements
  } else {
    drop = track.placements[0].entry.height - track.ground_level()
    grounds = all_starts(kit, site, track.steps()).map(start => (start.height - drop).abs())
    expect track.ground_level().abs() == grounds.min()
  }
}

// Has bends that climb, so that many of its loops are raised, and some pass over themselves.
fn hilly_kit(a: Odd, rise: Small) -> Kit {
  spiral = Piece { name: "spiral", quantity: 4, exit: Connector { heading: :north }, rise }
  Kit(sample_kit(2, 3).pieces[..2] + [a.piece("a"), spiral])
}

test "with supports, a loop is as small as any that stands, with a start or without" (
  a: Odd,
  rise: Small,
  blocks: UpTo8,
  may_hang: Bool,
  lowest: Small,
  height: Small,
) {
  (kit, side) = (hilly_kit(a, rise), Span { low: -2, high: 1 })
  supports = Supports { blocks, span: if may_hang { 1 } else { 0 } }
  site = Site { x: side, y: side, height: Span { low: lowest, high: lowest + 3 }, supports }
  start = Pose { height: height + 1 }
  expect smallest_loop(kit, site, start, 4)?.placements.size
    == all_routes(kit, site, start, start).first()?.size

  loops = all_routes(kit, Site {}, origin, origin)
  size = loops.first_where(steps => not all_starts(kit, site, steps).is_empty())?.size
  found = smallest_loop(kit, site, none, 4)
  expect found?.placements.size == size

  track = found else return
  model.expect_sound(track)
  if smallest_loop(kit, site, origin, 4) is some(usual) and usual.placements.size == size {
    expect track.placements == usual.placements
  } else {
    expect track.ground_level() == max(lowest, 0)
  }
}

test "a loop may only stand because some of it runs under the rest" {
  // Each of these turns back on one cell, and has a foot on another. Two that face each other have
  // their feet in the same place, so the only loop has a straight each way, one above the other.
  exit = Connector { heading: :west }
  turn = Piece { name: "down", quantity: 1, exit, rise: -1, is_reversible: false }
  kit = Kit([
    Piece { name: "straight", quantity: 2 },
    Piece { ..turn, footprint: [cell(0, 0), cell(0, 1)] },
    Piece { ..turn, name: "up", rise: 1, footprint: [cell(0, 0), cell(-1, -1)] },
  ])

  start = each(none, some(Pose { height: 1 }))
  track = try smallest_loop(kit, Site { supports: Supports { blocks: 0 } }, start, 4)
  expect track.placements.size == 4 and track.hanging().size == 1
  expect smallest_loop(kit, Site { supports: Supports { blocks: 9, span: 0 } }, start, 4) is none
}
