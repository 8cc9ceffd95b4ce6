import random
import ./grid { Cell }
import ./model
import ./piece { Connector, Piece }
import ./samples {
  booster, cell, circle, down, figure_eight, left, right, sample_kit, straight, up, wide_left,
}
import ./site { Span, Supports }

test "a loop is laid in order, and the rest stays in the box" {
  track = Track(sample_kit(3, 5), circle, start: Pose { cell: cell(7, 7), heading: :north })
  cells = track.placements.flat_map(placement => placement.cells)
  expect cells == [cell(7, 7), cell(6, 7), cell(6, 6), cell(7, 6)]
  expect track.leftover == [3, 1, 0, 0, 0]
}

test "a loop has to close in position, in heading and in height" {
  (misplaced, turned, raised) =
    (Pose { cell: cell(1, 0) }, Pose { heading: :south }, Pose { height: 1 })
  kit = sample_kit(9, 9, 9)
  expect Track(kit, circle + [straight]) fails :does_not_close(misplaced)
  expect Track(kit, [straight, left, left, left]) fails :does_not_close(turned)
  expect Track(kit, [up, left, left, straight, left, left]) fails :does_not_close(raised)
}

test "a loop has to be made of pieces that are in the box" {
  kit = sample_kit(9, 3, 9, 9)
  expect Track(kit, []) fails :no_pieces
  expect Track(kit, circle) fails :out_of_stock("bend")
  bad = each(Step { piece: 5 }, booster.reversed())
  expect Track(kit, [bad]) fails :bad_step(bad)
}

test "a loop has to stay on the site" {
  (kit, hump) = (sample_kit(9, 9, 9), [up, left, left, down, left, left])
  snug = Site {
    x: Span { low: -1, high: 1 },
    y: Span { low: 0, high: 1 },
    height: Span { low: 0, high: 1 },
  }

  expect Track(kit, hump, snug).placements.size == 6

  span = each(Span { low: 1 }, Span { high: 0 })
  expect Track(
    kit,
    hump,
    each(Site { x: span }, Site { y: span }, Site { height: span }),
  ) fails :out_of_bounds
  expect Track(kit, hump, start: Pose { height: Int.max_value() }) fails :out_of_bounds
}

test "track may only cross track with the clearance" {
  kit = sample_kit(20, 20, 2)
  expect Track(kit, each(figure_eight(up, down), figure_eight(down, up))).placements.size == 16
  expect Track(kit, figure_eight(up, down), Site { clearance: 2 }) fails :overlap(cell(0, 0))
  expect Track(kit, figure_eight(straight, straight)) fails :overlap(cell(0, 0))
  expect Track(kit, circle + circle) fails :overlap(cell(0, 0))
}

test "a substitution may reuse the pieces and the room of the run that it replaces" {
  var track = Track(sample_kit(2, 4), circle)
  track.substitute(1, 2, [straight, left, left, straight])
  expect track.steps() == [left, straight, left, left, straight, left]
  expect track.leftover == [0, 0, 0, 0, 0]
  model.expect_sound(track)
}

test "a run may go past the end of the list, or be the whole loop" {
  var track = Track(sample_kit(2, 4, others: 4), circle)
  track.substitute(3, 2, [straight, left, left, straight])
  expect track.steps() == [left, left, straight, left, left, straight]
  model.expect_sound(track)

  track.substitute(2, 6, [wide_left; 4])
  expect track.leftover == [2, 4, 0, 0, 4]
  model.expect_sound(track)
}

test "a refused substitution says why, and changes nothing" {
  var track = Track(sample_kit(12, 6, 2), figure_eight(up, down), Site { y: Span { high: 2 } })
  before = (track.placements, track.leftover)
  expect track.substitute(each(-1, 16), 1, [straight]) fails :no_such_run
  expect track.substitute(0, each(0, 17, Int.max_value()), [straight]) fails :no_such_run
  expect track.substitute(0, 16, []) fails :no_pieces
  expect track.substitute(0, 1, [up]) fails :does_not_close(_)
  expect track.substitute(0, 2, [booster]) fails :out_of_stock("booster")
  expect track.substitute(4, 3, [straight, left, straight, left, straight]) fails :out_of_bounds
  expect track.substitute(7, 3, [straight; 3]) fails :overlap(cell(0, 0))
  expect (track.placements, track.leftover) == before
}

test "a ramp can't pass under track that only its lower end would clear" {
  var track = Track(sample_kit(12, 6, 4), figure_eight(up, down))
  expect track.substitute(0, 2, [up, down]) fails :overlap(cell(0, 0))
  expect track.substitute(0, 2, [down, up]) succeeds
}

// Says whether the model finds the very fault that the refusal names.
fn is_true_reason(refusal: Refusal, track: Track, laid: [model.Laid], kept: [model.Laid]) -> Bool {
  (pieces, whole) = (track.kit.pieces, laid + kept)
  match refusal {
    :does_not_close(end) => laid.last()?.exit == end and end != kept[0].entry
    :out_of_stock(name) => pieces.any(piece => {
      piece.name == name
        and whole.count(one => pieces[one.step.piece].name == name) > piece.quantity
    })
    :out_of_bounds => laid.any(one => not model.can_build(pieces, track.site, [one]))
    :overlap(spot) => {
      stack =
        whole.filter(one => one.cells.has(spot)).map(one => model.Laid { ..one, cells: [spot] })
      not model.can_build(pieces, Site { clearance: track.site.clearance }, stack)
    }
    :span_too_long(spot) => track.site.supports is some(supports)
      and model.can_build(pieces, track.site, whole)
      and model.sagging_cells(whole, supports.span).has(spot)
    :too_few_blocks => track.site.supports is some(supports)
      and model.can_build(pieces, track.site, whole)
      and model.sagging_cells(whole, supports.span).is_empty()
      and model.blocks_used(whole) > supports.blocks
    :no_pieces | :bad_step(_) | :no_such_run => false
  }
}

test "a substitution is made exactly when the model can build its result" {
  var rng = random.new(each(0..3))
  var runs = samples.all_runs([straight, left, right, up, down], 4)
  var overlaps = 0
  site = Site { clearance: each(1, 2), x: Span { low: -3, high: 3 } }
  var track = Track(sample_kit(10, 20, 10), circle, site)
  pieces = track.kit.pieces
  for _ in 0..120 {
    size = track.placements.size
    (at, count) = (rng.below(size), rng.between(1, 3))
    around = model.lay(pieces, track.steps() + track.steps(), track.placements[0].entry)
    kept = around[at + count..at + size]
    rng.shuffle(edit runs)
    for run in runs {
      laid = model.lay(pieces, run, around[at].entry)
      is_legal = laid.last()?.exit == kept[0].entry and model.can_build(pieces, site, laid + kept)
      track.substitute(at, count, run) catch refusal {
        expect not is_legal
        expect is_true_reason(refusal, track, laid, kept)
        if refusal is :overlap(_) { overlaps += 1 }
        continue
      }

      expect is_legal
      expect Set.of(model.lay(pieces, track.steps(), track.placements[0].entry))
        == Set.of(laid + kept)
      break
    }

    model.expect_sound(track)
  }

  expect overlaps > 0
}

test "with supports, a swap is made and a loop is laid exactly when the model says that it stands" {
  supports = each(
    Supports { blocks: 12, span: 0 },
    Supports { blocks: 8, span: 1 },
    Supports { blocks: 20, span: 2 },
  )

  // The site is so small that track has to go over track.
  side = Span { low: -2, high: 2 }
  (kit, site) = (sample_kit(20, 30, 12, 4), Site { x: side, y: side, supports })
  ends = runs_by_end(kit, [straight, left, right, up, down, wide_left, wide_left.reversed()])
  var rng = random.new(each(0..2)), track = Track(kit, circle, site)
  var long_rows = 0, shortages = 0
  for _ in 0..6_000 {
    size = track.placements.size
    (at, count) = (rng.below(size), rng.between(1, min(4, size - 1)))
    around = model.lay(kit.pieces, track.steps() + track.steps(), track.placements[0].entry)
    (start, kept) = (around[at].entry, around[at + count..at + size])
    run = try rng.choice(ends.get(start.offset_to(kept[0].entry)) else panic("its own run fits"))
    laid = model.lay(kit.pieces, run, start)
    whole = laid + kept
    is_legal = model.can_build(kit.pieces, site, whole) and model.stands(site, whole)
    track.substitute(at, count, run) catch refusal {
      expect not is_legal and is_true_reason(refusal, track, laid, kept)
      expect Track(kit, whole.map(one => one.step), site, start) fails _
      if refusal is :span_too_long(_) { long_rows += 1 }
      if refusal is :too_few_blocks { shortages += 1 }
      model.expect_sound(track)
      continue
    }

    expect is_legal
    model.expect_sound(track)
    model.expect_sound(Track(kit, whole.map(one => one.step), site, start))
  }

  expect long_rows > 0 and shortages > 0
}

// Returns every run of up to five of these steps, by where it ends if it starts at the origin.
fn runs_by_end(kit: Kit, steps: [Step]) -> Map<Pose, List<List<Step>>> {
  var ends = Map<Pose, List<List<Step>>>()
  for run in samples.all_runs(steps, 5) {
    ends.get_or_insert(model.lay(kit.pieces, run, origin)[run.size - 1].exit, []).push(run)
  }

  ends
}

test "a loop of one piece or two turns round" {
  // It leaves from the cell behind its entry, so it's a whole loop by itself.
  footprint: List<Cell> = [cell(0, 0), cell(-1, 0)]
  ring = Piece { name: "ring", quantity: 1, footprint, exit: Connector { cell: cell(-1, 0) } }
  exit = Connector { cell: cell(0, 1), heading: :west }
  hairpin = Piece { name: "hairpin", quantity: 2, footprint: [cell(0, 0), exit.cell], exit }
  piece = each(ring, hairpin)
  steps = List.filled(piece.quantity, Step { piece: 0 })
  track = Track(Kit([piece]), steps, Site { supports: Supports { blocks: 4 } }, Pose { height: 2 })
  model.expect_turned_round(track, track.turned_round())
}
