// What it means to turn a loop round, and why it then keeps the rules. None of this runs.

import ./grid { Cell, Pose }
import ./piece { Piece, Placement }
import ./rules { count_used, has_no_overlap, is_closed }
import ./shape { View, direction, is_as_drawn, is_behind }
import ./site { Site }
import ./standing {
  Row, blocks_for, blocks_used, hangs, has_track_beneath, is_first_free, keeps_span, stands,
}

// They're the same joint, as two trains see it that meet there head on.
pub spec fn are_head_on(a: Pose, b: Pose) -> Bool {
  is_behind(b.cell, a)
    and direction(b.heading, a.heading) == View { ahead: -1, left: 0 }
    and b.height == a.height
}

// It's the same piece on the same cells, laid the other way around, and entered where it was left.
pub spec fn is_reverse_of(image: Placement, original: Placement) -> Bool {
  image.step.piece == original.step.piece
    and image.step.is_reversed != original.step.is_reversed
    and image.cells == original.cells
    and are_head_on(original.exit, image.entry)
    and are_head_on(original.entry, image.exit)
}

// The first piece is still first, and the others follow in the opposite order.
pub spec fn new_position(at: Int, size: Int) -> Int {
  if at == 0 { 0 } else { size - at }
}

pub spec fn is_turned_round(turned: [Placement], run: [Placement]) -> Bool {
  turned.size == run.size
    and every at, original in run { is_reverse_of(turned[new_position(at, run.size)], original) }
}

pub proof fn turning_is_mutual(turned: [Placement], run: [Placement]) {
  require is_turned_round(turned, run)
  claim is_turned_round(run, turned)
}

pub proof fn reverse_is_as_drawn(image: Placement, original: Placement, pieces: [Piece]) {
  require is_reverse_of(image, original), is_as_drawn(original, pieces)
  claim is_as_drawn(image, pieces)
}

pub proof fn turning_keeps_shape(turned: [Placement], run: [Placement], pieces: [Piece]) {
  require is_turned_round(turned, run), is_closed(run)
  require every placement in run { is_as_drawn(placement, pieces) }
  claim is_closed(turned)
  claim every placement in turned { is_as_drawn(placement, pieces) }

  turning_is_mutual(turned, run)
  prove every at, image in turned { is_as_drawn(image, pieces) } by {
    reverse_is_as_drawn(image, run[new_position(at, run.size)], pieces)
  }
}

pub proof fn turning_keeps_clear(turned: [Placement], run: [Placement], clearance: Int) {
  require is_turned_round(turned, run), has_no_overlap(run, clearance)
  claim has_no_overlap(turned, clearance)

  turning_is_mutual(turned, run)
}

pub proof fn turning_keeps_count(turned: [Placement], run: [Placement]) {
  require is_turned_round(turned, run)
  claim every piece: Int { count_used(turned, piece) == count_used(run, piece) } by {
    turning_keeps_total(
      turned.map(placement => if placement.step.piece == piece { 1 } else { 0 }),
      run.map(placement => if placement.step.piece == piece { 1 } else { 0 }),
    )
  }
}

proof fn turning_keeps_total(turned: [Int], amounts: [Int]) {
  require turned.size == amounts.size
  require every at, amount in amounts { turned[new_position(at, amounts.size)] == amount }
  claim turned.sum() == amounts.sum()

  if amounts.is_empty() { return }
  prove turned == amounts[..1] + amounts[1..].reversed()
}

// Each piece has track beneath the same cells as before.
pub proof fn same_track_beneath(turned: [Placement], run: [Placement], at: Int) {
  require is_turned_round(turned, run), 0 <= at < run.size

  spec image = turned[new_position(at, run.size)]
  claim hangs(turned, image) == hangs(run, run[at])
  claim every cell: Cell {
    is_first_free(turned, image, cell) == is_first_free(run, run[at], cell)
  }

  turning_is_mutual(turned, run)
}

pub proof fn turning_keeps_blocks(turned: [Placement], run: [Placement]) {
  require is_turned_round(turned, run)
  claim blocks_used(turned) == blocks_used(run)

  prove every at, original in run {
    blocks_for(turned, turned[new_position(at, run.size)]) == blocks_for(run, original)
  } by {
    same_track_beneath(turned, run, at)
  }

  turning_keeps_total(
    turned.map(placement => blocks_for(turned, placement)),
    run.map(placement => blocks_for(run, placement)),
  )
}

// A row that hangs in the turned loop hung in the first one too, from its other end.
proof fn turning_keeps_span(turned: [Placement], run: [Placement], span: Int) {
  require is_turned_round(turned, run), keeps_span(run, span), not run.is_empty()
  claim keeps_span(turned, span)

  turning_is_mutual(turned, run)
  prove every row: Row {
    if row.hangs_in(turned) { row.pieces.size <= span }
  } by {
    originals = row.pieces.map(image => run[new_position(turned.find(image) else 0, run.size)])
    prove every at, image in row.pieces {
      is_reverse_of(originals[at], image) and run.has(originals[at]) and hangs(run, originals[at])
    } by {
      same_track_beneath(run, turned, turned.find(image) else 0)
    }

    prove Row { pieces: originals.reversed() }.hangs_in(run)
  }
}

pub proof fn turning_keeps_standing(turned: [Placement], run: [Placement], bounds: Site) {
  require is_turned_round(turned, run), stands(run, bounds), not run.is_empty()
  claim stands(turned, bounds)

  turning_keeps_blocks(turned, run)
  if bounds.supports is some(supports) { turning_keeps_span(turned, run, supports.span) }
}
