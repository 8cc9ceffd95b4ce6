// What it means for track to stand on supports. None of this runs.

import ./grid { Cell, Pose }
import ./piece { Piece, Placement }
import ./rules { are_clear, has_no_overlap, is_joined, is_well_formed, passes_over }
import ./shape { has_its_ends, is_as_drawn }
import ./site { Site, Supports }

pub spec fn lower_end(placement: Placement) -> Int {
  min(placement.entry.height, placement.exit.height)
}

pub spec fn has_track_beneath(run: [Placement], placement: Placement, cell: Cell) -> Bool {
  any other in run { other.cells.has(cell) and passes_over(placement, other, 1) }
}

pub spec fn hangs(run: [Placement], placement: Placement) -> Bool {
  opaque
  every cell in placement.cells { has_track_beneath(run, placement, cell) }
}

// It's the first of the piece's cells that has no track beneath it.
pub spec fn is_first_free(run: [Placement], placement: Placement, cell: Cell) -> Bool {
  any at, free in placement.cells {
    free == cell
      and not has_track_beneath(run, placement, cell)
      and every earlier in placement.cells[..at] { has_track_beneath(run, placement, earlier) }
  }
}

// A piece that's on the floor takes none, and nor does one that hangs.
pub spec fn blocks_for(run: [Placement], placement: Placement) -> Int {
  if hangs(run, placement) { 0 } else { lower_end(placement) }
}

// The blocks in the pillars of some of a run's pieces.
pub spec fn blocks_in(run: [Placement], part: [Placement]) -> Int {
  part.sum(placement => blocks_for(run, placement))
}

pub spec fn blocks_used(run: [Placement]) -> Int { blocks_in(run, run) }

// Pieces that are driven one after another. Nothing here depends on where a list of placements
// begins, so a row goes on from a track's last piece to its first.
pub spec data Row { pieces: List<Placement> }

pub spec fn Row.hangs_in(self, run: [Placement]) -> Bool {
  is_joined(@pieces) and every placement in @pieces { run.has(placement) and hangs(run, placement) }
}

pub spec fn Row.starts_at(self, joint: Pose) -> Bool {
  @pieces.is_empty() or @pieces[0].entry == joint
}

pub spec fn Row.ends_at(self, joint: Pose) -> Bool {
  @pieces.is_empty() or @pieces[@pieces.size - 1].exit == joint
}

pub spec fn keeps_span(run: [Placement], span: Int) -> Bool {
  opaque
  every row: Row { not row.hangs_in(run) or row.pieces.size <= span }
}

pub spec fn stands_on(run: [Placement], supports: Supports) -> Bool {
  keeps_span(run, supports.span) and blocks_used(run) <= supports.blocks
}

pub spec fn stands(run: [Placement], bounds: Site) -> Bool {
  opaque
  if bounds.supports is some(supports) { stands_on(run, supports) } else { true }
}

// Each piece is listed once, covers its own ends, has no end below the floor, and clears the
// others. That's what's known of a track before its supports are looked at, in whatever order it's
// listed.
pub spec fn is_clear_and_above_floor(run: [Placement]) -> Bool {
  opaque
  every placement in run {
    run.count_of(placement) == 1 and has_its_ends(placement) and lower_end(placement) >= 0
  }
    and every a in run {
      every b in run { a == b or are_clear(a, b, 1) }
    }
}

pub proof fn track_is_clear_and_above_floor(run: [Placement], pieces: [Piece], clearance: Int) {
  require every kind in pieces { is_well_formed(kind) }
  require every placement in run { is_as_drawn(placement, pieces) and lower_end(placement) >= 0 }
  require clearance >= 1, has_no_overlap(run, clearance)
  claim is_clear_and_above_floor(run)

  prove every placement in run { has_its_ends(placement) } by {
    shape.covers_its_ends(placement, pieces)
  }
}

// So track never forks.
pub proof fn joints_are_unique(run: [Placement]) {
  require is_clear_and_above_floor(run)
  claim every a in run {
    every b in run { a == b or (a.entry != b.entry and a.exit != b.exit) }
  }
}

// Nothing about supports depends on the order in which the pieces are listed.
pub proof fn order_is_ignored(a: [Placement], b: [Placement]) {
  require is_permutation(a, b)
  claim every placement: Placement {
    every cell: Cell {
      has_track_beneath(a, placement, cell) == has_track_beneath(b, placement, cell)
    }
  }

  claim every placement: Placement { hangs(a, placement) == hangs(b, placement) }
  claim every span: Int { keeps_span(a, span) == keeps_span(b, span) }
  claim blocks_used(a) == blocks_used(b)
  claim is_clear_and_above_floor(a) == is_clear_and_above_floor(b)

  prove every placement: Placement {
    a.has(placement) == b.has(placement) and a.count_of(placement) == b.count_of(placement)
  }
}
