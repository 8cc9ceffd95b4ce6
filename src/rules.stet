// The terms in which the claims state the rules. None of this runs.

import ./grid { Pose }
import ./piece { Piece, Placement, Step }
import ./shape { is_as_drawn }
import ./site { Site }
import ./standing { stands }

pub spec fn fits_32_bits(number: Int) -> Bool { -(1 << 31) <= number < (1 << 31) }

// What a piece needs to be listed in a kit.
pub spec fn is_well_formed(kind: Piece) -> Bool {
  kind.quantity >= 0
    and fits_32_bits(kind.quantity)
    and fits_32_bits(kind.rise)
    and every cell in kind.footprint { fits_32_bits(cell.x) and fits_32_bits(cell.y) }
    and kind.footprint.has(kind.entry.cell)
    and kind.footprint.has(kind.exit.cell)
}

// Each piece starts at the position, heading and height at which the one before it ends.
pub spec fn is_joined(run: [Placement]) -> Bool {
  every at in 1..run.size { run[at - 1].exit == run[at].entry }
}

pub spec fn is_closed(run: [Placement]) -> Bool {
  run.size > 0 and is_joined(run) and run[run.size - 1].exit == run[0].entry
}

// The piece is in the list, and isn't a one-way piece that's laid exit first.
pub spec fn is_allowed(step: Step, pieces: [Piece]) -> Bool {
  step.piece < pieces.size and not (step.is_reversed and not pieces[step.piece].is_reversible)
}

// It's neither below the site's bounds, nor below the floor that supports stand on.
pub spec fn is_high_enough(height: Int, bounds: Site) -> Bool {
  bounds.height.low <= height and (bounds.supports is none or height >= 0)
}

// Both of its ends, and all of its cells, are within the site's bounds.
pub spec fn is_on_site(placement: Placement, bounds: Site) -> Bool {
  is_high_enough(min(placement.entry.height, placement.exit.height), bounds)
    and max(placement.entry.height, placement.exit.height) <= bounds.height.high
    and every cell in placement.cells {
      bounds.x.low <= cell.x <= bounds.x.high and bounds.y.low <= cell.y <= bounds.y.high
    }
}

// Some piece begins or ends at exactly this height.
pub spec fn touches(run: [Placement], height: Int) -> Bool {
  any placement in run {
    placement.entry.height == height or placement.exit.height == height
  }
}

// This is the lowest height at which any piece begins or ends.
pub spec fn is_ground_level(run: [Placement], height: Int) -> Bool {
  touches(run, height)
    and every placement in run { min(placement.entry.height, placement.exit.height) >= height }
}

pub spec fn count_used(run: [Placement], piece: Int) -> Int {
  run.count(placement => placement.step.piece == piece)
}

// Both ends of `upper` are at least the clearance above both ends of `lower`.
pub spec fn passes_over(upper: Placement, lower: Placement, clearance: Int) -> Bool {
  min(upper.entry.height, upper.exit.height)
    >= max(lower.entry.height, lower.exit.height) + clearance
}

pub spec fn share_a_cell(a: Placement, b: Placement) -> Bool {
  any cell in a.cells { b.cells.has(cell) }
}

pub spec fn are_clear(a: Placement, b: Placement, clearance: Int) -> Bool {
  passes_over(a, b, clearance)
    or passes_over(b, a, clearance)
    or every cell in a.cells { not b.cells.has(cell) }
}

pub spec fn has_no_overlap(run: [Placement], clearance: Int) -> Bool {
  every i in 0..run.size {
    every j in 0..run.size { i == j or are_clear(run[i], run[j], clearance) }
  }
}

pub spec fn clears_all(placement: Placement, run: [Placement], clearance: Int) -> Bool {
  every other in run { are_clear(placement, other, clearance) }
}

// These are the steps' pieces, as they're drawn, end to end from `start`.
pub spec fn is_laid_from(run: [Placement], steps: [Step], start: Pose, pieces: [Piece]) -> Bool {
  run.size == steps.size
    and every at, placement in run {
      placement.step == steps[at] and is_as_drawn(placement, pieces)
    }
    and is_joined(run)
    and (run.is_empty() or run[0].entry == start)
}

// There's only one way to lay them.
pub proof fn laid_runs_agree(
  a: [Placement],
  b: [Placement],
  steps: [Step],
  start: Pose,
  pieces: [Piece],
) {
  require is_laid_from(a, steps, start, pieces), is_laid_from(b, steps, start, pieces)
  claim a == b

  if not steps.is_empty() {
    last = steps.size - 1
    laid_runs_agree(a[..last], b[..last], steps[..last], start, pieces)
    shape.drawing_settles_placement(a[last], b[last], pieces)
  }
}

// It can be built from the box, on the site, without running into itself.
pub spec fn can_build(run: [Placement], pieces: [Piece], bounds: Site) -> Bool {
  has_no_overlap(run, bounds.clearance)
    and every placement in run {
      is_allowed(placement.step, pieces) and is_on_site(placement, bounds)
    }
    and every at, kind in pieces { count_used(run, at) <= kind.quantity }
}

// It keeps every rule for which a loop may be refused.
pub spec fn is_legal(run: [Placement], pieces: [Piece], bounds: Site) -> Bool {
  is_closed(run) and can_build(run, pieces, bounds) and stands(run, bounds)
}

// It's a legal loop of pieces as they're drawn, and its start fits in 32 bits.
pub spec fn is_loop(run: [Placement], pieces: [Piece], bounds: Site) -> Bool {
  opaque
  is_legal(run, pieces, bounds)
    and every placement in run { is_as_drawn(placement, pieces) }
    and fits_32_bits(run[0].entry.cell.x)
    and fits_32_bits(run[0].entry.cell.y)
    and fits_32_bits(run[0].entry.height)
}

// These steps can be built, and lead from the one pose to the other.
pub spec fn connects(steps: [Step], from: Pose, to: Pose, pieces: [Piece], bounds: Site) -> Bool {
  any run: List<Placement> {
    is_laid_from(run, steps, from, pieces)
      and run.last()?.exit == to
      and can_build(run, pieces, bounds)
  }
}

// The loop with `incoming` in place of the `count` pieces from `at` on, which may go past its end.
pub spec fn loop_after_swap(
  run: [Placement],
  at: Int,
  count: Int,
  incoming: [Placement],
) -> [Placement] {
  require 0 <= at < run.size, 1 <= count <= run.size

  run[max(at + count - run.size, 0)..at] + incoming + run[min(at + count, run.size)..]
}
