// An index of the heights that track fills over each cell, so that testing a piece for overlap
// doesn't take longer as the track grows.

import ./grid { Cell }
import ./piece { Placement }
import ./rules { are_clear, clears_all, has_no_overlap }
import ./site { Clearance, Span, heights }

pub type Occupancy { columns: Map<Cell, List<Span>> }

pub fn Occupancy.new() -> Occupancy { Occupancy { columns: Map() } }

spec fn Occupancy.holds(self, cell: Cell, span: Span) -> Bool {
  @columns.get(cell) is some(column) and column.has(span)
}

// The index has all of the room that this piece takes up.
pub spec fn Occupancy.covers(self, placement: Placement) -> Bool {
  every cell in placement.cells { @holds(cell, heights(placement)) }
}

// Adds a run whose pieces clear each other and all that's here. If they don't, it adds nothing, and
// returns a cell where two come too close.
pub fn Occupancy.add_if_clear(edit self, run: [Placement], clearance: Clearance) -> Cell? {
  claim if result is none {
    has_no_overlap(run, clearance) and every added in run { @covers(added) }
  }

  claim every other: Placement {
    if (old self).covers(other) {
      @covers(other) and (result is not none or clears_all(other, run, clearance))
    }
  }

  for at, placement in run {
    invariant has_no_overlap(run[..at], clearance) and every added in run[..at] { @covers(added) }
    invariant every other: Placement {
      if (old self).covers(other) { @covers(other) and clears_all(other, run[..at], clearance) }
    }

    if @find_overlap(placement, clearance) is some(cell) {
      @remove(run[..at])
      return cell
    }

    @add(placement)
  }

  none
}

// Does the same, for a run that takes the place of one that's here.
pub fn Occupancy.replace_if_clear(
  edit self,
  outgoing: [Placement],
  incoming: [Placement],
  clearance: Clearance,
) -> Cell? {
  claim if result is none {
    has_no_overlap(incoming, clearance) and every added in incoming { @covers(added) }
  } else {
    every restored in outgoing { @covers(restored) }
  }

  claim every other: Placement {
    if (old self).covers(other) and clears_all(other, outgoing, clearance) {
      @covers(other) and (result is not none or clears_all(other, incoming, clearance))
    }
  }

  @remove(outgoing)
  cell = try @add_if_clear(incoming, clearance)
  for placement in outgoing { @add(placement) }
  cell
}

fn Occupancy.find_overlap(self, placement: Placement, clearance: Clearance) -> Cell? {
  claim if result is none {
    every other: Placement {
      if @covers(other) { are_clear(other, placement, clearance) }
    }
  }

  span = heights(placement)
  for cell in placement.cells {
    column = @columns.get(cell) else continue
    if not column.all(other => are_apart(span, other, clearance)) { return cell }
  }

  none
}

fn are_apart(a: Span, b: Span, clearance: Clearance) -> Bool {
  a.low - b.high >= clearance or b.low - a.high >= clearance
}

fn Occupancy.add(edit self, placement: Placement) {
  claim @covers(placement)
  claim every other: Placement {
    if (old self).covers(other) { @covers(other) }
  }

  span = heights(placement)
  for at, cell in placement.cells {
    invariant every done in placement.cells[..at] { @holds(done, span) }
    invariant every spot: Cell {
      every held: Span {
        if (old self).holds(spot, held) { @holds(spot, held) }
      }
    }

    @columns.get_or_insert(cell, []).push(span)
  }
}

pub fn Occupancy.remove(edit self, run: [Placement]) {
  claim every other: Placement {
    if (old self).covers(other) and clears_all(other, run, 1) { @covers(other) }
  }

  for placement in run { @remove_one(placement) }
}

// Two pieces never fill the same heights of a cell, so a span is enough to tell whose it is.
fn Occupancy.remove_one(edit self, placement: Placement) {
  claim every other: Placement {
    if (old self).covers(other) and are_clear(other, placement, 1) { @covers(other) }
  }

  span = heights(placement)
  for cell in placement.cells {
    invariant every spot: Cell {
      every held: Span {
        if (old self).holds(spot, held) and not (held == span and placement.cells.has(spot)) {
          @holds(spot, held)
        }
      }
    }

    if edit @columns.get(cell) is some(column) { column.retain(other => other != span) }
  }
}
