// An index of the heights that track fills over each cell, so that testing a piece for overlap
// doesn't take longer as the track grows.

import ./grid { Cell }
import ./piece { Placement }
import ./site { Clearance, Span, heights }

pub type Occupancy { columns: Map<Cell, List<Span>> }

pub fn Occupancy.new() -> Occupancy { Occupancy { columns: Map() } }

// Adds a run whose pieces clear each other and all that's here. If they don't, it adds nothing, and
// returns a cell where two come too close.
pub fn Occupancy.add_if_clear(edit self, run: [Placement], clearance: Clearance) -> Cell? {
  for at, placement in run {
    if @find_overlap(placement, clearance) is some(cell) {
      @remove(run[..at])
      return cell
    }

    @add(placement)
  }

  none
}

// Does the same, for a run that takes the place of one that's here.
pub fn Occupancy.replace_if_clear(
  edit self,
  outgoing: [Placement],
  incoming: [Placement],
  clearance: Clearance,
) -> Cell? {
  @remove(outgoing)
  cell = try @add_if_clear(incoming, clearance)
  for placement in outgoing { @add(placement) }
  cell
}

fn Occupancy.find_overlap(self, placement: Placement, clearance: Clearance) -> Cell? {
  span = heights(placement)
  for cell in placement.cells {
    column = @columns.get(cell) else continue
    if not column.all(other => are_apart(span, other, clearance)) { return cell }
  }

  none
}

fn are_apart(a: Span, b: Span, clearance: Clearance) -> Bool {
  a.low - b.high >= clearance or b.low - a.high >= clearance
}

fn Occupancy.add(edit self, placement: Placement) {
  span = heights(placement)
  for cell in placement.cells { @columns.get_or_insert(cell, []).push(span) }
}

// Two pieces never fill the same heights of a cell, so a span is enough to tell whose it is.
pub fn Occupancy.remove(edit self, run: [Placement]) {
  for placement in run {
    span = heights(placement)
    for cell in placement.cells {
      if edit @columns.get(cell) is some(column) { column.retain(other => other != span) }
    }
  }
}
