// An index of the heights that track fills over each cell, so that testing a piece for overlap
// doesn't take longer as the track grows.
//
// What's on a cell is kept in three shapes, each with no more than its job needs.
// - This one has only heights. Every track has it, and it changes with each piece that's tried.
//   Keeping whole pieces here made growth and the search for loops 5 to 10% slower.
// - `Stacks` has whole pieces, to follow rows and find what's overhead. Only supports need that.
// - overpass.stet has positions in the track's list. A swap shifts those, so they aren't kept.

import ./grid { Cell }
import ./piece { Placement }
import ./rules { are_clear, clears_all, has_no_overlap }
import ./site { Clearance, Span, heights }

pub type Occupancy { columns: Map<Cell, List<Span>> }
  // So its memory follows the track that's there, and not all that has ever been.
  claim every _, column in @columns { not column.is_empty() }

pub fn Occupancy.new() -> Occupancy { Occupancy { columns: Map() } }

// Some heights over one cell. To the claims, the index is a set of these.
data Slot { cell: Cell, span: Span }

spec fn Occupancy.holds(self, slot: Slot) -> Bool {
  @columns.get(slot.cell) is some(column) and column.has(slot.span)
}

spec fn fills(placement: Placement, slot: Slot) -> Bool {
  placement.cells.has(slot.cell) and heights(placement) == slot.span
}

spec fn any_fills(run: [Placement], slot: Slot) -> Bool {
  any placement in run { fills(placement, slot) }
}

// The index has all of the room that this piece takes up.
pub spec fn Occupancy.covers(self, placement: Placement) -> Bool {
  every cell in placement.cells { @holds(Slot { cell, span: heights(placement) }) }
}

// The index has no room but what these pieces take up, so track that's gone is in nobody's way.
pub spec fn Occupancy.has_only(self, run: [Placement]) -> Bool {
  every slot: Slot { not @holds(slot) or any_fills(run, slot) }
}

// It has just these pieces.
pub spec fn Occupancy.is_index_of(self, run: [Placement]) -> Bool {
  opaque
  @has_only(run) and every placement in run { @covers(placement) }
}

// Their order makes no difference.
pub proof fn same_pieces_same_index(index: Occupancy, a: [Placement], b: [Placement]) {
  require every placement: Placement { a.has(placement) == b.has(placement) }
  claim index.is_index_of(a) == index.is_index_of(b)
}

spec fn is_in_the_way(slot: Slot, placement: Placement, clearance: Int) -> Bool {
  span = heights(placement)
  placement.cells.has(slot.cell)
    and span.low < slot.span.high + clearance
    and slot.span.low < span.high + clearance
}

spec fn Occupancy.is_clear_for(self, placement: Placement, clearance: Int) -> Bool {
  every slot: Slot {
    not (@holds(slot) and is_in_the_way(slot, placement, clearance))
  }
}

// Adds a run whose pieces clear each other and all that's here. If they don't, it adds nothing, and
// returns a cell where two come too close.
pub fn Occupancy.add_if_clear(edit self, run: [Placement], clearance: Clearance) -> Cell? {
  claim if result is none {
    has_no_overlap(run, clearance) and every added in run { @covers(added) }
  }

  claim every other: Placement {
    if (old self).covers(other) {
      @covers(other) and (result is not none or clears_all(other, run, clearance))
    }
  }

  claim every slot: Slot {
    @holds(slot) == ((old self).holds(slot) or (result is none and any_fills(run, slot)))
  }

  claim if has_no_overlap(run, clearance)
      and every added in run { (old self).is_clear_for(added, clearance) } {
    result is none
  }

  claim every kept: List<Placement> {
    if (old self).has_only(kept)
        and has_no_overlap(run, clearance)
        and every other in kept { clears_all(other, run, clearance) } {
      result is none
    }
  }

  for at, placement in run {
    invariant has_no_overlap(run[..at], clearance) and every added in run[..at] { @covers(added) }
    invariant every slot: Slot {
      @holds(slot) == ((old self).holds(slot) or any_fills(run[..at], slot))
    }

    // What was here before clears each piece that has been added.
    invariant every other: Placement {
      if (old self).covers(other) { @covers(other) and clears_all(other, run[..at], clearance) }
    }

    // So taking them out again removes nothing else.
    invariant every slot: Slot { not ((old self).holds(slot) and any_fills(run[..at], slot)) }

    if @find_overlap(placement, clearance) is some(cell) {
      @remove(run[..at])
      return cell
    }

    @add(placement)
  }

  none
}

// Does the same, for a run that takes the place of one that's here.
pub fn Occupancy.swap_if_clear(
  edit self,
  outgoing: [Placement],
  incoming: [Placement],
  clearance: Clearance,
) -> Cell? {
  claim if result is none {
    has_no_overlap(incoming, clearance) and every added in incoming { @covers(added) }
  } else {
    every restored in outgoing { @covers(restored) }
  }

  claim every other: Placement {
    if (old self).covers(other) and clears_all(other, outgoing, clearance) {
      @covers(other) and (result is not none or clears_all(other, incoming, clearance))
    }
  }

  claim every slot: Slot {
    is_kept = (old self).holds(slot) and not any_fills(outgoing, slot)
    @holds(slot) == (is_kept or any_fills(if result is none { incoming } else { outgoing }, slot))
  }

  // It's only refused for track that's really there.
  claim every kept: List<Placement> {
    if (old self).has_only(kept + outgoing)
        and has_no_overlap(incoming, clearance)
        and every other in kept { clears_all(other, incoming, clearance) } {
      result is none
    }
  }

  claim every kept: List<Placement> {
    if (old self).is_index_of(kept + outgoing)
        and every other in kept { clears_all(other, outgoing, clearance) } {
      @is_index_of(kept + if result is none { incoming } else { outgoing })
        and (result is none)
          == (has_no_overlap(incoming, clearance)
            and every other in kept { clears_all(other, incoming, clearance) })
    }
  }

  @remove(outgoing)
  cell = try @add_if_clear(incoming, clearance)
  for placement in outgoing { @add(placement) }
  cell
}

// Takes back a swap that was made.
pub fn Occupancy.undo_swap(edit self, outgoing: [Placement], incoming: [Placement]) {
  claim every slot: Slot {
    is_kept = (old self).holds(slot) and not any_fills(incoming, slot)
    @holds(slot) == (is_kept or any_fills(outgoing, slot))
  }

  claim every restored in outgoing { @covers(restored) }
  claim every other: Placement {
    if (old self).covers(other) and clears_all(other, incoming, 1) { @covers(other) }
  }

  claim every kept: List<Placement> {
    if (old self).is_index_of(kept + incoming)
        and every other in kept { clears_all(other, incoming, 1) } {
      @is_index_of(kept + outgoing)
    }
  }

  @remove(incoming)
  for placement in outgoing { @add(placement) }
}

fn Occupancy.find_overlap(self, placement: Placement, clearance: Clearance) -> Cell? {
  claim if result is none {
    every other: Placement {
      if @covers(other) { are_clear(other, placement, clearance) }
    }
  }

  claim if result is none {
    every slot: Slot { not (@holds(slot) and fills(placement, slot)) }
  }

  claim if @is_clear_for(placement, clearance) { result is none }

  span = heights(placement)
  for cell in placement.cells {
    column = @columns.get(cell) else continue
    prove every other in column { @holds(Slot { cell, span: other }) }
    if not column.all(other => are_apart(span, other, clearance)) { return cell }
  }

  none
}

fn are_apart(a: Span, b: Span, clearance: Clearance) -> Bool {
  a.low - b.high >= clearance or b.low - a.high >= clearance
}

fn Occupancy.add(edit self, placement: Placement) {
  claim every slot: Slot {
    @holds(slot) == ((old self).holds(slot) or fills(placement, slot))
  }

  span = heights(placement)
  for at, cell in placement.cells {
    invariant every slot: Slot {
      is_added = slot.span == span and placement.cells[..at].has(slot.cell)
      @holds(slot) == ((old self).holds(slot) or is_added)
    }

    @columns.get_or_insert(cell, []).push(span)
  }
}

pub fn Occupancy.remove(edit self, run: [Placement]) {
  claim every other: Placement {
    if (old self).covers(other) and clears_all(other, run, 1) { @covers(other) }
  }

  claim every slot: Slot {
    @holds(slot) == ((old self).holds(slot) and not any_fills(run, slot))
  }

  for placement in run { @remove_one(placement) }
}

// Two pieces never fill the same heights of a cell, so a span is enough to tell whose it is.
fn Occupancy.remove_one(edit self, placement: Placement) {
  claim every slot: Slot {
    @holds(slot) == ((old self).holds(slot) and not fills(placement, slot))
  }

  span = heights(placement)
  for at, cell in placement.cells {
    invariant every slot: Slot {
      is_removed = slot.span == span and placement.cells[..at].has(slot.cell)
      @holds(slot) == ((old self).holds(slot) and not is_removed)
    }

    // It's gone already if the footprint lists this cell twice.
    edit column = @columns.get(cell) else continue
    column.retain(other => other != span)
    if column.is_empty() { @columns.swap_remove(cell) }
  }
}
