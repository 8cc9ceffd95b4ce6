// What it means for a placement to have the shape of its piece's drawing. None of this runs.
//
// The code turns a drawing and slides it into place. These terms turn nothing: they say that a
// driver who enters the placement sees just what one who enters the drawing does.

import ./grid { Cell, Heading, Pose }
import ./piece { Piece, Placement }
import ./rules { is_well_formed }

// How far something is ahead of a driver, and how far to their left.
pub spec data View { ahead: Int, left: Int }

// How a move of so far east and so far north looks to a driver who faces this way.
spec fn seen(east: Int, north: Int, facing: Heading) -> View {
  match facing {
    :east => View { ahead: east, left: north }
    :north => View { ahead: north, left: -east }
    :west => View { ahead: -east, left: -north }
    :south => View { ahead: -north, left: east }
  }
}

// Where a cell is, for a driver at `from`.
pub spec fn position(cell: Cell, from: Cell, facing: Heading) -> View {
  seen(cell.x - from.x, cell.y - from.y, facing)
}

// Where one step along a heading leads.
pub spec fn direction(heading: Heading, facing: Heading) -> View {
  match heading {
    :east => seen(1, 0, facing)
    :north => seen(0, 1, facing)
    :west => seen(-1, 0, facing)
    :south => seen(0, -1, facing)
  }
}

// The way that a driver goes through an end which is drawn with this heading.
spec fn driven(heading: Heading, is_reversed: Bool) -> Heading {
  if not is_reversed { return heading }
  match heading {
    :east => :west
    :north => :south
    :west => :east
    :south => :north
  }
}

// Each of its cells is where that cell of the footprint is, so it's neither stretched nor mirrored.
pub spec fn has_cells_of(placement: Placement, drawing: Piece) -> Bool {
  (entry, is_reversed) = (placement.entry, placement.step.is_reversed)
  first = if is_reversed { drawing.exit } else { drawing.entry }
  placement.cells.size == drawing.footprint.size and every at, cell in placement.cells {
    position(cell, entry.cell, entry.heading)
      == position(drawing.footprint[at], first.cell, driven(first.heading, is_reversed))
  }
}

// It ends one step beyond the drawing's far end, having turned and climbed as the drawing does.
pub spec fn has_exit_of(placement: Placement, drawing: Piece) -> Bool {
  (entry, exit, is_reversed) = (placement.entry, placement.exit, placement.step.is_reversed)
  first = if is_reversed { drawing.exit } else { drawing.entry }
  last = if is_reversed { drawing.entry } else { drawing.exit }
  facing = driven(first.heading, is_reversed)
  far_end = position(last.cell, first.cell, facing)
  way_out = direction(driven(last.heading, is_reversed), facing)
  beyond = View { ahead: far_end.ahead + way_out.ahead, left: far_end.left + way_out.left }

  position(exit.cell, entry.cell, entry.heading) == beyond
    and direction(exit.heading, entry.heading) == way_out
    and exit.height - entry.height == if is_reversed { -drawing.rise } else { drawing.rise }
}

// It has the cells and the exit of the piece that its step names.
pub spec fn is_as_drawn(placement: Placement, pieces: [Piece]) -> Bool {
  opaque
  pieces.get(placement.step.piece) is some(drawing)
    and has_cells_of(placement, drawing)
    and has_exit_of(placement, drawing)
}

// So nothing about a placement is left open, once its step and its entry are given.
pub proof fn drawing_settles_placement(a: Placement, b: Placement, pieces: [Piece]) {
  require is_as_drawn(a, pieces), is_as_drawn(b, pieces), a.step == b.step, a.entry == b.entry
  claim a == b

  prove a.exit == b.exit
}

// How one joint looks to a driver at another.
pub spec data Reach { position: View, direction: View, rise: Int }

pub spec fn reach(from: Pose, to: Pose) -> Reach {
  Reach {
    position: position(to.cell, from.cell, from.heading),
    direction: direction(to.heading, from.heading),
    rise: to.height - from.height,
  }
}

// A piece leads just as far wherever it's laid.
pub proof fn reach_is_the_same_anywhere(sample: Placement, pieces: [Piece]) {
  require is_as_drawn(sample, pieces)
  claim every other: Placement {
    if other.step == sample.step and is_as_drawn(other, pieces) {
      reach(other.entry, other.exit) == reach(sample.entry, sample.exit)
    }
  }
}

// This is the cell from which a train comes to the joint.
pub spec fn is_behind(cell: Cell, joint: Pose) -> Bool {
  position(cell, joint.cell, joint.heading) == View { ahead: -1, left: 0 }
}

// It lies on the cell at which it's entered, and on the one from which it's left.
pub spec fn has_its_ends(placement: Placement) -> Bool {
  placement.cells.has(placement.entry.cell)
    and any cell in placement.cells { is_behind(cell, placement.exit) }
}

pub proof fn covers_its_ends(placement: Placement, pieces: [Piece]) {
  require is_as_drawn(placement, pieces), every kind in pieces { is_well_formed(kind) }
  claim has_its_ends(placement)
}
