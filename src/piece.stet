// A kind of track piece, and where one lies once it's joined on at a pose.

import ./grid { Cell, Heading, Pose }
import ./shape { has_cells_of, has_exit_of, position }
import ./turning { is_reverse_of }

// One end of a piece: the cell of its footprint at that end, and the way the track travels there.
pub data Connector { cell: Cell = Cell {}, heading: Heading = :east }

// A piece can be drawn anywhere on the grid and facing any way, since it's moved and turned to fit.
// The defaults describe a level straight of one cell.
pub data Piece {
  name: Text,
  quantity: Int,
  footprint: List<Cell> = [Cell {}],
  entry: Connector = Connector {},
  exit: Connector = Connector {},
  // How much higher the exit is than the entry.
  rise: Int = 0,
  // Whether it may be laid exit first, which makes a left bend go right and a ramp go down.
  is_reversible: Bool = true,
}

// One piece of a run, before it has a place. `piece` is a position in the kit's list.
pub data Step { piece: Size, is_reversed: Bool = false }

pub fn Step.reversed(self) -> Step { Step { piece: @piece, is_reversed: not @is_reversed } }

// It's the same piece the other way around, whichever way it faced before.
claim every step: Step {
  step.reversed().piece == step.piece and step.reversed() != step
}

// A piece in its place. `exit` is just beyond its last cell, where the next piece has its `entry`.
pub type Placement {
  pub readonly step: Step,
  pub readonly entry: Pose,
  pub readonly exit: Pose,
  // Where each cell of the piece's footprint lies, in the same order.
  pub readonly cells: List<Cell>,
}

pub Placement is Equal

// Returns the same piece in the same place, laid the other way around.
internal fn Placement.reversed(self) -> Placement {
  claim is_reverse_of(result, self)

  Placement {
    step: @step.reversed(),
    entry: @exit.reversed(),
    exit: @entry.reversed(),
    cells: @cells,
  }
}

// A straight leaves along the line that it came in on. All else is a bend, including an S-bend.
pub fn Piece.is_bend(self) -> Bool {
  claim result
    == (@exit.heading != @entry.heading
      or position(@exit.cell, @entry.cell, @entry.heading).left != 0)

  offset = @entry.pose().offset_to(@exit.pose())
  offset.heading != grid.origin.heading or offset.cell.y != 0
}

// Joins this piece on at `entry`, in the direction that `step` gives.
internal fn Piece.place(self, step: Step, entry: Pose) -> Placement {
  claim result.step == step and result.entry == entry
  claim result.exit.height - entry.height == if step.is_reversed { -@rise } else { @rise }
  claim has_cells_of(result, self)
  claim has_exit_of(result, self)

  (first, last, rise) = if step.is_reversed {
    (@exit.reversed(), @entry.reversed(), -@rise)
  } else {
    (@entry, @exit, @rise)
  }

  turns = first.heading.turns_to(entry.heading)
  exit = Pose {
    cell: last.cell.neighbor(last.heading).carried(first.cell, entry.cell, turns),
    heading: last.heading.turned(turns),
    height: entry.height + rise,
  }

  cells = @footprint.map(cell => cell.carried(first.cell, entry.cell, turns))
  Placement { step, entry, exit, cells }
}

fn Connector.reversed(self) -> Connector { Connector { cell: @cell, heading: @heading.turned(2) } }

fn Connector.pose(self) -> Pose { Pose { cell: @cell, heading: @heading } }
