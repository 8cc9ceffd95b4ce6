// An index of the pieces that are on each cell. It finds what's beneath a piece, above it and
// joined to it, in a time that doesn't grow with the track.

import ./grid { Cell, Pose }
import ./piece { Placement }
import ./site { heights }

// A piece's cells share one copy of it.
pub type Stacks { by_cell: Map<Cell, List<Frozen<Placement>>> }

pub fn Stacks.new() -> Stacks { Stacks { by_cell: Map() } }

pub fn Stacks.add(edit self, run: [Placement]) {
  for placement in run {
    frozen = Frozen.of(placement)
    for cell in placement.cells { @by_cell.get_or_insert(cell, []).push(frozen) }
  }
}

pub fn Stacks.remove(edit self, run: [Placement]) {
  for placement in run {
    for cell in placement.cells {
      // It's gone already if the footprint lists this cell twice.
      edit stack = @by_cell.get(cell) else continue
      stack.retain(other => other.value != placement)
      if stack.is_empty() { @by_cell.swap_remove(cell) }
    }
  }
}

// Returns the first of the piece's cells that has no track beneath it, or none if the piece hangs.
pub fn Stacks.free_cell(self, placement: Placement) -> Cell? {
  placement.cells.first_where(cell => not @has_beneath(placement, cell))
}

fn Stacks.has_beneath(self, placement: Placement, cell: Cell) -> Bool {
  @by_cell.get(cell) is some(stack) and stack.any(other => is_above(placement, other.value))
}

fn is_above(upper: Placement, lower: Placement) -> Bool { heights(upper).low > heights(lower).high }

// Adds to `found` each piece that's over some of `run`, unless it's there already or in `except`.
pub fn Stacks.find_overhead(
  self,
  run: [Placement],
  except: [Placement],
  edit found: List<Placement>,
) {
  for placement in run {
    for cell in placement.cells {
      stack = @by_cell.get(cell) else continue
      for other in stack {
        if is_above(other.value, placement) and not except.has(other.value) {
          found.push_unique(other.value)
        }
      }
    }
  }
}

// Returns the whole row of hanging pieces that this one is in, in driving order. A row has to end,
// since the lowest piece of a loop can't hang.
pub fn Stacks.row_of(self, placement: Placement) -> List<Placement> {
  var row: List<Placement> = [placement]
  while @ending_at(row[0].entry) is some(before) and @free_cell(before) is none {
    row.insert(0, before)
  }

  while @starting_at(row[row.size - 1].exit) is some(after) and @free_cell(after) is none {
    row.push(after)
  }

  row
}

fn Stacks.starting_at(self, joint: Pose) -> Placement? {
  stack = try @by_cell.get(joint.cell)
  stack.first_where(other => other.entry == joint)?.value
}

fn Stacks.ending_at(self, joint: Pose) -> Placement? {
  stack = try @by_cell.get(joint.cell.neighbor(joint.heading.turned(2)))
  stack.first_where(other => other.exit == joint)?.value
}
