// An index of the pieces that are on each cell. It finds what's beneath a piece, above it and
// joined to it, in a time that doesn't grow with the track.

import ./grid { Cell, Pose }
import ./piece { Placement }
import ./site { Count, heights }

// A piece's cells share one copy of it.
pub type Stacks { by_cell: Map<Cell, List<Frozen<Placement>>> }

pub fn Stacks.new() -> Stacks { Stacks { by_cell: Map() } }

pub fn Stacks.add(edit self, run: [Placement]) {
  for placement in run {
    frozen = Frozen.of(placement)
    for cell in placement.cells { @by_cell.get_or_insert(cell, []).push_unique(frozen) }
  }
}

pub fn Stacks.remove(edit self, run: [Placement]) {
  for placement in run {
    for cell in placement.cells {
      // It's gone already if the footprint lists this cell twice.
      edit stack = @by_cell.get(cell) else continue
      stack.retain(other => other.value != placement)
      if stack.is_empty() { @by_cell.swap_remove(cell) }
    }
  }
}

// Returns the first of the piece's cells that has no track beneath it, or none if the piece hangs.
pub fn Stacks.free_cell(self, placement: Placement) -> Cell? {
  placement.cells.first_where(cell => not @has_beneath(placement, cell))
}

pub fn Stacks.hangs(self, placement: Placement) -> Bool { @free_cell(placement) is none }

pub fn Stacks.has_overpass(self) -> Bool { @by_cell.any((_, stack) => stack.size > 1) }

fn Stacks.has_beneath(self, placement: Placement, cell: Cell) -> Bool {
  @by_cell.get(cell) is some(stack) and stack.any(other => is_above(placement, other.value))
}

fn is_above(upper: Placement, lower: Placement) -> Bool { heights(upper).low > heights(lower).high }

// Adds to `found` each piece that has some of `run` beneath it on a cell where nothing else is,
// unless it's there already. The pieces in `leaving` don't count.
pub fn Stacks.find_overhead(
  self,
  run: [Placement],
  leaving: [Placement],
  edit found: List<Placement>,
) {
  for placement in run {
    for cell in placement.cells {
      if @lowest_on(cell, leaving) is some(lowest) and is_above(lowest, placement) {
        found.push_unique(lowest)
      }
    }
  }
}

fn Stacks.lowest_on(self, cell: Cell, leaving: [Placement]) -> read Placement? {
  stack = try @by_cell.get(cell)
  var lowest: read Placement? = none
  for other in stack {
    if lowest is some(found) and not is_above(found, other.value) { continue }
    if not leaving.has(other.value) { lowest = other.value }
  }

  lowest
}

// Counts the pieces that hang in a row just before this joint, but no more than `most`.
pub fn Stacks.hanging_before(self, joint: Pose, most: Count) -> Count {
  var count = 0, start = joint
  while count < most and @ending_at(start) is some(placement) and @hangs(placement) {
    (count, start) = (count + 1, placement.entry)
  }

  count
}

// Does the same for those just after it.
pub fn Stacks.hanging_after(self, joint: Pose, most: Count) -> Count {
  var count = 0, end = joint
  while count < most and @starting_at(end) is some(placement) and @hangs(placement) {
    (count, end) = (count + 1, placement.exit)
  }

  count
}

fn Stacks.starting_at(self, joint: Pose) -> read Placement? {
  stack = try @by_cell.get(joint.cell)
  stack.first_where(other => other.entry == joint)?.value
}

fn Stacks.ending_at(self, joint: Pose) -> read Placement? {
  stack = try @by_cell.get(joint.cell.neighbor(joint.heading.turned(2)))
  stack.first_where(other => other.exit == joint)?.value
}
