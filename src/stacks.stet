// An index of the pieces that are on each cell. It finds what's beneath a piece, above it and
// joined to it, in a time that doesn't grow with the track. Only a track on supports has one, and
// occupancy.stet says why it's apart from the index of heights.
//
// Pieces are told apart by their entries, which no two share. Comparing whole placements would go
// through a footprint once for each of its cells.

import ./grid { Cell, Pose }
import ./piece { Placement }
import ./rules { passes_over }
import ./site { Count, heights }
import ./standing { Row, hangs, has_track_beneath, is_first_free, is_clear_and_above_floor }

// A piece's cells share one copy of it.
type ByCell = Map<Cell, List<Frozen<Placement>>>

pub type Stacks { pub readonly pieces: ProofOnly<List<Placement>>, by_cell: ByCell }
  claim every cell: Cell {
    every placement: Placement {
      is_filed(@by_cell, cell, placement) == (@pieces.has(placement) and placement.cells.has(cell))
    }
  }

spec fn is_filed(by_cell: ByCell, cell: Cell, placement: Placement) -> Bool {
  by_cell.get(cell) is some(stack) and any other in stack { other.value == placement }
}

// The pieces that stay when these leave.
pub spec fn staying(run: [Placement], leaving: [Placement]) -> [Placement] {
  run.filter(placement => not leaving.has(placement))
}

pub fn Stacks.new() -> Stacks { Stacks { pieces: proof_only([]), by_cell: Map() } }

pub fn Stacks.add(edit self, run: [Placement]) {
  claim @pieces == old @pieces + run

  for placement in run { file(edit @by_cell, placement) }
  @pieces = proof_only(@pieces + run)
}

fn file(edit by_cell: ByCell, placement: Placement) {
  claim every spot: Cell {
    every other: Placement {
      is_new = other == placement and placement.cells.has(spot)
      is_filed(by_cell, spot, other) == (is_filed(old by_cell, spot, other) or is_new)
    }
  }

  frozen = Frozen.of(placement)
  for at, cell in placement.cells {
    invariant every spot: Cell {
      every other: Placement {
        is_new = other == placement and placement.cells[..at].has(spot)
        is_filed(by_cell, spot, other) == (is_filed(old by_cell, spot, other) or is_new)
      }
    }

    by_cell.get_or_insert(cell, []).push_unique(frozen)
  }
}

pub fn Stacks.remove(edit self, run: [Placement]) {
  proved require is_clear_and_above_floor(@pieces)
    and every placement in run { @pieces.has(placement) }
  claim @pieces == staying(old @pieces, run)

  for at, placement in run {
    invariant every cell: Cell {
      every other: Placement {
        is_filed(@by_cell, cell, other)
          == (is_filed(old @by_cell, cell, other) and not run[..at].has(other))
      }
    }

    unfile(edit @by_cell, placement)
  }

  @pieces = proof_only(staying(@pieces, run))
}

fn unfile(edit by_cell: ByCell, placement: Placement) {
  proved require every spot: Cell {
    every other: Placement {
      if is_filed(by_cell, spot, other) and other.entry == placement.entry { other == placement }
    }
  }

  claim every spot: Cell {
    every other: Placement {
      is_gone = other == placement and placement.cells.has(spot)
      is_filed(by_cell, spot, other) == (is_filed(old by_cell, spot, other) and not is_gone)
    }
  }

  for at, cell in placement.cells {
    invariant every spot: Cell {
      every other: Placement {
        is_gone = other == placement and placement.cells[..at].has(spot)
        is_filed(by_cell, spot, other) == (is_filed(old by_cell, spot, other) and not is_gone)
      }
    }

    // It's gone already if the footprint lists this cell twice.
    edit stack = by_cell.get(cell) else continue
    stack.retain(other => other.entry != placement.entry)
    if stack.is_empty() { by_cell.swap_remove(cell) }
  }
}

// Returns the first of the piece's cells that has no track beneath it, or none if the piece hangs.
pub fn Stacks.free_cell(self, placement: Placement) -> Cell? {
  claim (result is none) == hangs(@pieces, placement)
  claim if result is some(cell) { is_first_free(@pieces, placement, cell) }

  placement.cells.first_where(cell => not @has_beneath(placement, cell))
}

pub fn Stacks.hangs(self, placement: Placement) -> Bool {
  claim result == hangs(@pieces, placement)

  @free_cell(placement) is none
}

pub fn Stacks.has_overpass(self) -> Bool { @by_cell.any((_, stack) => stack.size > 1) }

fn Stacks.has_beneath(self, placement: Placement, cell: Cell) -> Bool {
  claim result == has_track_beneath(@pieces, placement, cell)

  @by_cell.get(cell) is some(stack) and stack.any(other => is_above(placement, other.value))
}

fn is_above(upper: Placement, lower: Placement) -> Bool { heights(upper).low > heights(lower).high }

// Of the pieces that stay, it's the lowest on this cell.
spec fn is_lowest(
  pieces: [Placement],
  leaving: [Placement],
  placement: Placement,
  cell: Cell,
) -> Bool {
  pieces.has(placement)
    and not leaving.has(placement)
    and placement.cells.has(cell)
    and every other in pieces {
      leaving.has(other) or not other.cells.has(cell) or not passes_over(placement, other, 1)
    }
}

// On one of its cells, it has `lower` beneath it, and nothing that stays.
pub spec fn is_just_over(
  pieces: [Placement],
  leaving: [Placement],
  upper: Placement,
  lower: Placement,
) -> Bool {
  passes_over(upper, lower, 1)
    and any cell in lower.cells { is_lowest(pieces, leaving, upper, cell) }
}

// They're pieces that stay, and none is given twice.
pub spec fn are_some_staying(
  found: [Placement],
  pieces: [Placement],
  leaving: [Placement],
) -> Bool {
  every placement in found {
    found.count_of(placement) == 1 and pieces.has(placement) and not leaving.has(placement)
  }
}

// Adds to `found` each piece that has some of `run` beneath it on a cell where nothing else is,
// unless it's there already. The pieces in `leaving` don't count.
pub fn Stacks.find_overhead(
  self,
  run: [Placement],
  leaving: [Placement],
  edit found: List<Placement>,
) {
  proved require is_clear_and_above_floor(@pieces) and are_some_staying(found, @pieces, leaving)
  proved require every gone in leaving { @pieces.has(gone) }
  claim are_some_staying(found, @pieces, leaving) and every upper in old found { found.has(upper) }
  claim every upper in @pieces {
    every lower in run {
      not is_just_over(@pieces, leaving, upper, lower) or found.has(upper)
    }
  }

  for placement in run {
    spec before = found
    for done, cell in placement.cells {
      invariant are_some_staying(found, @pieces, leaving)
        and every upper in before { found.has(upper) }
      invariant every upper in @pieces {
        every spot in placement.cells[..done] {
          if passes_over(upper, placement, 1) and is_lowest(@pieces, leaving, upper, spot) {
            found.has(upper)
          }
        }
      }

      if @lowest_on(cell, leaving) is some(lowest) and is_above(lowest, placement) {
        if not @is_among(lowest, found) { found.push(lowest) }
      }
    }
  }
}

fn Stacks.lowest_on(self, cell: Cell, leaving: [Placement]) -> read Placement? {
  proved require is_clear_and_above_floor(@pieces) and every gone in leaving { @pieces.has(gone) }
  claim if result is some(found) { @pieces.has(found) and not leaving.has(found) }
  claim every placement in @pieces {
    if is_lowest(@pieces, leaving, placement, cell) { result is some(found) and found == placement }
  }

  stack = try @by_cell.get(cell)
  var lowest: read Placement? = none
  for at, other in stack {
    invariant if lowest is some(found) {
      @pieces.has(found) and not leaving.has(found) and found.cells.has(cell)
    }

    invariant every seen in stack[..at] {
      leaving.has(seen.value)
        or (lowest is some(found) and (found == seen.value or passes_over(seen.value, found, 1)))
    }

    if lowest is some(found) and not is_above(found, other.value) { continue }
    if not @is_among(other.value, leaving) { lowest = other.value }
  }

  lowest
}

fn Stacks.is_among(self, placement: Placement, run: [Placement]) -> Bool {
  proved require is_clear_and_above_floor(@pieces) and @pieces.has(placement)
  proved require every other in run { @pieces.has(other) }
  claim result == run.has(placement)

  run.any(other => other.entry == placement.entry)
}

// Counts the pieces that hang in a row just before this joint, but no more than `most`.
pub fn Stacks.hanging_before(self, joint: Pose, most: Count) -> Count {
  proved require is_clear_and_above_floor(@pieces)
  claim result <= most
  claim any row: Row {
    row.hangs_in(@pieces) and row.ends_at(joint) and row.pieces.size == result
  }

  claim every row: Row {
    if row.hangs_in(@pieces) and row.ends_at(joint) { min(row.pieces.size, most) <= result }
  }

  spec var counted = Row { pieces: [] }
  var count = 0, start = joint
  while count < most and @ending_at(start) is some(placement) and @hangs(placement) {
    invariant 0 <= count <= most and counted.pieces.size == count and counted.hangs_in(@pieces)
    invariant counted.ends_at(joint) and start == (counted.pieces.first()?.entry else joint)
    invariant every row: Row {
      if row.hangs_in(@pieces) and row.ends_at(joint) and row.pieces.size > count {
        row.pieces[row.pieces.size - 1 - count].exit == start
      }
    }

    spec counted = Row { pieces: [placement] + counted.pieces }
    (count, start) = (count + 1, placement.entry)
  }

  count
}

// Does the same for those just after it.
pub fn Stacks.hanging_after(self, joint: Pose, most: Count) -> Count {
  proved require is_clear_and_above_floor(@pieces)
  claim result <= most
  claim any row: Row {
    row.hangs_in(@pieces) and row.starts_at(joint) and row.pieces.size == result
  }

  claim every row: Row {
    if row.hangs_in(@pieces) and row.starts_at(joint) { min(row.pieces.size, most) <= result }
  }

  spec var counted = Row { pieces: [] }
  var count = 0, end = joint
  while count < most and @starting_at(end) is some(placement) and @hangs(placement) {
    invariant 0 <= count <= most and counted.pieces.size == count and counted.hangs_in(@pieces)
    invariant counted.starts_at(joint) and end == (counted.pieces.last()?.exit else joint)
    invariant every row: Row {
      if row.hangs_in(@pieces) and row.starts_at(joint) and row.pieces.size > count {
        row.pieces[count].entry == end
      }
    }

    spec counted = Row { pieces: counted.pieces + [placement] }
    (count, end) = (count + 1, placement.exit)
  }

  count
}

fn Stacks.starting_at(self, joint: Pose) -> read Placement? {
  proved require is_clear_and_above_floor(@pieces)
  claim if result is some(found) { @pieces.has(found) and found.entry == joint }
  claim every placement in @pieces {
    if placement.entry == joint { result is some(found) and found == placement }
  }

  stack = try @by_cell.get(joint.cell)
  stack.first_where(other => other.entry == joint)?.value
}

fn Stacks.ending_at(self, joint: Pose) -> read Placement? {
  proved require is_clear_and_above_floor(@pieces)
  claim if result is some(found) { @pieces.has(found) and found.exit == joint }
  claim every placement in @pieces {
    if placement.exit == joint { result is some(found) and found == placement }
  }

  behind = joint.cell.neighbor(joint.heading.turned(2))
  stack = try @by_cell.get(behind)
  stack.first_where(other => other.exit == joint)?.value
}
