// The places where track passes over track.

import ./grid { Cell }
import ./piece { Placement }
import ./rules { passes_over, share_a_cell }
import ./site { heights }

// One piece above another. `upper` and `lower` are positions in the track's placements.
pub data Overpass {
  upper: Int,
  lower: Int,
  // The cells that the two have in common.
  cells: List<Cell>,
  // From the highest point of the lower piece to the lowest point of the upper one.
  headroom: Int,
}

// The one piece is wholly above the other, by just this headroom, and these are all of the cells
// that they share, with none given twice.
pub spec fn Overpass.is_true_of(self, placements: [Placement]) -> Bool {
  above = placements.get(@upper) else return false
  below = placements.get(@lower) else return false
  @headroom >= 1
    and passes_over(above, below, @headroom)
    and not passes_over(above, below, @headroom + 1)
    and not @cells.is_empty()
    and every cell: Cell {
      @cells.count_of(cell) == if above.cells.has(cell) and below.cells.has(cell) { 1 } else { 0 }
    }
}

pub spec fn reports(overpasses: [Overpass], upper: Int, lower: Int) -> Bool {
  any overpass in overpasses { overpass.upper == upper and overpass.lower == lower }
}

// They go by the upper piece and then by the lower one, and no pair comes twice.
pub spec fn is_in_order(overpasses: [Overpass]) -> Bool {
  every at in 1..overpasses.size {
    (a, b) = (overpasses[at - 1], overpasses[at])
    a.upper < b.upper or (a.upper == b.upper and a.lower < b.lower)
  }
}

pub fn find_all(placements: [Placement]) -> List<Overpass> {
  claim every overpass in result { overpass.is_true_of(placements) }
  claim every upper, above in placements {
    every lower, below in placements {
      if share_a_cell(above, below) and passes_over(above, below, 1) {
        reports(result, upper, lower)
      }
    }
  }

  claim is_in_order(result)

  by_cell = positions_by_cell(placements)
  var found = Found()
  for cell, positions in by_cell {
    invariant is_filed_by_pair(found, placements)
    invariant every crossing: Crossing {
      is_done = by_cell.has(crossing.cell) and not _rest.has(crossing.cell)
      times_found(found, crossing) == if is_done and crossing.is_real(placements) { 1 } else { 0 }
    }

    add_cell(edit found, placements, cell, positions)
  }

  // Each real crossing is now listed once, and no other at all. The claims follow from that.
  prove every crossing: Crossing {
    times_found(found, crossing) == if crossing.is_real(placements) { 1 } else { 0 }
  }

  prove every pair, overpass in found { overpass.is_true_of(placements) } by {
    prove every cell: Cell {
      overpass.cells.count_of(cell)
        == times_found(found, Crossing { upper: pair.0, lower: pair.1, cell })
    }
  }

  prove every upper, above in placements {
    every lower, below in placements {
      every cell in above.cells {
        if below.cells.has(cell) and passes_over(above, below, 1) {
          times_found(found, Crossing { upper, lower, cell }) == 1
        }
      }
    }
  }

  found.values().sorted_by(overpass => (overpass.upper, overpass.lower))
}

// Returns the positions of the pieces that are on each cell. A track's own indexes have no
// positions, since any swap may shift them all.
fn positions_by_cell(placements: [Placement]) -> Map<Cell, List<Int>> {
  claim every cell: Cell {
    every at: Int {
      times_listed(result, cell, at) == if is_on(placements, at, cell) { 1 } else { 0 }
    }
  }

  var by_cell = Map<Cell, List<Int>>()
  for at, placement in placements {
    for done, cell in placement.cells {
      invariant every spot: Cell {
        every other: Int {
          is_due = (other < at and is_on(placements, other, spot))
            or (other == at and placement.cells[..done].has(spot))
          times_listed(by_cell, spot, other) == if is_due { 1 } else { 0 }
        }
      }

      by_cell.get_or_insert(cell, []).push_unique(at)
    }
  }

  by_cell
}

spec fn is_on(placements: [Placement], at: Int, cell: Cell) -> Bool {
  0 <= at < placements.size and placements[at].cells.has(cell)
}

spec fn times_listed(by_cell: Map<Cell, List<Int>>, cell: Cell, at: Int) -> Int {
  if by_cell.get(cell) is some(positions) { positions.count_of(at) } else { 0 }
}

// The overpasses so far, by their upper and lower pieces.
type Found = Map<(Int, Int), Overpass>

// One cell of one overpass, which is what the proof counts.
data Crossing { upper: Int, lower: Int, cell: Cell }

spec fn Crossing.is_real(self, placements: [Placement]) -> Bool {
  is_on(placements, @upper, @cell)
    and is_on(placements, @lower, @cell)
    and passes_over(placements[@upper], placements[@lower], 1)
}

spec fn times_found(found: Found, crossing: Crossing) -> Int {
  overpass = found.get((crossing.upper, crossing.lower)) else return 0
  overpass.cells.count_of(crossing.cell)
}

// Each is under its own pair, and has that pair's headroom and at least one cell.
spec fn is_filed_by_pair(found: Found, placements: [Placement]) -> Bool {
  every pair, overpass in found {
    pair == (overpass.upper, overpass.lower)
      and placements.get(overpass.upper) is some(above)
      and placements.get(overpass.lower) is some(below)
      and overpass.headroom >= 1
      and passes_over(above, below, overpass.headroom)
      and not passes_over(above, below, overpass.headroom + 1)
      and not overpass.cells.is_empty()
  }
}

// Adds `cell` to the overpass of each pair of the pieces that are on it.
fn add_cell(edit found: Found, placements: [Placement], cell: Cell, positions: [Int]) {
  proved require every at: Int {
    positions.count_of(at) == if is_on(placements, at, cell) { 1 } else { 0 }
  }

  proved require is_filed_by_pair(found, placements)
  claim is_filed_by_pair(found, placements)
  claim every crossing: Crossing {
    is_new = crossing.cell == cell and crossing.is_real(placements)
    times_found(found, crossing) == times_found(old found, crossing) + if is_new { 1 } else { 0 }
  }

  for i, upper in positions {
    invariant every crossing: Crossing {
      is_new = crossing.cell == cell and crossing.is_real(placements)
      times_found(found, crossing)
        == times_found(old found, crossing)
          + if is_new { positions[..i].count_of(crossing.upper) } else { 0 }
    }

    spec before = found
    for j, lower in positions {
      invariant every crossing: Crossing {
        is_new = crossing.cell == cell and crossing.upper == upper and crossing.is_real(placements)
        times_found(found, crossing)
          == times_found(before, crossing)
            + if is_new { positions[..j].count_of(crossing.lower) } else { 0 }
      }

      prove is_on(placements, upper, cell) and is_on(placements, lower, cell)

      headroom = heights(placements[upper]).low - heights(placements[lower]).high
      if headroom <= 0 { continue }
      found.get_or_insert((upper, lower), Overpass { upper, lower, cells: [], headroom }).cells
        .push(cell)
    }
  }
}
