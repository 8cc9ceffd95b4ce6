// The places where track passes over track.

import ./grid { Cell }
import ./piece { Placement }
import ./site { heights }

// One piece above another. `upper` and `lower` are positions in the track's placements.
pub data Overpass {
  upper: Int,
  lower: Int,
  // The cells that the two have in common.
  cells: List<Cell>,
  // From the highest point of the lower piece to the lowest point of the upper one.
  headroom: Int,
}

pub fn find_all(placements: [Placement]) -> List<Overpass> {
  var pieces_on = Map<Cell, List<Int>>()
  for at, placement in placements {
    for cell in placement.cells { pieces_on.get_or_insert(cell, []).push_unique(at) }
  }

  var found = Map<(Int, Int), Overpass>()
  for cell, stack in pieces_on {
    for upper in stack {
      for lower in stack {
        headroom = heights(placements[upper]).low - heights(placements[lower]).high
        if headroom <= 0 { continue }
        found.get_or_insert((upper, lower), Overpass { upper, lower, cells: [], headroom }).cells
          .push(cell)
      }
    }
  }

  found.values().sorted_by(overpass => (overpass.upper, overpass.lower))
}
