// The harm that the rules are there to prevent. These claims are about where a train really goes,
// from joint to joint, so they don't rely on the terms in which the rules are stated.

import ./src/shape { has_cells_of }
import ./src/track { Track }

// A train never comes to the same cell at two joints, unless they're the clearance apart in height.
pub proof fn never_runs_into_itself(circuit: Track, first: Size, second: Size) {
  require first < second < circuit.placements.size

  spec (a, b) = (circuit.placements[first].entry, circuit.placements[second].entry)
  claim a.cell != b.cell or (a.height - b.height).abs() >= circuit.site.clearance

  covers_its_entry(circuit, first)
  covers_its_entry(circuit, second)
}

// A train that leaves a piece finds track under it, and is still on the site.
pub proof fn never_runs_off(circuit: Track, at: Size) {
  require at < circuit.placements.size

  spec (exit, bounds) = (circuit.placements[at].exit, circuit.site)
  claim any next in circuit.placements { next.entry == exit and next.cells.has(exit.cell) }
  claim bounds.x.has(exit.cell.x) and bounds.y.has(exit.cell.y) and bounds.height.has(exit.height)

  covers_its_entry(circuit, if at + 1 == circuit.placements.size { 0 } else { at + 1 })
}

proof fn covers_its_entry(circuit: Track, at: Int) {
  require 0 <= at < circuit.placements.size

  spec placement = circuit.placements[at]
  claim placement.cells.has(placement.entry.cell)

  drawing = circuit.kit.pieces[placement.step.piece]
  way_in = if placement.step.is_reversed { drawing.exit } else { drawing.entry }
  prove has_cells_of(placement, drawing)
  if drawing.footprint.find(way_in.cell) is some(index) {
    prove placement.cells[index] == placement.entry.cell
  }
}
