// The harm that the rules are there to prevent. These claims are about where a train really goes,
// from joint to joint, so they don't rely on the terms in which the rules are stated.

import ./src/shape { covers_its_entry }
import ./src/track { Track }

// A train never comes to the same cell at two joints, unless they're the clearance apart in height.
pub proof fn never_runs_into_itself(circuit: Track, first: Size, second: Size) {
  require first < second < circuit.placements.size

  spec (a, b) = (circuit.placements[first].entry, circuit.placements[second].entry)
  claim a.cell != b.cell or (a.height - b.height).abs() >= circuit.site.clearance

  // Each joint is on the piece that begins there, and those two pieces clear each other.
  covers_its_entry(circuit.placements[first], circuit.kit.pieces)
  covers_its_entry(circuit.placements[second], circuit.kit.pieces)
}

// A train that leaves a piece finds track under it, and is still on the site.
pub proof fn never_runs_off(circuit: Track, at: Size) {
  require at < circuit.placements.size

  spec (exit, bounds) = (circuit.placements[at].exit, circuit.site)
  claim any next in circuit.placements { next.entry == exit and next.cells.has(exit.cell) }
  claim bounds.x.has(exit.cell.x) and bounds.y.has(exit.cell.y) and bounds.height.has(exit.height)

  after = if at + 1 == circuit.placements.size { 0 } else { at + 1 }
  covers_its_entry(circuit.placements[after], circuit.kit.pieces)
}
