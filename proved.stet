// The harm that the rules are there to prevent. These claims are about where a train really goes,
// from joint to joint, so they don't rely on the terms in which the rules are stated.

import ./src/piece { Placement }
import ./src/rules { is_closed, is_joined }
import ./src/scaffold { Pillar }
import ./src/shape { covers_its_entry }
import ./src/standing { Row, hangs, is_tidy, keeps_span }
import ./src/track { Track }

// A train never comes to the same cell at two joints, unless they're the clearance apart in height.
pub proof fn never_runs_into_itself(circuit: Track, first: Size, second: Size) {
  require first < second < circuit.placements.size

  spec (a, b) = (circuit.placements[first].entry, circuit.placements[second].entry)
  claim a.cell != b.cell or (a.height - b.height).abs() >= circuit.site.clearance

  // Each joint is on the piece that begins there, and those two pieces clear each other.
  covers_its_entry(circuit.placements[first], circuit.kit.pieces)
  covers_its_entry(circuit.placements[second], circuit.kit.pieces)
}

// A train that leaves a piece finds track under it, and is still on the site.
pub proof fn never_runs_off(circuit: Track, at: Size) {
  require at < circuit.placements.size

  spec (exit, bounds) = (circuit.placements[at].exit, circuit.site)
  claim any next in circuit.placements { next.entry == exit and next.cells.has(exit.cell) }
  claim bounds.x.has(exit.cell.x) and bounds.y.has(exit.cell.y) and bounds.height.has(exit.height)

  after = if at + 1 == circuit.placements.size { 0 } else { at + 1 }
  covers_its_entry(circuit.placements[after], circuit.kit.pieces)
}

// Whatever track is on a pillar's cell, the pillar stops at or below it.
pub proof fn pillars_pass_through_no_track(circuit: Track, pillar: Pillar, other: Placement) {
  require circuit.placements.has(other), other.cells.has(pillar.cell)
  claim if circuit.pillars().has(pillar) {
    pillar.blocks <= min(other.entry.height, other.exit.height)
  }

  if pillar.is_true_of(circuit.placements) {
    prove circuit.placements[pillar.position].cells.has(pillar.cell)
  }
}

// The pillars can be built from the blocks that were given, and the rest are left.
pub proof fn blocks_are_accounted_for(circuit: Track) {
  claim if circuit.site.supports is some(supports) {
    circuit.blocks_left() is some(left)
      and left >= 0
      and circuit.pillars().sum(pillar => pillar.blocks) + left == supports.blocks
  }
}

// The `count` pieces that a train drives over from position `at` on.
spec fn driven(run: [Placement], at: Int, count: Int) -> [Placement] {
  require 0 <= at < run.size
  claim result.size == max(count, 0)

  if count <= 0 { return [] }
  [run[at]] + driven(run, if at + 1 == run.size { 0 } else { at + 1 }, count - 1)
}

// A train never drives over more than the span of pieces without coming to one that's on the floor,
// or on top of a pillar.
pub proof fn never_floats(circuit: Track, at: Size, span: Int) {
  require at < circuit.placements.size, circuit.site.supports?.span == span
  claim any placement in driven(circuit.placements, at, span + 1) {
    min(placement.entry.height, placement.exit.height) == 0 or any pillar in circuit.pillars() {
      placement.cells.has(pillar.cell)
        and pillar.blocks == min(placement.entry.height, placement.exit.height)
    }
  }

  run = circuit.placements
  ahead = driven(run, at, span + 1)
  drives_along(run, at, span + 1)
  prove not Row { pieces: ahead }.hangs_in(run)
}

proof fn drives_along(run: [Placement], at: Int, count: Int) {
  require is_closed(run), 0 <= at < run.size

  spec ahead = driven(run, at, count)
  claim is_joined(ahead) and every placement in ahead { run.has(placement) }
  claim count <= 0 or ahead[0] == run[at]

  decreases count

  if count > 0 {
    drives_along(run, if at + 1 == run.size { 0 } else { at + 1 }, count - 1)
  }
}

// Nor is the span any stricter than that. A loop keeps it unless, from some position, a train would
// drive over more hanging pieces than the span, and nothing else.
pub proof fn only_a_long_row_breaks_the_span(run: [Placement], span: Int) {
  require is_closed(run), is_tidy(run), span >= 0
  require every at in 0..run.size {
    any placement in driven(run, at, span + 1) { not hangs(run, placement) }
  }

  claim keeps_span(run, span)

  prove every row: Row {
    if row.hangs_in(run) and row.pieces.size > span { false }
  } by {
    if run.find(row.pieces[0]) is some(at) { row_is_driven(run, at, row.pieces[..span + 1]) }
  }
}

proof fn row_is_driven(run: [Placement], at: Int, row: [Placement]) {
  require is_closed(run), is_tidy(run), 0 <= at < run.size
  require is_joined(row), every placement in row { run.has(placement) }
  require row.is_empty() or row[0].entry == run[at].entry
  claim row == driven(run, at, row.size)
  decreases row.size

  if row.is_empty() { return }
  standing.joints_are_unique(run)
  row_is_driven(run, if at + 1 == run.size { 0 } else { at + 1 }, row[1..])
}
