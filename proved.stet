// The harm that the rules are there to prevent. These claims are about where a train really goes,
// from joint to joint, so they don't rely on the terms in which the rules are stated.

import ./src/overpass { Overpass }
import ./src/piece { Placement }
import ./src/rules { is_closed, is_joined }
import ./src/scaffold { Pillar }
import ./src/shape { covers_its_ends }
import ./src/standing { Row, hangs, is_clear_and_above_floor, keeps_span }
import ./src/track { Track }
import ./src/turning { is_turned_round, new_position }

// A train never comes to the same cell at two joints, unless they're the clearance apart in height.
pub proof fn never_runs_into_itself(circuit: Track, first: Size, second: Size) {
  require first < second < circuit.placements.size

  spec (a, b) = (circuit.placements[first].entry, circuit.placements[second].entry)
  claim a.cell != b.cell or (a.height - b.height).abs() >= circuit.site.clearance

  // Each joint is on the piece that begins there, and those two pieces clear each other.
  covers_its_ends(circuit.placements[first], circuit.kit.pieces)
  covers_its_ends(circuit.placements[second], circuit.kit.pieces)
}

// A train that leaves a piece finds track under it, and is still on the site.
pub proof fn never_runs_off(circuit: Track, at: Size) {
  require at < circuit.placements.size

  spec (exit, bounds) = (circuit.placements[at].exit, circuit.site)
  claim any next in circuit.placements { next.entry == exit and next.cells.has(exit.cell) }
  claim bounds.x.has(exit.cell.x) and bounds.y.has(exit.cell.y) and bounds.height.has(exit.height)

  after = if at + 1 == circuit.placements.size { 0 } else { at + 1 }
  covers_its_ends(circuit.placements[after], circuit.kit.pieces)
}

// Whatever track is on a pillar's cell, the pillar stops at or below it.
pub proof fn pillars_pass_through_no_track(circuit: Track, pillar: Pillar, other: Placement) {
  require circuit.placements.has(other), other.cells.has(pillar.cell)
  claim if circuit.pillars().has(pillar) {
    pillar.blocks <= min(other.entry.height, other.exit.height)
  }

  if pillar.is_true_of(circuit.placements) {
    prove circuit.placements[pillar.position].cells.has(pillar.cell)
  }
}

// The pillars can be built from the blocks that were given, and the rest are left.
pub proof fn blocks_are_accounted_for(circuit: Track) {
  claim if circuit.site.supports is some(supports) {
    circuit.blocks_left() is some(left)
      and left >= 0
      and circuit.pillars().sum(pillar => pillar.blocks) + left == supports.blocks
  }
}

// The `count` pieces that a train drives over from position `at` on.
spec fn driven(run: [Placement], at: Int, count: Int) -> [Placement] {
  require 0 <= at < run.size
  claim result.size == max(count, 0)

  if count <= 0 { return [] }
  [run[at]] + driven(run, if at + 1 == run.size { 0 } else { at + 1 }, count - 1)
}

// A train never drives over more than the span of pieces without coming to one that's on the floor,
// or on top of a pillar.
pub proof fn never_floats(circuit: Track, at: Size, span: Int) {
  require at < circuit.placements.size, circuit.site.supports?.span == span
  claim any placement in driven(circuit.placements, at, span + 1) {
    min(placement.entry.height, placement.exit.height) == 0 or any pillar in circuit.pillars() {
      placement.cells.has(pillar.cell)
        and pillar.blocks == min(placement.entry.height, placement.exit.height)
    }
  }

  run = circuit.placements
  ahead = driven(run, at, span + 1)
  drives_along(run, at, span + 1)
  prove not Row { pieces: ahead }.hangs_in(run)
}

proof fn drives_along(run: [Placement], at: Int, count: Int) {
  require is_closed(run), 0 <= at < run.size

  spec ahead = driven(run, at, count)
  claim is_joined(ahead) and every placement in ahead { run.has(placement) }
  claim count <= 0 or ahead[0] == run[at]

  decreases count

  if count > 0 {
    drives_along(run, if at + 1 == run.size { 0 } else { at + 1 }, count - 1)
  }
}

// Nor is the span any stricter than that. A loop keeps it unless, from some position, a train would
// drive over more hanging pieces than the span, and nothing else.
pub proof fn only_a_long_row_breaks_the_span(run: [Placement], span: Int) {
  require is_closed(run), is_clear_and_above_floor(run), span >= 0
  require every at in 0..run.size {
    any placement in driven(run, at, span + 1) { not hangs(run, placement) }
  }

  claim keeps_span(run, span)

  prove every row: Row {
    if row.hangs_in(run) and row.pieces.size > span { false }
  } by {
    if run.find(row.pieces[0]) is some(at) { row_is_driven(run, at, row.pieces[..span + 1]) }
  }
}

proof fn row_is_driven(run: [Placement], at: Int, row: [Placement]) {
  require is_closed(run), is_clear_and_above_floor(run), 0 <= at < run.size
  require is_joined(row), every placement in row { run.has(placement) }
  require row.is_empty() or row[0].entry == run[at].entry
  claim row == driven(run, at, row.size)
  decreases row.size

  if row.is_empty() { return }
  standing.joints_are_unique(run)
  row_is_driven(run, if at + 1 == run.size { 0 } else { at + 1 }, row[1..])
}

// Turning a circuit round moves no pillar, takes no block and lets no piece drop. This and the next
// are true of either track, since each is the other turned round.
pub proof fn turning_moves_no_pillar(circuit: Track, turned: Track, pillar: Pillar, at: Int) {
  require is_turned_round(turned.placements, circuit.placements), turned.site == circuit.site

  spec size = circuit.placements.size
  claim if circuit.pillars().has(pillar) {
    any twin in turned.pillars() {
      twin.position == new_position(pillar.position, size)
        and twin.cell == pillar.cell
        and twin.blocks == pillar.blocks
    }
  }

  claim if circuit.hanging().has(at) { turned.hanging().has(new_position(at, size)) }
  claim turned.blocks_left() == circuit.blocks_left()

  turning.turning_keeps_blocks(turned.placements, circuit.placements)
  if 0 <= at < size {
    turning.same_track_beneath(turned.placements, circuit.placements, at)
  }

  if 0 <= pillar.position < size {
    turning.same_track_beneath(turned.placements, circuit.placements, pillar.position)
  }
}

// Nor does it lose an overpass.
pub proof fn turning_moves_no_overpass(circuit: Track, turned: Track, crossing: Overpass) {
  require is_turned_round(turned.placements, circuit.placements)

  spec size = circuit.placements.size
  claim if circuit.overpasses().has(crossing) {
    any twin in turned.overpasses() {
      twin.upper == new_position(crossing.upper, size)
        and twin.lower == new_position(crossing.lower, size)
        and twin.headroom == crossing.headroom
        and is_permutation(twin.cells, crossing.cells)
    }
  }

  if not crossing.is_true_of(circuit.placements) { return }
  (upper, lower) = (new_position(crossing.upper, size), new_position(crossing.lower, size))
  (above, below) = (turned.placements[upper], turned.placements[lower])
  prove crossing.cells.count_of(crossing.cells[0]) > 0
  prove rules.share_a_cell(above, below) and rules.passes_over(above, below, 1)
  prove every twin: Overpass {
    if twin.is_true_of(turned.placements) and twin.upper == upper and twin.lower == lower {
      twin.headroom == crossing.headroom and is_permutation(twin.cells, crossing.cells)
    }
  }
}

// A circuit that turns round always turns back, to the track that it was.
pub fn turning_twice_changes_nothing(circuit: Track) -> Bool {
  claim result

  turned = circuit.turned_round() catch _ { return true }
  back = turned.turned_round() catch _ { return false }
  proof turning.turning_is_mutual(turned.placements, circuit.placements)
  back.kit.pieces == circuit.kit.pieces
    and back.site == circuit.site
    and back.placements == circuit.placements
    and back.leftover == circuit.leftover
}

// So it gives the same reports too, since they don't depend on how a track came to be.
pub proof fn placements_settle_reports(a: Track, b: Track) {
  require a.placements == b.placements, a.site == b.site
  claim a.overpasses() == b.overpasses()
  claim a.blocks_left() == b.blocks_left()
  claim a.hanging() == b.hanging() by {
    same_members_sorted(a.hanging(), b.hanging(), (i, j) => i < j)
  }

  claim a.pillars() == b.pillars() by {
    // Each list has all of the other's pillars, and both are in driving order.
    prove every p in a.pillars() { b.pillars().has(p) } by { has_each_true_pillar(b, p) }
    prove every p in b.pillars() { a.pillars().has(p) } by { has_each_true_pillar(a, p) }
    same_members_sorted(a.pillars(), b.pillars(), (p, q) => p.position < q.position)
  }
}

proof fn has_each_true_pillar(circuit: Track, pillar: Pillar) {
  require circuit.site.supports is not none, pillar.is_true_of(circuit.placements)
  claim circuit.pillars().has(pillar)
}
