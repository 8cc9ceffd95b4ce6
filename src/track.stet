// A closed track, and the pieces that are left in its box.

import ./grid { Pose, origin }
import ./kit { Kit }
import ./occupancy { Occupancy, same_pieces_same_index }
import ./overpass { Overpass, is_in_order, reports }
import ./piece { Placement, Step }
import ./refusal { Refusal }
import ./rules {
  clears_all, count_used, has_no_overlap, is_allowed, is_closed, is_ground_level, is_joined,
  is_laid_from, is_legal, is_on_site, loop_after_swap, share_a_cell, touches,
}
import ./scaffold { Change, Pillar, Scaffold, is_scaffold_of }
import ./shape { is_as_drawn }
import ./site { Clearance, Site, heights, is_in_range }
import ./standing { blocks_in, blocks_used, hangs, lower_end, stands }
import ./swapping { change_of, is_ready_to_index }
import ./turning { is_turned_round }

pub type Track {
  pub readonly kit: Kit,
  pub readonly site: Site,
  // The pieces in the order that they're driven. The first follows the last.
  pub readonly placements: List<Placement>,
  // How many of each of the kit's pieces are still in the box, in the kit's order.
  pub readonly leftover: List<Int>,
  occupancy: Occupancy,
  // There's one if the site has supports.
  scaffold: Scaffold?,
}
  claim is_closed(@placements)
  claim every placement in @placements { is_as_drawn(placement, @kit.pieces) }
  claim every placement in @placements { is_allowed(placement.step, @kit.pieces) }
  claim every placement in @placements { is_on_site(placement, @site) }
  claim @leftover.size == @kit.pieces.size
  claim every at, piece in @kit.pieces {
    @leftover[at] >= 0 and count_used(@placements, at) + @leftover[at] == piece.quantity
  }

  claim has_no_overlap(@placements, @site.clearance)
  claim stands(@placements, @site)
  claim is_scaffold_of(@scaffold, @placements, @site)
  claim every placement in @placements { @occupancy.covers(placement) }
  claim @occupancy.has_only(@placements)

// Lays a loop that begins and ends at `start`.
pub fn Track.new(take kit: Kit, steps: [Step], site: Site = Site {}, start: Pose = origin) -> Track
    fails Refusal {
  claim if succeeds { result.kit.pieces == old kit.pieces and result.site == site }
  claim if succeeds {
    result.steps() == steps and result.placements[0].entry == start
  }

  // A loop that keeps the rules is never refused.
  claim every laid: List<Placement> {
    if is_laid_from(laid, steps, start, old kit.pieces) {
      succeeds == (is_in_range(start) and is_legal(laid, old kit.pieces, site))
    }
  }

  // Only a coordinate or a height beyond 64 bits can keep it from answering.
  claim never panics except [
    grid.Cell.carried,
    grid.Cell.neighbor,
    piece.Piece.place,
    occupancy.are_apart,
  ]

  if not is_in_range(start) { fail :out_of_bounds }
  placements = lay_between(kit, site, steps, start, start)
  leftover = leftover_after(kit, kit.pieces.map(piece => piece.quantity), [], placements)
  var occupancy = Occupancy()
  if occupancy.add_if_clear(placements, site.clearance) is some(cell) { fail :overlap(cell) }
  held = hold_up(kit, site, placements)
  Track { kit, site, placements, leftover, occupancy, scaffold: held }
}

// Returns the `count` pieces from position `at` on, going on from the last piece to the first.
pub fn Track.run(self, at: Int, count: Int) -> List<Placement> {
  require 0 <= at < @placements.size, 0 <= count <= @placements.size
  claim result.size == count
    and every i, placement in result { placement == @placements[(at + i) % @placements.size] }

  (end, wrapped) = @extent_of(at, count)
  @placements[at..end] + @placements[..wrapped]
}

// Returns where `run(at, count)` ends in the list, and how many more of its pieces wrap round to
// the beginning. So the run is `[at..end]` and `[..wrapped]`, and the rest is `[wrapped..at]` and
// `[end..]`.
fn Track.extent_of(self, at: Int, count: Int) -> (Int, Int) {
  wrapped = max(at + count - @placements.size, 0)
  (at + count - wrapped, wrapped)
}

// Swaps `run(at, count)` for other pieces that have the same endpoints. The pieces that come out go
// back in the box first, so the replacement may use them again. If the run goes past the end of
// `placements`, all of its replacement goes at the end.
pub fn Track.substitute(edit self, at: Int, count: Int, replacement: [Step]) fails Refusal {
  claim @kit.pieces == old @kit.pieces and @site == old @site
  claim if fails {
    @placements == old @placements and @leftover == old @leftover
  }

  // The rest of the track stays just where it was, with the replacement in the gap.
  claim if succeeds {
    before = (old @placements)[max(at + count - old @placements.size, 0)..at]
    after = (old @placements)[min(at + count, old @placements.size)..]
    @placements.size == before.size + replacement.size + after.size
      and @placements[..before.size] == before
      and @placements[before.size + replacement.size..] == after
      and @placements[before.size].entry == (old @placements)[at].entry
      and every i, step in replacement { @placements[before.size + i].step == step }
  }

  // It's made exactly when the track that it would leave keeps the rules.
  spec has_run = 0 <= at < old @placements.size and 1 <= count <= old @placements.size
  claim has_run or fails :no_such_run
  claim every laid: List<Placement> {
    if has_run and is_laid_from(laid, replacement, (old @placements)[at].entry, @kit.pieces) {
      succeeds
        == (not laid.is_empty()
          and is_legal(loop_after_swap(old @placements, at, count, laid), @kit.pieces, @site))
    }
  }

  // Only a coordinate or a height beyond 64 bits can keep it from answering.
  claim never panics except [
    grid.Cell.carried,
    grid.Cell.neighbor,
    piece.Piece.place,
    occupancy.are_apart,
  ]

  size = @placements.size
  if not (0 <= at < size and 1 <= count <= size) { fail :no_such_run }

  (end, wrapped) = @extent_of(at, count)
  outgoing = @run(at, count)
  prove outgoing
    == @placements[at..min(at + count, size)] + @placements[..max(at + count - size, 0)]
  proof swapping.legal_swap_passes_each_check(@placements, at, count, @kit.pieces, @site)
  incoming = lay_between(@kit, @site, replacement, outgoing[0].entry, outgoing[count - 1].exit)
  leftover = leftover_after(@kit, @leftover, outgoing, incoming)

  spec change = change_of(@placements, at, count, incoming, @site)
  proof swapping.swap_is_sound(@placements, at, count, incoming, @kit.pieces, @site)
  swap_in_indexes(
    edit @occupancy,
    edit @scaffold,
    outgoing,
    incoming,
    @site.clearance,
    proof_only(change),
  )

  // Nothing can refuse it now.
  @placements.replace_range(at, end, incoming)
  @placements.remove_range(0, wrapped)
  @leftover = leftover
  prove @placements == change.after
}

// Returns the same circuit, driven the other way. Each piece stays where it is, and is laid the
// other way around. The first is still first, and the rest follow in the opposite order. It fails
// with `bad_step` if the track has a one-way piece.
pub fn Track.turned_round(self) -> Track fails Refusal {
  claim succeeds
    == every placement in @placements { @kit.pieces[placement.step.piece].is_reversible }
  claim if succeeds { is_turned_round(result.placements, @placements) }
  claim if succeeds {
    result.kit.pieces == @kit.pieces and result.site == @site and result.leftover == @leftover
  }

  // Only a coordinate beyond 64 bits can keep it from answering.
  claim never panics except [grid.Cell.neighbor]

  size = @placements.size
  placements =
    List.filled_by(size, at => @placements[if at == 0 { 0 } else { size - at }].reversed())
  proof turning.turning_is_mutual(placements, @placements)
  if placements.first_where(placement => not @kit.allows(placement.step)) is some(one_way) {
    fail :bad_step(one_way.step)
  }

  proof turning.turning_keeps_shape(placements, @placements, @kit.pieces)
  proof turning.turning_keeps_count(placements, @placements)
  proof turning.turning_keeps_clear(placements, @placements, @site.clearance)
  proof turning.turning_keeps_standing(placements, @placements, @site)

  // The pieces fill the same room as before, but a scaffold also knows which way each one faces.
  held = hold_up(@kit, @site, placements)
  Track { ..self, placements, scaffold: held }
}

// Returns the lowest height at which any piece begins or ends.
internal fn Track.ground_level(self) -> Int {
  claim is_ground_level(@placements, result)

  @placements.map(placement => heights(placement).low).min() else panic("a track has pieces")
}

// Says whether the track touches this height, but only at joints inside `run(at, count)`, which a
// swap could move. Most runs don't touch it, which saves a search of the whole track.
internal fn Track.touches_only_inside(self, at: Int, count: Int, height: Int) -> Bool {
  (end, wrapped) = @extent_of(at, count)
  (any_begins_at(@placements[at + 1..end], height) or any_begins_at(@placements[..wrapped], height))
    and not any_begins_at(@placements[end..], height)
    and not any_begins_at(@placements[wrapped..at + 1], height)
}

fn any_begins_at(run: [Placement], height: Int) -> Bool {
  run.any(placement => placement.entry.height == height)
}

// Returns each pair of pieces of which one passes over the other, in order of the upper one.
pub fn Track.overpasses(self) -> List<Overpass> {
  claim every found in result {
    found.is_true_of(@placements) and found.headroom >= @site.clearance
  }

  claim is_in_order(result)

  // No two pieces share a cell without being reported.
  claim every i, a in @placements {
    every j, b in @placements {
      if i != j and share_a_cell(a, b) { reports(result, i, j) or reports(result, j, i) }
    }
  }

  overpass.find_all(@placements)
}

// Returns the pillars in driving order. With no supports, there are none.
pub fn Track.pillars(self) -> List<Pillar> {
  claim if @site.supports is none {
    result.is_empty()
  } else {
    result.sum(pillar => pillar.blocks) == blocks_used(@placements)
      and every at, placement in @placements {
        lower_end(placement) == 0
          or hangs(@placements, placement)
          or any pillar in result { pillar.position == at }
      }
  }

  claim every pillar in result { pillar.is_true_of(@placements) }
  claim every at in 1..result.size { result[at - 1].position < result[at].position }

  proof scaffold.scaffold_holds_up(@scaffold, @placements, @site)
  held = @scaffold else return []
  var found = List<Pillar>()
  for at, placement in @placements {
    invariant found.sum(pillar => pillar.blocks) == blocks_in(@placements, @placements[..at])
    invariant every pillar in found { pillar.is_true_of(@placements) and pillar.position < at }
    invariant every i in 1..found.size { found[i - 1].position < found[i].position }
    invariant every i, done in @placements[..at] {
      lower_end(done) == 0
        or hangs(@placements, done)
        or any pillar in found { pillar.position == i }
    }

    if held.pillar_of(placement, at) is some(pillar) { found.push(pillar) }
  }

  found
}

// Returns the positions of the pieces that have no pillar, since there's track beneath all of their
// cells. With no supports, there are none.
pub fn Track.hanging(self) -> List<Int> {
  claim every at: Int {
    result.has(at)
      == (@site.supports is not none
        and @placements.get(at) is some(placement)
        and hangs(@placements, placement))
  }

  claim every at in 1..result.size { result[at - 1] < result[at] }

  proof scaffold.scaffold_holds_up(@scaffold, @placements, @site)
  held = @scaffold else return []
  var found = List<Int>()
  for at, placement in @placements {
    invariant every i: Int {
      found.has(i) == (0 <= i < at and hangs(@placements, @placements[i]))
    }

    if held.hangs(placement) { found.push(at) }
  }

  found
}

// Returns how many blocks aren't in pillars, or none if the site has no supports.
pub fn Track.blocks_left(self) -> Int? {
  claim if @site.supports is some(supports) {
    result is some(left) and left >= 0 and blocks_used(@placements) + left == supports.blocks
  } else {
    result is none
  }

  proof scaffold.scaffold_holds_up(@scaffold, @placements, @site)
  @scaffold?.blocks_left
}

// Says whether the track has supports, and yet passes over itself nowhere.
internal fn Track.lacks_bridge(self) -> Bool { @scaffold is some(held) and not held.has_overpass() }

// Returns the steps that lay this track again, from the entry of its first placement.
pub fn Track.steps(self) -> List<Step> { @placements.map(placement => placement.step) }

// Lays a run that has to lead from one pose to another without leaving the site.
fn lay_between(kit: Kit, site: Site, run: [Step], from: Pose, to: Pose) -> List<Placement>
    fails Refusal {
  claim if succeeds {
    result.size == run.size and every at, step in run { result[at].step == step }
  }

  claim if succeeds { result.size > 0 and is_joined(result) }
  claim if succeeds {
    result[0].entry == from and result[result.size - 1].exit == to
  }

  claim if succeeds {
    every placement in result {
      is_allowed(placement.step, kit.pieces) and is_on_site(placement, site)
    }
  }

  claim if succeeds {
    every placement in result { is_as_drawn(placement, kit.pieces) }
  }

  claim every wanted: List<Placement> {
    if is_laid_from(wanted, run, from, kit.pieces) {
      if succeeds {
        result == wanted
      } else {
        wanted.last()?.exit != to or any placement in wanted {
          not (is_allowed(placement.step, kit.pieces) and is_on_site(placement, site))
        }
      }
    }
  }

  if run.first_where(step => not kit.allows(step)) is some(step) { fail :bad_step(step) }
  laid = kit.lay(run, from)
  last = laid.last() else fail :no_pieces
  if last.exit != to { fail :does_not_close(last.exit) }
  if not laid.all(placement => site.contains(placement)) { fail :out_of_bounds }
  laid
}

// Returns a scaffold for a run that's on the site and clears itself, if the site has supports.
fn hold_up(kit: Kit, site: Site, run: [Placement]) -> Scaffold? fails Refusal {
  proved require is_joined(run) and has_no_overlap(run, site.clearance)
  proved require every placement in run {
    is_as_drawn(placement, kit.pieces) and is_on_site(placement, site)
  }

  claim succeeds == stands(run, site)
  claim if succeeds { is_scaffold_of(result, run, site) }

  supports = try site.supports
  proof standing.track_is_clear_and_above_floor(run, kit.pieces, site.clearance)
  Scaffold(supports, run)
}

// Makes a swap in both of a track's indexes, or else in neither. Each refuses what it knows about.
fn swap_in_indexes(
  edit occupancy: Occupancy,
  edit held: Scaffold?,
  outgoing: [Placement],
  incoming: [Placement],
  clearance: Clearance,
  change: ProofOnly<Change>,
) fails Refusal {
  proved require occupancy.is_index_of(change.before)
    and is_scaffold_of(held, change.before, change.site)
  proved require is_ready_to_index(change, outgoing, incoming)
    and clearance == change.site.clearance
  claim succeeds == (has_no_overlap(change.after, clearance) and stands(change.after, change.site))
  claim if succeeds {
    occupancy.is_index_of(change.after) and is_scaffold_of(held, change.after, change.site)
  } else {
    occupancy.is_index_of(change.before) and is_scaffold_of(held, change.before, change.site)
  }

  spec (before, after) = (change.kept + outgoing, change.kept + incoming)
  proof same_pieces_same_index(occupancy, change.before, before)
  if occupancy.swap_if_clear(outgoing, incoming, clearance) is some(cell) {
    prove not (has_no_overlap(incoming, clearance)
      and every other in change.kept { clears_all(other, incoming, clearance) })
    proof same_pieces_same_index(occupancy, change.before, before)
    fail :overlap(cell)
  }

  proof same_pieces_same_index(occupancy, change.after, after)
  swap_supports(edit held, outgoing, incoming, change) catch refusal {
    prove every kept in change.kept { clears_all(kept, incoming, 1) }
    occupancy.undo_swap(outgoing, incoming)
    proof same_pieces_same_index(occupancy, change.before, before)
    fail refusal
  }
}

// Makes a swap on the scaffold, if there is one.
fn swap_supports(
  edit held: Scaffold?,
  outgoing: [Placement],
  incoming: [Placement],
  change: ProofOnly<Change>,
) fails Refusal {
  proved require is_scaffold_of(held, change.before, change.site)
    and change.is_swap_of(outgoing, incoming)
  claim succeeds == stands(change.after, change.site)
  claim if succeeds {
    is_scaffold_of(held, change.after, change.site)
  } else {
    is_scaffold_of(held, change.before, change.site)
  }

  claim never panics except [grid.Cell.neighbor]

  if edit held is some(present) {
    proof scaffold.scaffold_can_swap(present, change, outgoing, incoming)
    present.swap(outgoing, incoming)
  }
}

// Returns what's in the box once one run has been put back, and another taken out.
fn leftover_after(kit: Kit, stock: [Int], returned: [Placement], taken: [Placement]) -> List<Int>
    fails Refusal {
  proved require stock.size == kit.pieces.size and every count in stock { 0 <= count < (1 << 31) }
  proved require every placement in returned + taken { placement.step.piece < stock.size }
  claim never panics
  claim if succeeds {
    result.size == stock.size and every at, count in result {
      count >= 0 and count == stock[at] + count_used(returned, at) - count_used(taken, at)
    }
  }

  claim if fails {
    any at, count in stock { count + count_used(returned, at) < count_used(taken, at) }
  }

  var counts = copy stock
  for placement in returned { counts[placement.step.piece] += 1 }
  for placement in taken { counts[placement.step.piece] -= 1 }
  if counts.find_where(count => count < 0) is some(at) { fail :out_of_stock(kit.pieces[at].name) }
  counts
}
