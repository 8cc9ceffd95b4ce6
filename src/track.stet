// A closed track, and the pieces that are left in its box.

import ./grid { Pose, origin }
import ./kit { Kit }
import ./occupancy { Occupancy }
import ./overpass { Overpass, is_in_order, reports }
import ./piece { Placement, Step }
import ./refusal { Refusal }
import ./rules {
  clears_all, count_used, has_no_overlap, is_allowed, is_closed, is_ground_level, is_joined,
  is_laid_from, is_legal, is_on_site, share_a_cell, spliced, touches,
}
import ./scaffold { Pillar, Scaffold }
import ./shape { is_as_drawn }
import ./site { Site, heights, is_in_range }

pub type Track {
  pub readonly kit: Kit,
  pub readonly site: Site,
  // The pieces in the order that they're driven. The first follows the last.
  pub readonly placements: List<Placement>,
  // How many of each of the kit's pieces are still in the box, in the kit's order.
  pub readonly leftover: List<Int>,
  occupancy: Occupancy,
  // There's one if the site has supports.
  scaffold: Scaffold?,
}
  claim is_closed(@placements)
  claim every placement in @placements { is_as_drawn(placement, @kit.pieces) }
  claim every placement in @placements { is_allowed(placement.step, @kit.pieces) }
  claim every placement in @placements { is_on_site(placement, @site) }
  claim @leftover.size == @kit.pieces.size
  claim every at, piece in @kit.pieces {
    @leftover[at] >= 0 and count_used(@placements, at) + @leftover[at] == piece.quantity
  }

  claim has_no_overlap(@placements, @site.clearance)
  claim every placement in @placements { @occupancy.covers(placement) }
  claim @occupancy.has_only(@placements)

// Lays a loop that begins and ends at `start`.
pub fn Track.new(take kit: Kit, steps: [Step], site: Site = Site {}, start: Pose = origin) -> Track
    fails Refusal {
  claim if succeeds { result.kit.pieces == old kit.pieces and result.site == site }
  claim if succeeds {
    result.steps() == steps and result.placements[0].entry == start
  }

  // A loop that keeps the rules is never refused.
  claim every laid: List<Placement> {
    if is_laid_from(laid, steps, start, old kit.pieces) {
      succeeds == (is_in_range(start) and is_legal(laid, old kit.pieces, site))
    }
  }

  // Only a coordinate or a height beyond 64 bits can keep it from answering.
  claim never panics except [
    grid.Cell.carried,
    grid.Cell.neighbor,
    piece.Piece.place,
    occupancy.are_apart,
  ]

  if not is_in_range(start) { fail :out_of_bounds }
  placements = lay_between(kit, site, steps, start, start)
  leftover = exchange(kit, kit.pieces.map(piece => piece.quantity), [], placements)
  var occupancy = Occupancy()
  if occupancy.add_if_clear(placements, site.clearance) is some(cell) { fail :overlap(cell) }
  scaffold = site.supports.map(supports => Scaffold(supports, placements))
  Track { kit, site, placements, leftover, occupancy, scaffold }
}

// Returns the `count` pieces from position `at` on, going on from the last piece to the first.
pub fn Track.run(self, at: Int, count: Int) -> List<Placement> {
  require 0 <= at < @placements.size, 0 <= count <= @placements.size
  claim result.size == count
    and every i, placement in result { placement == @placements[(at + i) % @placements.size] }

  wrapped = max(at + count - @placements.size, 0)
  @placements[at..at + count - wrapped] + @placements[..wrapped]
}

// Replaces `run(at, count)` with other pieces that have the same endpoints. The pieces that come
// out go back in the box first, so the replacement may use them again. If the run goes past the end
// of `placements`, all of its replacement goes at the end.
pub fn Track.substitute(edit self, at: Int, count: Int, replacement: [Step]) fails Refusal {
  claim @kit.pieces == old @kit.pieces and @site == old @site
  claim if fails {
    @placements == old @placements and @leftover == old @leftover
  }

  // The rest of the track stays just where it was, with the replacement in the gap.
  claim if succeeds {
    before = (old @placements)[max(at + count - old @placements.size, 0)..at]
    after = (old @placements)[min(at + count, old @placements.size)..]
    @placements.size == before.size + replacement.size + after.size
      and @placements[..before.size] == before
      and @placements[before.size + replacement.size..] == after
      and @placements[before.size].entry == (old @placements)[at].entry
      and every i, step in replacement { @placements[before.size + i].step == step }
  }

  // It's made exactly when the track that it would leave keeps the rules.
  spec has_run = 0 <= at < old @placements.size and 1 <= count <= old @placements.size
  claim has_run or fails :no_such_run
  claim every laid: List<Placement> {
    if has_run and is_laid_from(laid, replacement, (old @placements)[at].entry, @kit.pieces) {
      succeeds
        == (not laid.is_empty()
          and is_legal(spliced(old @placements, at, count, laid), @kit.pieces, @site))
    }
  }

  // Only a coordinate or a height beyond 64 bits can keep it from answering.
  claim never panics except [
    grid.Cell.carried,
    grid.Cell.neighbor,
    piece.Piece.place,
    occupancy.are_apart,
  ]

  size = @placements.size
  if not (0 <= at < size and 1 <= count <= size) { fail :no_such_run }

  wrapped = max(at + count - size, 0)
  end = at + count - wrapped
  outgoing = @run(at, count)
  prove @occupancy.has_only(@placements[wrapped..at] + @placements[end..] + outgoing)
  proof rules.legal_splice_passes_each_check(@placements, at, count, @kit.pieces, @site)

  incoming = lay_between(@kit, @site, replacement, outgoing[0].entry, outgoing[count - 1].exit)
  leftover = exchange(@kit, @leftover, outgoing, incoming)
  if @occupancy.replace_if_clear(outgoing, incoming, @site.clearance) is some(cell) {
    fail :overlap(cell)
  }

  if edit @scaffold is some(held) {
    held.replace(outgoing, incoming) catch refusal {
      @occupancy.restore(outgoing, incoming)
      fail refusal
    }
  }

  proof rules.splice_keeps_count(@placements, wrapped, at, end, incoming)
  prove every kept in @placements[wrapped..at] { clears_all(kept, outgoing, @site.clearance) }
  prove every kept in @placements[end..] { clears_all(kept, outgoing, @site.clearance) }
  proof rules.splice_keeps_clear(@placements, wrapped, at, end, incoming, @site.clearance)
  @placements.replace_range(at, end, incoming)
  @placements.remove_range(0, wrapped)
  @leftover = leftover
}

// Returns the lowest height at which any piece begins or ends.
internal fn Track.ground_level(self) -> Int {
  claim is_ground_level(@placements, result)

  @placements.map(placement => heights(placement).low).min() else panic("a track has pieces")
}

// Says whether the track touches this height, but only at joints inside `run(at, count)`, which a
// substitution could move. Most runs don't touch it, which saves a search of the whole track.
internal fn Track.touches_only_inside(self, at: Int, count: Int, height: Int) -> Bool {
  wrapped = max(at + count - @placements.size, 0)
  end = at + count - wrapped
  (any_begins_at(@placements[at + 1..end], height) or any_begins_at(@placements[..wrapped], height))
    and not any_begins_at(@placements[end..], height)
    and not any_begins_at(@placements[wrapped..at + 1], height)
}

fn any_begins_at(run: [Placement], height: Int) -> Bool {
  run.any(placement => placement.entry.height == height)
}

// Returns each pair of pieces of which one passes over the other, in order of the upper one.
pub fn Track.overpasses(self) -> List<Overpass> {
  claim every found in result {
    found.is_true_of(@placements) and found.headroom >= @site.clearance
  }

  claim is_in_order(result)

  // No two pieces share a cell without being reported.
  claim every i, a in @placements {
    every j, b in @placements {
      if i != j and share_a_cell(a, b) { reports(result, i, j) or reports(result, j, i) }
    }
  }

  overpass.find_all(@placements)
}

// Returns the pillars in driving order. With no supports, there are none.
pub fn Track.pillars(self) -> List<Pillar> {
  held = @scaffold else return []
  var found = List<Pillar>()
  for at, placement in @placements {
    if held.pillar_of(placement, at) is some(pillar) { found.push(pillar) }
  }

  found
}

// Returns the positions of the pieces that have no pillar, since there's track beneath all of their
// cells. With no supports, there are none.
pub fn Track.hanging(self) -> List<Int> {
  held = @scaffold else return []
  var found = List<Int>()
  for at, placement in @placements {
    if held.hangs(placement) { found.push(at) }
  }

  found
}

// Returns how many blocks aren't in pillars, or none if the site has no supports.
pub fn Track.blocks_left(self) -> Int? { @scaffold?.blocks_left }

// Says whether the track has supports, and yet passes over itself nowhere.
internal fn Track.lacks_bridge(self) -> Bool { @scaffold is some(held) and not held.has_overpass() }

// Returns the steps that lay this track again, from the entry of its first placement.
pub fn Track.steps(self) -> List<Step> { @placements.map(placement => placement.step) }

// Lays a run that has to lead from one pose to another without leaving the site.
fn lay_between(kit: Kit, site: Site, run: [Step], from: Pose, to: Pose) -> List<Placement>
    fails Refusal {
  claim if succeeds {
    result.size == run.size and every at, step in run { result[at].step == step }
  }

  claim if succeeds { result.size > 0 and is_joined(result) }
  claim if succeeds {
    result[0].entry == from and result[result.size - 1].exit == to
  }

  claim if succeeds {
    every placement in result {
      is_allowed(placement.step, kit.pieces) and is_on_site(placement, site)
    }
  }

  claim if succeeds {
    every placement in result { is_as_drawn(placement, kit.pieces) }
  }

  claim every wanted: List<Placement> {
    if is_laid_from(wanted, run, from, kit.pieces) {
      if succeeds {
        result == wanted
      } else {
        wanted.last()?.exit != to or any placement in wanted {
          not (is_allowed(placement.step, kit.pieces) and is_on_site(placement, site))
        }
      }
    }
  }

  if run.first_where(step => not kit.allows(step)) is some(step) { fail :bad_step(step) }
  laid = kit.lay(run, from)
  last = laid.last() else fail :no_pieces
  if last.exit != to { fail :does_not_close(last.exit) }
  if not laid.all(placement => site.contains(placement)) { fail :out_of_bounds }
  laid
}

// Returns what's in the box once one run has been put back, and another taken out.
fn exchange(kit: Kit, stock: [Int], returned: [Placement], taken: [Placement]) -> List<Int>
    fails Refusal {
  proved require stock.size == kit.pieces.size and every count in stock { 0 <= count < (1 << 31) }
  proved require every placement in returned + taken { placement.step.piece < stock.size }
  claim never panics
  claim if succeeds {
    result.size == stock.size and every at, count in result {
      count >= 0 and count == stock[at] + count_used(returned, at) - count_used(taken, at)
    }
  }

  claim if fails {
    any at, count in stock { count + count_used(returned, at) < count_used(taken, at) }
  }

  var counts = copy stock
  for placement in returned { counts[placement.step.piece] += 1 }
  for placement in taken { counts[placement.step.piece] -= 1 }
  if counts.find_where(count => count < 0) is some(at) { fail :out_of_stock(kit.pieces[at].name) }
  counts
}
