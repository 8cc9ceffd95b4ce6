// Exhaustive searches of the catalog, for runs that can really be built. circuits.stet says what
// each of them returns.
//
// Every search lays its runs from the origin, and keeps those that can be moved onto the site. So
// one search stands for every start, and a start that's given only narrows where they may go.

part completeness

import ./catalog { Catalog, Move, can_lay, has_move_for, links_every_run }
import ./grid { Pose, origin }
import ./kit { Kit }
import ./likeness { stands_from }
import ./motion { Motion }
import ./occupancy { Occupancy }
import ./outline { Outline, piece_lands_on }
import ./piece { Placement, Step }
import ./refusal { Refusal }
import ./rules {
  are_clear, can_build, connects, count_used, has_no_overlap, is_closed, is_laid_from, is_legal,
  is_loop, is_on_site,
}
import ./scaffold { Scaffold }
import ./shape { is_as_drawn, reach }
import ./site { Clearance, Site, Supports, is_in_range }
import ./standing { stands }
import ./track { Track }

pub fn interchangeable(
  kit: Kit,
  run: [Step],
  longest: Size,
  clearance: Clearance,
) -> List<List<Step>> fails Refusal {
  claim every laid: List<Placement> {
    if succeeds and is_laid_from(laid, run, origin, kit.pieces) {
      exit = laid[laid.size - 1].exit
      every other in result {
        other.size <= longest and connects(other, origin, exit, kit.pieces, Site { clearance })
      }
    }
  }

  if run.first_where(step => not kit.allows(step)) is some(step) { fail :bad_step(step) }
  end = kit.lay(run, origin).last()?.exit else fail :no_pieces

  site = Site { clearance }
  var catalog = Catalog(kit, site), found = List<List<Step>>()
  for count in 1..=min(longest, catalog.piece_count) {
    if count > catalog.longest_run() { catalog.deepen() }
    found.append(find_runs(catalog, Goal { kit, site, start: origin, end, count }))
  }

  original = run.map(step => catalog.listed_as(step))
  found.filter(other => other != original)
}

pub fn smallest_loop(kit: Kit, site: Site, start: Pose?, longest: Size) -> Track? {
  claim if result is some(found) {
    found.kit.pieces == kit.pieces
      and found.site == site
      and found.placements.size <= longest
      and (start is none or found.placements[0].entry == start)
  }

  claim every other: List<Placement> {
    if is_loop(other, kit.pieces, site)
        and other.size <= longest
        and (start is none or other[0].entry == start) {
      result is some(found) and found.placements.size <= other.size
    }
  }

  if start is some(given) and not is_in_range(given) { return none }

  var catalog = Catalog(kit, site)
  for count in 1..min(longest, catalog.piece_count) + 1 {
    invariant every other: List<Placement> {
      if is_loop(other, kit.pieces, site) and (start is none or other[0].entry == start) {
        other.size >= count
      }
    }

    if count > catalog.longest_run() { catalog.deepen() }
    found = loop_of(catalog, kit, site, start, count)
    if found is not none { return found }
  }

  none
}

// Returns a loop of exactly `count` pieces. With no `start`, it begins at the origin if any can.
fn loop_of(catalog: Catalog, kit: Kit, site: Site, start: Pose?, count: Int) -> Track? {
  proved require count >= 1 and every move in catalog.moves { move.is_true_of(kit.pieces) }
  proved require count <= catalog.longest_run() and catalog.has_every_move(kit.pieces, site)
  proved require is_in_range(start else origin)
  claim if result is some(found) {
    found.kit.pieces == kit.pieces
      and found.site == site
      and found.placements.size == count
      and (start is none or found.placements[0].entry == start)
  }

  claim every wanted: List<Placement> {
    if is_loop(wanted, kit.pieces, site)
        and wanted.size == count
        and (start is none or wanted[0].entry == start) {
      result is not none
    }
  }

  goal = Goal { kit, site, start, end: origin, count, is_one_enough: true }
  prove every wanted: List<Placement> {
    if is_loop(wanted, kit.pieces, site) and wanted.size == count and goal.allows(wanted[0].entry) {
      goal.admits(wanted, catalog)
    }
  } by {
    loop_is_admitted(catalog, goal, wanted)
  }

  // This comes first, so that finding no loop only takes one search.
  runs = find_runs(catalog, goal)
  first = try runs.first()
  at_origin = Goal { ..goal, start: origin }
  if start is none and find_runs(catalog, at_origin).first() is some(usual) {
    return lay_loop(at_origin, usual)
  }

  lay_loop(goal, first)
}

// Lays a loop that was found for this goal, where it lands on the site.
fn lay_loop(goal: Goal, steps: [Step]) -> Track {
  proved require goal.is_well_posed() and goal.end == origin and goal.is_met_by(steps)
  claim result.kit.pieces == goal.kit.pieces and result.site == goal.site
  claim result.placements.size == goal.count and goal.allows(result.placements[0].entry)

  // So the panics below can't happen.
  claim Track.new never failed
  claim Goal.start_for never returned none

  laid = goal.kit.lay(steps, origin)
  outline = Outline().around(laid)
  start = goal.start_for(outline) else panic("the search only finds loops that land")
  prove every moved: List<Placement> {
    if is_laid_from(moved, steps, start, goal.kit.pieces) {
      is_legal(moved, goal.kit.pieces, goal.site)
    }
  } by {
    landed_loop_is_legal(goal, steps, laid, moved, start)
  }

  Track(goal.kit, steps, goal.site, start) catch _ { panic("the search only finds legal loops") }
}

// Asks for runs of exactly `count` pieces that lead from the origin to `end`, and that fit on the
// site once they're moved.
data Goal {
  kit: read Kit,
  site: Site,
  // Where on the site a run has to begin. With none, anywhere will do.
  start: Pose?,
  end: Pose,
  count: Int,
  is_one_enough: Bool = false,
}

spec fn Goal.is_well_posed(self) -> Bool { @count >= 1 and is_in_range(@start else origin) }

spec fn Goal.allows(self, start: Pose) -> Bool { @start is none or @start == start }

// Returns where a run with this outline would begin on the site, or none if it wouldn't fit.
fn Goal.start_for(self, outline: Outline) -> Pose? {
  proved require @is_well_posed()
  claim if result is some(start) {
    @allows(start) and is_in_range(start) and outline.fits(@site, start)
  }

  claim every other: Pose {
    if @allows(other) and is_in_range(other) and outline.fits(@site, other) {
      result is some(start) and (@site.supports is none or start.height <= other.height)
    }
  }

  given = @start else return outline.start_on(@site)
  if outline.can_start_at(@site, given) { given } else { none }
}

spec fn Goal.lands_at(self, laid: [Placement], start: Pose) -> Bool {
  @allows(start) and lands_from(laid, @site, start)
}

spec fn Goal.can_land(self, laid: [Placement]) -> Bool {
  opaque
  any start: Pose { @lands_at(laid, start) }
}

// On supports, the run lands nowhere lower than from this start.
spec fn Goal.is_lowest_landing(self, laid: [Placement], start: Pose) -> Bool {
  @lands_at(laid, start) and every other: Pose {
    @site.supports is none or not @lands_at(laid, other) or start.height <= other.height
  }
}

// This loop stands somewhere that it lands.
spec fn Goal.is_held_up(self, laid: [Placement]) -> Bool {
  opaque
  supports = @site.supports else return true
  any start: Pose {
    @lands_at(laid, start) and stands_from(laid, start.height, supports)
  }
}

// The site with the same clearance, and no bounds or supports. That's where runs are laid.
spec fn Goal.open_site(self) -> Site { Site { clearance: @site.clearance } }

spec fn Goal.is_met_by(self, run: [Step]) -> Bool {
  run.size == @count
    and connects(run, origin, @end, @kit.pieces, @open_site())
    and any laid: List<Placement> {
      is_laid_from(laid, run, origin, @kit.pieces) and @can_land(laid) and @is_held_up(laid)
    }
}

// This run is laid from the origin, and would be on the site if it began at `start` instead.
spec fn lands_from(laid: [Placement], site: Site, start: Pose) -> Bool {
  is_in_range(start)
    and Outline().fits(site, start)
    and every placement in laid { piece_lands_on(site, start, placement) }
}

spec fn is_outline_of(outline: Outline, laid: [Placement]) -> Bool {
  opaque
  every site: Site {
    every start: Pose {
      lands_from(laid, site, start) == (is_in_range(start) and outline.fits(site, start))
    }
  }
}

// A depth-first search, and the part of a run that it has laid so far.
type Search {
  steps: List<Step> = [],
  laid: ProofOnly<List<Placement>> = proof_only([]),
  occupancy: Occupancy = Occupancy(),
  found: List<List<Step>> = [],
}

spec fn Search.is_sound(self, goal: Goal) -> Bool {
  is_laid_from(@laid, @steps, origin, goal.kit.pieces)
    and can_build(@laid, goal.kit.pieces, goal.open_site())
    and every placement in @laid { @occupancy.covers(placement) }
    and @occupancy.has_only(@laid)
    and goal.can_land(@laid)
    and every run in @found { goal.is_met_by(run) }
}

fn find_runs(catalog: Catalog, goal: Goal) -> List<List<Step>> {
  proved require goal.is_well_posed()
    and every move in catalog.moves { move.is_true_of(goal.kit.pieces) }
  claim every run in result { goal.is_met_by(run) }
  claim every wanted: List<Placement> {
    if goal.admits(wanted, catalog) { not result.is_empty() }
  }

  if goal.start_for(Outline()) is none { return [] }
  var search = Search {}
  search.extend(catalog, goal, origin, Outline(), goal.count)
  search.found
}

fn Search.extend(
  edit self,
  catalog: Catalog,
  goal: Goal,
  from: Pose,
  outline: Outline,
  remaining: Size,
) {
  proved require goal.is_well_posed()
    and every move in catalog.moves { move.is_true_of(goal.kit.pieces) }
  proved require @is_sound(goal) and @steps.size + remaining == goal.count
  proved require from == (@laid.last()?.exit else origin) and (remaining > 0 or from == goal.end)
  proved require is_outline_of(outline, @laid)
  claim @is_sound(goal) and @steps == old @steps and @laid == old @laid
  claim @found.size >= old @found.size
  claim every wanted: List<Placement> {
    if goal.is_on_the_way(old @laid, wanted, catalog) { not @found.is_empty() }
  }

  decreases remaining

  if remaining == 0 {
    prove every wanted: List<Placement> {
      if goal.is_on_the_way(@laid, wanted, catalog) { goal.is_held_up(@laid) }
    } by {
      whole_copy_is_held_up(catalog, goal, @laid, wanted)
    }

    if @would_stand(goal, outline) { @found.push(@steps) }
    return
  }

  gap = from.offset_to(goal.end)
  for at, move in catalog.moves {
    invariant @is_sound(goal) and @steps == old @steps and @laid == old @laid
    invariant every wanted: List<Placement> {
      every tried in catalog.moves[..at] {
        if goal.calls_for(tried, old @laid, wanted, catalog) { not @found.is_empty() }
      }
    }

    prove every wanted: List<Placement> {
      if goal.calls_for(move, old @laid, wanted, catalog) {
        goal.tries(move, old @laid, gap, catalog)
      }
    } by {
      move_is_tried(catalog, goal, move, old @laid, wanted, gap)
    }

    if not catalog.can_begin(move, gap, remaining) { continue }
    used = @steps.count(step => step.piece == move.step.piece)
    prove used == count_used(@laid, move.step.piece)
    if used == goal.kit.pieces[move.step.piece].quantity { continue }

    placed = [goal.kit.place(move.step, from)]
    prove every wanted: List<Placement> {
      if goal.calls_for(move, old @laid, wanted, catalog) {
        goal.keeps(placed[0], old @laid) and goal.is_on_the_way(old @laid + placed, wanted, catalog)
      }
    } by {
      move_is_kept(catalog, goal, move, old @laid, wanted, placed[0])
    }

    // The run so far fits, so it only needs another look if this piece reaches beyond its outline.
    wider = outline.including(placed[0])
    if wider != outline and goal.start_for(wider) is none { continue }
    if @occupancy.add_if_clear(placed, goal.site.clearance) is not none { continue }

    @steps.push(move.step)
    @laid = proof_only(@laid + placed)
    prove @occupancy.has_only(@laid)
    prove is_outline_of(wider, @laid)
    prove goal.can_land(@laid)

    // allow(deep-input): it goes as deep as the run is long, and runs are meant to be short.
    @extend(catalog, goal, placed[0].exit, wider, remaining - 1)
    @steps.pop()
    @laid = proof_only(old @laid)
    @occupancy.remove(placed)
    if goal.is_one_enough and not @found.is_empty() { return }
  }
}

// Says whether the loop would stand where it's going to be laid. That's only known once it's whole,
// since its last pieces may run under its first. With no given start, it goes as low as it can,
// where it needs the fewest blocks.
fn Search.would_stand(self, goal: Goal, outline: Outline) -> Bool {
  proved require is_laid_from(@laid, @steps, origin, goal.kit.pieces) and not @steps.is_empty()
  proved require can_build(@laid, goal.kit.pieces, goal.open_site())
    and is_outline_of(outline, @laid)
  proved require goal.is_well_posed()
  claim result == goal.is_held_up(@laid)

  supports = goal.site.supports else return true
  start = goal.start_for(outline) else return false
  placements = goal.kit.lay(@steps, start)
  proof moved_loop_is_alike(goal, @steps, @laid, placements, start)
  proof likeness.stands_where_it_is(placements, supports)
  _ = Scaffold(supports, placements) catch _ { return false }
  true
}
