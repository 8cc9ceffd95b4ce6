// Exhaustive searches of the catalog, for runs that can really be built. circuits.stet says what
// each of them returns.

part completeness

import ./catalog { Catalog, Move, can_lay, has_move_for, links_every_run }
import ./grid { Pose, origin }
import ./kit { Kit }
import ./likeness { stands_from }
import ./motion { Motion }
import ./occupancy { Occupancy }
import ./outline { Outline, piece_lands_on }
import ./piece { Placement, Step }
import ./refusal { Refusal }
import ./rules {
  are_clear, can_build, connects, count_used, has_no_overlap, is_closed, is_laid_from, is_legal,
  is_loop, is_on_site,
}
import ./scaffold { Scaffold }
import ./shape { is_as_drawn, reach }
import ./site { Clearance, Site, Supports, is_in_range }
import ./standing { stands }
import ./track { Track }

pub fn interchangeable(
  kit: Kit,
  run: [Step],
  longest: Size,
  clearance: Clearance,
) -> List<List<Step>> fails Refusal {
  claim every laid: List<Placement> {
    if succeeds and is_laid_from(laid, run, origin, kit.pieces) {
      exit = laid[laid.size - 1].exit
      every other in result {
        other.size <= longest and connects(other, origin, exit, kit.pieces, Site { clearance })
      }
    }
  }

  if run.first_where(step => not kit.allows(step)) is some(step) { fail :bad_step(step) }
  end = kit.lay(run, origin).last()?.exit else fail :no_pieces

  site = Site { clearance }
  var catalog = Catalog(kit, site), found = List<List<Step>>()
  for count in 1..=min(longest, catalog.piece_count) {
    if count > catalog.longest_run() { catalog.deepen() }
    found.append(find_runs(catalog, Goal { kit, site, start: origin, end, count }))
  }

  original = run.map(step => catalog.listed_as(step))
  found.filter(other => other != original)
}

pub fn smallest_loop(kit: Kit, site: Site, start: Pose?, longest: Size) -> Track? {
  claim if result is some(found) {
    found.kit.pieces == kit.pieces
      and found.site == site
      and found.placements.size <= longest
      and (start is none or found.placements[0].entry == start)
  }

  claim every other: List<Placement> {
    if is_loop(other, kit.pieces, site)
        and other.size <= longest
        and (start is none or other[0].entry == start) {
      result is some(found) and found.placements.size <= other.size
    }
  }

  if start is some(given) and not is_in_range(given) { return none }

  var catalog = Catalog(kit, site)
  for count in 1..min(longest, catalog.piece_count) + 1 {
    invariant every other: List<Placement> {
      if is_loop(other, kit.pieces, site) and (start is none or other[0].entry == start) {
        other.size >= count
      }
    }

    if count > catalog.longest_run() { catalog.deepen() }
    found = if start is some(given) {
      loop_from(catalog, kit, site, given, count)
    } else {
      loop_anywhere(catalog, kit, site, count)
    }

    if found is not none { return found }
  }

  none
}

// Returns a loop of exactly `count` pieces, which begins at the origin if any can.
fn loop_anywhere(catalog: Catalog, kit: Kit, site: Site, count: Int) -> Track? {
  proved require count >= 1 and every move in catalog.moves { move.is_true_of(kit.pieces) }
  proved require count <= catalog.longest_run() and catalog.has_every_move(kit.pieces, site)
  claim every wanted: List<Placement> {
    if is_loop(wanted, kit.pieces, site) and wanted.size == count { result is not none }
  }

  // One search in the open stands for every start, so finding no loop only takes that one.
  in_the_open = loop_goal(kit, Site { clearance: site.clearance }, origin, count)
  goal = Goal { ..in_the_open, must_fit: site }
  prove every wanted: List<Placement> {
    if is_loop(wanted, kit.pieces, site) and wanted.size == count { goal.admits(wanted, catalog) }
  } by {
    loop_is_admitted(catalog, goal, site, wanted)
  }

  runs = find_runs(catalog, goal)
  laid = kit.lay(try runs.first(), origin)
  prove goal.can_move(laid, catalog) and goal.is_held_up(laid)
  start = try Outline().around(laid).start_on(site)

  // Every search tries runs in the same order, so the one from `start` finds that loop again.
  proof landing_is_admitted(catalog, loop_goal(kit, site, start, count), laid)
  loop_from(catalog, kit, site, origin, count) else loop_from(catalog, kit, site, start, count)
}

// Returns a loop of exactly `count` pieces that begins at `start`.
fn loop_from(catalog: Catalog, kit: Kit, site: Site, start: Pose, count: Int) -> Track? {
  proved require count >= 1 and every move in catalog.moves { move.is_true_of(kit.pieces) }
  proved require count <= catalog.longest_run() and catalog.has_every_move(kit.pieces, site)
  proved require is_in_range(start)
  claim if result is some(found) {
    found.kit.pieces == kit.pieces
      and found.site == site
      and found.placements.size == count
      and found.placements[0].entry == start
  }

  claim every wanted: List<Placement> {
    if loop_goal(kit, site, start, count).admits(wanted, catalog) { result is not none }
  }

  claim every wanted: List<Placement> {
    if is_loop(wanted, kit.pieces, site) and wanted.size == count and wanted[0].entry == start {
      result is not none
    }
  } by {
    loop_is_admitted(catalog, loop_goal(kit, site, start, count), site, wanted)
  }

  // So the panic below can't happen.
  claim Track.new never failed

  runs = find_runs(catalog, loop_goal(kit, site, start, count))
  prove every laid: List<Placement> {
    if not laid.is_empty()
        and laid[0].entry == start
        and loop_goal(kit, site, start, count).is_held_up(laid) {
      stands(laid, site)
    }
  } by {
    if site.supports is some(supports) { likeness.stands_where_it_is(laid, supports) }
  }

  Track(kit, try runs.first(), site, start) catch _ { panic("the search only finds legal loops") }
}

fn loop_goal(kit: Kit, site: Site, start: Pose, count: Int) -> Goal {
  Goal { kit, site, start, end: start, count, is_one_enough: true }
}

// Asks for runs of exactly `count` pieces.
data Goal {
  kit: read Kit,
  site: Site,
  start: Pose,
  end: Pose,
  count: Int,
  is_one_enough: Bool = false,
  // Another site, which has to have room somewhere for a run that's laid from the origin.
  must_fit: Site? = none,
}

// This loop stands at the goal's start, or somewhere on the site that it has to fit.
spec fn Goal.is_held_up(self, laid: [Placement]) -> Bool {
  opaque
  supports = (@must_fit else @site).supports else return true
  other = @must_fit else return stands_from(laid, @start.height, supports)
  any start: Pose {
    lands_from(laid, other, start) and stands_from(laid, start.height, supports)
  }
}

// An outline is only of a run that's laid from the origin.
spec fn Goal.is_well_posed(self) -> Bool { @count >= 1 and (@must_fit is none or @start == origin) }

spec fn Goal.is_met_by(self, run: [Step], catalog: Catalog) -> Bool {
  run.size == @count
    and connects(run, @start, @end, @kit.pieces, @site)
    and any laid: List<Placement> {
      is_laid_from(laid, run, @start, @kit.pieces)
        and @can_move(laid, catalog)
        and @is_held_up(laid)
    }
}

// This run is laid from the origin, and would be on the site if it began at `start` instead.
spec fn lands_from(laid: [Placement], site: Site, start: Pose) -> Bool {
  is_in_range(start)
    and Outline().fits(site, start)
    and every placement in laid { piece_lands_on(site, start, placement) }
}

spec fn is_outline_of(outline: Outline, laid: [Placement]) -> Bool {
  opaque
  every site: Site {
    every start: Pose {
      lands_from(laid, site, start) == (is_in_range(start) and outline.fits(site, start))
    }
  }
}

// The catalog's moves can lay this run again, somewhere on the site that it has to fit.
spec fn Goal.can_move(self, laid: [Placement], catalog: Catalog) -> Bool {
  opaque
  every placement in laid { has_move_for(catalog.moves, placement, @kit.pieces) }
    and if @must_fit is some(other) and not laid.is_empty() {
      any start: Pose { lands_from(laid, other, start) }
    }
}

// A depth-first search, and the part of a run that it has laid so far.
type Search {
  steps: List<Step> = [],
  laid: ProofOnly<List<Placement>> = proof_only([]),
  occupancy: Occupancy = Occupancy(),
  found: List<List<Step>> = [],
}

spec fn Search.is_sound(self, goal: Goal, catalog: Catalog) -> Bool {
  is_laid_from(@laid, @steps, goal.start, goal.kit.pieces)
    and can_build(@laid, goal.kit.pieces, goal.site)
    and every placement in @laid { @occupancy.covers(placement) }
    and @occupancy.has_only(@laid)
    and goal.can_move(@laid, catalog)
    and every run in @found { goal.is_met_by(run, catalog) }
}

fn find_runs(catalog: Catalog, goal: Goal) -> List<List<Step>> {
  proved require goal.is_well_posed()
    and every move in catalog.moves { move.is_true_of(goal.kit.pieces) }
  claim every run in result { goal.is_met_by(run, catalog) }
  claim every wanted: List<Placement> {
    if goal.admits(wanted, catalog) { not result.is_empty() }
  }

  var search = Search {}
  search.extend(catalog, goal, goal.start, Outline(), goal.count)
  search.found
}

fn Search.extend(
  edit self,
  catalog: Catalog,
  goal: Goal,
  from: Pose,
  outline: Outline,
  remaining: Size,
) {
  proved require goal.is_well_posed()
    and every move in catalog.moves { move.is_true_of(goal.kit.pieces) }
  proved require @is_sound(goal, catalog) and @steps.size + remaining == goal.count
  proved require from == (@laid.last()?.exit else goal.start)
    and (remaining > 0 or from == goal.end)
  proved require is_outline_of(outline, @laid)
  claim @is_sound(goal, catalog) and @steps == old @steps and @laid == old @laid
  claim @found.size >= old @found.size
  claim every wanted: List<Placement> {
    if goal.is_on_the_way(old @laid, wanted, catalog) { not @found.is_empty() }
  }

  decreases remaining

  if remaining == 0 {
    prove every wanted: List<Placement> {
      if goal.is_on_the_way(@laid, wanted, catalog) { goal.is_held_up(@laid) }
    } by {
      whole_copy_is_held_up(catalog, goal, @laid, wanted)
    }

    if @would_stand(goal, outline) { @found.push(@steps) }
    return
  }

  gap = from.offset_to(goal.end)
  for at, move in catalog.moves {
    invariant @is_sound(goal, catalog) and @steps == old @steps and @laid == old @laid
    invariant every wanted: List<Placement> {
      every tried in catalog.moves[..at] {
        if goal.calls_for(tried, old @laid, wanted, catalog) { not @found.is_empty() }
      }
    }

    prove every wanted: List<Placement> {
      if goal.calls_for(move, old @laid, wanted, catalog) {
        goal.tries(move, old @laid, gap, catalog)
      }
    } by {
      move_is_tried(catalog, goal, move, old @laid, wanted, gap)
    }

    if not catalog.can_begin(move, gap, remaining) { continue }
    used = @steps.count(step => step.piece == move.step.piece)
    prove used == count_used(@laid, move.step.piece)
    if used == goal.kit.pieces[move.step.piece].quantity { continue }

    placed = [goal.kit.place(move.step, from)]
    proof motion.own_step_copies(placed[0], goal.kit.pieces)
    prove every wanted: List<Placement> {
      if goal.calls_for(move, old @laid, wanted, catalog) {
        goal.keeps(placed[0], old @laid) and goal.is_on_the_way(old @laid + placed, wanted, catalog)
      }
    } by {
      move_is_kept(catalog, goal, move, old @laid, wanted, placed[0])
    }

    if not goal.site.contains(placed[0]) { continue }
    wider = outline.around(placed)
    if goal.must_fit is some(other) and wider.start_on(other) is none { continue }
    if @occupancy.add_if_clear(placed, goal.site.clearance) is not none { continue }

    @steps.push(move.step)
    @laid = proof_only(@laid + placed)
    prove @occupancy.has_only(@laid)
    prove is_outline_of(wider, @laid)
    prove goal.can_move(@laid, catalog)

    // allow(deep-input): it goes as deep as the run is long, and runs are meant to be short.
    @extend(catalog, goal, placed[0].exit, wider, remaining - 1)
    @steps.pop()
    @laid = proof_only(old @laid)
    @occupancy.remove(placed)
    if goal.is_one_enough and not @found.is_empty() { return }
  }
}

// Says whether the loop would stand where it's going to be laid. That's only known once it's whole,
// since its last pieces may run under its first. With no given start, it goes as low as it can,
// where it needs the fewest blocks.
fn Search.would_stand(self, goal: Goal, outline: Outline) -> Bool {
  proved require is_laid_from(@laid, @steps, goal.start, goal.kit.pieces) and not @steps.is_empty()
  proved require can_build(@laid, goal.kit.pieces, goal.site) and is_outline_of(outline, @laid)
  proved require goal.is_well_posed()
  claim result == goal.is_held_up(@laid)

  site = goal.must_fit else goal.site
  supports = site.supports else return true
  start = if goal.must_fit is none { goal.start } else { outline.start_on(site) else return false }
  placements = goal.kit.lay(@steps, start)
  proof moved_loop_is_alike(goal, @steps, @laid, placements, start)
  proof likeness.stands_where_it_is(placements, supports)
  _ = Scaffold(supports, placements) catch _ { return false }
  true
}
