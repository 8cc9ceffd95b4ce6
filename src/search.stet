// Exhaustive searches of the catalog, for runs that can really be built. circuits.stet says what
// each of them returns.

import ./catalog { Catalog }
import ./grid { Pose, origin }
import ./kit { Kit }
import ./occupancy { Occupancy }
import ./outline { Outline }
import ./piece { Placement, Step }
import ./refusal { Refusal }
import ./rules { can_build, connects, count_used, is_laid_from }
import ./site { Clearance, Site, is_in_range }
import ./track { Track }

pub fn interchangeable(
  kit: Kit,
  run: [Step],
  longest: Size,
  clearance: Clearance,
) -> List<List<Step>> fails Refusal {
  claim every laid: List<Placement> {
    if succeeds and is_laid_from(laid, run, origin, kit.pieces) {
      exit = laid[laid.size - 1].exit
      every other in result {
        other.size <= longest and connects(other, origin, exit, kit.pieces, Site { clearance })
      }
    }
  }

  if run.first_where(step => not kit.allows(step)) is some(step) { fail :bad_step(step) }
  end = kit.lay(run, origin).last()?.exit else fail :no_pieces

  site = Site { clearance }
  var catalog = Catalog(kit, site), found = List<List<Step>>()
  for count in 1..=min(longest, catalog.piece_count) {
    if count > catalog.longest_run() { catalog.deepen() }
    found.append(find_runs(catalog, Goal { kit, site, start: origin, end, count }))
  }

  original = run.map(step => catalog.listed_as(step))
  found.filter(other => other != original)
}

pub fn smallest_loop(kit: Kit, site: Site, start: Pose?, longest: Size) -> Track? {
  if start is some(given) and not is_in_range(given) { return none }

  var catalog = Catalog(kit, site)
  for count in 1..=min(longest, catalog.piece_count) {
    if count > catalog.longest_run() { catalog.deepen() }
    found = if start is some(given) {
      loop_from(catalog, kit, site, given, count)
    } else {
      loop_anywhere(catalog, kit, site, count)
    }

    if found is not none { return found }
  }

  none
}

// Returns a loop of exactly `count` pieces, which begins at the origin if any can.
fn loop_anywhere(catalog: Catalog, kit: Kit, site: Site, count: Int) -> Track? {
  proved require count >= 1 and every move in catalog.moves { move.is_true_of(kit.pieces) }

  // One search in the open stands for every start, so finding no loop only takes that one.
  goal = Goal {
    kit,
    site: Site { clearance: site.clearance },
    start: origin,
    end: origin,
    count,
    is_one_enough: true,
    must_fit: site,
  }

  runs = find_runs(catalog, goal)
  steps = try runs.first()
  start = try Outline {}.around(kit.lay(steps, origin)).start_on(site)

  // Every search tries runs in the same order, so the one from `start` finds those steps again.
  loop_from(catalog, kit, site, origin, count) else loop_from(catalog, kit, site, start, count)
}

// Returns a loop of exactly `count` pieces that begins at `start`.
fn loop_from(catalog: Catalog, kit: Kit, site: Site, start: Pose, count: Int) -> Track? {
  proved require count >= 1 and every move in catalog.moves { move.is_true_of(kit.pieces) }
  proved require is_in_range(start)

  // So the panic below can't happen.
  claim Track.new never failed

  runs = find_runs(catalog, Goal { kit, site, start, end: start, count, is_one_enough: true })
  Track(kit, try runs.first(), site, start) catch _ { panic("the search only finds legal loops") }
}

// Asks for runs of exactly `count` pieces.
data Goal {
  kit: read Kit,
  site: Site,
  start: Pose,
  end: Pose,
  count: Int,
  is_one_enough: Bool = false,
  // Another site, which has to have room somewhere for a run that's laid from the origin.
  must_fit: Site? = none,
}

spec fn Goal.is_met_by(self, run: [Step]) -> Bool {
  run.size == @count and connects(run, @start, @end, @kit.pieces, @site)
}

// A depth-first search, and the part of a run that it has laid so far.
type Search {
  steps: List<Step> = [],
  laid: ProofOnly<List<Placement>> = proof_only([]),
  occupancy: Occupancy = Occupancy(),
  found: List<List<Step>> = [],
}

spec fn Search.is_sound(self, goal: Goal) -> Bool {
  is_laid_from(@laid, @steps, goal.start, goal.kit.pieces)
    and can_build(@laid, goal.kit.pieces, goal.site)
    and every placement in @laid { @occupancy.covers(placement) }
    and every run in @found { goal.is_met_by(run) }
}

fn find_runs(catalog: Catalog, goal: Goal) -> List<List<Step>> {
  proved require goal.count >= 1
    and every move in catalog.moves { move.is_true_of(goal.kit.pieces) }
  claim every run in result { goal.is_met_by(run) }

  var search = Search {}
  search.extend(catalog, goal, goal.start, Outline {}, goal.count)
  search.found
}

fn Search.extend(
  edit self,
  catalog: Catalog,
  goal: Goal,
  from: Pose,
  outline: Outline,
  remaining: Size,
) {
  proved require goal.count >= 1
    and every move in catalog.moves { move.is_true_of(goal.kit.pieces) }
  proved require @is_sound(goal) and @steps.size + remaining == goal.count
  proved require from == (@laid.last()?.exit else goal.start)
    and (remaining > 0 or from == goal.end)
  claim @is_sound(goal) and @steps == old @steps and @laid == old @laid
  decreases remaining

  if remaining == 0 {
    @found.push(@steps)
    return
  }

  gap = from.offset_to(goal.end)
  for move in catalog.moves {
    invariant @is_sound(goal) and @steps == old @steps and @laid == old @laid

    if not catalog.can_begin(move, gap, remaining) { continue }
    used = @steps.count(step => step.piece == move.step.piece)
    prove @laid.map(placement => placement.step) == @steps
    prove used == count_used(@laid, move.step.piece)
    if used == goal.kit.pieces[move.step.piece].quantity { continue }

    placed = [goal.kit.place(move.step, from)]
    if not goal.site.contains(placed[0]) { continue }
    wider = outline.around(placed)
    if goal.must_fit is some(other) and wider.start_on(other) is none { continue }
    if @occupancy.add_if_clear(placed, goal.site.clearance) is not none { continue }

    @steps.push(move.step)
    @laid = proof_only(@laid + placed)
    prove remaining > 1 or placed[0].exit == goal.end

    // allow(deep-input): it goes as deep as the run is long, and runs are meant to be short.
    @extend(catalog, goal, placed[0].exit, wider, remaining - 1)
    @steps.pop()
    @laid = proof_only(old @laid)
    @occupancy.remove(placed)
    if goal.is_one_enough and not @found.is_empty() { return }
  }
}
