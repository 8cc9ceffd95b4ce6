// One search, which makes random swaps until its patience runs out. Track.substitute decides
// whether each is legal, so nothing here can break a track's rules. A search adds two: it loses no
// pieces, and it stays on the ground.

import random
import ./catalog { Catalog }
import ./grid { Pose }
import ./mix { Hundredths, one_piece }
import ./options { Options, RunLength }
import ./piece { Step }
import ./rules { touches }
import ./site { Span }
import ./tally { Tally, used }
import ./target { Target }
import ./track { Track }

// A round makes this many attempts for each piece of the track, and more on a small track, whose
// few ways to grow are hard to hit.
const attempts_per_piece = 10
const extra_attempts = 4_000

// A step this far away from the target is taken one time in e. Without such steps, a track that has
// boxed itself in would stay that way.
const temperature: Hundredths = one_piece / 2

// A gain is only progress if it's this much of the track's size. On a crowded site, there's room
// for one more piece now and then for a very long time.
const progress_percent = 2

pub fn is_progress(gain: Hundredths, size: Int) -> Bool { gain >= size * progress_percent }

// What each search needs of the track that it starts from.
pub spec fn can_grow(start: Track, target: Target) -> Bool {
  start.placements.size <= target.size and touches(start.placements, target.ground_level)
}

// What each search promises of the track that it returns.
pub spec fn is_grown_from(grown: Track, start: Track, target: Target) -> Bool {
  grown.kit.pieces == start.kit.pieces
    and grown.site == start.site
    and grown.placements.size >= min(target.firm_size, start.placements.size)
    and can_grow(grown, target)
}

// Searches from `start` until its patience runs out. Returns the best track that ended a round, and
// the kinds of piece that it drew from but that were never on the track.
pub fn grow_once(
  take start: Track,
  target: Target,
  options: Options,
  set_aside: Set<Int> = Set(),
) -> (Track, Set<Int>) {
  proved require can_grow(start, target)
  claim is_grown_from(result.0, old start, target)

  var best = copy start, grower = Grower(start, target, options, set_aside), idle_rounds = 0
  var milestone = grower.distance()
  while idle_rounds < options.patience {
    invariant is_grown_from(best, old start, target)
    invariant grower.track.kit.pieces == best.kit.pieces and grower.track.site == best.site
    invariant grower.target == target and can_grow(grower.track, target)

    for _ in 0..grower.tally.total() * attempts_per_piece + extra_attempts { grower.attempt() }
    distance = grower.distance()

    // Pressing on any sooner would draw a small circuit out into long sides, which seldom cross.
    grower.is_cramped = grower.track.site.supports is not none

    // A tie goes to the later track, which has had longer to wander and to cross itself.
    if target.rank(grower.track) <= target.rank(best) { best = grower.track }
    if is_progress(milestone - distance, grower.tally.total()) {
      (milestone, idle_rounds) = (distance, 0)
    } else {
      idle_rounds += 1
    }
  }

  (best, grower.never_laid)
}

type Grower {
  track: Track,
  // The pieces that are on the track.
  tally: Tally,
  target: Target,
  catalog: Catalog,
  // For each piece of the kit, whether it's a bend.
  is_bend: List<Bool>,
  // The positions in the kit of the catalog's pieces that haven't been on the track yet.
  never_laid: Set<Int>,
  // Track that can't climb over itself is soon packed tight, and only has room at its edge. So then
  // half of the attempts press on from the last gain, until the target is met.
  is_cramped: Bool = false,
  // The position of the last swap that brought the track nearer to the target.
  last_gain: Int = 0,
  rng: random.Rng,
}

fn Grower.new(
  take track: Track,
  target: Target,
  options: Options,
  set_aside: Set<Int> = Set(),
) -> Grower {
  catalog = discover(track, options.longest_run, set_aside)
  var never_laid = Set.of(catalog.moves.map(move => Int(move.step.piece)))
  for step in track.steps() { never_laid.swap_remove(step.piece) }

  Grower {
    tally: used(track),
    target,
    catalog,
    is_bend: track.kit.pieces.map(piece => piece.is_bend()),
    never_laid,
    rng: random.new(options.seed),
    track,
  }
}

// It takes four pieces to stretch a circle into an oval, and ten to grow one with bends alone.
const shortest_default_run = 4
const longest_default_run = 10

// By default, the catalog isn't deepened once that would mean working out more offsets than this.
const deepening_budget = 2_000_000

pub fn discover(track: Track, longest_run: RunLength?, set_aside: Set<Int> = Set()) -> Catalog {
  var catalog = Catalog(track.kit, track.site, set_aside)
  longest = min(longest_run else longest_default_run, catalog.piece_count)
  while catalog.longest_run() < longest {
    decreases longest - catalog.longest_run()

    is_optional = longest_run is none and catalog.longest_run() >= shortest_default_run
    if is_optional and catalog.cost_to_deepen() > deepening_budget { break }
    catalog.deepen()
  }

  catalog
}

fn Grower.distance(self) -> Hundredths { @target.distance(@tally) }

// Picks a run of the track and a replacement for it, and makes the swap if it's wanted and legal.
fn Grower.attempt(edit self) {
  claim @track.kit.pieces == old @track.kit.pieces and @track.site == old @track.site
  claim @track.placements.size <= max(@target.size, old @track.placements.size)
  claim if touches(old @track.placements, @target.ground_level) {
    touches(@track.placements, @target.ground_level)
  }

  presses_on = @is_cramped and not @target.is_met_by(@tally) and @rng.chance(0.5)
  (size, longest) = (@track.placements.size, @catalog.longest_run())
  at = if presses_on {
    (@last_gain + @rng.between(-longest, longest)).floor_mod(size)
  } else {
    @rng.below(size)
  }

  count = @rng.between(1, min(longest, size))
  new_count = @rng.between(max(count - 2, 1), min(longest, count + @target.size - size))
  gap = @track.placements[at].entry.offset_to(@track.placements[(at + count) % size].entry)
  if not @catalog.can_span(gap, new_count) { return }

  plan = Plan {
    at,
    count,
    gap,
    new_count,
    levels: if presses_on { @affordable_levels() } else { Span {} },
  }

  if @try_swap(plan, @track.leftover) is not :failed or @target.is_met_by(@tally) { return }

  // One piece that can't be laid spoils a whole run, and a long run is almost sure to draw it.
  spares = @likely_spares()
  if @catalog.moves.any(move => spares[move.step.piece] < @track.leftover[move.step.piece]) {
    _ = @try_swap(plan, spares)
  }
}

// Returns the heights that there are blocks left to build a pillar to, starting with the floor.
fn Grower.affordable_levels(self) -> Span {
  Span { low: 0, high: @track.blocks_left() else return Span {} }
}

// To swap the `count` pieces from `at` on, which span `gap`, for `new_count` others whose lower
// ends are within `levels`.
data Plan { at: Int, count: Int, gap: Pose, new_count: Int, levels: Span }

type Outcome = swapped | unwanted | failed

// Draws a replacement from `stock` and the pieces that would come out, and tries to lay it.
fn Grower.try_swap(edit self, plan: Plan, take stock: List<Int>) -> Outcome {
  claim @track.kit.pieces == old @track.kit.pieces and @track.site == old @track.site
  claim @track.placements.size <= old @track.placements.size + max(plan.new_count - plan.count, 0)
  claim if touches(old @track.placements, @target.ground_level) {
    touches(@track.placements, @target.ground_level)
  }

  (at, count) = (plan.at, plan.count)
  var tally = @tally
  for index in at..at + count {
    piece = @track.placements[index % @track.placements.size].step.piece
    stock[piece] += 1
    tally.add(@is_bend[piece], -1)
  }

  replacement = @draw_run(plan, stock) else return :failed

  // The only run that fits is often the one that's there. Without supports it's swapped even so,
  // since that can shift the list of placements, and the README's box has to keep its circuits.
  if @track.site.supports is not none and @is_in_place(plan, replacement) { return :unwanted }
  for step in replacement { tally.add(@is_bend[step.piece], 1) }
  if tally.bends < @target.fewest_bends { return :unwanted }

  gain = @distance() - @target.distance(tally)
  if not @rng.chance((F64(gain) / F64(temperature)).exp()) { return :unwanted }
  if @track.touches_only_inside(at, count, @target.ground_level) { return :unwanted }

  height = @track.placements[at].entry.height

  // Most are refused, since a run is drawn with no thought for what's in its way.
  @track.substitute(at, count, replacement) catch _ { return :failed }
  @tally = tally
  if gain > 0 and @affordable_levels().has(height) { @last_gain = at }
  for step in replacement { @never_laid.swap_remove(step.piece) }
  :swapped
}

// Says whether the replacement is the very run that would come out.
fn Grower.is_in_place(self, plan: Plan, replacement: [Step]) -> Bool {
  if replacement.size != plan.count { return false }
  for offset, step in replacement {
    if @track.placements[(plan.at + offset) % @track.placements.size].step != step { return false }
  }

  true
}

// Returns the leftovers of just the kinds that the track has plenty of, since more of those can
// probably be laid. What counts as plenty is drawn anew each time, so a rare kind has its turn.
fn Grower.likely_spares(edit self) -> List<Int> {
  (pieces, leftover) = (@track.kit.pieces[..], @track.leftover[..])
  on_track = List.filled_by(leftover.size, at => {
    if leftover[at] > 0 { pieces[at].quantity - leftover[at] } else { 0 }
  })

  plenty = @rng.between(1, max(on_track.max() else 1, 1))
  List.filled_by(leftover.size, at => if on_track[at] >= plenty { leftover[at] } else { 0 })
}

// Draws the plan's replacement from `stock`. Returns none if there's no such run, or if no piece
// that's left would finish this one.
fn Grower.draw_run(edit self, plan: Plan, take stock: List<Int>) -> List<Step>? {
  (for_bends, for_straights) = @target.appetites()
  var run = List<Step>(), rest = plan.gap, height = @track.placements[plan.at].entry.height
  for remaining in reverse 1..=plan.new_count {
    weights = @catalog.moves.map(move => {
      can_follow = stock[move.step.piece] > 0
        and plan.levels.has(height + min(move.offset.height, 0))
        and @catalog.can_begin(move, rest, remaining)
      if not can_follow {
        0.0
      } else if @is_bend[move.step.piece] {
        for_bends
      } else {
        for_straights
      }
    })

    move = @catalog.moves[try @rng.weighted(weights)]
    stock[move.step.piece] -= 1
    rest = move.offset.offset_to(rest)
    height += move.offset.height
    run.push(move.step)
  }

  run
}
