// Decides which searches to run, and when to start over. Each search is a call of `grow_once`.
//
// Growth takes these steps in order. Each after the first is skipped if there's nothing for it to
// mend.
// 1. Grow the starting loop.
// 2. If some kinds of piece were never laid, start over without them.
// 3. With a mix and no size, put back the pieces that spoil the mix.
// 4. If bends are left in the box, start over and lay them first.
// 5. With a mix and no size, if pieces still spoil the mix, start over and stop sooner.
// 6. With a mix and a size, if the size was missed, start over without the mix.

import ./bends_first { regrow_bends_first }
import ./grower { can_grow, grow_once, is_grown_from }
import ./mix { Mix, one_piece }
import ./options { Options }
import ./rules { is_ground_level, touches }
import ./tally { Tally, usable, used }
import ./target { Target }
import ./track { Track }

pub fn grow(take start: Track, options: Options) -> Track {
  claim result.kit.pieces == old start.kit.pieces and result.site == old start.site
  claim result.placements.size >= old start.placements.size
  claim if options.size is some(most) {
    result.placements.size <= max(most, old start.placements.size)
  }

  claim every height: Int {
    if is_ground_level(old start.placements, height) { touches(result.placements, height) }
  }

  target = Target(start, options.size, options.bend_percent)
  mix = target.mix() else return grow_or_retry_bends_first(start, target, options)
  if options.size is none { return grow_to_mix(start, target, mix, options) }
  grow_to_size(start, target, options)
}

// Grows a track to the target's size, and then as near to its mix as that allows. This adds step 6.
fn grow_to_size(start: Track, target: Target, options: Options) -> Track {
  proved require can_grow(start, target)
  claim is_grown_from(result, start, target)

  mixed = grow_or_retry_bends_first(start, target, options)
  if target.shortfall(mixed.placements.size) == 0 { return mixed }

  // A search that favors a mix seldom draws the other kind of piece, and can box itself in, so one
  // that ignores the mix may get further.
  unmixed = grow_or_retry_bends_first(start, target.without_mix(), options)
  if unmixed.placements.size <= mixed.placements.size { return mixed }
  grow_or_retry_with_fewer_kinds(unmixed, target, options)
}

// Grows as large a track as the box can supply in the target's mix. These are steps 1 to 5. Step 4
// has to see what step 3 leaves, so this can't begin with `grow_or_retry_bends_first`.
fn grow_to_mix(start: Track, target: Target, mix: Mix, options: Options) -> Track {
  proved require can_grow(start, target)
  claim is_grown_from(result, start, target)

  (trimmed, strict) = grow_and_trim(start, target, mix, options)
  bends_first = regrow_bends_first(start, used(trimmed), target, options)

  // On a crowded site or in an extreme mix, a surplus is often what lets the other pieces in.
  if start.site.has_edges() or mix.is_extreme() {
    try_once_for_mix(start, trimmed, bends_first, strict, options)
  } else {
    insist_on_mix(start, trimmed, bends_first, strict, options)
  }
}

// Grows a track, and then puts back the pieces that spoil its mix. Returns it with the strict
// target by which it, and any later track, is judged.
fn grow_and_trim(start: Track, target: Target, mix: Mix, options: Options) -> (Track, Target) {
  proved require can_grow(start, target)
  claim is_grown_from(result.0, start, target) and is_grown_from(result.0, start, result.1)

  // This takes any piece that it can lay, which fills a site best. But where it can't lay enough of
  // one kind, it makes up the number with the other, which only a given size excuses.
  filled = grow_or_retry_with_fewer_kinds(start, target, options)
  strict = target.made_strict(filled)
  if mix.mismatch(used(filled)) < one_piece { return (filled, strict) }
  (grow_or_retry_with_fewer_kinds(filled, strict, options), strict)
}

// One is nearly always enough, but a new search can lay fewer of the scarcer kind than the last.
const most_restarts = 3

// Starts over until a track has no surplus. If the best so far has one, the new track is returned
// even if it's far smaller.
fn insist_on_mix(
  start: Track,
  trimmed: Track,
  bends_first: Track?,
  strict: Target,
  options: Options,
) -> Track {
  proved require can_grow(start, strict) and is_grown_from(trimmed, start, strict)
  proved require is_grown_from(bends_first else trimmed, start, strict)
  claim is_grown_from(result, start, strict)

  var newest = bends_first else trimmed
  best = strict.better_of(trimmed, newest)
  for _ in 0..most_restarts {
    newest = regrow_without_surplus(start, used(newest), strict, options) else break
  }

  if strict.has_surplus(used(best), start) { newest } else { strict.better_of(best, newest) }
}

// Returns the best track, with a surplus or without. It starts over at most once, and only if the
// surplus came from laying bends first, or outweighs all that grew.
fn try_once_for_mix(
  start: Track,
  trimmed: Track,
  bends_first: Track?,
  strict: Target,
  options: Options,
) -> Track {
  proved require can_grow(start, strict) and is_grown_from(trimmed, start, strict)
  proved require is_grown_from(bends_first else trimmed, start, strict)
  claim is_grown_from(result, start, strict)

  if bends_first is none and strict.rank(trimmed) <= strict.rank(start) { return trimmed }
  newest = bends_first else trimmed
  best = strict.better_of(trimmed, newest)
  smaller = regrow_without_surplus(start, used(newest), strict, options) else return best
  strict.better_of(best, smaller)
}

// Short runs can't always take out what they put in. So if a search has `laid` a surplus, this
// starts over, and stops at the size that the scarcer kind allows. Returns none if there's no need.
fn regrow_without_surplus(start: Track, laid: Tally, strict: Target, options: Options) -> Track? {
  proved require can_grow(start, strict)
  claim if result is some(regrown) { is_grown_from(regrown, start, strict) }

  if not strict.has_surplus(laid, start) { return none }
  grow_or_retry_bends_first(start, strict.limited_to(laid, start), options)
}

// Grows a track, and starts over if that leaves bends in the box. These are steps 1, 2 and 4.
fn grow_or_retry_bends_first(start: Track, target: Target, options: Options) -> Track {
  proved require can_grow(start, target)
  claim is_grown_from(result, start, target)

  grown = grow_or_retry_with_fewer_kinds(start, target, options)
  regrown = regrow_bends_first(start, used(grown), target, options) else return grown

  // A tie goes to the track that had its bends laid first.
  target.better_of(regrown, grown)
}

// Grows a track, and starts over without any kinds of piece that it never managed to lay. These are
// steps 1 and 2.
fn grow_or_retry_with_fewer_kinds(take start: Track, target: Target, options: Options) -> Track {
  proved require can_grow(start, target)
  claim is_grown_from(result, old start, target)

  (grown, never_laid) = grow_once(start, target, options)
  if never_laid.is_empty() or target.is_met_by(used(grown)) { return grown }
  others = usable(grown).total() - never_laid.keys().sum(at => grown.leftover[at])
  if grown.placements.size == others { return grown }

  // Those kinds made the catalog shallower, and had it promise runs that can't be built. The track
  // may have come to a dead end by now, so the search without them starts over.
  (regrown, _) = grow_once(start, target, options, set_aside: never_laid)
  if target.rank(grown) <= target.rank(regrown) { return grown }

  // The better track may have a place for some of them after all.
  grow_once(regrown, target, options).0
}
