// Decides which searches to run, and when to start over. grower.stet makes the swaps.

import ./bends_first { regrow_bends_first }
import ./grower { can_grow, grow_once, is_grown_from }
import ./mix { Mix, one_piece }
import ./options { Options }
import ./rules { is_ground_level, touches }
import ./tally { usable, used }
import ./target { Target }
import ./track { Track }

pub fn grow(take start: Track, options: Options) -> Track {
  claim result.kit.pieces == old start.kit.pieces and result.site == old start.site
  claim result.placements.size >= old start.placements.size
  claim if options.size is some(most) {
    result.placements.size <= max(most, old start.placements.size)
  }

  claim every height: Int {
    if is_ground_level(old start.placements, height) { touches(result.placements, height) }
  }

  target = Target(start, options.size, options.bend_percent)
  if options.size is none and target.mix() is some(mix) {
    return keep_to_mix(start, target, mix, options)
  }

  grown = grow_or_retry_bends_first(start, target, options)
  if target.mix() is none or target.shortfall(grown.placements.size) == 0 { return grown }

  // A search that favors a mix seldom draws the other kind of piece, and can box itself in, so one
  // that ignores the mix may get further.
  unmixed = grow_or_retry_bends_first(start, target.without_mix(), options)
  if unmixed.placements.size <= grown.placements.size { return grown }
  grow_or_retry_with_fewer_kinds(unmixed, target, options)
}

// Grows as large a track as the box can supply in the target's mix.
fn keep_to_mix(start: Track, target: Target, mix: Mix, options: Options) -> Track {
  proved require can_grow(start, target)
  claim is_grown_from(result, start, target)

  var grown = grow_or_retry_with_fewer_kinds(start, target, options)

  // That search takes any piece that it can lay, which fills a site best. But where it can't lay
  // enough of one kind, it makes up the number with the other, which only a given size excuses.
  strict = target.made_strict(grown)
  if mix.mismatch(used(grown)) >= one_piece {
    grown = grow_or_retry_with_fewer_kinds(grown, strict, options)
  }

  regrown = regrow_bends_first(start, used(grown), target, options)
  var latest = regrown else grown
  grown = strict.better_of(grown, latest)

  // Short runs can't always take out what they put in, so growth may have to start over. On a
  // crowded site or in an extreme mix, a surplus is often what lets the other pieces in. So there
  // it only tries once, if the surplus came from laying bends first or outweighs all that grew.
  must_keep_mix = not start.site.has_edges() and not mix.is_extreme()
  may_gain = regrown is not none or strict.rank(start) < strict.rank(grown)
  restarts = if must_keep_mix { most_restarts } else if may_gain { 1 } else { 0 }
  for _ in 0..restarts {
    invariant is_grown_from(latest, start, target)

    laid = used(latest)
    if not mix.has_surplus(laid, used(start)) { break }

    // By now it's known how many of the scarcer kind can be laid, and so what size to stop at.
    latest = grow_or_retry_bends_first(start, strict.limited_to(laid, start), options)
  }

  if must_keep_mix and mix.has_surplus(used(grown), used(start)) { return latest }
  strict.better_of(grown, latest)
}

// One is nearly always enough, but a new search can lay fewer of the scarcer kind than the last.
const most_restarts = 3

// Grows a track, and starts over if that leaves bends in the box.
fn grow_or_retry_bends_first(start: Track, target: Target, options: Options) -> Track {
  proved require can_grow(start, target)
  claim is_grown_from(result, start, target)

  grown = grow_or_retry_with_fewer_kinds(start, target, options)
  regrown = regrow_bends_first(start, used(grown), target, options) else return grown

  // A tie goes to the track that had its bends laid first.
  target.better_of(regrown, grown)
}

// Returns the best track that it can grow from `start`, with or without the kinds of piece that it
// never manages to lay.
fn grow_or_retry_with_fewer_kinds(take start: Track, target: Target, options: Options) -> Track {
  proved require can_grow(start, target)
  claim is_grown_from(result, old start, target)

  (grown, never_laid) = grow_once(start, target, options)
  if never_laid.is_empty() or target.is_met_by(used(grown)) { return grown }
  others = usable(grown).total() - never_laid.keys().sum(at => grown.leftover[at])
  if grown.placements.size == others { return grown }

  // Those kinds made the catalog shallower, and had it promise runs that can't be built. The track
  // may have come to a dead end by now, so the search without them starts over.
  (regrown, _) = grow_once(start, target, options, set_aside: never_laid)
  if target.rank(grown) <= target.rank(regrown) { return grown }

  // The better track may have a place for some of them after all.
  grow_once(regrown, target, options).0
}
