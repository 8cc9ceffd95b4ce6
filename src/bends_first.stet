// Straights go in far more easily than bends, and leave long sides that no short run can bend, or
// no room for a wide one. This grows a track the other way: the bends first, and then the rest.

import ./grower { can_grow, grow_once, is_grown_from, is_progress }
import ./mix { one_piece }
import ./options { Options }
import ./tally { Tally, usable, usable_kinds, used }
import ./target { Target }
import ./track { Track }

// Starts over from `start`, if a search has `laid` too few bends. Returns none if there's no need,
// or if that lays no more of them.
pub fn regrow_bends_first(start: Track, laid: Tally, target: Target, options: Options) -> Track? {
  proved require can_grow(start, target)
  claim if result is some(regrown) { is_grown_from(regrown, start, target) }

  stock = usable(start)
  wanted = target.bends_wanted(laid, stock)
  if is_like_readme_box(start) or not lacks_bends(laid, wanted) { return none }
  if target.is_met_by(laid) and laid.bends > used(start).bends { return none }

  // These searches are on top of a whole one, and a site that's too small has them all in vain.
  hasty = Options { ..options, patience: options.patience.ceil_div(2) }
  bends_first = target.with_bends_first(wanted, start.placements.size)
  var winding = copy start
  for kinds in handfuls {
    invariant is_grown_from(winding, start, bends_first)

    set_aside = beyond_handful(start, kinds)
    winding = grow_once(winding, bends_first, hasty, set_aside).0
    if set_aside.is_empty() or not lacks_bends(used(winding), wanted) { break }
  }

  bends = used(winding).bends
  if bends <= laid.bends { return none }

  // If the whole kit's runs are shorter than a handful's, a bend that came out might never go back
  // in. Otherwise it's best to let it, as that can free a track that's wedged between two edges.
  var rest = target.limited_to(Tally { ..stock, bends }, winding)
  if not beyond_handful(start, handfuls[0]).is_empty() { rest = rest.keeping_bends(bends) }
  grow_once(winding, rest, hasty).0
}

// Says whether the box has up to three kinds of piece, all of one cell. These are never regrown, so
// that the README's box keeps each seed's circuit. That costs them little, since their runs are
// long and a bend fits wherever a straight does.
fn is_like_readme_box(track: Track) -> Bool {
  kinds = usable_kinds(track)
  kinds.size <= 3 and kinds.all(at => track.kit.pieces[at].footprint.size == 1)
}

// Bends mostly go in by pairs, and a few out of thousands aren't worth another search.
fn lacks_bends(laid: Tally, wanted: Int) -> Bool {
  missing = wanted - laid.bends
  missing >= 2 and is_progress(missing * one_piece, wanted)
}

// Bends can need runs that are longer than a varied kit's catalog has, so they're laid with only
// this many kinds of level straight, and as many of ramp. Each handful goes on from the one before,
// with shorter runs but more lengths to choose from.
const handfuls = [1, 3, 9]

// Returns the positions in the kit of the straights that such a handful leaves out. It has those
// that are on the track, and then the smallest of those that can be laid in opposite pairs.
fn beyond_handful(track: Track, kinds: Size) -> Set<Int> {
  pieces = track.kit.pieces[..]
  var unused = usable_kinds(track).filter(at => {
    not pieces[at].is_bend() and track.leftover[at] == pieces[at].quantity
  })

  unused.sort_by(at => {
    piece = pieces[at]
    (not piece.is_reversible, piece.quantity < 2, piece.footprint.size, piece.rise.abs())
  })

  var beyond = Set<Int>()
  for _, group in unused.group_by(at => pieces[at].rise == 0) {
    beyond.extend(group[min(kinds, group.size)..])
  }

  beyond
}
