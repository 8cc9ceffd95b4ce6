// Why the search misses no loop. None of this runs.
//
// Take any loop that could be built. At each of its pieces, some move lays a copy of that piece,
// and passes all of the search's checks. So the search finds a copy, unless it finds another first.

part of search

// Moves a loop to the origin, where the search lays its copies.
spec fn motion_of(wanted: [Placement]) -> Motion {
  Motion { from: wanted.first()?.entry else origin, to: origin }
}

// A copy of this loop would meet the goal, and the catalog has the moves to lay one.
spec fn Goal.admits(self, wanted: [Placement], catalog: Catalog) -> Bool {
  opaque
  is_closed(wanted)
    and @end == origin
    and wanted.size == @count
    and @count <= catalog.longest_run()
    and has_no_overlap(wanted, @site.clearance)
    and every at, kind in @kit.pieces { count_used(wanted, at) <= kind.quantity }
    and every original in wanted { has_move_for(catalog.moves, original, @kit.pieces) }
    and every original in wanted { copies_land_on(@site, original, motion_of(wanted)) }
    and @lands_at([], wanted[0].entry)
    and if @site.supports is some(supports) {
      stands_from(wanted, wanted[0].entry.height, supports)
    }
}

// Each copy of this piece lands on the site, if it's moved back again.
spec fn copies_land_on(site: Site, original: Placement, shift: Motion) -> Bool {
  opaque
  every image: Placement {
    if shift.copies(original, image) { piece_lands_on(site, shift.from, image) }
  }
}

// What has been laid is a copy of the beginning of a loop that the goal admits.
spec fn Goal.is_on_the_way(self, laid: [Placement], wanted: [Placement], catalog: Catalog) -> Bool {
  opaque
  @admits(wanted, catalog)
    and laid.size <= wanted.size
    and every at, image in laid { motion_of(wanted).copies(wanted[at], image) }
}

// So it is, and this move copies the loop's next piece.
spec fn Goal.calls_for(
  self,
  move: Move,
  laid: [Placement],
  wanted: [Placement],
  catalog: Catalog,
) -> Bool {
  opaque
  @is_on_the_way(laid, wanted, catalog)
    and laid.size < wanted.size
    and move.can_copy(wanted[laid.size], @kit.pieces)
}

// The catalog offers this move, and the box still has its piece.
spec fn Goal.tries(self, move: Move, laid: [Placement], gap: Pose, catalog: Catalog) -> Bool {
  catalog.links(move.offset, gap, @count - laid.size - 1)
    and @kit.pieces.get(move.step.piece) is some(kind)
    and count_used(laid, move.step.piece) < kind.quantity
}

proof fn move_is_tried(
  catalog: Catalog,
  goal: Goal,
  move: Move,
  laid: [Placement],
  wanted: [Placement],
  gap: Pose,
) {
  require every each in catalog.moves { each.is_true_of(goal.kit.pieces) }
  require goal.calls_for(move, laid, wanted, catalog), move.step.piece < goal.kit.pieces.size
  require reach(origin, gap) == reach(laid.last()?.exit else origin, goal.end)
  claim goal.tries(move, laid, gap, catalog)

  prove goal.is_on_the_way(laid, wanted, catalog) and goal.admits(wanted, catalog)

  (next, home, from) = (wanted[laid.size], wanted[0].entry, laid.last()?.exit else origin)
  links_every_run(catalog, wanted[laid.size + 1..], next.exit, home, goal.kit.pieces)
  motion.same_motion(motion_of(wanted), next.entry, from, home, goal.end)
  motion.same_motion(Motion { from: next.entry, to: origin }, next.exit, move.offset, home, gap)

  prove next.step.piece == move.step.piece
  copies_use_the_same(motion_of(wanted), wanted[..laid.size], laid, move.step.piece)
}

proof fn copies_use_the_same(
  shift: Motion,
  originals: [Placement],
  images: [Placement],
  kind: Int,
) {
  require originals.size == images.size
  require every at, image in images { shift.copies(originals[at], image) }
  claim count_used(images, kind) == count_used(originals, kind)
}

// This piece clears the others, and they still land with it.
spec fn Goal.keeps(self, placed: Placement, laid: [Placement]) -> Bool {
  every other in laid { are_clear(other, placed, @site.clearance) }
    and any start: Pose { @lands_at(laid + [placed], start) }
}

proof fn move_is_kept(
  catalog: Catalog,
  goal: Goal,
  move: Move,
  laid: [Placement],
  wanted: [Placement],
  placed: Placement,
) {
  require goal.calls_for(move, laid, wanted, catalog), is_as_drawn(placed, goal.kit.pieces)
  require placed.step == move.step, placed.entry == (laid.last()?.exit else origin)
  claim goal.is_on_the_way(laid + [placed], wanted, catalog)
  claim goal.keeps(placed, laid)

  prove goal.is_on_the_way(laid, wanted, catalog) and goal.admits(wanted, catalog)

  (shift, next) = (motion_of(wanted), wanted[laid.size])
  motion.copy_goes_on(shift, next, placed, goal.kit.pieces)
  prove copies_land_on(goal.site, next, shift)
  prove every at, other in laid { are_clear(other, placed, goal.site.clearance) } by {
    motion.copies_stay_clear(shift, (wanted[at], next), (other, placed), goal.site.clearance)
  }
}

// A whole copy of a loop that stands, stands too.
proof fn whole_copy_is_held_up(
  catalog: Catalog,
  goal: Goal,
  laid: [Placement],
  wanted: [Placement],
) {
  require goal.is_on_the_way(laid, wanted, catalog), laid.size == goal.count
  claim goal.is_held_up(laid)

  prove goal.admits(wanted, catalog)

  shift = motion_of(wanted)
  likeness.copies_are_alike(shift, wanted, laid)
  likeness.likes_stand_alike(wanted, laid)
}

// A loop that's laid again where it lands can be tried on supports there, in its own place.
proof fn moved_loop_is_alike(
  goal: Goal,
  steps: [Step],
  laid: [Placement],
  moved: [Placement],
  start: Pose,
) {
  require is_laid_from(laid, steps, origin, goal.kit.pieces), not steps.is_empty()
  require is_laid_from(moved, steps, start, goal.kit.pieces)
  require can_build(laid, goal.kit.pieces, goal.open_site()), lands_from(laid, goal.site, start)

  claim has_no_overlap(moved, goal.site.clearance)
  claim goal.site.supports is none or standing.is_clear_and_above_floor(moved)
  claim every height: Int {
    every supports: Supports {
      stands_from(laid, height, supports) == stands_from(moved, height, supports)
    }
  }

  shift = Motion { from: origin, to: start }
  likeness.same_steps_copy(laid, moved, steps, shift, goal.kit.pieces)
  likeness.copies_are_alike(shift, laid, moved)
  likeness.likes_stand_alike(laid, moved)

  prove every i in 0..moved.size {
    every j in 0..moved.size {
      if i != j { are_clear(moved[i], moved[j], goal.site.clearance) }
    }
  } by {
    motion.copies_stay_clear(shift, (laid[i], laid[j]), (moved[i], moved[j]), goal.site.clearance)
  }

  if goal.site.supports is not none {
    standing.track_is_clear_and_above_floor(moved, goal.kit.pieces, goal.site.clearance)
  }
}

// A loop that the search found keeps every rule, once it's laid again where it lands.
proof fn landed_loop_is_legal(
  goal: Goal,
  steps: [Step],
  laid: [Placement],
  moved: [Placement],
  start: Pose,
) {
  require is_laid_from(laid, steps, origin, goal.kit.pieces), laid.last()?.exit == origin
  require is_laid_from(moved, steps, start, goal.kit.pieces)
  require can_build(laid, goal.kit.pieces, goal.open_site())
  require goal.is_lowest_landing(laid, start), goal.is_held_up(laid)
  claim is_legal(moved, goal.kit.pieces, goal.site)

  shift = Motion { from: origin, to: start }
  likeness.same_steps_copy(laid, moved, steps, shift, goal.kit.pieces)
  moved_loop_is_alike(goal, steps, laid, moved, start)
  prove shift.copies(laid[laid.size - 1], moved[laid.size - 1])
  prove is_closed(moved)
  prove every at, image in moved { is_on_site(image, goal.site) } by {
    copy_is_on_site(goal.site, start, laid[at], image)
  }

  prove every at, kind in goal.kit.pieces { count_used(moved, at) <= kind.quantity } by {
    copies_use_the_same(shift, laid, moved, at)
  }

  if goal.site.supports is some(supports) {
    prove stands_from(laid, start.height, supports)
    likeness.stands_where_it_is(moved, supports)
  }
}

proof fn copy_is_on_site(site: Site, start: Pose, original: Placement, image: Placement) {
  require piece_lands_on(site, start, original),
    Motion { from: origin, to: start }.copies(original, image)
  claim is_on_site(image, site)
}

// Any loop that could be built is admitted, if the goal allows its start.
proof fn loop_is_admitted(catalog: Catalog, goal: Goal, wanted: [Placement]) {
  require is_loop(wanted, goal.kit.pieces, goal.site),
    catalog.has_every_move(goal.kit.pieces, goal.site)
  require wanted.size == goal.count, goal.count <= catalog.longest_run(), goal.end == origin
  require goal.allows(wanted[0].entry)
  claim goal.admits(wanted, catalog)

  prove every original in wanted { can_lay(original, goal.kit.pieces, goal.site) }
  prove every original in wanted { copies_land_on(goal.site, original, motion_of(wanted)) }

  shape.covers_its_ends(wanted[0], goal.kit.pieces)
}
