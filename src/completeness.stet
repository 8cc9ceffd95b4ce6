// Why the search misses no loop. None of this runs.
//
// Take any loop that could be built. At each of its pieces, some move lays a copy of that piece,
// and passes all of the search's checks. So the search finds a copy, unless it finds another first.

part of search

// Moves a loop to the goal's start.
spec fn Goal.motion_of(self, wanted: [Placement]) -> Motion {
  Motion { from: wanted.first()?.entry else @start, to: @start }
}

// A copy of this loop would meet the goal, and the catalog has the moves to lay one.
spec fn Goal.admits(self, wanted: [Placement], catalog: Catalog) -> Bool {
  opaque
  is_closed(wanted)
    and @end == @start
    and wanted.size == @count
    and @count <= catalog.longest_run()
    and has_no_overlap(wanted, @site.clearance)
    and every at, kind in @kit.pieces { count_used(wanted, at) <= kind.quantity }
    and every original in wanted { has_move_for(catalog.moves, original, @kit.pieces) }
    and every original in wanted { @has_room_for(original, @motion_of(wanted)) }
    and if @must_fit is some(other) {
      is_in_range(wanted[0].entry) and Outline().fits(other, wanted[0].entry)
    }
    and if (@must_fit else @site).supports is some(supports) {
      stands_from(
        wanted,
        if @must_fit is none { @start.height } else { wanted[0].entry.height },
        supports,
      )
    }
}

// No copy of this piece is turned down for where it lies.
spec fn Goal.has_room_for(self, original: Placement, shift: Motion) -> Bool {
  opaque
  every image: Placement {
    if shift.copies(original, image) {
      is_on_site(image, @site)
        and if @must_fit is some(other) { piece_lands_on(other, shift.from, image) }
    }
  }
}

// What has been laid is a copy of the beginning of a loop that the goal admits.
spec fn Goal.is_on_the_way(self, laid: [Placement], wanted: [Placement], catalog: Catalog) -> Bool {
  opaque
  @admits(wanted, catalog)
    and laid.size <= wanted.size
    and every at, image in laid { @motion_of(wanted).copies(wanted[at], image) }
}

// So it is, and this move copies the loop's next piece.
spec fn Goal.calls_for(
  self,
  move: Move,
  laid: [Placement],
  wanted: [Placement],
  catalog: Catalog,
) -> Bool {
  opaque
  @is_on_the_way(laid, wanted, catalog)
    and laid.size < wanted.size
    and move.can_copy(wanted[laid.size], @kit.pieces)
}

// The catalog offers this move, and the box still has its piece.
spec fn Goal.tries(self, move: Move, laid: [Placement], gap: Pose, catalog: Catalog) -> Bool {
  catalog.links(move.offset, gap, @count - laid.size - 1)
    and @kit.pieces.get(move.step.piece) is some(kind)
    and count_used(laid, move.step.piece) < kind.quantity
}

proof fn move_is_tried(
  catalog: Catalog,
  goal: Goal,
  move: Move,
  laid: [Placement],
  wanted: [Placement],
  gap: Pose,
) {
  require every each in catalog.moves { each.is_true_of(goal.kit.pieces) }
  require goal.calls_for(move, laid, wanted, catalog), move.step.piece < goal.kit.pieces.size
  require reach(origin, gap) == reach(laid.last()?.exit else goal.start, goal.end)
  claim goal.tries(move, laid, gap, catalog)

  prove goal.is_on_the_way(laid, wanted, catalog) and goal.admits(wanted, catalog)

  (next, home, from) = (wanted[laid.size], wanted[0].entry, laid.last()?.exit else goal.start)
  links_every_run(catalog, wanted[laid.size + 1..], next.exit, home, goal.kit.pieces)
  motion.same_motion(goal.motion_of(wanted), next.entry, from, home, goal.end)
  motion.same_motion(Motion { from: next.entry, to: origin }, next.exit, move.offset, home, gap)

  prove next.step.piece == move.step.piece
  copies_use_the_same(goal.motion_of(wanted), wanted[..laid.size], laid, move.step.piece)
  prove wanted == wanted[..laid.size] + [next] + wanted[laid.size + 1..]
}

proof fn copies_use_the_same(
  shift: Motion,
  originals: [Placement],
  images: [Placement],
  kind: Int,
) {
  require originals.size == images.size
  require every at, image in images { shift.copies(originals[at], image) }
  claim count_used(images, kind) == count_used(originals, kind)
}

// This piece has room, and clears the others.
spec fn Goal.keeps(self, placed: Placement, laid: [Placement]) -> Bool {
  is_on_site(placed, @site)
    and every other in laid { are_clear(other, placed, @site.clearance) }
    and if @must_fit is some(other) {
      any start: Pose { lands_from(laid + [placed], other, start) }
    }
}

proof fn move_is_kept(
  catalog: Catalog,
  goal: Goal,
  move: Move,
  laid: [Placement],
  wanted: [Placement],
  placed: Placement,
) {
  require goal.calls_for(move, laid, wanted, catalog), is_as_drawn(placed, goal.kit.pieces)
  require placed.step == move.step, placed.entry == (laid.last()?.exit else goal.start)
  claim goal.is_on_the_way(laid + [placed], wanted, catalog)
  claim goal.keeps(placed, laid)

  prove goal.is_on_the_way(laid, wanted, catalog) and goal.admits(wanted, catalog)

  (shift, next) = (goal.motion_of(wanted), wanted[laid.size])
  motion.copy_goes_on(shift, next, placed, goal.kit.pieces)
  prove goal.has_room_for(next, shift)
  prove every at, other in laid { are_clear(other, placed, goal.site.clearance) } by {
    motion.copies_stay_clear(shift, (wanted[at], next), (other, placed), goal.site.clearance)
  }
}

// A whole copy of a loop that stands, stands too.
proof fn whole_copy_is_held_up(
  catalog: Catalog,
  goal: Goal,
  laid: [Placement],
  wanted: [Placement],
) {
  require goal.is_on_the_way(laid, wanted, catalog), laid.size == goal.count
  claim goal.is_held_up(laid)

  prove goal.admits(wanted, catalog)

  shift = goal.motion_of(wanted)
  likeness.copies_are_alike(shift, wanted, laid)
  likeness.likes_stand_alike(wanted, laid)
  if goal.must_fit is some(other) {
    prove every at, image in laid { piece_lands_on(other, wanted[0].entry, image) }
  }
}

// A loop that's laid again where it lands can be tried on supports there, in its own place.
proof fn moved_loop_is_alike(
  goal: Goal,
  steps: [Step],
  laid: [Placement],
  moved: [Placement],
  start: Pose,
) {
  require is_laid_from(laid, steps, goal.start, goal.kit.pieces), not steps.is_empty()
  require is_laid_from(moved, steps, start, goal.kit.pieces)
  require can_build(laid, goal.kit.pieces, goal.site), goal.is_well_posed()
  require (goal.must_fit else goal.site).supports is not none
  require if goal.must_fit is some(other) {
    lands_from(laid, other, start)
  } else {
    start == goal.start
  }

  claim standing.is_tidy(moved)
  claim every height: Int {
    every supports: Supports {
      stands_from(laid, height, supports) == stands_from(moved, height, supports)
    }
  }

  shift = Motion { from: goal.start, to: start }
  likeness.same_steps_copy(laid, moved, steps, shift, goal.kit.pieces)
  likeness.copies_are_alike(shift, laid, moved)
  likeness.likes_stand_alike(laid, moved)

  prove every i in 0..moved.size {
    every j in 0..moved.size {
      if i != j { are_clear(moved[i], moved[j], goal.site.clearance) }
    }
  } by {
    motion.copies_stay_clear(shift, (laid[i], laid[j]), (moved[i], moved[j]), goal.site.clearance)
  }

  standing.clear_track_is_tidy(moved, goal.kit.pieces, goal.site.clearance)
}

// A loop is admitted by the search from its own start, and by the search in the open.
proof fn loop_is_admitted(catalog: Catalog, goal: Goal, site: Site, wanted: [Placement]) {
  require is_loop(wanted, goal.kit.pieces, site), catalog.has_every_move(goal.kit.pieces, site)
  require wanted.size == goal.count, goal.count <= catalog.longest_run(), goal.end == goal.start
  require if goal.must_fit is some(other) {
    other == site and goal.start == origin and goal.site == Site { clearance: site.clearance }
  } else {
    goal.site == site and goal.start == wanted[0].entry
  }

  claim goal.admits(wanted, catalog)

  prove every original in wanted { can_lay(original, goal.kit.pieces, site) }
  prove every original in wanted { goal.has_room_for(original, goal.motion_of(wanted)) }

  shape.covers_its_entry(wanted[0], goal.kit.pieces)
}

// A loop that was found in the open is admitted by the search from where it lands.
proof fn landing_is_admitted(catalog: Catalog, goal: Goal, laid: [Placement]) {
  require is_legal(laid, goal.kit.pieces, Site { clearance: goal.site.clearance })
  require laid[0].entry == origin, lands_from(laid, goal.site, goal.start)
  require every original in laid { has_move_for(catalog.moves, original, goal.kit.pieces) }
  require laid.size == goal.count, goal.count <= catalog.longest_run()
  require goal.end == goal.start, goal.must_fit is none
  require if goal.site.supports is some(supports) { stands_from(laid, goal.start.height, supports) }
  claim goal.admits(laid, catalog)
}
