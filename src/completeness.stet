// Why the search misses no loop. None of this runs.
//
// Take any loop that could be built. At each of its pieces, some move lays a copy of that piece,
// and passes all of the search's checks. So the search finds a copy, unless it finds another first.

part of search

// Moves a loop to the goal's start.
spec fn Goal.motion_of(self, wanted: [Placement]) -> Motion {
  Motion { from: wanted.first()?.entry else @start, to: @start }
}

// A copy of this loop would meet the goal, and the catalog has the moves to lay one.
spec fn Goal.admits(self, wanted: [Placement], catalog: Catalog) -> Bool {
  opaque
  is_closed(wanted)
    and @end == @start
    and wanted.size == @count
    and @count <= catalog.longest_run()
    and has_no_overlap(wanted, @site.clearance)
    and every at, kind in @kit.pieces { count_used(wanted, at) <= kind.quantity }
    and every original in wanted { has_move_for(catalog.moves, original, @kit.pieces) }
    and every original in wanted { @has_room_for(original, @motion_of(wanted)) }
    and if @must_fit is some(other) {
      is_in_range(wanted[0].entry) and Outline().fits(other, wanted[0].entry)
    }
}

// No copy of this piece is turned down for where it lies.
spec fn Goal.has_room_for(self, original: Placement, shift: Motion) -> Bool {
  opaque
  every image: Placement {
    if shift.copies(original, image) {
      is_on_site(image, @site)
        and if @must_fit is some(other) { piece_lands_on(other, shift.from, image) }
    }
  }
}

// What has been laid is a copy of the beginning of a loop that the goal admits.
spec fn Goal.is_on_the_way(self, laid: [Placement], wanted: [Placement], catalog: Catalog) -> Bool {
  opaque
  @admits(wanted, catalog)
    and laid.size <= wanted.size
    and every at, image in laid { @motion_of(wanted).copies(wanted[at], image) }
}

// So it is, and this move copies the loop's next piece.
spec fn Goal.calls_for(
  self,
  move: Move,
  laid: [Placement],
  wanted: [Placement],
  catalog: Catalog,
) -> Bool {
  opaque
  @is_on_the_way(laid, wanted, catalog)
    and laid.size < wanted.size
    and move.can_copy(wanted[laid.size], @kit.pieces)
}

// The catalog offers this move, and the box still has its piece.
spec fn Goal.tries(self, move: Move, laid: [Placement], gap: Pose, catalog: Catalog) -> Bool {
  catalog.links(move.offset, gap, @count - laid.size - 1)
    and @kit.pieces.get(move.step.piece) is some(kind)
    and count_used(laid, move.step.piece) < kind.quantity
}

proof fn move_is_tried(
  catalog: Catalog,
  goal: Goal,
  move: Move,
  laid: [Placement],
  wanted: [Placement],
  gap: Pose,
) {
  require every each in catalog.moves { each.is_true_of(goal.kit.pieces) }
  require goal.calls_for(move, laid, wanted, catalog), move.step.piece < goal.kit.pieces.size
  require reach(origin, gap) == reach(laid.last()?.exit else goal.start, goal.end)
  claim goal.tries(move, laid, gap, catalog)

  prove goal.is_on_the_way(laid, wanted, catalog) and goal.admits(wanted, catalog)

  (next, home, from) = (wanted[laid.size], wanted[0].entry, laid.last()?.exit else goal.start)
  links_every_run(catalog, wanted[laid.size + 1..], next.exit, home, goal.kit.pieces)
  motion.same_motion(goal.motion_of(wanted), next.entry, from, home, goal.end)
  motion.same_motion(Motion { from: next.entry, to: origin }, next.exit, move.offset, home, gap)

  prove next.step.piece == move.step.piece
  copies_use_the_same(goal.motion_of(wanted), wanted[..laid.size], laid, move.step.piece)
  prove wanted == wanted[..laid.size] + [next] + wanted[laid.size + 1..]
}

proof fn copies_use_the_same(
  shift: Motion,
  originals: [Placement],
  images: [Placement],
  kind: Int,
) {
  require originals.size == images.size
  require every at, image in images { shift.copies(originals[at], image) }
  claim count_used(images, kind) == count_used(originals, kind)
}

// This piece has room, and clears the others.
spec fn Goal.keeps(self, placed: Placement, laid: [Placement]) -> Bool {
  is_on_site(placed, @site)
    and every other in laid { are_clear(other, placed, @site.clearance) }
    and if @must_fit is some(other) {
      any start: Pose { lands_from(laid + [placed], other, start) }
    }
}

proof fn move_is_kept(
  catalog: Catalog,
  goal: Goal,
  move: Move,
  laid: [Placement],
  wanted: [Placement],
  placed: Placement,
) {
  require goal.calls_for(move, laid, wanted, catalog), is_as_drawn(placed, goal.kit.pieces)
  require placed.step == move.step, placed.entry == (laid.last()?.exit else goal.start)
  claim goal.is_on_the_way(laid + [placed], wanted, catalog)
  claim goal.keeps(placed, laid)

  prove goal.is_on_the_way(laid, wanted, catalog) and goal.admits(wanted, catalog)

  (shift, next) = (goal.motion_of(wanted), wanted[laid.size])
  motion.copy_goes_on(shift, next, placed, goal.kit.pieces)
  prove goal.has_room_for(next, shift)
  prove every at, other in laid { are_clear(other, placed, goal.site.clearance) } by {
    motion.copies_stay_clear(shift, (wanted[at], next), (other, placed), goal.site.clearance)
  }
}

// A loop is admitted by the search from its own start, and by the search in the open.
proof fn loop_is_admitted(catalog: Catalog, goal: Goal, site: Site, wanted: [Placement]) {
  require is_loop(wanted, goal.kit.pieces, site), catalog.has_every_move(goal.kit.pieces, site)
  require wanted.size == goal.count, goal.count <= catalog.longest_run(), goal.end == goal.start
  require if goal.must_fit is some(other) {
    other == site and goal.start == origin and goal.site == Site { clearance: site.clearance }
  } else {
    goal.site == site and goal.start == wanted[0].entry
  }

  claim goal.admits(wanted, catalog)

  prove every original in wanted { can_lay(original, goal.kit.pieces, site) }
  prove every original in wanted { goal.has_room_for(original, goal.motion_of(wanted)) }

  shape.covers_its_entry(wanted[0], goal.kit.pieces)
}

// A loop that was found in the open is admitted by the search from where it lands.
proof fn landing_is_admitted(catalog: Catalog, goal: Goal, laid: [Placement]) {
  require is_legal(laid, goal.kit.pieces, Site { clearance: goal.site.clearance })
  require laid[0].entry == origin, lands_from(laid, goal.site, goal.start)
  require every original in laid { has_move_for(catalog.moves, original, goal.kit.pieces) }
  require laid.size == goal.count, goal.count <= catalog.longest_run()
  require goal.end == goal.start, goal.must_fit is none
  claim goal.admits(laid, catalog)
}
