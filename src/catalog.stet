// Discovers which short runs are interchangeable.
//
// Two runs are interchangeable if they span the same offset. There are exponentially many runs but
// far fewer offsets, so the catalog only stores which offsets each number of pieces can span.
// That's enough to spell out any run with given endpoints, a piece at a time, without a wrong turn.

import ./grid { Pose, origin }
import ./kit { Kit }
import ./motion { Motion, can_copy }
import ./piece { Piece, Placement, Step }
import ./rules { is_allowed, is_joined, is_loop, is_on_site }
import ./shape { is_as_drawn, reach }
import ./site { Site }

// A way to lay a piece, and where it ends if it starts at the origin.
pub data Move { step: Step, offset: Pose }

// The kit allows it, and it spans its offset wherever it's laid.
pub spec fn Move.is_true_of(self, pieces: [Piece]) -> Bool {
  is_allowed(@step, pieces) and every placement: Placement {
    if placement.step == @step and is_as_drawn(placement, pieces) {
      reach(placement.entry, placement.exit) == reach(origin, @offset)
    }
  }
}

// It leads as far as the placement does, and lays a copy of it.
pub spec fn Move.can_copy(self, placement: Placement, pieces: [Piece]) -> Bool {
  reach(placement.entry, placement.exit) == reach(origin, @offset)
    and can_copy(@step, placement, pieces)
}

pub type Catalog {
  pub readonly moves: List<Move>,
  // How many pieces the box has for those moves, all told.
  pub readonly piece_count: Int,
  // offsets[n] has the offset of every run of exactly n pieces.
  offsets: List<Set<Pose>>,
}
  claim @offsets.size >= 1
    and @offsets[0].has(origin)
    and every offset in @offsets[0] { offset == origin }

  // No run is left out: any move can come before any shorter run.
  claim every count in 1..@offsets.size { extends(@offsets[count], @offsets[count - 1], @moves) }

  // No time or memory goes into runs of more pieces than there are.
  claim @offsets.size <= max(@piece_count, 1)

// One of these offsets leads as far as `move` and then `rest`.
spec fn has_sum(offsets: Set<Pose>, move: Move, rest: Pose) -> Bool {
  any offset in offsets { reach(move.offset, offset) == reach(origin, rest) }
}

spec fn extends(longer: Set<Pose>, shorter: Set<Pose>, moves: [Move]) -> Bool {
  opaque
  every rest in shorter {
    every move in moves { has_sum(longer, move, rest) }
  }
}

// It knows of a run of `count` pieces that leads from the one pose to the other.
pub spec fn Catalog.links(self, from: Pose, to: Pose, count: Int) -> Bool {
  opaque
  @offsets.get(count) is some(known)
    and any offset in known { reach(origin, offset) == reach(from, to) }
}

// One of these moves lays a copy of the placement.
pub spec fn has_move_for(moves: [Move], placement: Placement, pieces: [Piece]) -> Bool {
  any move in moves { move.can_copy(placement, pieces) }
}

// The box has this piece, and it may lie like this on the site.
pub spec fn can_lay(placement: Placement, pieces: [Piece], site: Site) -> Bool {
  is_as_drawn(placement, pieces)
    and is_allowed(placement.step, pieces)
    and is_on_site(placement, site)
    and pieces[placement.step.piece].quantity > 0
}

pub spec fn Catalog.has_every_move(self, pieces: [Piece], site: Site) -> Bool {
  every placement: Placement {
    if can_lay(placement, pieces, site) { has_move_for(@moves, placement, pieces) }
  }
}

// Returns a catalog of the runs of one piece. It leaves out pieces that are too large for the site,
// and those whose positions in the kit are in `set_aside`.
pub fn Catalog.new(kit: Kit, site: Site, set_aside: Set<Int> = Set()) -> Catalog {
  claim every move in result.moves { move.is_true_of(kit.pieces) }
  claim if set_aside.is_empty() { result.has_every_move(kit.pieces, site) }
  claim every run: List<Placement> {
    if set_aside.is_empty() and is_loop(run, kit.pieces, site) { run.size <= result.piece_count }
  }

  var moves = List<Move>(), piece_count = 0
  for at, piece in kit.pieces {
    invariant every placement: Placement {
      if set_aside.is_empty()
          and can_lay(placement, kit.pieces, site)
          and placement.step.piece < at {
        has_move_for(moves, placement, kit.pieces)
      }
    }

    invariant every run: List<Placement> {
      if set_aside.is_empty() and is_loop(run, kit.pieces, site) {
        run.count(placement => placement.step.piece < at) <= piece_count
      }
    }

    if piece.quantity == 0 or set_aside.has(at) or not site.has_room_for(piece) { continue }
    piece_count += piece.quantity
    step = Step { piece: at }
    (forward, backward) = (kit.place(step, origin), kit.place(step.reversed(), origin))

    // Laying it at the origin is enough to know what it spans anywhere.
    proof shape.reach_is_the_same_anywhere(forward, kit.pieces)
    proof shape.reach_is_the_same_anywhere(backward, kit.pieces)
    moves.push(Move { step, offset: forward.exit })

    is_symmetric = forward.exit == backward.exit and Set.of(forward.cells) == Set.of(backward.cells)
    if piece.is_reversible and not is_symmetric {
      moves.push(Move { step: backward.step, offset: backward.exit })
    }

    prove every placement: Placement {
      if can_lay(placement, kit.pieces, site) and placement.step.piece == at {
        has_move_for(moves, placement, kit.pieces)
      }
    } by {
      motion.own_step_copies(placement, kit.pieces)
      if is_symmetric and placement.step.is_reversed {
        motion.symmetric_step_copies(forward, backward, placement, kit.pieces)
      }
    }
  }

  Catalog { moves, piece_count, offsets: [Set.of([origin])] }
}

// Returns the number of pieces in the longest runs that it covers.
pub fn Catalog.longest_run(self) -> Int { @offsets.size }

// Returns how many offsets `deepen` would work out.
pub fn Catalog.cost_to_deepen(self) -> Int { @offsets[@offsets.size - 1].size * @moves.size }

// Covers runs of one piece more.
pub fn Catalog.deepen(edit self) {
  proved require @longest_run() < @piece_count

  var next = Set<Pose>()
  shorter = @offsets[@offsets.size - 1].keys()
  for index, rest in shorter {
    invariant every done in shorter[..index] {
      every move in @moves { has_sum(next, move, done) }
    }

    spec before = next
    for at, move in @moves {
      invariant every offset in before { next.has(offset) }
      invariant every done in @moves[..at] { has_sum(next, done, rest) }

      next.add(move.offset.advanced(rest))
    }
  }

  @offsets.push(next)
}

// Says whether some run of exactly `count` pieces spans `gap` and begins with `move`. It takes no
// account of quantities or overlap.
pub fn Catalog.can_begin(self, move: Move, gap: Pose, count: Int) -> Bool {
  require 1 <= count <= @longest_run()
  claim if result and count == 1 { move.offset == gap }
  claim if @links(move.offset, gap, count - 1) { result }

  @offsets[count - 1].has(move.offset.offset_to(gap))
}

// Says whether some run of exactly `count` pieces spans `gap`, whatever it begins with.
pub fn Catalog.can_span(self, gap: Pose, count: Int) -> Bool {
  if count < @offsets.size { return @offsets[count].has(gap) }
  @moves.any(move => @can_begin(move, gap, count))
}

// Returns the step as `moves` has it, which is entry first if its direction makes no difference.
pub fn Catalog.listed_as(self, step: Step) -> Step {
  if @moves.any(move => move.step == step) { step } else { Step { piece: step.piece } }
}

// It knows of every run of its moves, if it's deep enough.
pub proof fn links_every_run(
  catalog: Catalog,
  run: [Placement],
  from: Pose,
  to: Pose,
  pieces: [Piece],
) {
  require every move in catalog.moves { move.is_true_of(pieces) }
  require every placement in run { has_move_for(catalog.moves, placement, pieces) }
  require is_joined(run), run.size < catalog.longest_run()
  require if run.is_empty() {
    from == to
  } else {
    run[0].entry == from and run[run.size - 1].exit == to
  }

  claim catalog.links(from, to, run.size)
  decreases run.size

  if run.is_empty() { return }
  joint = run[0].exit
  links_every_run(catalog, run[1..], joint, to, pieces)
  if catalog.moves.first_where(each => each.can_copy(run[0], pieces)) is some(move) {
    prove any offset in catalog.offsets[run.size] { reach(move.offset, offset) == reach(joint, to) }
    prove every offset: Pose {
      if reach(move.offset, offset) == reach(joint, to) { reach(origin, offset) == reach(from, to) }
    } by {
      motion.same_motion(Motion { from: origin, to: from }, move.offset, joint, offset, to)
    }
  }
}
