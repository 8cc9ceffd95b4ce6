// Discovers which short runs are interchangeable.
//
// Two runs are interchangeable if they span the same offset. There are exponentially many runs but
// far fewer offsets, so the catalog only stores which offsets each number of pieces can span.
// That's enough to spell out any run with given endpoints, a piece at a time, without a wrong turn.

import ./grid { Pose, origin }
import ./kit { Kit }
import ./piece { Piece, Placement, Step }
import ./rules { is_allowed }
import ./shape { is_as_drawn, reach }
import ./site { Site }

// A way to lay a piece, and where it ends if it starts at the origin.
pub data Move { step: Step, offset: Pose }

// The kit allows it, and it spans its offset wherever it's laid.
pub spec fn Move.is_true_of(self, pieces: [Piece]) -> Bool {
  is_allowed(@step, pieces) and every placement: Placement {
    if placement.step == @step and is_as_drawn(placement, pieces) {
      reach(placement.entry, placement.exit) == reach(origin, @offset)
    }
  }
}

pub type Catalog {
  pub readonly moves: List<Move>,
  // How many pieces the box has for those moves, all told.
  pub readonly piece_count: Int,
  // offsets[n] has the offset of every run of exactly n pieces.
  offsets: List<Set<Pose>>,
}
  claim @offsets.size >= 1 and every offset in @offsets[0] { offset == origin }

  // No time or memory goes into runs of more pieces than there are.
  claim @offsets.size <= max(@piece_count, 1)

// Returns a catalog of the runs of one piece. It leaves out pieces that are too large for the site,
// and those whose positions in the kit are in `set_aside`.
pub fn Catalog.new(kit: Kit, site: Site, set_aside: Set<Int> = Set()) -> Catalog {
  claim every move in result.moves { move.is_true_of(kit.pieces) }

  var moves = List<Move>(), piece_count = 0
  for at, piece in kit.pieces {
    if piece.quantity == 0 or set_aside.has(at) or not site.has_room_for(piece) { continue }
    piece_count += piece.quantity
    step = Step { piece: at }
    (forward, backward) = (kit.place(step, origin), kit.place(step.reversed(), origin))

    // Laying it at the origin is enough to know what it spans anywhere.
    proof shape.reach_is_the_same_anywhere(forward, kit.pieces)
    proof shape.reach_is_the_same_anywhere(backward, kit.pieces)
    moves.push(Move { step, offset: forward.exit })

    is_symmetric = forward.exit == backward.exit and Set.of(forward.cells) == Set.of(backward.cells)
    if piece.is_reversible and not is_symmetric {
      moves.push(Move { step: backward.step, offset: backward.exit })
    }
  }

  Catalog { moves, piece_count, offsets: [Set.of([origin])] }
}

// Returns the number of pieces in the longest runs that it covers.
pub fn Catalog.longest_run(self) -> Int { @offsets.size }

// Returns how many offsets `deepen` would work out.
pub fn Catalog.cost_to_deepen(self) -> Int { @offsets[@offsets.size - 1].size * @moves.size }

// Covers runs of one piece more.
pub fn Catalog.deepen(edit self) {
  proved require @longest_run() < @piece_count

  var next = Set<Pose>()
  for rest in @offsets[@offsets.size - 1] {
    for move in @moves { next.add(move.offset.advanced(rest)) }
  }

  @offsets.push(next)
}

// Says whether some run of exactly `count` pieces spans `gap` and begins with `move`. It takes no
// account of quantities or overlap.
pub fn Catalog.can_begin(self, move: Move, gap: Pose, count: Int) -> Bool {
  require 1 <= count <= @longest_run()
  claim if result and count == 1 { move.offset == gap }

  @offsets[count - 1].has(move.offset.offset_to(gap))
}

// Says whether some run of exactly `count` pieces spans `gap`, whatever it begins with.
pub fn Catalog.can_span(self, gap: Pose, count: Int) -> Bool {
  if count < @offsets.size { return @offsets[count].has(gap) }
  @moves.any(move => @can_begin(move, gap, count))
}

// Returns the step as `moves` has it, which is entry first if its direction makes no difference.
pub fn Catalog.listed_as(self, step: Step) -> Step {
  if @moves.any(move => move.step == step) { step } else { Step { piece: step.piece } }
}
