// The inventory: a list of pieces that has been checked.

import ./grid { Pose }
import ./piece { Piece, Placement, Step }
import ./rules { is_allowed, is_joined, is_laid_from, is_well_formed }
import ./shape { is_as_drawn }

// Each case holds the name of the piece that it's about.
pub type KitError =
  | duplicate_name(Text)
  | negative_quantity(Text)
  | number_too_large(Text)
  | end_outside_footprint(Text)
  | unknown_name(Text)

pub KitError is Shown {
  fn text(self) -> Text {
    match self {
      :duplicate_name(name) => "two pieces are named {name}"
      :negative_quantity(name) => "the quantity of {name} is negative"
      :number_too_large(name) => "a quantity, coordinate or rise of {name} doesn't fit in 32 bits"
      :end_outside_footprint(name) => "the entry or the exit of {name} is outside its footprint"
      :unknown_name(name) => "no piece is named {name}"
    }
  }
}

pub type Kit { pub readonly pieces: List<Piece> }
  claim every piece in @pieces { is_well_formed(piece) }

pub fn Kit.new(take pieces: List<Piece>) -> Kit fails KitError {
  claim if succeeds { result.pieces == old pieces }
  claim succeeds == every at, piece in old pieces {
    is_well_formed(piece) and every earlier in (old pieces)[..at] { earlier.name != piece.name }
  }

  var names = Set<Text>()
  for piece in pieces {
    if not names.add(piece.name) { fail :duplicate_name(piece.name) }
    check_piece(piece)
  }

  Kit { pieces }
}

fn check_piece(piece: Piece) fails KitError {
  claim succeeds == is_well_formed(piece)

  if piece.quantity < 0 { fail :negative_quantity(piece.name) }

  // These are added up along a track, and the sums have to fit in an Int.
  numbers = piece.footprint.flat_map(cell => [cell.x, cell.y]) + [piece.quantity, piece.rise]
  if numbers.any(number => i32.of(number) is none) { fail :number_too_large(piece.name) }

  // Otherwise other track could be laid through the end that's left out.
  if not (piece.footprint.has(piece.entry.cell) and piece.footprint.has(piece.exit.cell)) {
    fail :end_outside_footprint(piece.name)
  }
}

// Returns the step that lays the named piece, entry first.
pub fn Kit.step(self, name: Str) -> Step fails KitError {
  claim succeeds == @pieces.any(piece => piece.name == name)
  claim if succeeds {
    @pieces[result.piece].name == name and not result.is_reversed
  }

  Step { piece: @pieces.find_where(piece => piece.name == name) else fail :unknown_name(name) }
}

// Says whether the kit lists this piece, and lets it be laid in this direction.
pub fn Kit.allows(self, step: Step) -> Bool {
  claim result == is_allowed(step, @pieces)

  step.piece < @pieces.size and (@pieces[step.piece].is_reversible or not step.is_reversed)
}

internal fn Kit.place(self, step: Step, entry: Pose) -> Placement {
  require step.piece < @pieces.size
  claim result.step == step and result.entry == entry and is_as_drawn(result, @pieces)

  @pieces[step.piece].place(step, entry)
}

// Lays a run end to end from `start`, whatever the quantities, and even if it runs into itself.
internal fn Kit.lay(self, run: [Step], start: Pose) -> List<Placement> {
  proved require every step in run { step.piece < @pieces.size }
  claim result.size == run.size and every at, step in run { result[at].step == step }
  claim is_joined(result) and (run.is_empty() or result[0].entry == start)
  claim every placement in result { is_as_drawn(placement, @pieces) }
  claim every other: List<Placement> {
    if is_laid_from(other, run, start, @pieces) { result == other }
  } by {
    rules.laid_runs_agree(result, other, run, start, @pieces)
  }

  var laid = List<Placement>(), pose = start
  for at, step in run {
    invariant if at == 0 {
      pose == start
    } else {
      laid[0].entry == start and laid[at - 1].exit == pose
    }

    placement = @place(step, pose)
    pose = placement.exit
    laid.push(placement)
  }

  laid
}
