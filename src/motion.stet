// What stays the same when track is picked up, turned and put down elsewhere. None of this runs.

import ./grid { Cell, Pose }
import ./piece { Piece, Placement, Step }
import ./rules { are_clear }
import ./shape { is_as_drawn, position, reach }

// The turn and the slide that take one pose to another.
pub spec data Motion { from: Pose, to: Pose }

pub spec fn Motion.takes(self, pose: Pose, image: Pose) -> Bool {
  reach(@from, pose) == reach(@to, image)
}

pub spec fn Motion.takes_cell(self, cell: Cell, image: Cell) -> Bool {
  position(cell, @from.cell, @from.heading) == position(image, @to.cell, @to.heading)
}

// `image` is the same kind of piece. Its ends and its cells are where this takes the original's.
pub spec fn Motion.copies(self, original: Placement, image: Placement) -> Bool {
  opaque
  original.step.piece == image.step.piece
    and @takes(original.entry, image.entry)
    and @takes(original.exit, image.exit)
    and every moved in image.cells {
      any cell in original.cells { @takes_cell(cell, moved) }
    }
    and every cell in original.cells {
      any moved in image.cells { @takes_cell(cell, moved) }
    }
}

// Wherever this step is laid, it makes a copy of the placement.
pub spec fn can_copy(step: Step, original: Placement, pieces: [Piece]) -> Bool {
  opaque
  step.piece == original.step.piece and every image: Placement {
    if image.step == step and is_as_drawn(image, pieces) {
      Motion { from: original.entry, to: image.entry }.copies(original, image)
    }
  }
}

// Any pose and its image describe the same motion.
pub proof fn same_motion(motion: Motion, from: Pose, to: Pose, pose: Pose, image: Pose) {
  require motion.takes(from, to)
  claim motion.takes(pose, image) == Motion { from, to }.takes(pose, image)
}

proof fn same_motion_of_cells(motion: Motion, from: Pose, to: Pose) {
  require motion.takes(from, to)
  claim every cell: Cell {
    every image: Cell {
      motion.takes_cell(cell, image) == Motion { from, to }.takes_cell(cell, image)
    }
  }
}

// So a copy of a run can be laid a piece at a time.
pub proof fn copy_goes_on(motion: Motion, original: Placement, image: Placement, pieces: [Piece]) {
  require can_copy(image.step, original, pieces), is_as_drawn(image, pieces)
  require motion.takes(original.entry, image.entry)
  claim motion.copies(original, image)

  same_motion(motion, original.entry, image.entry, original.exit, image.exit)
  same_motion_of_cells(motion, original.entry, image.entry)
}

pub proof fn own_step_copies(original: Placement, pieces: [Piece]) {
  require is_as_drawn(original, pieces)
  claim can_copy(original.step, original, pieces)
}

// If a piece is the same in both directions at one place, either direction copies the other.
pub proof fn symmetric_step_copies(
  forward: Placement,
  backward: Placement,
  original: Placement,
  pieces: [Piece],
) {
  require is_as_drawn(forward, pieces), is_as_drawn(backward, pieces), is_as_drawn(original, pieces)
  require forward.step.piece == backward.step.piece, original.step == backward.step
  require forward.entry == backward.entry, forward.exit == backward.exit
  require every cell in forward.cells { backward.cells.has(cell) }
  require every cell in backward.cells { forward.cells.has(cell) }
  claim can_copy(forward.step, original, pieces)

  own_step_copies(original, pieces)
  own_step_copies(forward, pieces)
}

pub proof fn copies_stay_clear(
  motion: Motion,
  originals: (Placement, Placement),
  images: (Placement, Placement),
  clearance: Int,
) {
  require motion.copies(originals.0, images.0), motion.copies(originals.1, images.1)
  require are_clear(originals.0, originals.1, clearance)
  claim are_clear(images.0, images.1, clearance)
}
