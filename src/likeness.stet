// Why a loop that stands would also stand elsewhere, so long as it's no higher. None of this runs.

import ./grid { Pose }
import ./motion { Motion }
import ./piece { Piece, Placement, Step }
import ./rules { is_laid_from }
import ./site { Supports }
import ./standing { Row, hangs, has_track_beneath, keeps_span, lower_end, stands_on }

// The two runs have the same joints and the same hanging pieces, and rise and fall together.
pub spec fn are_alike(a: [Placement], b: [Placement]) -> Bool {
  opaque
  a.size == b.size and a.size > 0 and every i in 0..a.size {
    hangs(a, a[i]) == hangs(b, b[i])
      and lower_end(a[i]) - a[0].entry.height == lower_end(b[i]) - b[0].entry.height
      and every j in 0..a.size { (a[i].exit == a[j].entry) == (b[i].exit == b[j].entry) }
  }
}

// A run like this one stands, and begins at this height or above it.
pub spec fn stands_from(run: [Placement], height: Int, supports: Supports) -> Bool {
  opaque
  any other: List<Placement> {
    are_alike(other, run) and stands_on(other, supports) and other[0].entry.height >= height
  }
}

pub proof fn copies_are_alike(shift: Motion, a: [Placement], b: [Placement]) {
  require a.size == b.size, a.size > 0, every at, image in b { shift.copies(a[at], image) }
  claim are_alike(a, b)

  prove every i in 0..a.size { hangs(a, a[i]) == hangs(b, b[i]) } by {
    copy_hangs_too(shift, a, b, i)
  }

  prove every i in 0..a.size {
    every j in 0..a.size { (a[i].exit == a[j].entry) == (b[i].exit == b[j].entry) }
  } by {
    joints_stay_apart(shift, (a[i].exit, a[j].entry), (b[i].exit, b[j].entry))
  }
}

proof fn joints_stay_apart(shift: Motion, poses: (Pose, Pose), images: (Pose, Pose)) {
  require shift.takes(poses.0, images.0), shift.takes(poses.1, images.1)
  claim (poses.0 == poses.1) == (images.0 == images.1)
}

proof fn copy_hangs_too(shift: Motion, a: [Placement], b: [Placement], i: Int) {
  require a.size == b.size, 0 <= i < a.size, every at, image in b { shift.copies(a[at], image) }
  claim hangs(a, a[i]) == hangs(b, b[i])

  prove every cell in a[i].cells {
    every moved in b[i].cells {
      if shift.takes_cell(cell, moved) {
        has_track_beneath(a, a[i], cell) == has_track_beneath(b, b[i], moved)
      }
    }
  } by {
    prove every j in 0..a.size {
      a[j].cells.has(cell) == b[j].cells.has(moved)
        and rules.passes_over(a[i], a[j], 1) == rules.passes_over(b[i], b[j], 1)
    } by {
      prove shift.copies(a[j], b[j]) and shift.copies(a[i], b[i])
    }
  }
}

// Moving a run changes nothing about the heights that it would stand from.
pub proof fn likes_stand_alike(a: [Placement], b: [Placement]) {
  require are_alike(a, b)
  claim every height: Int {
    every supports: Supports {
      stands_from(a, height, supports) == stands_from(b, height, supports)
    }
  }
}

// Lowering a run leaves the same pieces hanging, and makes no pillar taller.
pub proof fn stands_where_it_is(run: [Placement], supports: Supports) {
  require not run.is_empty()
  claim stands_on(run, supports) == stands_from(run, run[0].entry.height, supports)

  prove every other: List<Placement> {
    if are_alike(other, run)
        and stands_on(other, supports)
        and other[0].entry.height >= run[0].entry.height {
      stands_on(run, supports)
    }
  } by {
    likes_keep_span(other, run, supports.span)
  }
}

proof fn likes_keep_span(a: [Placement], b: [Placement], span: Int) {
  require are_alike(a, b), keeps_span(a, span)
  claim keeps_span(b, span)

  prove every row: Row {
    if row.hangs_in(b) { row.pieces.size <= span }
  } by {
    places = row.pieces.map(placement => b.find(placement) else 0)
    prove every at, place in places { 0 <= place < b.size and b[place] == row.pieces[at] }
    twin = Row { pieces: places.map(place => a.get(place) else a[0]) }
    prove twin.hangs_in(a)
  }
}

// The same steps make a copy wherever they're laid.
pub proof fn same_steps_copy(
  a: [Placement],
  b: [Placement],
  steps: [Step],
  shift: Motion,
  pieces: [Piece],
) {
  require is_laid_from(a, steps, shift.from, pieces), is_laid_from(b, steps, shift.to, pieces)
  claim every at, image in b { shift.copies(a[at], image) }
  decreases steps.size

  if steps.is_empty() { return }
  last = steps.size - 1
  same_steps_copy(a[..last], b[..last], steps[..last], shift, pieces)
  motion.own_step_copies(a[last], pieces)
  motion.copy_goes_on(shift, a[last], b[last], pieces)
}
