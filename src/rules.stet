// The terms in which the claims state the rules. None of this runs.

import ./piece { Placement }

// Each piece starts at the position, heading and height at which the one before it ends.
pub spec fn is_joined(run: [Placement]) -> Bool {
  every at in 1..run.size { run[at - 1].exit == run[at].entry }
}

pub spec fn is_closed(run: [Placement]) -> Bool {
  run.size > 0 and is_joined(run) and run[run.size - 1].exit == run[0].entry
}

pub spec fn count_used(run: [Placement], piece: Int) -> Int {
  run.count(placement => placement.step.piece == piece)
}
