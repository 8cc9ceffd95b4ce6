// The pieces that the tests share.

import ./grid { Cell, Heading }
import ./kit { Kit }
import ./piece { Connector, Piece, Step }

pub const straight = Step { piece: 0 }
pub const left = Step { piece: 1 }
pub const right = left.reversed()
pub const up = Step { piece: 2 }
pub const down = up.reversed()
pub const wide_left = Step { piece: 3 }
pub const booster = Step { piece: 4 }

pub fn cell(x: Int, y: Int) -> Cell { Cell { x, y } }

pub fn sample_kit(straights: Int, bends: Int, ramps: Int = 0, others: Int = 0) -> Kit {
  Kit([
    Piece { name: "straight", quantity: straights },
    Piece { name: "bend", quantity: bends, exit: Connector { heading: :north } },
    Piece { name: "ramp", quantity: ramps, rise: 1 },
    // This one is drawn away from the origin, and facing north.
    Piece {
      name: "wide bend",
      quantity: others,
      footprint: [cell(5, 5), cell(5, 6), cell(4, 6)],
      entry: Connector { cell: cell(5, 5), heading: :north },
      exit: Connector { cell: cell(4, 6), heading: :west },
    },
    Piece {
      name: "booster",
      quantity: others,
      footprint: [cell(0, 0), cell(1, 0)],
      exit: Connector { cell: cell(1, 0) },
      is_reversible: false,
    },
  ])
}

pub const circle: List<Step> = [left, left, left, left]

// A figure of eight that crosses itself at the origin, where its first piece is. The two steps come
// just before and just after the second piece to pass there, which is at position 8.
pub fn figure_eight(before: Step, after: Step) -> List<Step> {
  north_lobe: List<Step> = [straight, straight, left, straight, left, straight, left, before]
  north_lobe + [straight, after, right, straight, right, straight, right, straight]
}

// Returns every sequence of up to `longest` of these steps, shortest first.
pub fn all_runs(steps: [Step], longest: Int) -> List<List<Step>> {
  var runs = List<List<Step>>(), newest: List<List<Step>> = [[]]
  for _ in 0..longest {
    newest = newest.flat_map(run => steps.map(step => run + [step]))
    runs.extend(newest)
  }

  runs
}

pub type Small = Int where -2 <= it <= 2

// A piece of any shape, even one with gaps, repeated cells or an exit that leads back into it.
pub data Odd {
  exit: (Small, Small),
  extra: (Small, Small),
  way_in: Heading,
  way_out: Heading,
  rise: Small,
  is_reversible: Bool,
}

pub fn Odd.piece(self, name: Str) -> Piece {
  exit = Connector { cell: cell(@exit.0, @exit.1), heading: @way_out }
  Piece {
    name,
    quantity: 4,
    footprint: [cell(0, 0), cell(@extra.0, @extra.1), exit.cell],
    entry: Connector { heading: @way_in },
    exit,
    rise: @rise,
    is_reversible: @is_reversible,
  }
}
