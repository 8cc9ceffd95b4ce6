// Cells, headings and poses on a square grid, where x grows to the east and y to the north.

import ./shape { reach }

// The cases go counterclockwise, so a heading's position is its number of left turns from east.
pub type Heading = east | north | west | south

// A rotation, as a number of quarter turns to the left.
internal type Turns = Int where 0 <= it < 4

internal fn Heading.turned(self, turns: Turns) -> Heading { Heading.all[(Int(self) + turns) % 4] }

internal fn Heading.turns_to(self, other: Heading) -> Turns {
  claim @turned(result) == other

  (Int(other) - Int(self) + 4) % 4
}

pub data Cell { x: Int = 0, y: Int = 0 }

pub fn Cell.neighbor(self, heading: Heading) -> Cell {
  match heading {
    :east => Cell { x: @x + 1, y: @y }
    :north => Cell { x: @x, y: @y + 1 }
    :west => Cell { x: @x - 1, y: @y }
    :south => Cell { x: @x, y: @y - 1 }
  }
}

// Returns where this cell lands if the grid is turned about `from`, and then slid from there to
// `to`.
internal fn Cell.carried(self, from: Cell, to: Cell, turns: Turns) -> Cell {
  (x, y) = (@x - from.x, @y - from.y)
  match turns {
    0 => Cell { x: to.x + x, y: to.y + y }
    1 => Cell { x: to.x - y, y: to.y + x }
    2 => Cell { x: to.x - x, y: to.y - y }
    3 => Cell { x: to.x + y, y: to.y - x }
  }
}

// A joint between two pieces: the cell that the track is about to enter, and how it's traveling.
pub data Pose { cell: Cell = Cell {}, heading: Heading = :east, height: Int = 0 }

pub const origin = Pose {}

// Returns the same joint for a train that comes the other way, and so enters the cell behind it.
internal fn Pose.reversed(self) -> Pose {
  heading = @heading.turned(2)
  Pose { cell: @cell.neighbor(heading), heading, height: @height }
}

// Returns where a run that leads from the origin to `offset` ends, if it starts here instead.
internal fn Pose.advanced(self, offset: Pose) -> Pose {
  claim reach(self, result) == reach(origin, offset)

  turns = origin.heading.turns_to(@heading)
  Pose {
    cell: offset.cell.carried(origin.cell, @cell, turns),
    heading: offset.heading.turned(turns),
    height: @height + offset.height,
  }
}

// Returns where a run that leads from here to `end` ends, if it starts at the origin instead.
internal fn Pose.offset_to(self, end: Pose) -> Pose {
  claim @advanced(result) == end
  claim reach(origin, result) == reach(self, end)

  turns = @heading.turns_to(origin.heading)
  Pose {
    cell: end.cell.carried(@cell, origin.cell, turns),
    heading: end.heading.turned(turns),
    height: end.height - @height,
  }
}
