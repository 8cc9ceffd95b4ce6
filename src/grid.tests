expect Heading.south.turned(1) == :east
expect Heading.north.turns_to(:east) == 3

test "an offset is measured ahead and to the left of the pose that it starts from" {
  start = Pose { cell: Cell { x: 10, y: 20 }, heading: :north, height: 1 }
  offset = Pose { cell: Cell { x: 3, y: 1 }, heading: :north, height: 2 }
  end = Pose { cell: Cell { x: 9, y: 23 }, heading: :west, height: 3 }
  expect start.advanced(offset) == end
  expect start.offset_to(end) == offset
}

test "neighbors are still neighbors once they're carried" (
  x: i8,
  y: i8,
  heading: Heading,
  turns: Turns,
) {
  (cell, from, to) = (Cell { x, y }, Cell { x: 2, y: -3 }, Cell { x: -7, y: 5 })
  carried = cell.carried(from, to, turns)
  expect cell.neighbor(heading).carried(from, to, turns) == carried.neighbor(heading.turned(turns))
  expect from.carried(from, to, turns) == to
}
