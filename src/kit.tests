import ./grid { origin }
import ./piece { Connector }
import ./samples { booster, cell, down, left, right, sample_kit, straight, up, wide_left }

test "a list with a faulty piece is refused" {
  good = Piece { name: "a", quantity: 1 }
  expect Kit([good, good]) fails :duplicate_name("a")
  expect Kit([Piece { ..good, quantity: -1 }]) fails :negative_quantity("a")
  expect Kit([Piece { ..good, quantity: 1 << 31 }]) fails :number_too_large("a")
  expect Kit([Piece { ..good, rise: Int.min_value() }]) fails :number_too_large("a")
  expect Kit([Piece { ..good, footprint: [cell(0, 1 << 40)] }]) fails :number_too_large("a")
  expect Kit([Piece { ..good, footprint: [] }]) fails :end_outside_footprint("a")

  outside = Connector { cell: cell(1, 0) }
  expect Kit([Piece { ..good, entry: outside }]) fails :end_outside_footprint("a")
  expect Kit([Piece { ..good, exit: outside }]) fails :end_outside_footprint("a")
}

test "each fault is shown with its piece's name" {
  expect "{KitError.duplicate_name("a")}" == "two pieces are named a"
  expect "{KitError.negative_quantity("a")}" == "the quantity of a is negative"
  expect "{KitError.number_too_large("a")}"
    == "a quantity, coordinate or rise of a doesn't fit in 32 bits"
  expect "{KitError.end_outside_footprint("a")}"
    == "the entry or the exit of a is outside its footprint"
  expect "{KitError.unknown_name("b")}" == "no piece is named b"
}

test "pieces are found by name, and only laid the ways that they can go" {
  kit = sample_kit(1, 1)
  expect kit.step("ramp") == up
  expect kit.step("tunnel") fails :unknown_name("tunnel")
  expect kit.allows(down) and kit.allows(booster)
  expect not kit.allows(booster.reversed()) and not kit.allows(Step { piece: 5 })
}

test "a piece is moved and turned to meet the joint" {
  placed = sample_kit(1, 1).place(wide_left, Pose { cell: cell(10, 0), heading: :south })
  expect placed.cells == [cell(10, 0), cell(10, -1), cell(11, -1)]
  expect placed.exit == Pose { cell: cell(12, -1), heading: :east }
}

test "a left bend that's laid exit first goes right" {
  placed = sample_kit(1, 1).place(wide_left.reversed(), origin)
  expect placed.cells == [cell(1, -1), cell(1, 0), cell(0, 0)]
  expect placed.exit == Pose { cell: cell(1, -2), heading: :south }
}

test "a run is laid end to end" {
  laid = sample_kit(1, 1).lay([up, left, straight, right, down, down], origin)
  expect laid.map(placement => placement.exit.height) == [1, 1, 1, 1, 0, -1]
  expect laid[5].exit == Pose { cell: cell(4, 2), heading: :east, height: -1 }
}

test "whatever turns or steps aside is a bend" {
  expect sample_kit(1, 1).pieces.map(piece => piece.is_bend()) == [false, true, false, true, false]
  footprint = [cell(0, 0), cell(1, 1)]
  expect Piece { name: "s", quantity: 1, footprint, exit: Connector { cell: cell(1, 1) } }.is_bend()
}
