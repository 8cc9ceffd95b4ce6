import ./samples { cell }

test "a site has room for a piece that just fits, even if it has to be turned" {
  (two, three) = (Span { low: 4, high: 5 }, Span { low: -1, high: 1 })
  piece = Piece {
    name: "slab",
    quantity: 1,
    footprint: [cell(0, 0), cell(-2, 1)],
    rise: each(2, -2),
  }

  expect Site { x: three, y: two, height: three }.has_room_for(piece)
  expect Site { x: two, y: three }.has_room_for(piece)
  expect Site {}.has_room_for(piece)
  expect not Site { x: two, y: two }.has_room_for(piece)
  expect not Site { height: two }.has_room_for(piece)
  expect not Site { x: Span { low: Int.max_value(), high: Int.min_value() } }.has_room_for(piece)
}

test "with supports, a ramp has no room below the floor" {
  ramp = Piece { name: "ramp", quantity: 1, rise: 2 }
  cellar = Site { height: Span { low: -1, high: 1 } }
  expect cellar.has_room_for(ramp)
  expect not Site { ..cellar, supports: Supports { blocks: 9 } }.has_room_for(ramp)
}
