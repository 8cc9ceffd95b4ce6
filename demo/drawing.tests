import circuits { Connector, Kit, Piece }

test "a bridge is drawn heavy, over the track that it crosses" {
  kit = Kit([
    Piece { name: "straight", quantity: 8 },
    Piece { name: "bend", quantity: 6, exit: Connector { heading: :north } },
    Piece { name: "ramp", quantity: 2, rise: 1 },
  ])

  (on, left, up) = (kit.step("straight"), kit.step("bend"), kit.step("ramp"))
  (right, down) = (left.reversed(), up.reversed())
  eight = [on, on, left, on, left, on, left, up, on, down, right, on, right, on, right, on]
  expect draw(Track(kit, eight)).lines() == [
    "    ╭───╮",
    "    │   │",
    "╭───┃ ──╯",
    "│   │",
    "╰───╯",
  ]
}
