// Uses the package as an importer sees it.

import circuits { Connector, Kit, Options, Piece, Site, Span, Track }

// Returns this many copies of the README's box.
fn boxes(count: Int) -> Kit {
  Kit([
    Piece { name: "straight", quantity: 24 * count },
    Piece { name: "bend", quantity: 30 * count, exit: Connector { heading: :north } },
    Piece { name: "ramp", quantity: 6 * count, rise: 1 },
  ])
}

test "the README's example uses every straight, and the bends that its mix allows" {
  start = try circuits.smallest_loop(boxes(1), Site { height: Span { low: 0 } })
  track = circuits.grow(start, Options { seed: 1, bend_percent: 40 })
  expect track.leftover == [0, 10, 0]
}

test "a circuit of over a thousand pieces uses them all" {
  start = try circuits.smallest_loop(boxes(20))
  expect circuits.grow(start, Options { patience: 2 }).leftover == [0, 0, 0]
}

test "a loop of one's own can be grown by hand, and a refusal can be shown" {
  kit = boxes(1)
  (straight, bend) = (kit.step("straight"), kit.step("bend"))
  var track = Track(kit, [bend; 4])
  runs = circuits.interchangeable(kit, [bend, bend], 4)
  track.substitute(0, 2, runs[0])
  expect track.steps() == [straight, bend, bend, straight, bend, bend]

  var message = ""
  track.substitute(0, 1, [kit.step("ramp")]) catch refusal { message = "{refusal}" }
  expect message == "the track doesn't close: it ends at (1, 0), heading east at height 1"
}
